// The shops that the tests start from.
import server/scenarios { CommandResult, read_file, run_command, write_file }
import /src/main { with_files }
import ./by_hand { move_by_hand }
import ./commands { output, submitting }

// Runs a scene in a shop whose plates are 8 by 2 cells, with a clearance of 1.
pub fn with_shop(scene: fn()) { with_printer("--width 8 --depth 2 --clearance 1", scene) }

pub fn with_printer(options: Str, scene: fn()) {
  files: [(Str, [u8])] = [
    ("peg", "#\n#\n"),
    ("cube", "##\n##\n"),
    ("bar", "####\n####\n"),
    ("slab", "########\n########\n"),
  ]
  with_files(files, () => {
    expect run_command("init {options}") == CommandResult {}
    scene()
  })
}

// Runs a scene in which plate 1 has the cubes a and b, and plate 2 has the steel cubes c and d.
pub fn with_two_plates(scene: fn()) {
  with_shop(() => {
    for name in ["a", "b"] { output(submitting(name, "cube")) }
    for name in ["c", "d"] { output(submitting(name, "cube", alloy: "316L")) }
    scene()
  })
}

// Runs a scene in which both rows of plate 1 are "..aaaaffff..", and there's no clearance.
pub fn with_crowded_plate(is_a_pinned: Bool, scene: fn()) {
  with_printer("--width 12 --depth 2 --clearance 0", () => {
    write_file("rod", "###\n")
    write_file("brick", "###\n###\n")
    write_file("hook", "...#\n####\n")
    output(submitting("a", "bar") + if is_a_pinned { " --pin" } else { "" })
    output(submitting("f", "bar"))
    saved = read_file("shop/open/1/plate.json") else panic("it was saved")
    write_file("shop/open/1/plate.json", saved.replace(`"x":4`, `"x":6`).replace(`"x":0`, `"x":2`))
    scene()
  })
}

const disc = "..###..\n.#####.\n#######\n#######\n#######\n.#####.\n..###..\n"

// Runs a scene in which three discs lie in a triangle on plate 1, where four would fit two by two.
pub fn with_three_discs(scene: fn()) {
  with_printer("--width 15 --depth 15 --clearance 1", () => {
    write_file("disc", disc)
    expect ["d1", "d2", "d3"].map(name => output(submitting(name, "disc", "20"))) == [
      "part=d1 plate=1 status=open x=0 y=0 turn=0 pinned=no added_seconds=10948 moved=0",
      "part=d2 plate=1 status=open x=8 y=0 turn=0 pinned=no added_seconds=148 moved=0",
      "part=d3 plate=1 status=open x=4 y=7 turn=0 pinned=no added_seconds=148 moved=0",
    ]
    scene()
  })
}

// Runs a scene in a shop whose only plate had the part "left", and has been moved to archive.
pub fn with_archived_plate(scene: fn()) {
  with_shop(() => {
    output(submitting("left", "cube"))
    output("seal 1")
    move_by_hand("shop/sealed/1", "archive")
    scene()
  })
}
