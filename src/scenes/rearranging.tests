// Parts are moved to make room, wholly or not at all, and never while they're pinned.
import server/scenarios { check_all_or_nothing, check_concurrent, run_command, write_file }
import ./helpers/command_sets { Shuffle, crowded_state }
import ./helpers/commands { output, state, submitting }
import ./helpers/files { drawing_of, is_drawn }
import ./helpers/pausing { outputs_despite }
import ./helpers/refusals { failure }
import ./helpers/shops { with_crowded_plate, with_printer, with_shop, with_three_discs }

// Leaves a flat part on plate 1, which has to be stood up before the beam can fit.
fn block_the_beam() {
  write_file("beam", "######\n######\n")
  write_file("flat", "##\n")
  output(submitting("a", "flat"))
}

test "a part is moved to make room, except while it's pinned" with scenarios {
  with_shop(() => {
    block_the_beam()
    expect output("pin a") == "part=a plate=1 status=open x=0 y=0 turn=0 pinned=yes"
    expect output(submitting("b", "beam") + " --pin").contains("plate=2")
    expect output("unpin a") == "part=a plate=1 status=open x=0 y=0 turn=0 pinned=no"
    expect output(submitting("c", "beam"))
      == "part=c plate=1 status=open x=0 y=0 turn=0 pinned=no added_seconds=24 moved=1"
    expect output("find a") == "part=a plate=1 status=open x=7 y=0 turn=90 pinned=no"

    output("seal 1")
    expect run_command("pin a") == failure(1, "plate 1 is sealed")
    expect run_command("pin z") == failure(1, "there's no part z")
  })
}

test "a pin that comes during a search stops the move that it planned" with scenarios {
  with_shop(() => {
    block_the_beam()
    (first, second) = (submitting("b", "beam"), "pin a")
    if each(false, true) {
      check_concurrent(first, second, reads: state)
    } else {
      check_concurrent(second, first, reads: state)
    }
  })
}

test "a wide part moves both parts of the crowded plate" with scenarios {
  with_crowded_plate(false, () => {
    receipt = output(each(Shuffle.add_rod, :add_hook, :add_brick).arguments())
    expect receipt.contains("plate=1 status=open x=8 y=0 turn=0") and receipt.ends_with("moved=2")
    expect output("find a").contains("x=0") and output("find f").contains("x=4")
  })
}

test "a rearrangement and another command act as if one ran after the other" with scenarios {
  set_time_limit(120s)
  (first, second) = (each(Shuffle.all), each(Shuffle.all))
  with_crowded_plate(first == :unpin or second == :unpin, () => {
    check_concurrent(first.arguments(), second.arguments(), reads: crowded_state)
  })
}

test "whatever fails, a rearrangement or an unpin happens wholly or not at all" with scenarios {
  set_time_limit(120s)
  command = each(Shuffle.add_brick, :unpin)
  with_crowded_plate(command == :unpin, () => {
    check_all_or_nothing(command.arguments(), reads: crowded_state)
  })
}

fn overtaken(first: Shuffle, second: Shuffle) -> (Text, Text)? {
  outputs_despite(first.arguments(), () => output(second.arguments()))
}

// Returns what the brick's submission and the other command printed, whichever is overtaken.
fn race_the_brick(other: Shuffle) -> (Text, Text)? {
  if each(false, true) { return overtaken(:add_brick, other) }
  (paused, brick) = try overtaken(other, :add_brick)
  (brick, paused)
}

test "a sealed drawing shows all of a rearrangement or none of it" with scenarios {
  with_crowded_plate(false, () => {
    (receipt, _) = race_the_brick(:seal) else return
    expect run_command("draw 1").stdout == drawing_of(1)
    expect receipt.starts_with(output("find d").replace("sealed", "open"))

    is_rearranged = is_drawn("d", 1)
    expect receipt.contains(if is_rearranged { "plate=1" } else { "plate=2" })
    expect output("find a").contains(if is_rearranged { "x=0" } else { "x=2" })
    expect output("find f").contains(if is_rearranged { "x=4" } else { "x=6" })
  })
}

test "a part that's pinned during a rearrangement stays where its owner was told" with scenarios {
  with_crowded_plate(false, () => {
    (command, name) = each((Shuffle.pin, "a"), (Shuffle.add_peg, "e"))
    (receipt, told) = race_the_brick(command) else return
    expect receipt.starts_with(output("find d")) and told.starts_with(output("find {name}"))
  })
}

test "of two submissions that plan the same moves, only one says that it made them" with scenarios {
  with_crowded_plate(false, () => {
    (rod, hook) = overtaken(:add_rod, :add_hook) else return
    expect rod.contains("plate=1") and hook.contains("plate=1")
    expect [rod.last_bytes(7), hook.last_bytes(7)].sorted() == ["moved=0", "moved=2"]
  })
}

test "four discs share a plate, in rows" with scenarios {
  with_three_discs(() => {
    expect output(submitting("d4", "disc", "20"))
      == "part=d4 plate=1 status=open x=8 y=8 turn=0 pinned=no added_seconds=148 moved=1"
    expect output("find d3") == "part=d3 plate=1 status=open x=0 y=8 turn=0 pinned=no"
  })
}

test "rows aren't tried on a plate that has a pinned part" with scenarios {
  with_three_discs(() => {
    output(each("pin d1", "pin d3"))  // The rows would leave d1 where it is.
    expect output(submitting("d4", "disc", "20"))
      == "part=d4 plate=2 status=open x=0 y=0 turn=0 pinned=no added_seconds=10948 moved=0"
  })
}

test "ovals stand in rows if they can't lie in them, and the newcomer may be pinned"
    with scenarios {
  with_printer("--width 13 --depth 17 --clearance 1", () => {
    write_file("oval", "..####..\n.######.\n########\n########\n.######.\n..####..\n")
    for name in ["d1", "d2", "d3"] { output(submitting(name, "oval", "20")) }
    expect output("find d1").contains("plate=1 status=open x=7 y=0 turn=90")
    expect output("find d2").contains("plate=1 status=open x=3 y=8 turn=90")
    expect output("find d3").contains("plate=1 status=open x=0 y=0 turn=90")

    expect output(submitting("d4", "oval", "20") + " --pin")
      == "part=d4 plate=1 status=open x=7 y=9 turn=90 pinned=yes added_seconds=144 moved=3"
  })
}

test "a plate that only has room in rows competes on added time" with scenarios {
  with_three_discs(() => {
    write_file("band", "###############\n".repeat(7))
    (height, number) = each(("10", 1), ("30", 2))
    expect output(submitting("band", "band", height)).contains("plate=2 ")
    expect output(submitting("d4", "disc", "25")).contains("plate={number} ")
  })
}

test "a move into rows and a pin act as if one ran after the other" with scenarios {
  with_three_discs(() => {
    check_concurrent(submitting("d4", "disc", "20"), each("pin d1", "pin d3"), reads: [
      "list", "find d1", "find d3", "find d4",
    ])
  })
}
