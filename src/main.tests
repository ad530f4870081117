// These tests run the real main on a simulated machine.
import tasks
import server/scenarios { CommandResult, read_file, run_command, write_file }
import ./scenes/helpers/by_hand { delete_by_hand, move_by_hand }
import ./scenes/helpers/command_sets { Action, Amendment }
import ./scenes/helpers/commands { open_plate_count, output, submitting }
import ./scenes/helpers/files { is_drawn, names_in, tree }
import ./scenes/helpers/pausing {
  answer_despite, operation_limit, outputs_despite, run_paused, run_paused_at,
}
import ./scenes/helpers/refusals { archived_part, failure, on_plate_3, outdated }
import ./scenes/helpers/shops { with_shop, with_two_plates }

// Runs a scene on a simulated machine that has these files, and the real main as its program.
pub fn with_files(files: [(Str, [u8])], scene: fn()) {
  scenarios.run(main, autostart: false, files: files, scene)
}

test "bad input is refused, with the reason" with scenarios {
  with_shop(() => {
    expect run_command(submitting("a", "peg", "301"))
      == failure(1, "the part is refused: it's taller than the printer can build")
    expect run_command(submitting("a", "peg") + " --clearance 0")
      == failure(1, "the part is refused: its clearance is less than the printer's")
    expect run_command("init") == failure(1, "that shop exists, with other settings")
    expect run_command(submitting("a", "x")) == failure(2, `"x": no such file or folder`)
    write_file("blank", "..\n")
    expect run_command(submitting("a", "blank")) == failure(2, "blank: the outline has no #")
    expect run_command("--shop other " + submitting("a", "peg"))
      == failure(2, "there's no shop at other. Make one with init")
    expect run_command(submitting("../a", "peg")).exit_code == 2
    expect run_command(submitting("a", "peg", "0")).exit_code == 2
  })
}

test "a part that's sent again while its open plate is taken out isn't said to be damaged"
    with scenarios {
  with_shop(() => {
    output(submitting("a", "peg"))
    (receipt, _) = outputs_despite(submitting("a", "peg"), () => {
      move_by_hand("shop/open/1", "scrapped")
      output("list")
    }) else return

    expect open_plate_count() == if receipt.contains("added_seconds=0") { 0 } else { 1 }
  })
}

test "no command finds a sound shop damaged because a plate is taken out meanwhile" with scenarios {
  with_shop(() => {
    output(submitting("a", "peg"))
    command =
      each(submitting("a", "peg"), submitting("b", "peg"), "find a", "pin a", "list", "draw 1")
    is_archived = each(false, true)
    (answer, _) = run_paused(command, () => {
      if is_archived { output("seal 1") }
      move_by_hand(if is_archived { "shop/sealed/1" } else { "shop/open/1" }, "archive")
    })

    expect answer.exit_code is 0 | 1
  })
}

test "a plate that's set aside as next is left alone when another is opened" with scenarios {
  with_shop(() => {
    output(submitting("strut", "cube"))
    is_sealed = each(false, true)
    if is_sealed { output("seal 1") }
    move_by_hand(if is_sealed { "shop/sealed/1" } else { "shop/open/1" }, "shop/next")
    write_file("shop/next/todo.txt", "print this next")
    before = tree("shop/next")

    number = if is_sealed { 2 } else { 1 }
    expect output(submitting("z", "cube", alloy: "Q"))
      == "part=z plate={number} status=open x=0 y=0 turn=0 pinned=no added_seconds=9008 moved=0"
    expect tree("shop/next") == before and names_in("shop/open/{number}") == ["plate.json"]
  })
}

// Whether README.md says that the program keeps this path, in a shop, for itself.
fn is_reserved(path: Str) -> Bool {
  names = path.split('/').list()
  if names.any(name => name.ends_with(".kept-by-plate") or name.ends_with(".saving~")) {
    return true
  }

  match names {
    ["printer.json" | "open" | "sealed"] | ["parts" | "drawn", ..] => true
    ["open" | "sealed", number] | ["open" | "sealed", number, "plate.json" | "layout.svg"] =>
      number.to_int() is not none
    else => false
  }
}

test "no command uses a name that the operator might, even for a moment" with scenarios {
  set_time_limit(120s)
  with_two_plates(() => {
    commands = Action.all.map(action => action.arguments())
      + Amendment.all.map(amendment => "{amendment.arguments}")
      + [submitting("e", "slab")]
    _ = answer_despite(each(commands), () => {
      expect tree("shop").keys().filter(path => not is_reserved(path)) == []
    })
  })
}

test "opening a plate leaves alone whatever the operator has put in the shop" with scenarios {
  with_two_plates(() => {
    place = each("shop", "shop/open", "shop/open/1")
    ending = each("", "/notes.txt")
    paths = ["next", "new", "a.new", "a.draft"].map(name => "{place}/{name}{ending}")
    for path in paths { write_file(path, "mine") }

    expect output(each(submitting("e", "slab"), Amendment.open.arguments)).contains("plate=3 ")
    expect paths.all(path => read_file(path) == "mine")
    expect names_in("shop/open/3") == ["plate.json"]
  })
}

test "a plate that's moved while a command waits for it isn't called sealed" with scenarios {
  with_shop(() => {
    output(submitting("strut", "cube"))
    (command, to) = each((submitting("strut", "cube"), "scrapped"), ("withdraw strut", "7"))
    answer = answer_despite(command, () => {
      move_by_hand("shop/open/1", if to == "7" { "shop/open/7" } else { "scrapped" }, unless: [
        :missing,
      ])
    }) else return

    expect answer.exit_code == 0 and not answer.stdout.contains("sealed")
  })
}

// What the operator may do by hand, where plates 2 and 3 are open, 4 is sealed and one is set
// aside.
table Shift       | from: Path      | to: Path {
  take_out        | "shop/open/2"   | "shop/scrapped"
  renumber        | "shop/open/2"   | "shop/open/1"
  take_next       | "shop/open/2"   | "shop/open/5"
  seal_as_other   | "shop/open/2"   | "shop/sealed/1"
  renumber_other  | "shop/open/3"   | "shop/open/1"
  reopen          | "shop/sealed/4" | "shop/open/4"
  renumber_sealed | "shop/sealed/4" | "shop/sealed/1"
  put_back        | "shop/held"     | "shop/open/1"
}

// Does nothing if the plate has gone, or its new name is taken.
fn Shift.carry_out(self) { move_by_hand(@from, @to, unless: [:missing, :exists]) }

// What a command answered, and the plates and drawings that it left.
data Outcome { answer: CommandResult, plates: Map<Text, Text?> }

fn Outcome.new(take answer: CommandResult) -> Outcome {
  var plates = tree("shop")
  plates.retain((path, _) => {
    not path.contains("kept-by-plate") and (path.ends_with("/plate.json") or path.ends_with(".svg"))
  })

  Outcome { answer, plates }
}

fn restore_shop(files: Map<Text, Text?>) {
  delete_by_hand("shop")
  for path, text in files { write_file("shop/{path}", text else continue) }
}

fn check_with_each_shift(command: Str) {
  with_shop(() => {
    for (name, alloy) in [("e", "Q"), ("a", "Ti64"), ("b", "Ti64"), ("c", "316L"), ("d", "IN718")] {
      output(submitting(name, "cube", alloy: alloy))
    }

    move_by_hand("shop/open/1", "shop/held")
    move_by_hand("shop/open/4", "shop/sealed/4")
    (shift, start) = (each(Shift.all), tree("shop"))

    answer = run_command(command)
    shift.carry_out()
    before = Outcome(answer)

    restore_shop(start)
    shift.carry_out()
    after = Outcome(run_command(command))

    for operation in 1..=operation_limit {
      restore_shop(start)
      (paused, moving) = run_paused_at(operation, command, () => shift.carry_out())
      if moving is none { return }
      outcome = Outcome(paused)
      if outcome != before { expect (operation, outcome) == (operation, after) }
    }
  })
}

test "a submission acts wholly before a move by hand, or wholly after it" with scenarios {
  set_time_limit(120s)
  (name, file, alloy) = each(
    ("a", "cube", "Ti64"),
    ("d", "cube", "IN718"),
    ("e", "cube", "Q"),
    ("f", "peg", "Ti64"),
    ("f", "slab", "Ti64"),
  )
  check_with_each_shift(submitting(name, file, alloy: alloy))
}

test "a command on a part acts wholly before a move by hand, or wholly after it" with scenarios {
  set_time_limit(120s)
  check_with_each_shift(each("find a", "find d", "find e", "pin a", "withdraw a", "withdraw d"))
}

test "a revision acts wholly before a move by hand, or wholly after it" with scenarios {
  set_time_limit(120s)
  options = each("--height 7", "--alloy 316L", "--alloy X", "--plate 1", "--alloy 316L --plate 3")
  check_with_each_shift("revise a {options}")
}

test "a command on plates acts wholly before a move by hand, or wholly after it" with scenarios {
  set_time_limit(120s)
  check_with_each_shift(each("list", "draw 1", "draw 2", "draw 4", "seal 1", "seal 2", "seal 4"))
}

// Runs a scene in which strut is on plate 3, and also on plate 1, which was set aside meanwhile.
fn with_two_struts(scene: fn()) {
  with_shop(() => {
    output(submitting("strut", "cube"))
    output(submitting("z", "cube", alloy: "Q"))
    move_by_hand("shop/open/1", "held")
    expect output(submitting("strut", "cube")).contains("plate=3 ")
    move_by_hand("held", "shop/open/1")
    scene()
  })
}

test "a plate that's put back isn't drawn with a part that was withdrawn or placed again"
    with scenarios {
  with_two_struts(() => {
    is_withdrawn = each(true, false)
    if is_withdrawn { output("withdraw strut") }
    since = if is_withdrawn { "withdrawn" } else { "placed on plate 3" }
    expect run_command("seal 1") == outdated("sealed/1", "strut has since been {since}")
    expect names_in("shop/sealed/1") == ["plate.json"]
    if not is_withdrawn { expect output("seal 3") == "shop/sealed/3/layout.svg" }
  })
}

// Writes a plate with one cube, as the versions before serials did.
fn write_old_plate(folder: Str, name: Str, alloy: Str = "Ti64") {
  part = `{"name":"NAME","alloy":"ALLOY","height":10.000,"due":"2027-03-15","clearance":1,`
    + `"outline":{"width":2,"depth":2,"blocks":[{"left":0,"top":0,"right":2,"bottom":2}]}}`
  plate = `{"parts":[{"part":`
    + part.replace("NAME", name).replace("ALLOY", alloy)
    + `,"spot":{"x":0,"y":0,"turn":"unturned"},"is_pinned":false}]}`
  write_file("shop/{folder}/plate.json", plate)
}

// Runs a scene in an older version's shop, where strut is in that folder, and was last offered to
// plate 3. Plate 2 has z.
fn with_old_strut(folder: Str, scene: fn()) {
  with_shop(() => {
    write_old_plate(folder, "strut")
    write_old_plate("open/2", "z", "Q")
    write_file("shop/parts/strut/last.json", `{"plate":3}`)
    write_file("shop/parts/z/last.json", `{"plate":2}`)
    scene()
  })
}

fn record_old_strut() { write_file("shop/drawn/3/1.json", `{"names":["strut"]}`) }

test "an older version's plate isn't drawn if its part has since been withdrawn" with scenarios {
  with_old_strut("open/1", () => {
    write_file("shop/parts/strut/withdrawn.json", `{"plate":3}`)
    if each(false, true) { write_file("shop/parts/strut/last.json", `{"plate":1}`) }
    for command in ["seal 1", "draw 1"] {
      expect run_command(command) == outdated("sealed/1", "strut has since been withdrawn")
    }
  })
}

test "an older version's plate isn't drawn if its part is on a newer one" with scenarios {
  (folder, command) = each(("open/1", "seal 1"), ("sealed/1", "draw 1"))
  with_old_strut(folder, () => {
    write_old_plate("open/3", "strut")
    expect run_command(command) == outdated("sealed/1", on_plate_3)
    expect output("seal 3") == "shop/sealed/3/layout.svg"
    expect run_command(command) == outdated("sealed/1", on_plate_3)

    move_by_hand("shop/sealed/3", "shop/sealed/7")
    expect output("seal 7") == "shop/sealed/7/layout.svg"
    expect run_command(command).exit_code == 3
  })
}

test "an older version's part that was archived isn't drawn or withdrawn from another plate"
    with scenarios {
  with_old_strut("open/1", () => {
    record_old_strut()
    expect run_command("withdraw strut") == archived_part("strut", 3)
    expect run_command("seal 1") == outdated("sealed/1", on_plate_3)

    // That's also how plate 3 looks if it's reopened and renumbered, and this is the way out.
    move_by_hand("shop/sealed/1", "shop/sealed/3")
    output("seal 3")
  })
}

test "an older version's plate is drawn if it was just renumbered, or just reopened"
    with scenarios {
  (number, was_drawn) = each((7, false), (7, true), (3, true))
  with_old_strut("sealed/{number}", () => {
    if was_drawn { record_old_strut() }
    if was_drawn and number != 3 { write_file("shop/sealed/{number}/layout.svg", "") }
    expect output("find strut").contains("plate={number} ")
    expect output("seal {number}") == "shop/sealed/{number}/layout.svg"
  })
}

test "an older version's two copies aren't both drawn by setting each aside in turn"
    with scenarios {
  with_old_strut("open/1", () => {
    output("seal 1")
    if each(false, true) { delete_by_hand("shop/sealed/1") }
    write_old_plate("open/3", "strut")
    expect run_command("withdraw strut").exit_code == 1
    expect run_command("seal 3") == outdated("sealed/3", "strut has since been placed on plate 1")
  })
}

test "a plate that's put back beside the sealed one with its number is refused" with scenarios {
  with_shop(() => {
    output(submitting("strut", "cube"))
    if each(false, true) {
      write_old_plate("open/1", "strut")
      write_file("shop/parts/strut/last.json", `{"plate":1}`)
      write_old_plate("sealed/1", "strut")
    } else {
      move_by_hand("shop/open/1", "held")
      output(submitting("strut", "cube"))
      output("seal 1")
      move_by_hand("held", "shop/open/1")
    }

    expect run_command("withdraw strut") == failure(1, "plate 1 is sealed")
    expect run_command("seal 1") == outdated("open/1", "strut has since been placed on plate 1")
  })
}

test "the other parts of a plate that can't be drawn are saved as README.md says" with scenarios {
  with_two_struts(() => {
    expect output(submitting("other", "cube")).contains("plate=1 ")
    expect run_command("seal 1") == outdated("sealed/1", on_plate_3)
    if each(false, true) {
      move_by_hand("shop/sealed/1", "shop/open/1")
      output("revise other --plate 3")
      delete_by_hand("shop/open/1")
    } else {
      delete_by_hand("shop/sealed/1")
      output(submitting("other", "cube"))
    }

    output("seal 3")
    expect is_drawn("strut", 3) and is_drawn("other", 3)
  })
}

test "a plate is sealed without reading the others, even if it was renumbered" with scenarios {
  with_two_plates(() => {
    write_file("shop/open/2/plate.json", "unreadable")
    move_by_hand("shop/open/1", "shop/open/7")
    output("seal 7")
  })
}

// Sends every plate to print, and returns how many drawings have strut.
fn strut_count() -> Int {
  for number in names_in("shop/open") + names_in("shop/sealed") { _ = run_command("seal {number}") }
  tree("shop").count((path, text) => {
    path.ends_with("layout.svg") and (text else "").contains("<title>strut<")
  })
}

test "a command on one copy can't do harm if the other is put back and drawn meanwhile"
    with scenarios {
  set_time_limit(120s)
  with_two_struts(() => {
    (own, other) = each((1, 3), (3, 1))
    move_by_hand("shop/open/{other}", "held")
    command =
      each("seal {own}", "withdraw strut", "revise strut --alloy Q", submitting("strut", "cube"))
    is_own_gone = command.starts_with("submit") or each(false, true)
    if command.starts_with("submit") { move_by_hand("shop/open/{own}", "shop/earlier") }
    answer = answer_despite(command, () => {
      if is_own_gone {
        for status in shop.Status.all {
          move_by_hand("shop/{status.name}/{own}", "shop/aside", unless: [:missing])
        }
      }

      move_by_hand("held", "shop/sealed/4")
      _ = run_command("seal 4")
    }) else return

    move_by_hand("shop/earlier", "shop/sealed/8", unless: [:missing])
    move_by_hand("shop/aside", "shop/sealed/9", unless: [:missing])
    is_withdrawn = command == "withdraw strut" and answer.exit_code == 0
    expect strut_count() == if is_withdrawn { 0 } else { 1 }
  })
}

test "whatever stops the seal of an earlier copy, only one copy is drawn" with scenarios {
  set_time_limit(120s)
  with_two_struts(() => {
    move_by_hand("shop/open/3", "held", is_durable: true)
    _ = simulate(() => run_command("seal 1"))
    if each(false, true) {
      output("seal 1")
      scenarios.power_loss()
    }

    move_by_hand("held", "shop/sealed/3")
    _ = run_command("seal 3")
    expect strut_count() == 1
  })
}

test "both copies are sealed, revised and withdrawn at once" with scenarios {
  with_two_struts(() => {
    commands = ["seal 1", "revise strut --alloy Q", "withdraw strut", "seal 3", "seal 2"]
    answers = simulate(only: [], () => tasks.map(commands, command => run_command(command)))
    expect answers[0].exit_code == 3 and answers[0].stderr.contains("strut has since been")
    expect strut_count() == answers[2].exit_code
  })
}
