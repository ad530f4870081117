// A command acts wholly before a plate is moved by hand, or wholly after.
import server/scenarios { CommandResult, run_command, write_file }
import ./helpers/by_hand { delete_by_hand, move_by_hand }
import ./helpers/commands { open_plate_count, output, submitting }
import ./helpers/files { tree }
import ./helpers/pausing {
  answer_despite, operation_limit, outputs_despite, run_paused, run_paused_at,
}
import ./helpers/shops { with_shop }

test "a part that's sent again while its open plate is taken out isn't said to be damaged"
    with scenarios {
  with_shop(() => {
    output(submitting("a", "peg"))
    (receipt, _) = outputs_despite(submitting("a", "peg"), () => {
      move_by_hand("shop/open/1", "scrapped")
      output("list")
    }) else return

    expect open_plate_count() == if receipt.contains("added_seconds=0") { 0 } else { 1 }
  })
}

test "no command finds a sound shop damaged because a plate is taken out meanwhile" with scenarios {
  with_shop(() => {
    output(submitting("a", "peg"))
    command =
      each(submitting("a", "peg"), submitting("b", "peg"), "find a", "pin a", "list", "draw 1")
    is_archived = each(false, true)
    (answer, _) = run_paused(command, () => {
      if is_archived { output("seal 1") }
      move_by_hand(if is_archived { "shop/sealed/1" } else { "shop/open/1" }, "archive")
    })

    expect answer.exit_code is 0 | 1
  })
}

test "a plate that's moved while a command waits for it isn't called sealed" with scenarios {
  with_shop(() => {
    output(submitting("strut", "cube"))
    (command, to) = each((submitting("strut", "cube"), "scrapped"), ("withdraw strut", "7"))
    answer = answer_despite(command, () => {
      move_by_hand("shop/open/1", if to == "7" { "shop/open/7" } else { "scrapped" }, unless: [
        :missing,
      ])
    }) else return

    expect answer.exit_code == 0 and not answer.stdout.contains("sealed")
  })
}

// What the operator may do by hand, where plates 2 and 3 are open, 4 is sealed and one is set
// aside.
table Shift       | from: Path      | to: Path {
  take_out        | "shop/open/2"   | "shop/scrapped"
  renumber        | "shop/open/2"   | "shop/open/1"
  take_next       | "shop/open/2"   | "shop/open/5"
  seal_as_other   | "shop/open/2"   | "shop/sealed/1"
  renumber_other  | "shop/open/3"   | "shop/open/1"
  reopen          | "shop/sealed/4" | "shop/open/4"
  renumber_sealed | "shop/sealed/4" | "shop/sealed/1"
  put_back        | "shop/held"     | "shop/open/1"
}

// Does nothing if the plate has gone, or its new name is taken.
fn Shift.carry_out(self) { move_by_hand(@from, @to, unless: [:missing, :exists]) }

// What a command answered, and the plates and drawings that it left.
data Outcome { answer: CommandResult, plates: Map<Text, Text?> }

fn Outcome.new(take answer: CommandResult) -> Outcome {
  var plates = tree("shop")
  plates.retain((path, _) => {
    not path.contains("kept-by-plate") and (path.ends_with("/plate.json") or path.ends_with(".svg"))
  })

  Outcome { answer, plates }
}

fn restore_shop(files: Map<Text, Text?>) {
  delete_by_hand("shop")
  for path, text in files { write_file("shop/{path}", text else continue) }
}

fn check_with_each_shift(command: Str) {
  with_shop(() => {
    for (name, alloy) in [("e", "Q"), ("a", "Ti64"), ("b", "Ti64"), ("c", "316L"), ("d", "IN718")] {
      output(submitting(name, "cube", alloy: alloy))
    }

    move_by_hand("shop/open/1", "shop/held")
    move_by_hand("shop/open/4", "shop/sealed/4")
    (shift, start) = (each(Shift.all), tree("shop"))

    answer = run_command(command)
    shift.carry_out()
    before = Outcome(answer)

    restore_shop(start)
    shift.carry_out()
    after = Outcome(run_command(command))

    for operation in 1..=operation_limit {
      restore_shop(start)
      (paused, moving) = run_paused_at(operation, command, () => shift.carry_out())
      if moving is none { return }
      outcome = Outcome(paused)
      if outcome != before { expect (operation, outcome) == (operation, after) }
    }
  })
}

test "a submission acts wholly before a move by hand, or wholly after it" with scenarios {
  set_time_limit(120s)
  (name, file, alloy) = each(
    ("a", "cube", "Ti64"),
    ("d", "cube", "IN718"),
    ("e", "cube", "Q"),
    ("f", "peg", "Ti64"),
    ("f", "slab", "Ti64"),
  )
  check_with_each_shift(submitting(name, file, alloy: alloy))
}

test "a command on a part acts wholly before a move by hand, or wholly after it" with scenarios {
  set_time_limit(120s)
  check_with_each_shift(each("find a", "find d", "find e", "pin a", "withdraw a", "withdraw d"))
}

test "a revision acts wholly before a move by hand, or wholly after it" with scenarios {
  set_time_limit(120s)
  options = each("--height 7", "--alloy 316L", "--alloy X", "--plate 1", "--alloy 316L --plate 3")
  check_with_each_shift("revise a {options}")
}

test "a command on plates acts wholly before a move by hand, or wholly after it" with scenarios {
  set_time_limit(120s)
  check_with_each_shift(each("list", "draw 1", "draw 2", "draw 4", "seal 1", "seal 2", "seal 4"))
}
