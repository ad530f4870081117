// Whatever overtakes or stops a revision or a withdrawal, its part is on one plate in one version,
// or is withdrawn, and the answer is true.
import tasks
import server/scenarios { check_all_or_nothing, check_concurrent, read_file, run_command }
import ./helpers/by_hand { delete_by_hand, move_by_hand }
import ./helpers/command_sets { Amendment, drawn_versions, untidied }
import ./helpers/commands { output, state, submitting }
import ./helpers/files { drawing_of }
import ./helpers/pausing { run_paused }
import ./helpers/refusals { archived_part, failure, withdrawn_part }
import ./helpers/shops { with_crowded_plate, with_shop, with_two_plates }

test "an amendment that's overtaken by a seal of either plate gives a true answer" with scenarios {
  set_time_limit(120s)
  with_two_plates(() => {
    if each(false, true) { output("withdraw b") }
    (amendment, sealed) =
      each((Amendment.withdraw, 1), (:stay, 1), (:move, 1), (:move, 2), (:open, 1))
    by_hand = each(false, true)
    (answer, sealing) = run_paused(amendment.arguments, () => {
      if by_hand {
        move_by_hand("shop/open/{sealed}", "shop/sealed/{sealed}", unless: [:missing])
      }

      _ = run_command("seal {sealed}")
      read_file("shop/sealed/{sealed}/layout.svg")
    })

    first_drawing = sealing else return
    versions = drawn_versions()
    expect read_file("shop/sealed/{sealed}/layout.svg") == first_drawing
    if answer.exit_code != 0 {
      expect answer == failure(1, "plate 1 is sealed") and versions == [(1, 10)]
    } else if amendment == :withdraw {
      expect versions == []
    } else {
      [(number, 7)] = versions else panic("the drawings have {versions}")
      expect answer.stdout.contains("plate={number} ")
    }
  })
}

test "whatever fails, a revision happens wholly or not at all" with scenarios {
  set_time_limit(120s)
  with_two_plates(() => {
    (amendment, is_alone) = each(
      (Amendment.stay, false),
      (Amendment.move, false),
      (Amendment.move, true),
      (Amendment.open, false),
    )
    if is_alone { output("withdraw b") }
    check_all_or_nothing(
      amendment.arguments,
      reads: ["list", "find a", "draw 1", "draw 2"],
      ignored_files: untidied,
    )
  })
}

test "whatever fails, a revision that rearranges another plate happens wholly or not at all"
    with scenarios {
  set_time_limit(120s)
  with_crowded_plate(false, () => {
    output(submitting("d", "brick", alloy: "316L"))
    check_all_or_nothing(
      "revise d --alloy Ti64",
      reads: ["list", "draw 1", "draw 2"],
      ignored_files: ["shop/parts/d/last.json", "shop/drawn/2/emptied/plate.json"],
    )
  })
}

test "whatever stops an amendment, later commands all see one version with nothing mended"
    with scenarios {
  set_time_limit(120s)
  with_two_plates(() => {
    (amendment, is_alone) = each(
      (Amendment.withdraw, true),
      (Amendment.move, false),
      (Amendment.move, true),
      (Amendment.open, false),
    )
    if is_alone { output("withdraw b") }
    answer = simulate(() => run_command(amendment.arguments))

    // The old plate is changed again, or is sealed by hand just as it was left.
    if each(false, true) {
      move_by_hand("shop/open/1", "shop/sealed/1", unless: [:missing])
    } else {
      output(submitting("e", "peg"))
      output("withdraw e")
    }

    versions = drawn_versions()
    has_happened = versions != [(1, 10)]
    expect has_happened or answer.exit_code != 0
    if has_happened { expect versions == amendment.versions() }

    // Each plate answers for itself, so the others can be archived.
    number = if has_happened { amendment.number } else { 1 }
    for other in 1..=3 {
      if other != number { delete_by_hand("shop/sealed/{other}") }
    }

    if number == 0 {
      expect run_command("find a") == withdrawn_part("a", 1)
    } else {
      expect output("find a").contains("plate={number} status=sealed")
      delete_by_hand("shop/sealed/{number}")
      expect run_command(submitting("a", "cube")) == archived_part("a", number)
    }
  })
}

test "two commands on one name act as if one ran after the other" with scenarios {
  set_time_limit(120s)
  with_two_plates(() => {
    commands = Amendment.all.map(amendment => "{amendment.arguments}")
      + ["revise a --due 2027-03-01", "pin a", "find a", submitting("a", "cube")]
    (first, second) = (each(0..commands.size), each(0..commands.size))
    if min(first, second) >= Amendment.all.size { return }
    check_concurrent(commands[first], commands[second], reads: ["list", "find a"])
  })
}

test "a revision notices that its neighbour has left" with scenarios {
  with_shop(() => {
    output(submitting("a", "cube"))
    output(submitting("b", "cube"))
    revision = each("revise a --outline bar", "revise a --alloy 316L")
    check_concurrent(revision, "withdraw b", reads: state)
  })
}

test "parts swap plates, and one is revised twice, while the operator seals" with scenarios {
  with_two_plates(() => {
    commands = [
      "revise a --alloy 316L",
      "revise c --alloy Ti64",
      "revise a --height 7",
      "revise b --alloy IN718",
      "withdraw d",
      "seal {each(1, 2)}",
    ]
    answers = simulate(only: [], () => tasks.map(commands, command => run_command(command)))
    expect answers.all(answer => answer.exit_code is 0 | 1)

    [(number, height)] = drawn_versions() else panic("a isn't on just one drawing")
    expect (height == 7) == (answers[2].exit_code == 0)
    expect drawing_of(number).contains(": 316L (sealed)") == (answers[0].exit_code == 0)

    drawings = [1, 2, 3, 4, 5].filter_map(at => read_file("shop/sealed/{at}/layout.svg")).join("")
    expect drawings.count("<title>b<") == 1 and drawings.count("<title>c<") == 1
    expect drawings.count("<title>d<") == answers[4].exit_code
  })
}
