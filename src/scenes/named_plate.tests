// With `revise --plate`, the part goes on that plate or nothing changes.
import tasks
import server/scenarios {
  CommandResult, check_all_or_nothing, check_concurrent, read_file, run_command, write_file,
}
import ./helpers/by_hand { move_by_hand }
import ./helpers/command_sets { Shuffle, crowded_state, drawn_versions, untidied }
import ./helpers/commands { output, state, submitting }
import ./helpers/files { drawing_of }
import ./helpers/pausing { answer_despite }
import ./helpers/refusals {
  archived_part, archived_plate, empty_plate, failure, kept_off, must_move, no_room, other_alloy,
  refused_revision, withdrawn_part,
}
import ./helpers/shops {
  with_archived_plate, with_crowded_plate, with_printer, with_shop, with_three_discs,
  with_two_plates,
}

test "a named plate takes a part if it's open, and has its alloy and room" with scenarios {
  with_printer("--width 20 --depth 10 --clearance 1", () => {
    write_file("bracket", "######\n##\n##\n")
    write_file("square", "###\n###\n###\n")
    write_file("wide", "#################\n".repeat(10))
    output(submitting("done", "cube") + " --due 2027-03-01")
    move_by_hand("shop/open/1", "shop/sealed/1")
    output(submitting("left", "bracket", "40"))
    output(submitting("right", "bracket", "35") + " --due 2027-03-12")
    output(submitting("tower", "cube", "100") + " --due 2027-03-05")
    output(submitting("hub", "square", "20", "316L") + " --due 2027-03-20")
    output(submitting("slab", "wide", "20") + " --due 2027-03-02")
    expect output("find tower").contains("plate=2 status=open x=10 y=0 turn=0")

    expect output("revise tower --plate 4")
      == "part=tower plate=4 status=open x=18 y=0 turn=0 pinned=no added_seconds=3600 moved=0"
    expect output("revise tower --plate 4")
      == "part=tower plate=4 status=open x=18 y=0 turn=0 pinned=no added_seconds=0 moved=0"
    expect refused_revision("right --plate 4") == kept_off("right", 4, no_room)
    expect refused_revision("hub --plate 2") == kept_off("hub", 2, other_alloy)
    expect output("revise hub --alloy Ti64 --plate 2")
      == "part=hub plate=2 status=open x=10 y=0 turn=0 pinned=no added_seconds=-10800 moved=0"
    expect refused_revision("tower --plate 3") == empty_plate(3)
    expect refused_revision("tower --plate 1") == failure(1, "plate 1 is sealed")
    expect run_command("revise hub --outline - --height 100 --plate 2", input: "##\n##\n")
      == CommandResult {
        stdout: "part=hub plate=2 status=open x=10 y=0 turn=0 pinned=no added_seconds=10844 moved=0\n",
      }
  })
}

test "a named plate has to be open, and the part's own refusals come first" with scenarios {
  with_archived_plate(() => {
    output(submitting("a", "cube"))
    expect refused_revision("a --height 7 --plate 1") == archived_plate(1)
    for number in [3, Int.max_value()] {
      expect refused_revision("a --height 7 --plate {number}")
        == failure(1, "there's no plate {number}")
    }

    for number in ["0", "-1", "1.5", "two", ""] {
      expect refused_revision("a --height 7 --plate={number}").exit_code == 2
    }

    expect run_command(submitting("b", "cube") + " --plate 2").exit_code == 2
    expect refused_revision("b --plate 9") == failure(1, "there's no part b")
    expect refused_revision("left --plate 9") == archived_part("left", 1)
    expect refused_revision("a --height 301 --plate 9")
      == failure(1, "the part is refused: it's taller than the printer can build")

    output(submitting("b", "cube"))
    output("withdraw b")
    expect refused_revision("b --plate 9") == withdrawn_part("b", 2)

    output("seal 2")
    output(submitting("c", "cube"))
    for options in ["--plate 3", "--plate 9", "--height 7 --plate 2"] {
      expect refused_revision("a {options}") == failure(1, "plate 2 is sealed")
    }

    expect output("revise a --height 10 --plate 2")
      == "part=a plate=2 status=sealed x=0 y=0 turn=0 pinned=no added_seconds=0 moved=0"
  })
}

test "a part stays on a named plate that's slower, until it's revised without one" with scenarios {
  with_shop(() => {
    output(submitting("a", "cube", "50"))
    output(submitting("b", "cube", "50"))
    output(submitting("c", "bar"))
    expect output("revise b --due 2027-03-01 --plate 2")
      == "part=b plate=2 status=open x=5 y=0 turn=0 pinned=no added_seconds=7200 moved=0"
    expect output("revise b --height 40 --plate 2")
      == "part=b plate=2 status=open x=5 y=0 turn=0 pinned=no added_seconds=-1808 moved=0"
    expect refused_revision("b --outline bar --plate 2") == kept_off("b", 2, no_room)
    expect refused_revision("b --alloy 316L --plate 2") == kept_off("b", 2, other_alloy)
    expect output("revise b --height 45").contains("plate=1 ")
  })
}

test "a named plate is rearranged as it would be for a submission" with scenarios {
  with_three_discs(() => {
    output(submitting("d4", "disc", "20", "316L"))
    output("pin d3")
    expect refused_revision("d4 --alloy Ti64 --plate 1") == kept_off("d4", 1, no_room)

    output("unpin d3")
    expect output("revise d4 --alloy Ti64 --plate 1")
      == "part=d4 plate=1 status=open x=8 y=8 turn=0 pinned=no added_seconds=-10800 moved=1"
    expect output("find d3") == "part=d3 plate=1 status=open x=0 y=8 turn=0 pinned=no"
  })
}

test "naming a plate never moves a pinned part" with scenarios {
  with_shop(() => {
    output(submitting("a", "cube") + " --pin")
    output(submitting("b", "peg"))
    output(submitting("c", "cube", alloy: "316L"))
    expect refused_revision("a --alloy 316L --plate 2") == kept_off("a", 2, must_move, true)
    expect refused_revision("a --outline bar --plate 1") == kept_off("a", 1, must_move, true)
    expect refused_revision("a --outline slab --plate 1") == kept_off("a", 1, no_room, true)
    expect refused_revision("a --plate 2") == kept_off("a", 2, other_alloy, true)
    expect refused_revision("a --plate 3") == failure(1, "there's no plate 3")
    expect output("revise a --height 20 --plate 1")
      == "part=a plate=1 status=open x=0 y=0 turn=0 pinned=yes added_seconds=1808 moved=0"

    output("unpin a")
    expect output("revise a --outline bar --plate 1").ends_with("added_seconds=16 moved=1")
  })
}

test "only the named plate's damage stops a part from being sent there" with scenarios {
  with_two_plates(() => {
    output(submitting("e", "slab"))
    write_file("shop/open/3/plate.json", "unreadable")
    expect refused_revision("a --plate 3").exit_code == 3
    expect output("revise a --alloy 316L --plate 2").contains("plate=2 ")
  })
}

test "a part isn't sent to a plate that was put back with its namesake" with scenarios {
  with_two_plates(() => {
    move_by_hand("shop/open/1", "scrapped")
    output(submitting("a", "cube"))
    move_by_hand("scrapped", "shop/open/1")
    expect refused_revision("a --plate 1")
      == failure(3, "shop/open/1 is damaged: it has a second part named a")
  })
}

// Sends the cube a, of the two plates, to its own plate or to the other. It becomes 7 mm tall.
fn sending_to(number: Int) -> Text {
  "revise a --height 7 --plate {number} --alloy {if number == 1 { "Ti64" } else { "316L" }}"
}

test "a part that's sent while either plate is sealed goes on the named one, or stays as it was"
    with scenarios {
  set_time_limit(120s)
  with_two_plates(() => {
    (named, sealed, is_alone) = each((1, 1, false), (2, 1, false), (2, 1, true), (2, 2, false))
    if is_alone { output("withdraw b") }
    by_hand = each(false, true)
    answer = answer_despite(sending_to(named), () => {
      if by_hand {
        move_by_hand("shop/open/{sealed}", "shop/sealed/{sealed}", unless: [:missing])
      }

      if run_command("seal {sealed}").exit_code == 0 { write_file("first.svg", drawing_of(sealed)) }
    }) else return

    versions = drawn_versions()
    expect read_file("shop/sealed/{sealed}/layout.svg") == read_file("first.svg")
    if answer.exit_code == 0 {
      expect versions == [(named, 7)] and answer.stdout.contains("plate={named} ")
    } else {
      expect answer == failure(1, "plate {sealed} is sealed") and versions == [(1, 10)]
    }
  })
}

test "sending a part and another command act as if one ran after the other" with scenarios {
  set_time_limit(120s)
  with_two_plates(() => {
    output("withdraw d")
    other = each(
      submitting("e", "bar", alloy: "316L"),  // This takes the last room on plate 2.
      "withdraw c",                           // This empties it.
      "revise c --alloy IN718",
      "pin a",
      sending_to(2),
    )
    (first, second) = each((sending_to(2), other), (other, sending_to(2)))
    check_concurrent(first, second, reads: state)
  })
}

test "parts that are sent opposite ways act as if one went after the other" with scenarios {
  with_shop(() => {
    // A spot that still fits is taken, so the first free one mustn't depend on whether a has left.
    for name in ["b", "gap", "a"] { output(submitting(name, "cube")) }
    output("withdraw gap")
    output(submitting("c", "cube", alloy: "316L"))
    other = "revise c --alloy Ti64 --plate 1"
    (first, second) = each((sending_to(2), other), (other, sending_to(2)))
    check_concurrent(first, second, reads: state)
  })
}

test "a named plate is rearranged wholly or not at all, whatever overtakes that" with scenarios {
  set_time_limit(120s)
  with_crowded_plate(false, () => {
    output(submitting("d", "brick", alloy: "316L"))
    other = each(Shuffle.add_rod, :add_peg, :pin, :seal)
    check_concurrent("revise d --alloy Ti64 --plate 1", other.arguments(), reads: crowded_state)
  })
}

test "whatever fails, a part is sent wholly or not at all, and can be sent again" with scenarios {
  set_time_limit(120s)
  with_two_plates(() => {
    if each(false, true) { output("withdraw b") }
    check_all_or_nothing(
      sending_to(2),
      reads: ["list", "find a", "draw 1", "draw 2"],
      ignored_files: untidied,
    )
  })
}

test "whatever stops a part's sending, it can be sent back unless its plate was emptied"
    with scenarios {
  set_time_limit(120s)
  with_two_plates(() => {
    is_alone = each(false, true)
    if is_alone { output("withdraw b") }
    _ = simulate(() => run_command(sending_to(2)))
    answer = run_command(sending_to(1))
    if is_alone and answer.exit_code != 0 {
      expect answer == empty_plate(1) and drawn_versions() == [(2, 7)]
    } else {
      expect answer.stdout.contains("plate=1 ") and drawn_versions() == [(1, 7)]
    }
  })
}

test "a named plate that's opened and sealed meanwhile isn't said to be archived" with scenarios {
  with_shop(() => {
    output(submitting("a", "cube"))
    answer = answer_despite("revise a --plate 2", () => {
      output(submitting("b", "slab"))
      output("seal 2")
    }) else return

    expect [failure(1, "there's no plate 2"), failure(1, "plate 2 is sealed")].has(answer)
  })
}

test "a part isn't its own namesake if its plate gets the named number meanwhile" with scenarios {
  with_shop(() => {
    output(submitting("a", "cube"))
    answer =
      answer_despite(sending_to(2), () => move_by_hand("shop/open/1", "shop/open/2")) else return
    if answer.exit_code == 0 {
      expect drawn_versions() == [(2, 7)]
    } else {
      expect answer.exit_code == 1 and drawn_versions() == [(2, 10)]
    }
  })
}

test "parts are sent opposite ways and to the last room, while the operator seals" with scenarios {
  with_shop(() => {
    for name in ["a", "b", "c", "d", "e"] { output(submitting(name, "cube")) }
    sendings = [("a", 1, 2), ("b", 1, 2), ("c", 1, 2), ("d", 2, 1), ("e", 2, 1)]
    commands = sendings.map(((name, _, to)) => "revise {name} --height 7 --plate {to}")
      + ["seal {each(1, 2, 3)}"]
    answers = simulate(only: [], () => tasks.map(commands, command => run_command(command)))
    expect answers.all(answer => answer.exit_code is 0 | 1)

    _ = drawn_versions()
    drawings = [1, 2, 3].map(number => read_file("shop/sealed/{number}/layout.svg") else "")
    for at, (name, from, to) in sendings {
      (number, height) = if answers[at].exit_code == 0 { (to, 7) } else { (from, 10) }
      expect drawings[number - 1].contains(". {name}: {height} mm")
      expect drawings.join("").count("<title>{name}<") == 1
    }
  })
}
