// The shop remembers a plate's number and its parts' names just if it has given out its drawing.
import server/scenarios { CommandResult, read_file, run_command, write_file }
import ./helpers/by_hand { delete_by_hand, move_by_hand }
import ./helpers/commands { open_plate_count, output, submitting }
import ./helpers/pausing { answer_despite, run_paused }
import ./helpers/refusals { archived_part, archived_plate }
import ./helpers/shops { with_archived_plate, with_shop }

test "an archived plate's number isn't used again" with scenarios {
  with_archived_plate(() => {
    expect output(submitting("other", "cube")).contains("plate=2 ")
    expect run_command(each("seal 1", "draw 1")) == archived_plate(1)
    expect output("find other").contains("plate=2 status=open")
  })
}

test "an archived part isn't placed again, and is found once its plate is put back" with scenarios {
  with_archived_plate(() => {
    command = each(
      submitting("left", "cube"),
      submitting("left", "peg"),
      "find left",
      "pin left",
      "unpin left",
    )
    expect run_command(command) == archived_part("left", 1)
    expect open_plate_count() == 0

    move_by_hand("archive", "shop/sealed/1")
    expect output(submitting("left", "cube"))
      == "part=left plate=1 status=sealed x=0 y=0 turn=0 pinned=no added_seconds=0 moved=0"
  })
}

test "a plate that never had a drawing is forgotten" with scenarios {
  with_archived_plate(() => {
    output(submitting("other", "cube"))
    delete_by_hand("shop/open/2")
    expect output(submitting("other", "cube")).contains("plate=2 status=open")
  })
}

fn is_on_archived_drawing(name: Str) -> Bool {
  read_file("archive/layout.svg") is some(drawing) and drawing.contains("<title>{name}</title>")
}

// Checks the answer to a cube that was sent again after plate 1 had been moved to archive.
fn expect_printed_once(name: Str, resent: CommandResult) {
  if is_on_archived_drawing(name) {
    expect resent == archived_part(name, 1)
    expect not output(submitting("new", "slab")).contains("plate=1 ")
  } else {
    expect resent.exit_code == 0 and resent.stdout.contains("status=open")
  }
}

test "whatever stops a seal, its parts are remembered just if it made the drawing" with scenarios {
  with_shop(() => {
    output(submitting("a", "cube"))
    _ = simulate(() => run_command("seal 1"))
    if read_file("shop/open/1/plate.json") is not none { return }

    if each(false, true) { output(each("find a", "draw 1")) }  // These sync the plate's folder.
    move_by_hand("shop/sealed/1", "archive", is_durable: true)
    expect_printed_once("a", run_command(submitting("a", "cube")))
  })
}

test "whatever stops the seal of a reopened plate, its first drawing is remembered" with scenarios {
  with_shop(() => {
    output(submitting("a", "cube"))
    output("seal 1")
    move_by_hand("shop/sealed/1", "shop/open/1")
    scenarios.remove_file("shop/open/1/layout.svg")
    output(submitting("b", "cube"))
    _ = simulate(() => run_command("seal 1"))
    if read_file("shop/open/1/plate.json") is not none { return }

    is_sealed_again = each(false, true)
    if is_sealed_again { output("seal 1") }
    move_by_hand("shop/sealed/1", "archive", is_durable: true)
    expect run_command(submitting("a", "cube")) == archived_part("a", 1)
    expect_printed_once("b", run_command(submitting("b", "cube")))
  })
}

test "a plate that's taken out during its seal is remembered just if it gets its drawing"
    with scenarios {
  with_shop(() => {
    output(submitting("a", "cube"))
    move_by_hand("shop/open/1", "shop/sealed/1")
    (sealing, resent) = run_paused("seal 1", () => {
      move_by_hand("shop/sealed/1", "archive")
      run_command(submitting("a", "cube"))
    })

    expect_printed_once("a", resent else return)

    // A seal that hadn't begun finds the new plate 1.
    drawing_count =
      ["archive", "shop/sealed/1"].count(at => read_file("{at}/layout.svg") is not none)
    expect (sealing.exit_code, drawing_count) is (0, 1) | (1, 0)
  })
}

test "a submission that's overtaken by archiving takes neither a drawn name nor its number"
    with scenarios {
  with_shop(() => {
    // It's sent before the other script's a, or after it, or it's another part.
    (name, is_first_to_come) = each(("a", true), ("a", false), ("b", true))
    if not is_first_to_come { output(submitting("a", "cube")) }
    sent = answer_despite(submitting(name, "cube"), () => {
      output(submitting("a", "cube"))
      output("seal 1")
      move_by_hand("shop/sealed/1", "archive")
    }) else return

    if is_on_archived_drawing(name) {
      expect sent.stdout.contains("plate=1 ") or sent == archived_part(name, 1)
      expect open_plate_count() == 0
    } else {
      expect sent.stdout.contains("plate=2 ") and open_plate_count() == 1
    }
  })
}

test "a submission that's stopped before it places its part leaves the name free" with scenarios {
  with_shop(() => {
    output(submitting("a", "cube"))
    _ = simulate(() => run_command(submitting("b", "cube")))
    output("seal 1")
    move_by_hand("shop/sealed/1", "archive", is_durable: true)
    expect_printed_once("b", run_command(submitting("b", "cube")))
  })
}

test "a plate that was drawn with no record is remembered once it's sealed again" with scenarios {
  with_shop(() => {
    output(submitting("a", "cube"))
    output("seal 1")
    delete_by_hand("shop/drawn")  // This is how older versions left a shop.
    expect output("find a").contains("plate=1 status=sealed")

    output("seal 1")
    delete_by_hand("shop/sealed/1")
    expect run_command(submitting("a", "cube")) == archived_part("a", 1)
    expect output(submitting("b", "cube")).contains("plate=2 ")
  })
}

test "a new part is placed without reading the archived plates' names" with scenarios {
  with_archived_plate(() => {
    write_file("shop/drawn/1/1.json", "unreadable")
    expect output(submitting("other", "cube")).contains("plate=2 ")

    resent = run_command(submitting("left", "cube"))
    expect resent.exit_code == 3 and resent.stderr.contains("shop/drawn/1/1.json is damaged")
  })
}

test "a plate that's sealed by hand, drawn and archived isn't printed again" with scenarios {
  with_shop(() => {
    output(submitting("strut", "cube"))
    move_by_hand("shop/open/1", "shop/sealed/1")
    drawing = run_command("draw 1").stdout
    expect drawing.contains("(sealed)")

    move_by_hand("shop/sealed/1", "archive")
    expect run_command(submitting("strut", "cube")) == archived_part("strut", 1)
    expect read_file("archive/layout.svg") == drawing
  })
}

test "however a plate came to be in sealed/, a sealed drawing keeps its number and its names"
    with scenarios {
  with_shop(() => {
    output(submitting("a", "cube"))
    number = each(1, 7)
    if each(false, true) {
      output("seal 1")
      if each(false, true) { delete_by_hand("shop/drawn") }  // This is how older versions left it.
      if number != 1 { move_by_hand("shop/sealed/1", "shop/sealed/{number}") }
    } else {
      move_by_hand("shop/open/1", "shop/sealed/{number}")
      if each(false, true) { write_file("shop/sealed/{number}/layout.svg", "") }  // As `>` does.
    }

    drawing = run_command("draw {number}").stdout
    expect drawing.contains("Plate {number}: Ti64 (sealed)")
    delete_by_hand("shop/sealed/{number}")
    expect run_command(submitting("a", "cube")) == archived_part("a", number)
    expect output(submitting("b", "cube")).contains("plate={number + 1} ")
  })
}

test "whatever stops a draw, what it printed is remembered" with scenarios {
  with_shop(() => {
    output(submitting("a", "cube"))
    move_by_hand("shop/open/1", "shop/sealed/1", is_durable: true)
    printed = simulate(() => run_command("draw 1")).stdout
    move_by_hand("shop/sealed/1", "archive", is_durable: true)
    expect printed == "" or is_on_archived_drawing("a")
    expect_printed_once("a", run_command(submitting("a", "cube")))
  })
}
