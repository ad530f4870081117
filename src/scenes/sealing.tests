// A sealed plate is drawn and takes no more parts, and a submission that races with that isn't
// lost.
import tasks
import server/scenarios { read_file, run_command, write_file }
import ./helpers/by_hand { delete_by_hand, move_by_hand }
import ./helpers/commands { output, submitting }
import ./helpers/files { drawing_of, is_drawn, tree }
import ./helpers/pausing { outputs_despite }
import ./helpers/refusals { failure }
import ./helpers/shops { with_shop }

test "a sealed plate is drawn, and takes no more parts" with scenarios {
  with_shop(() => {
    output(submitting("a", "cube"))
    expect output("seal 1") == "shop/sealed/1/layout.svg"
    expect is_drawn("a", 1)
    drawing = drawing_of(1)
    expect output(submitting("b", "cube")).contains("plate=2")
    output("seal 1")
    expect drawing_of(1) == drawing
    expect run_command("seal 3") == failure(1, "there's no plate 3")
  })
}

test "a plate that's moved back to open/ isn't changed while it has its drawing" with scenarios {
  with_shop(() => {
    output(submitting("a", "cube"))
    output("seal 1")
    move_by_hand("shop/sealed/1", "shop/open/1")
    expect run_command(each(submitting("b", "cube"), "pin a"))
      == failure(3, "shop/open/1 is damaged: it was sealed. To reopen it, remove its layout.svg")

    move_by_hand("shop/open/1/layout.svg", "shop/old.svg")
    expect output(submitting("b", "cube")).contains("plate=1 status=open")
  })
}

test "a plate can be drawn before it's sealed" with scenarios {
  with_shop(() => {
    output(submitting("a", "cube"))
    expect output("draw 1").contains("Plate 1: Ti64 (open, so it may still change)")
    output("seal 1")
    expect run_command("draw 1").stdout == drawing_of(1)
    expect run_command("draw 2") == failure(1, "there's no plate 2")
  })
}

test "a draw never seals an open plate, or changes a drawing that's remembered" with scenarios {
  with_shop(() => {
    output(submitting("a", "cube"))
    if each(false, true) {
      output("seal 1")
      write_file("shop/sealed/1/layout.svg", drawing_of(1) + "<!-- checked -->")
    }

    before = tree("shop")
    output("draw 1")
    expect tree("shop") == before
  })
}

test "a submission that's overtaken by a seal is on the drawing or on another plate"
    with scenarios {
  with_shop(() => {
    output(submitting("a", "cube"))
    by_hand = each(false, true)
    (receipt, _) = outputs_despite(submitting("b", "cube"), () => {
      if by_hand { move_by_hand("shop/open/1", "shop/sealed/1") }
      output("seal 1")
    }) else return

    expect is_drawn("a", 1)
    expect is_drawn("b", 1) == receipt.contains("plate=1")
    if not is_drawn("b", 1) {
      output("seal 2")
      expect is_drawn("b", 2) and receipt.contains("plate=2")
    }
  })
}

test "a submission isn't lost if its plate is taken away, even if the number is used again"
    with scenarios {
  with_shop(() => {
    output(submitting("a", "cube"))
    is_number_freed = each(false, true)
    race = outputs_despite(submitting("b", "cube"), () => {
      if is_number_freed {
        move_by_hand("shop/open/1", "shop/sealed/1")
        output("draw 1")
        delete_by_hand("shop/drawn")
      } else {
        output("seal 1")
      }

      move_by_hand("shop/sealed/1", "shop/printed")
      output(submitting("c", "cube"))
    })

    if race is none { return }
    drawing = read_file("shop/printed/layout.svg") else panic("it was drawn")
    expect drawing.contains("<title>b</title>")
      != run_command("find b").stdout.contains("status=open")
  })
}

test "three engineers and the operator act at once" with scenarios {
  with_shop(() => {
    output(submitting("a", "peg"))
    names = ["b", "c", "d", "d"]  // One script sends its part twice.
    commands = names.map(name => submitting(name, "cube")) + ["seal 1"]
    lines = simulate(only: [], () => tasks.map(commands, command => output(command)))

    plate_count = output("list").lines().size  // The heading makes up for the sealed plate.
    for number in 2..=plate_count { output("seal {number}") }
    for at, name in names {
      expect lines[at].contains("part={name} ")
      for number in 1..=plate_count {
        expect is_drawn(name, number) == lines[at].contains("plate={number} ")
      }

      expect output("find {name}").contains("status=sealed")
    }
  })
}
