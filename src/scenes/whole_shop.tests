// `init` makes a shop once, and a shop that has lost a piece or has a damaged plate says so.
import server/scenarios { check_concurrent, read_file, run_command, write_file }
import /src/main { with_files }
import ./helpers/by_hand { delete_by_hand, move_by_hand }
import ./helpers/command_sets { Action }
import ./helpers/commands { output, state, submitting }
import ./helpers/files { names_in }
import ./helpers/pausing { outputs_despite }
import ./helpers/refusals { failure }
import ./helpers/shops { with_archived_plate, with_shop }

test "scripts that each begin with init can start at once" with scenarios {
  with_files([], () => {
    if outputs_despite("init", () => output("init")) is none { return }
    expect output("list").starts_with("plate")
  })
}

test "init and any other first command act as if one ran after the other" with scenarios {
  with_files([("cube", "##\n##\n")], () => {
    other = each("init", "init --layer 1", submitting("a", "cube"))
    check_concurrent("init", other, reads: [submitting("b", "cube"), "list"])
  })
}

test "a folder isn't a shop just for having folders with a shop's names" with scenarios {
  files: [(Str, [u8])] = [
    ("shop/parts/a.txt", "#"),
    ("shop/parts/b/b.txt", "#"),
    ("shop/drawn/b.svg", ""),
  ]
  with_files(files, () => {
    expect run_command("list") == failure(2, "there's no shop at shop. Make one with init")
    output("init")
  })
}

test "a damaged plate is reported, and left as it is" with scenarios {
  with_shop(() => {
    output(submitting("a", "cube"))
    output(submitting("b", "cube"))
    saved = read_file("shop/open/1/plate.json") else panic("it was saved")
    damaged = saved.replace(`"x":3`, each(`"x":2`, `"x":-1`, `"x"`))
    write_file("shop/open/1/plate.json", damaged)
    result = run_command(submitting("c", "peg"))
    expect result.exit_code == 3 and result.stderr.contains("is damaged")
    expect read_file("shop/open/1/plate.json") == damaged
  })
}

test "an open plate isn't said to be absent because sealed/ was moved away" with scenarios {
  with_shop(() => {
    output(submitting("a", "cube"))
    move_by_hand("shop/sealed", "shop/archive")
    expect run_command("seal 1") == failure(3, "shop/sealed is damaged: it's missing")
  })
}

test "init doesn't give another printer to plates that have lost theirs" with scenarios {
  with_shop(() => {
    output(submitting("a", "cube"))
    move_by_hand("shop/printer.json", "shop/lost")
    expect run_command("init --cell 0.1 --clearance 0")
      == failure(3, "shop/printer.json is damaged: it's missing")
  })
}

test "init doesn't give another printer to a shop whose plates are all archived" with scenarios {
  with_archived_plate(() => {
    scenarios.remove_file("shop/printer.json")
    expect run_command(each("list", "init"))
      == failure(3, "shop/printer.json is damaged: it's missing")
  })
}

test "whichever piece of a shop is missing, every command reports it and changes nothing"
    with scenarios {
  with_shop(() => {
    output(submitting("a", "cube"))
    output(submitting("b", "slab"))
    output(each("seal 1", "seal 2"))
    before = state.map(command => run_command(command))

    piece = each("printer.json", "open", "sealed", "parts")
    move_by_hand("shop/{piece}", "shop/lost")
    commands = Action.all.map(action => action.arguments()) + state + ["draw 1", "unpin b"]
    for command in commands + [submitting("a", "cube"), "init"] {
      expect run_command(command) == failure(3, "shop/{piece} is damaged: it's missing")
    }

    move_by_hand("shop/lost", "shop/{piece}")
    expect state.map(command => run_command(command)) == before
  })
}

test "once a shop has taken a part it stays a shop, whatever becomes of its plates" with scenarios {
  with_shop(() => {
    output(submitting("a", "cube"))
    match each("sealed", "archived", "archived with no record", "emptied", "set aside") {
      "sealed" => output("seal 1")
      "emptied" => output("withdraw a")
      "set aside" => move_by_hand("shop/open/1", "held")
      fate => {
        output("seal 1")
        delete_by_hand("shop/sealed/1")
        if fate != "archived" { delete_by_hand("shop/drawn") }
      }
    }

    // Any one trace of the part is enough.
    if names_in("shop").has("drawn") and each(false, true) { delete_by_hand("shop/parts/a") }

    piece = each("printer.json", "open", "sealed", "parts")
    move_by_hand("shop/{piece}", "lost")
    commands = Action.all.map(action => action.arguments()) + state
    for command in commands + ["draw 1", "withdraw a", "revise a --height 7", "init"] {
      expect run_command(command) == failure(3, "shop/{piece} is damaged: it's missing")
    }

    expect not names_in("shop").has(piece)
  })
}

test "a plate that was given the wrong name is reported, and other files are ignored"
    with scenarios {
  with_shop(() => {
    write_file("shop/open/notes.txt", "")
    output(submitting("a", "cube"))
    move_by_hand("shop/open/1", "shop/sealed/monday")
    expect run_command(submitting("a", "cube"))
      == failure(3, "shop/sealed/monday is damaged: a plate's name has to be just its number")
    move_by_hand("shop/sealed/monday", "shop/sealed/01")
    expect run_command(submitting("a", "cube")).exit_code == 3
    move_by_hand("shop/sealed/01", "shop/sealed/1")
    expect output(submitting("a", "cube")).contains("plate=1 status=sealed")
  })
}
