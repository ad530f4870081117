// A withdrawn part leaves its plate and keeps its name, and a plate that it empties is finished.
import server/scenarios { check_all_or_nothing, check_concurrent, run_command }
import ./helpers/by_hand { delete_by_hand, move_by_hand }
import ./helpers/command_sets { Shuffle, crowded_state, untidied }
import ./helpers/commands { open_plate_count, output, state, submitting }
import ./helpers/files { is_drawn, names_in }
import ./helpers/refusals { archived_part, empty_plate, failure, withdrawn_part }
import ./helpers/shops { with_archived_plate, with_crowded_plate, with_shop }

test "a withdrawal moves nothing else, and says how much time it saved" with scenarios {
  with_shop(() => {
    output(submitting("a", "cube", "20") + each("", " --pin"))
    output(submitting("b", "cube"))
    expect output("withdraw a") == "part=a plate=1 status=withdrawn saved_seconds=1816"
    expect output("find b") == "part=b plate=1 status=open x=3 y=0 turn=0 pinned=no"
    expect names_in("shop/open/1") == ["plate.json"]

    output("seal 1")
    expect is_drawn("b", 1) and not is_drawn("a", 1)
  })
}

test "a withdrawn name stays taken, whatever becomes of its plate" with scenarios {
  with_shop(() => {
    output(submitting("a", "cube"))
    output(submitting("b", "cube"))
    output("withdraw a")
    match each("open", "sealed", "archived", "deleted", "emptied") {
      "sealed" => output("seal 1")
      "archived" => {
        output("seal 1")
        delete_by_hand("shop/sealed/1")
      }
      "deleted" => delete_by_hand("shop/open/1")
      "emptied" => output("withdraw b")
      else => {}
    }

    resends = [submitting("a", "cube"), submitting("a", "peg")]
    for command in resends[..] + ["revise a --height 10", "find a", "pin a", "unpin a"] {
      expect run_command(command) == withdrawn_part("a", 1)
    }

    expect output("withdraw a") == "part=a plate=1 status=withdrawn saved_seconds=0"
  })
}

test "a part isn't withdrawn from a plate that's sealed, archived or drawn" with scenarios {
  with_archived_plate(() => {
    expect run_command("withdraw left") == archived_part("left", 1)
    expect run_command("withdraw a") == failure(1, "there's no part a")

    output(submitting("a", "cube"))
    move_by_hand("shop/open/2", "shop/sealed/2")
    expect run_command("withdraw a") == failure(1, "plate 2 is sealed")

    output("seal 2")
    move_by_hand("shop/sealed/2", "shop/open/2")
    expect run_command("withdraw a")
      == failure(3, "shop/open/2 is damaged: it was sealed. To reopen it, remove its layout.svg")
    expect names_in("shop/open/2") == ["layout.svg", "plate.json"]
  })
}

test "a plate that loses its last part is finished" with scenarios {
  with_shop(() => {
    output(submitting("a", "cube"))
    expect output("withdraw a") == "part=a plate=1 status=withdrawn saved_seconds=9008"
    expect open_plate_count() == 0 and names_in("shop/open") == []
    expect run_command(each("seal 1", "draw 1")) == empty_plate(1)
    expect output(submitting("b", "cube")).contains("plate=2 ")
  })
}

test "whatever fails, a withdrawal happens wholly or not at all" with scenarios {
  set_time_limit(120s)
  with_shop(() => {
    output(submitting("a", "cube"))
    if each(false, true) { output(submitting("b", "cube")) }
    check_all_or_nothing(
      "withdraw a",
      reads: ["list", "find a", "find b", "draw 1"],
      ignored_files: untidied,
    )
  })
}

test "an emptied plate's number isn't used again, even if a killed command left it to be deleted"
    with scenarios {
  with_shop(() => {
    output(submitting("a", "cube"))
    answer = simulate(() => run_command("withdraw a"))
    delete_by_hand("shop/open/1", is_durable: true)
    if run_command("find a") == withdrawn_part("a", 1) {
      expect output(submitting("b", "cube")).contains("plate=2 ")
    } else {
      expect answer.exit_code != 0
    }
  })
}

test "a withdrawal and a rearrangement of its neighbours act as if one ran after the other"
    with scenarios {
  with_crowded_plate(false, () => {
    check_concurrent(
      Shuffle.add_brick.arguments(),
      each("withdraw a", "withdraw f"),
      reads: crowded_state,
    )
  })
}

test "a part never joins a plate that has just lost its last part" with scenarios {
  with_shop(() => {
    output(submitting("a", "cube"))
    (joining, leaving) = (submitting("b", "cube"), "withdraw a")
    if each(false, true) {
      check_concurrent(joining, leaving, reads: state)
    } else {
      check_concurrent(leaving, joining, reads: state)
    }
  })
}
