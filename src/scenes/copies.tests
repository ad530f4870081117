// A plate that's put back isn't drawn with a part that has since been withdrawn or placed again.
import tasks
import server/scenarios { run_command, write_file }
import /src/shop
import ./helpers/by_hand { delete_by_hand, move_by_hand }
import ./helpers/commands { output, submitting }
import ./helpers/files { is_drawn, names_in, tree }
import ./helpers/pausing { answer_despite }
import ./helpers/refusals { on_plate_3, outdated }
import ./helpers/shops { with_shop, with_two_plates }

// Runs a scene in which strut is on plate 3, and also on plate 1, which was set aside meanwhile.
fn with_two_struts(scene: fn()) {
  with_shop(() => {
    output(submitting("strut", "cube"))
    output(submitting("z", "cube", alloy: "Q"))
    move_by_hand("shop/open/1", "held")
    expect output(submitting("strut", "cube")).contains("plate=3 ")
    move_by_hand("held", "shop/open/1")
    scene()
  })
}

test "a plate that's put back isn't drawn with a part that was withdrawn or placed again"
    with scenarios {
  with_two_struts(() => {
    is_withdrawn = each(true, false)
    if is_withdrawn { output("withdraw strut") }
    since = if is_withdrawn { "withdrawn" } else { "placed on plate 3" }
    expect run_command("seal 1") == outdated("sealed/1", "strut has since been {since}")
    expect names_in("shop/sealed/1") == ["plate.json"]
    if not is_withdrawn { expect output("seal 3") == "shop/sealed/3/layout.svg" }
  })
}

test "the other parts of a plate that can't be drawn are saved as README.md says" with scenarios {
  with_two_struts(() => {
    expect output(submitting("other", "cube")).contains("plate=1 ")
    expect run_command("seal 1") == outdated("sealed/1", on_plate_3)
    if each(false, true) {
      move_by_hand("shop/sealed/1", "shop/open/1")
      output("revise other --plate 3")
      delete_by_hand("shop/open/1")
    } else {
      delete_by_hand("shop/sealed/1")
      output(submitting("other", "cube"))
    }

    output("seal 3")
    expect is_drawn("strut", 3) and is_drawn("other", 3)
  })
}

test "a plate is sealed without reading the others, even if it was renumbered" with scenarios {
  with_two_plates(() => {
    write_file("shop/open/2/plate.json", "unreadable")
    move_by_hand("shop/open/1", "shop/open/7")
    output("seal 7")
  })
}

// Sends every plate to print, and returns how many drawings have strut.
fn strut_count() -> Int {
  for number in names_in("shop/open") + names_in("shop/sealed") { _ = run_command("seal {number}") }
  tree("shop").count((path, text) => {
    path.ends_with("layout.svg") and (text else "").contains("<title>strut<")
  })
}

test "a command on one copy can't do harm if the other is put back and drawn meanwhile"
    with scenarios {
  set_time_limit(120s)
  with_two_struts(() => {
    (own, other) = each((1, 3), (3, 1))
    move_by_hand("shop/open/{other}", "held")
    command =
      each("seal {own}", "withdraw strut", "revise strut --alloy Q", submitting("strut", "cube"))
    is_own_gone = command.starts_with("submit") or each(false, true)
    if command.starts_with("submit") { move_by_hand("shop/open/{own}", "shop/earlier") }
    answer = answer_despite(command, () => {
      if is_own_gone {
        for status in shop.Status.all {
          move_by_hand("shop/{status.name}/{own}", "shop/aside", unless: [:missing])
        }
      }

      move_by_hand("held", "shop/sealed/4")
      _ = run_command("seal 4")
    }) else return

    move_by_hand("shop/earlier", "shop/sealed/8", unless: [:missing])
    move_by_hand("shop/aside", "shop/sealed/9", unless: [:missing])
    is_withdrawn = command == "withdraw strut" and answer.exit_code == 0
    expect strut_count() == if is_withdrawn { 0 } else { 1 }
  })
}

test "whatever stops the seal of an earlier copy, only one copy is drawn" with scenarios {
  set_time_limit(120s)
  with_two_struts(() => {
    move_by_hand("shop/open/3", "held", is_durable: true)
    _ = simulate(() => run_command("seal 1"))
    if each(false, true) {
      output("seal 1")
      scenarios.power_loss()
    }

    move_by_hand("held", "shop/sealed/3")
    _ = run_command("seal 3")
    expect strut_count() == 1
  })
}

test "both copies are sealed, revised and withdrawn at once" with scenarios {
  with_two_struts(() => {
    commands = ["seal 1", "revise strut --alloy Q", "withdraw strut", "seal 3", "seal 2"]
    answers = simulate(only: [], () => tasks.map(commands, command => run_command(command)))
    expect answers[0].exit_code == 3 and answers[0].stderr.contains("strut has since been")
    expect strut_count() == answers[2].exit_code
  })
}
