// These tests run the real main on a simulated machine.
import tasks
import server/scenarios { run_command, write_file }
import ./scenes/helpers/by_hand { delete_by_hand, move_by_hand }
import ./scenes/helpers/commands { output, submitting }
import ./scenes/helpers/files { is_drawn, names_in, tree }
import ./scenes/helpers/pausing { answer_despite }
import ./scenes/helpers/refusals { archived_part, failure, on_plate_3, outdated }
import ./scenes/helpers/shops { with_shop, with_two_plates }

// Runs a scene on a simulated machine that has these files, and the real main as its program.
pub fn with_files(files: [(Str, [u8])], scene: fn()) {
  scenarios.run(main, autostart: false, files: files, scene)
}

test "bad input is refused, with the reason" with scenarios {
  with_shop(() => {
    expect run_command(submitting("a", "peg", "301"))
      == failure(1, "the part is refused: it's taller than the printer can build")
    expect run_command(submitting("a", "peg") + " --clearance 0")
      == failure(1, "the part is refused: its clearance is less than the printer's")
    expect run_command("init") == failure(1, "that shop exists, with other settings")
    expect run_command(submitting("a", "x")) == failure(2, `"x": no such file or folder`)
    write_file("blank", "..\n")
    expect run_command(submitting("a", "blank")) == failure(2, "blank: the outline has no #")
    expect run_command("--shop other " + submitting("a", "peg"))
      == failure(2, "there's no shop at other. Make one with init")
    expect run_command(submitting("../a", "peg")).exit_code == 2
    expect run_command(submitting("a", "peg", "0")).exit_code == 2
  })
}

// Runs a scene in which strut is on plate 3, and also on plate 1, which was set aside meanwhile.
fn with_two_struts(scene: fn()) {
  with_shop(() => {
    output(submitting("strut", "cube"))
    output(submitting("z", "cube", alloy: "Q"))
    move_by_hand("shop/open/1", "held")
    expect output(submitting("strut", "cube")).contains("plate=3 ")
    move_by_hand("held", "shop/open/1")
    scene()
  })
}

test "a plate that's put back isn't drawn with a part that was withdrawn or placed again"
    with scenarios {
  with_two_struts(() => {
    is_withdrawn = each(true, false)
    if is_withdrawn { output("withdraw strut") }
    since = if is_withdrawn { "withdrawn" } else { "placed on plate 3" }
    expect run_command("seal 1") == outdated("sealed/1", "strut has since been {since}")
    expect names_in("shop/sealed/1") == ["plate.json"]
    if not is_withdrawn { expect output("seal 3") == "shop/sealed/3/layout.svg" }
  })
}

// Writes a plate with one cube, as the versions before serials did.
fn write_old_plate(folder: Str, name: Str, alloy: Str = "Ti64") {
  part = `{"name":"NAME","alloy":"ALLOY","height":10.000,"due":"2027-03-15","clearance":1,`
    + `"outline":{"width":2,"depth":2,"blocks":[{"left":0,"top":0,"right":2,"bottom":2}]}}`
  plate = `{"parts":[{"part":`
    + part.replace("NAME", name).replace("ALLOY", alloy)
    + `,"spot":{"x":0,"y":0,"turn":"unturned"},"is_pinned":false}]}`
  write_file("shop/{folder}/plate.json", plate)
}

// Runs a scene in an older version's shop, where strut is in that folder, and was last offered to
// plate 3. Plate 2 has z.
fn with_old_strut(folder: Str, scene: fn()) {
  with_shop(() => {
    write_old_plate(folder, "strut")
    write_old_plate("open/2", "z", "Q")
    write_file("shop/parts/strut/last.json", `{"plate":3}`)
    write_file("shop/parts/z/last.json", `{"plate":2}`)
    scene()
  })
}

fn record_old_strut() { write_file("shop/drawn/3/1.json", `{"names":["strut"]}`) }

test "an older version's plate isn't drawn if its part has since been withdrawn" with scenarios {
  with_old_strut("open/1", () => {
    write_file("shop/parts/strut/withdrawn.json", `{"plate":3}`)
    if each(false, true) { write_file("shop/parts/strut/last.json", `{"plate":1}`) }
    for command in ["seal 1", "draw 1"] {
      expect run_command(command) == outdated("sealed/1", "strut has since been withdrawn")
    }
  })
}

test "an older version's plate isn't drawn if its part is on a newer one" with scenarios {
  (folder, command) = each(("open/1", "seal 1"), ("sealed/1", "draw 1"))
  with_old_strut(folder, () => {
    write_old_plate("open/3", "strut")
    expect run_command(command) == outdated("sealed/1", on_plate_3)
    expect output("seal 3") == "shop/sealed/3/layout.svg"
    expect run_command(command) == outdated("sealed/1", on_plate_3)

    move_by_hand("shop/sealed/3", "shop/sealed/7")
    expect output("seal 7") == "shop/sealed/7/layout.svg"
    expect run_command(command).exit_code == 3
  })
}

test "an older version's part that was archived isn't drawn or withdrawn from another plate"
    with scenarios {
  with_old_strut("open/1", () => {
    record_old_strut()
    expect run_command("withdraw strut") == archived_part("strut", 3)
    expect run_command("seal 1") == outdated("sealed/1", on_plate_3)

    // That's also how plate 3 looks if it's reopened and renumbered, and this is the way out.
    move_by_hand("shop/sealed/1", "shop/sealed/3")
    output("seal 3")
  })
}

test "an older version's plate is drawn if it was just renumbered, or just reopened"
    with scenarios {
  (number, was_drawn) = each((7, false), (7, true), (3, true))
  with_old_strut("sealed/{number}", () => {
    if was_drawn { record_old_strut() }
    if was_drawn and number != 3 { write_file("shop/sealed/{number}/layout.svg", "") }
    expect output("find strut").contains("plate={number} ")
    expect output("seal {number}") == "shop/sealed/{number}/layout.svg"
  })
}

test "an older version's two copies aren't both drawn by setting each aside in turn"
    with scenarios {
  with_old_strut("open/1", () => {
    output("seal 1")
    if each(false, true) { delete_by_hand("shop/sealed/1") }
    write_old_plate("open/3", "strut")
    expect run_command("withdraw strut").exit_code == 1
    expect run_command("seal 3") == outdated("sealed/3", "strut has since been placed on plate 1")
  })
}

test "a plate that's put back beside the sealed one with its number is refused" with scenarios {
  with_shop(() => {
    output(submitting("strut", "cube"))
    if each(false, true) {
      write_old_plate("open/1", "strut")
      write_file("shop/parts/strut/last.json", `{"plate":1}`)
      write_old_plate("sealed/1", "strut")
    } else {
      move_by_hand("shop/open/1", "held")
      output(submitting("strut", "cube"))
      output("seal 1")
      move_by_hand("held", "shop/open/1")
    }

    expect run_command("withdraw strut") == failure(1, "plate 1 is sealed")
    expect run_command("seal 1") == outdated("open/1", "strut has since been placed on plate 1")
  })
}

test "the other parts of a plate that can't be drawn are saved as README.md says" with scenarios {
  with_two_struts(() => {
    expect output(submitting("other", "cube")).contains("plate=1 ")
    expect run_command("seal 1") == outdated("sealed/1", on_plate_3)
    if each(false, true) {
      move_by_hand("shop/sealed/1", "shop/open/1")
      output("revise other --plate 3")
      delete_by_hand("shop/open/1")
    } else {
      delete_by_hand("shop/sealed/1")
      output(submitting("other", "cube"))
    }

    output("seal 3")
    expect is_drawn("strut", 3) and is_drawn("other", 3)
  })
}

test "a plate is sealed without reading the others, even if it was renumbered" with scenarios {
  with_two_plates(() => {
    write_file("shop/open/2/plate.json", "unreadable")
    move_by_hand("shop/open/1", "shop/open/7")
    output("seal 7")
  })
}

// Sends every plate to print, and returns how many drawings have strut.
fn strut_count() -> Int {
  for number in names_in("shop/open") + names_in("shop/sealed") { _ = run_command("seal {number}") }
  tree("shop").count((path, text) => {
    path.ends_with("layout.svg") and (text else "").contains("<title>strut<")
  })
}

test "a command on one copy can't do harm if the other is put back and drawn meanwhile"
    with scenarios {
  set_time_limit(120s)
  with_two_struts(() => {
    (own, other) = each((1, 3), (3, 1))
    move_by_hand("shop/open/{other}", "held")
    command =
      each("seal {own}", "withdraw strut", "revise strut --alloy Q", submitting("strut", "cube"))
    is_own_gone = command.starts_with("submit") or each(false, true)
    if command.starts_with("submit") { move_by_hand("shop/open/{own}", "shop/earlier") }
    answer = answer_despite(command, () => {
      if is_own_gone {
        for status in shop.Status.all {
          move_by_hand("shop/{status.name}/{own}", "shop/aside", unless: [:missing])
        }
      }

      move_by_hand("held", "shop/sealed/4")
      _ = run_command("seal 4")
    }) else return

    move_by_hand("shop/earlier", "shop/sealed/8", unless: [:missing])
    move_by_hand("shop/aside", "shop/sealed/9", unless: [:missing])
    is_withdrawn = command == "withdraw strut" and answer.exit_code == 0
    expect strut_count() == if is_withdrawn { 0 } else { 1 }
  })
}

test "whatever stops the seal of an earlier copy, only one copy is drawn" with scenarios {
  set_time_limit(120s)
  with_two_struts(() => {
    move_by_hand("shop/open/3", "held", is_durable: true)
    _ = simulate(() => run_command("seal 1"))
    if each(false, true) {
      output("seal 1")
      scenarios.power_loss()
    }

    move_by_hand("held", "shop/sealed/3")
    _ = run_command("seal 3")
    expect strut_count() == 1
  })
}

test "both copies are sealed, revised and withdrawn at once" with scenarios {
  with_two_struts(() => {
    commands = ["seal 1", "revise strut --alloy Q", "withdraw strut", "seal 3", "seal 2"]
    answers = simulate(only: [], () => tasks.map(commands, command => run_command(command)))
    expect answers[0].exit_code == 3 and answers[0].stderr.contains("strut has since been")
    expect strut_count() == answers[2].exit_code
  })
}
