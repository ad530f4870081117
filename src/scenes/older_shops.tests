// Which copy of a part counts, where an older version placed it and gave it no serial.
import server/scenarios { run_command, write_file }
import ./helpers/by_hand { delete_by_hand, move_by_hand }
import ./helpers/commands { output, submitting }
import ./helpers/refusals { archived_part, failure, on_plate_3, outdated }
import ./helpers/shops { with_shop }

// Writes a plate with one cube, as the versions before serials did.
fn write_old_plate(folder: Str, name: Str, alloy: Str = "Ti64") {
  part = `{"name":"NAME","alloy":"ALLOY","height":10.000,"due":"2027-03-15","clearance":1,`
    + `"outline":{"width":2,"depth":2,"blocks":[{"left":0,"top":0,"right":2,"bottom":2}]}}`
  plate = `{"parts":[{"part":`
    + part.replace("NAME", name).replace("ALLOY", alloy)
    + `,"spot":{"x":0,"y":0,"turn":"unturned"},"is_pinned":false}]}`
  write_file("shop/{folder}/plate.json", plate)
}

// Runs a scene in an older version's shop, where strut is in that folder, and was last offered to
// plate 3. Plate 2 has z.
fn with_old_strut(folder: Str, scene: fn()) {
  with_shop(() => {
    write_old_plate(folder, "strut")
    write_old_plate("open/2", "z", "Q")
    write_file("shop/parts/strut/last.json", `{"plate":3}`)
    write_file("shop/parts/z/last.json", `{"plate":2}`)
    scene()
  })
}

fn record_old_strut() { write_file("shop/drawn/3/1.json", `{"names":["strut"]}`) }

test "an older version's plate isn't drawn if its part has since been withdrawn" with scenarios {
  with_old_strut("open/1", () => {
    write_file("shop/parts/strut/withdrawn.json", `{"plate":3}`)
    if each(false, true) { write_file("shop/parts/strut/last.json", `{"plate":1}`) }
    for command in ["seal 1", "draw 1"] {
      expect run_command(command) == outdated("sealed/1", "strut has since been withdrawn")
    }
  })
}

test "an older version's plate isn't drawn if its part is on a newer one" with scenarios {
  (folder, command) = each(("open/1", "seal 1"), ("sealed/1", "draw 1"))
  with_old_strut(folder, () => {
    write_old_plate("open/3", "strut")
    expect run_command(command) == outdated("sealed/1", on_plate_3)
    expect output("seal 3") == "shop/sealed/3/layout.svg"
    expect run_command(command) == outdated("sealed/1", on_plate_3)

    move_by_hand("shop/sealed/3", "shop/sealed/7")
    expect output("seal 7") == "shop/sealed/7/layout.svg"
    expect run_command(command).exit_code == 3
  })
}

test "an older version's part that was archived isn't drawn or withdrawn from another plate"
    with scenarios {
  with_old_strut("open/1", () => {
    record_old_strut()
    expect run_command("withdraw strut") == archived_part("strut", 3)
    expect run_command("seal 1") == outdated("sealed/1", on_plate_3)

    // That's also how plate 3 looks if it's reopened and renumbered, and this is the way out.
    move_by_hand("shop/sealed/1", "shop/sealed/3")
    output("seal 3")
  })
}

test "an older version's plate is drawn if it was just renumbered, or just reopened"
    with scenarios {
  (number, was_drawn) = each((7, false), (7, true), (3, true))
  with_old_strut("sealed/{number}", () => {
    if was_drawn { record_old_strut() }
    if was_drawn and number != 3 { write_file("shop/sealed/{number}/layout.svg", "") }
    expect output("find strut").contains("plate={number} ")
    expect output("seal {number}") == "shop/sealed/{number}/layout.svg"
  })
}

test "an older version's two copies aren't both drawn by setting each aside in turn"
    with scenarios {
  with_old_strut("open/1", () => {
    output("seal 1")
    if each(false, true) { delete_by_hand("shop/sealed/1") }
    write_old_plate("open/3", "strut")
    expect run_command("withdraw strut").exit_code == 1
    expect run_command("seal 3") == outdated("sealed/3", "strut has since been placed on plate 1")
  })
}

test "a plate that's put back beside the sealed one with its number is refused" with scenarios {
  with_shop(() => {
    output(submitting("strut", "cube"))
    if each(false, true) {
      write_old_plate("open/1", "strut")
      write_file("shop/parts/strut/last.json", `{"plate":1}`)
      write_old_plate("sealed/1", "strut")
    } else {
      move_by_hand("shop/open/1", "held")
      output(submitting("strut", "cube"))
      output("seal 1")
      move_by_hand("held", "shop/open/1")
    }

    expect run_command("withdraw strut") == failure(1, "plate 1 is sealed")
    expect run_command("seal 1") == outdated("open/1", "strut has since been placed on plate 1")
  })
}

test "a lookup stops at the highest record with its name, but a seal in doubt reads them all"
    with scenarios {
  with_old_strut("open/4", () => {
    record_old_strut()
    write_file("shop/drawn/1/1.json", "unreadable")
    expect run_command("find strut") == archived_part("strut", 3)

    sealing = run_command("seal 4")
    expect sealing.exit_code == 3 and sealing.stderr.contains("shop/drawn/1/1.json is damaged")
  })
}
