// A part is found by its name wherever it lies, so it's placed once however often it's sent.
import server/scenarios { CommandResult, check_concurrent, run_command, write_file }
import ./helpers/by_hand { delete_by_hand, move_by_hand }
import ./helpers/commands { output, state, submitting }
import ./helpers/files { names_in }
import ./helpers/pausing { outputs_despite }
import ./helpers/refusals { archived_part, failure }
import ./helpers/shops { with_shop }
import ./helpers/slots { Few, Slot }

test "a part that's submitted again stays where it is, even on a sealed plate" with scenarios {
  with_shop(() => {
    expect run_command("find a") == failure(1, "there's no part a")
    output(submitting("a", "cube"))
    expect output(submitting("a", "cube"))
      == "part=a plate=1 status=open x=0 y=0 turn=0 pinned=no added_seconds=0 moved=0"
    expect run_command(submitting("a", "cube", alloy: "316L"))
      == failure(1, "a different a is on plate 1")
    output("seal 1")
    expect output(submitting("a", "cube")).contains("plate=1 status=sealed")
    expect output("find a") == "part=a plate=1 status=sealed x=0 y=0 turn=0 pinned=no"
  })
}

test "a lookup of an unknown name leaves no entry for it" with scenarios {
  with_shop(() => {
    expect run_command(each("find a", "pin a")) == failure(1, "there's no part a")
    expect names_in("shop/parts") == []
  })
}

test "a lookup and the part's first submission act as if one ran after the other" with scenarios {
  with_shop(() => check_concurrent(each("find a", "pin a"), submitting("a", "cube"), reads: state))
}

test "a part whose entry is damaged isn't placed again" with scenarios {
  with_shop(() => {
    output(submitting("a", "cube"))
    write_file("shop/parts/a/last.json", `{"plate":2}`)
    expect output(submitting("a", "cube"))
      == "part=a plate=1 status=open x=0 y=0 turn=0 pinned=no added_seconds=0 moved=0"
  })
}

test "a part isn't placed again if its plate was sealed under another number" with scenarios {
  with_shop(() => {
    output(submitting("a", "cube"))
    move_by_hand("shop/open/1", "shop/sealed/20270108")
    location = "part=a plate=20270108 status=sealed x=0 y=0 turn=0 pinned=no"
    expect output(submitting("a", "cube")) == "{location} added_seconds=0 moved=0"
    expect output("find a") == location
  })
}

test "a part on an open plate isn't said to be absent if its entry is lost" with scenarios {
  with_shop(() => {
    output(submitting("a", "cube"))
    move_by_hand("shop/parts/a", "shop/lost")
    expect run_command(each("find a", "pin a", "unpin a", submitting("a", "cube")))
      == failure(3, "shop/parts/a/last.json is damaged: it doesn't name the part's plate")
  })
}

test "a name is free once its plate is taken out with no drawing, whatever is left in sealed/"
    with scenarios {
  with_shop(() => {
    output(submitting("a", "cube"))
    output(submitting("b", "slab"))
    move_by_hand("shop/open/1", "shop/sealed/1")
    output("seal 2")
    move_by_hand("shop/sealed/1", "shop/printed")
    move_by_hand("shop/sealed/2/plate.json", "shop/printing.json")
    write_file("shop/sealed/3", "")
    expect output(submitting("a", "cube")).contains("plate=4 status=open")
  })
}

type Mishap = rename_plate(of_part: Few, to: Slot) | misdirect(part: Few, to: Few)
type Mishaps = List<Mishap> where it.size <= 8

test "a part that's in the shop is found where it lies, however plates and entries are mixed up" (
  mishaps: Mishaps,
) with scenarios {
  with_shop(() => {
    var slots = Map<Few, Slot>()
    for part in 1..=3 {
      output(submitting("p{part}", "slab"))
      slots[part] = Slot { status: :open, number: part }
    }

    for mishap in mishaps {
      match mishap {
        :rename_plate(part, to) => if slots.has(part) and not slots.values().has(to) {
          move_by_hand(slots[part].path(), to.path())
          slots[part] = to
        }
        :misdirect(part, to) => write_file("shop/parts/p{part}/last.json", "\{\"plate\":{to}}")
      }
    }

    for part, slot in slots {
      location = "part=p{part} plate={slot.number} status={slot.status.name} x=0 y=0 turn=0"
      expect output("find p{part}") == "{location} pinned=no"
      expect output(submitting("p{part}", "slab")) == "{location} pinned=no added_seconds=0 moved=0"
      expect run_command("pin p{part}") == match slot.status {
        :open => CommandResult { stdout: "{location} pinned=yes\n" }
        :sealed => failure(1, "plate {slot.number} is sealed")
      }
    }

    expect run_command("find p4") == failure(1, "there's no part p4")
  })
}

test "a part that's sent again while its plate is being sealed isn't placed twice" with scenarios {
  with_shop(() => {
    output(submitting("a", "cube"))
    (receipt, _) = outputs_despite(submitting("a", "cube"), () => output("seal 1")) else return
    expect receipt.contains("plate=1") and output("list").lines().size == 1
  })
}

test "sealing mends a part's lost entry, so that its name stays taken" with scenarios {
  with_shop(() => {
    output(submitting("a", "cube"))
    if each(false, true) { output("seal 1") }
    delete_by_hand("shop/parts/a")
    output("seal 1")
    delete_by_hand("shop/sealed/1")
    expect run_command(submitting("a", "cube")) == archived_part("a", 1)
  })
}

test "an entry that leaves no serial for a new copy is reported as damaged" with scenarios {
  with_shop(() => {
    write_file("shop/parts/a/last.json", `{"plate":1,"serials":[9223372036854775807]}`)
    expect run_command(submitting("a", "cube"))
      == failure(3, "shop/parts/a/last.json is damaged: it has a serial that's too high")
  })
}
