// Where a new version goes when no plate is named, and when it's refused.
import server/scenarios { CommandResult, run_command, write_file }
import ./helpers/by_hand { delete_by_hand, move_by_hand }
import ./helpers/commands { output, state, submitting }
import ./helpers/files { names_in }
import ./helpers/refusals { archived_part, empty_plate, failure, pinned_part, withdrawn_part }
import ./helpers/shops { with_crowded_plate, with_printer, with_shop }

test "withdrawals and revisions among three alloys each print their spot and their time"
    with scenarios {
  with_printer("--width 20 --depth 10 --clearance 1", () => {
    write_file("bracket", "######\n##\n##\n")
    output(submitting("left", "bracket", "40") + " --pin")
    output(submitting("right", "bracket", "35") + " --due 2027-03-12")
    output(submitting("tower", "cube", "100") + " --due 2027-03-05")
    output(submitting("done", "cube", alloy: "IN718"))
    write_file("square", "###\n###\n###\n")
    output(submitting("hub", "square", "20", "316L") + " --due 2027-03-20")
    move_by_hand("shop/open/2", "shop/sealed/2")
    expect output("find tower").contains("plate=1 status=open x=10 y=0 turn=0")

    expect output("withdraw tower") == "part=tower plate=1 status=withdrawn saved_seconds=10880"
    expect run_command(submitting("tower", "cube", "100") + " --due 2027-03-05")
      == withdrawn_part("tower", 1)
    expect output("revise right --height 50 --due 2027-03-08")
      == "part=right plate=1 status=open x=3 y=0 turn=180 pinned=no added_seconds=1830 moved=0"
    expect run_command("revise left --alloy 316L") == pinned_part("left", 1)
    expect run_command("revise hub --alloy Ti64 --outline -", input: "####\n####\n####\n")
      == CommandResult {
        stdout: "part=hub plate=1 status=open x=10 y=0 turn=0 pinned=no added_seconds=-10788 moved=0\n",
      }

    expect output(submitting("cap", "cube", alloy: "316L") + " --due 2027-03-10")
      == "part=cap plate=4 status=open x=0 y=0 turn=0 pinned=no added_seconds=9008 moved=0"
    expect run_command("withdraw done") == failure(1, "plate 2 is sealed")
    expect output("list") == """
      plate  alloy  parts  covered  tallest   runs  due
          1  Ti64       3      16%    50 mm  4h34m  2027-03-08
          4  316L       1       2%    10 mm  2h31m  2027-03-10
      """
  })
}

test "a revision is checked as a submission is" with scenarios {
  with_shop(() => {
    output(submitting("a", "cube"))
    for options in ["", " --pin", " --height 0", " --due soon", " --alloy ../x", " --outline x"] {
      expect run_command("revise a{options}").exit_code == 2
    }

    expect run_command("revise a --height 301")
      == failure(1, "the part is refused: it's taller than the printer can build")
    expect run_command("revise a --clearance 0")
      == failure(1, "the part is refused: its clearance is less than the printer's")
    expect run_command("revise a --outline -", input: "#########")
      == failure(1, "the part is refused: it's larger than a plate, however it's turned")
    expect run_command("revise b --height 5") == failure(1, "there's no part b")
    expect output(submitting("a", "cube")).ends_with("added_seconds=0 moved=0")
  })
}

test "a revision can be sent again, even once its plate is sealed" with scenarios {
  with_shop(() => {
    output(submitting("a", "cube") + " --clearance 2")
    expect output("revise a --height 5").ends_with("added_seconds=-904 moved=0")
    expect run_command(submitting("a", "cube") + " --clearance 2")
      == failure(1, "a different a is on plate 1")

    output("seal 1")
    expect output(
      each("revise a --height 5 --outline cube", submitting("a", "cube", "5") + " --clearance 2")
    ) == "part=a plate=1 status=sealed x=0 y=0 turn=0 pinned=no added_seconds=0 moved=0"
    expect run_command("revise a --due 2027-03-16") == failure(1, "plate 1 is sealed")

    delete_by_hand("shop/sealed/1")
    expect run_command("revise a --height 5") == archived_part("a", 1)
  })
}

test "a pinned part is revised where it lies, or not at all" with scenarios {
  with_shop(() => {
    output(submitting("a", "cube") + " --pin")
    output(submitting("b", "peg"))
    expect run_command(each("revise a --outline bar", "revise a --clearance 2"))
      == pinned_part("a", 1)

    output("withdraw b")
    output(submitting("c", "cube", "50", "316L"))
    expect output("revise a --outline bar --alloy 316L")
      == "part=a plate=1 status=open x=0 y=0 turn=0 pinned=yes added_seconds=8 moved=0"
  })
}

test "a new version may rearrange its own plate or another, or open one" with scenarios {
  with_crowded_plate(false, () => {
    write_file("beam", "########\n########\n")
    expect output("revise a --outline beam")
      == "part=a plate=1 status=open x=0 y=0 turn=0 pinned=no added_seconds=16 moved=1"
    expect output("revise a --alloy 316L")
      == "part=a plate=2 status=open x=0 y=0 turn=0 pinned=no added_seconds=9000 moved=0"
    expect names_in("shop/open/1") == ["plate.json"]

    output(submitting("b", "bar"))
    output(submitting("c", "bar"))
    output("withdraw f")
    output("withdraw b")
    expect output("revise a --alloy Ti64")
      == "part=a plate=1 status=open x=0 y=0 turn=0 pinned=no added_seconds=-9000 moved=1"
    expect run_command("seal 2") == empty_plate(2)
  })
}

test "a part isn't revised onto or off a plate that has its drawing" with scenarios {
  with_shop(() => {
    output(submitting("a", "cube"))
    output(submitting("b", "cube"))
    output(submitting("c", "cube", alloy: "316L"))
    output("seal 1")
    move_by_hand("shop/sealed/1", "shop/open/1")
    before = state.map(command => run_command(command))
    revision = each("a --height 5", "a --alloy 316L", "a --alloy IN718", "c --alloy Ti64")
    expect run_command("revise {revision}")
      == failure(3, "shop/open/1 is damaged: it was sealed. To reopen it, remove its layout.svg")
    expect state.map(command => run_command(command)) == before
  })
}
