// Which plate a submission picks, and that commands which meet act as if they ran in turn.
import server/scenarios { check_all_or_nothing, check_concurrent, run_command, write_file }
import ./helpers/command_sets { Action }
import ./helpers/commands { output, state, submitting }
import ./helpers/pausing { outputs_despite }
import ./helpers/shops { with_printer, with_shop }

test "parts share a plate if they have its alloy and there's room" with scenarios {
  with_shop(() => {
    expect output(submitting("a", "cube"))
      == "part=a plate=1 status=open x=0 y=0 turn=0 pinned=no added_seconds=9008 moved=0"
    expect output(submitting("b", "cube", "10.5") + " --pin")
      == "part=b plate=1 status=open x=3 y=0 turn=0 pinned=yes added_seconds=99 moved=0"
    expect output(submitting("c", "peg", alloy: "316L")).contains("plate=2")
    expect output(submitting("d", "bar", "80")).contains("plate=3")
    expect output(submitting("e", "peg", "70")).contains("plate=3")
    expect run_command(submitting("f", "-"), input: "#").stdout.contains("plate=1")
  })
}

test "plates are ordered by number, and not by their names' spelling" with scenarios {
  with_shop(() => {
    for number in 1..=11 {
      expect output(submitting("p{number}", "bar")).contains("plate={number} ")
    }

    output("seal 1")
    expect output(submitting("a", "peg")).contains("plate=2 ")
  })
}

test "the limit on height is the one that init was given" with scenarios {
  with_printer("--max-height 40", () => {
    output(submitting("a", "peg", "40"))
    expect run_command(submitting("b", "peg", "40.001")).exit_code == 1
  })
}

test "a submission that loses a race doesn't read the sealed plates" with scenarios {
  with_shop(() => {
    output(submitting("a", "slab"))
    output("seal 1")
    write_file("shop/sealed/1/plate.json", "unreadable")
    (first, second) =
      outputs_despite(submitting("b", "cube"), () => output(submitting("c", "cube"))) else return
    expect first.contains("plate=2") and second.contains("plate=2")
  })
}

test "two commands at once act as if one ran after the other" (first: Action, second: Action)
    with scenarios {
  with_shop(() => {
    output(submitting("a", "cube"))
    check_concurrent(first.arguments(), second.arguments(), reads: state)
  })
}

test "whatever fails, a command happens wholly or not at all, and can be run again" with scenarios {
  set_time_limit(120s)
  with_shop(() => {
    output(submitting("a", "cube"))
    check_all_or_nothing(each(Action.all).arguments(), reads: state)
  })
}
