// What `list` shows.
import server/scenarios { check_concurrent, run_command }
import ./helpers/by_hand { move_by_hand }
import ./helpers/commands { output, submitting }
import ./helpers/pausing { answer_despite }
import ./helpers/refusals { failure }
import ./helpers/shops { with_shop, with_two_plates }

test "the open plates are listed by their most urgent parts" with scenarios {
  with_shop(() => {
    output(submitting("a", "slab"))
    output(submitting("b", "slab"))
    output(submitting("c", "cube", "42.5", "316L"))
    output(submitting("d", "peg", alloy: "316L") + " --due 2027-03-02")
    output("seal 1")
    expect output("list") == """
      plate  alloy  parts  covered  tallest   runs  due
          3  316L       2      37%  42.5 mm  4h09m  2027-03-02
          2  Ti64       1     100%    10 mm  2h31m  2027-03-15
      """
  })
}

test "a list that's overtaken by a revision counts the part once" with scenarios {
  with_two_plates(() => {
    revision = each("revise a --alloy 316L", "revise c --alloy Ti64", "revise a --alloy IN718")
    check_concurrent("list", revision, reads: ["list"])
  })
}

test "the only plate isn't missed if it's renumbered during a list" with scenarios {
  with_shop(() => {
    output(submitting("a", "cube"))
    answer = answer_despite("list", () => move_by_hand("shop/open/1", "shop/open/7")) else return
    expect answer.stdout.lines().size == 2
  })
}

test "a list is stopped by a sealed plate that was given the wrong name" with scenarios {
  with_shop(() => {
    output(submitting("a", "cube"))
    move_by_hand("shop/open/1", "shop/sealed/monday")
    expect run_command("list")
      == failure(3, "shop/sealed/monday is damaged: a plate's name has to be just its number")
  })
}
