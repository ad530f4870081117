import ./samples { Sketch, at, loose, pinned, plate_of, scattered, shaped }

test "nothing is moved while there's room" {
  plate = plate_of(5, 1, [loose(shaped("peg", "#"), at(2, 0))])
  bar = shaped("bar", "##")
  expect find_room(plate, bar, true) == Proposal { newcomer: pinned(bar, at(0, 0)), moves: [] }
}

test "a part that's in the way is moved, unless it's pinned" {
  (peg, bar) = (shaped("peg", "#"), shaped("bar", "####"))
  expect find_room(plate_of(5, 1, [loose(peg, at(2, 0))]), bar, false)
    == Proposal { newcomer: loose(bar, at(0, 0)), moves: [Move { index: 0, to: at(4, 0) }] }
  expect find_room(plate_of(5, 1, [pinned(peg, at(2, 0))]), bar, false) is none
}

test "parts are turned so that they interlock" {
  plate = plate_of(2, 4, [pinned(shaped("a", "##/#./#."), at(0, 0))])
  expect find_room(plate, shaped("b", "##/#./#."), false)?.newcomer.spot
    == Spot { x: 0, y: 1, turn: :half }
}

test "another order is tried when the largest first leaves no room" {
  // The gaps are 4 and 3 wide, so the bar of 3 has to leave the first to the two bars of 2.
  plate = plate_of(8, 1, [
    pinned(shaped("post", "#"), at(4, 0)),
    loose(shaped("a", "##"), at(1, 0)),
    loose(shaped("b", "##"), at(5, 0)),
  ])
  expect find_room(plate, shaped("c", "###"), false)?.newcomer.spot == at(5, 0)
}

test "the plate accepts whatever is proposed" (others: List<Sketch>, newcomers: List<Sketch>) {
  var plate = scattered(others)
  for index, sketch in newcomers {
    proposal = find_room(plate, sketch.placed("new{index}").part, sketch.is_pinned) else continue
    plate = plate.accepting(proposal) else panic("the proposal breaks a rule")
  }
}
