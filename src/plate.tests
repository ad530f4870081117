import ./samples { at, loose, pinned, plate_of, shaped }

// The plate is "a.b..", and b is pinned.
fn strip() -> Plate {
  plate_of(5, 1, [loose(shaped("a", "#"), at(0, 0)), pinned(shaped("b", "#", 20), at(2, 0))])
}

fn offer(part: Part, spot: Spot, moves: [Move] = []) -> Plate? {
  strip().accepting(Proposal { newcomer: loose(part, spot), moves: copy moves })
}

test "an unpinned part can be moved to make room" {
  now = offer(shaped("c", "##"), at(0, 0), [Move { name: "a", to: at(4, 0) }]) else panic("it fits")
  expect now.parts.map(placed => placed.spot) == [at(4, 0), at(2, 0), at(0, 0)]
}

test "a proposal that breaks any rule is refused" {
  peg = shaped("c", "#")
  expect offer(peg, at(3, 0)) is not none
  expect offer(peg, at(2, 0)) is none
  expect offer(peg, at(5, 0)) is none
  expect offer(peg, at(3, 1)) is none
  expect offer(Part { ..peg, clearance: 1 }, at(3, 0)) is none
  expect offer(Part { ..peg, alloy: "316L" }, at(3, 0)) is none
  expect offer(Part { ..peg, name: "a" }, at(3, 0)) is none
  expect offer(Part { ..peg, height: 301 }, at(3, 0)) is none
  expect offer(peg, at(3, 0), [Move { name: "b", to: at(4, 0) }]) is none
  expect offer(peg, at(3, 0), [Move { name: "a", to: at(2, 0) }]) is none
  expect offer(peg, at(3, 0), [Move { name: "c", to: at(4, 0) }]) is none
}

test "the time that a part adds is what the plate's run grows by" (height: Millimetres) {
  part = shaped("c", "##", height)
  if offer(part, at(3, 0)) is some(now) {
    expect now.run_seconds() - strip().run_seconds() == strip().added_seconds(part)
  } else {
    expect height > 300
  }
}

test "a plate runs for its setup, its tallest part's layers and all the melting" {
  expect strip().run_seconds() == 3600 + 2000 + 2 + 4
}

test "a move follows its part, wherever that now is in the plate's list" {
  plate = plate_of(5, 1, strip().parts.reversed())
  moves = [Move { name: "a", to: at(4, 0) }]
  now = plate.accepting(Proposal { newcomer: loose(shaped("c", "##"), at(0, 0)), moves })
    else panic("it fits")
  expect now.parts.map(placed => placed.spot) == [at(2, 0), at(4, 0), at(0, 0)]
}

test "a part's time is what the run shrinks by without it, and all of the run if it's alone" {
  (a, b) = (strip().parts[0].part, strip().parts[1].part)
  expect (strip().seconds_for(a), strip().seconds_for(b)) == (2, 1000 + 4)

  rest = strip().without("b") else panic("a is left")
  expect rest.parts == [loose(a, at(0, 0))] and rest.without("a") is none
  expect rest.seconds_for(a) == rest.run_seconds()
}

test "a new version takes the old one's spot and pin, if it keeps the rules there" {
  (a, b) = (strip().parts[0], strip().parts[1])
  longer = shaped("b", "###")
  expect strip().changed(:revise(longer))?.parts == [a, pinned(longer, b.spot)]
  expect strip().changed(:revise(shaped("b", "####"))) is none
  expect strip().changed(:revise(shaped("a", "###"))) is none
  expect strip().changed(:revise(Part { ..b.part, alloy: "316L" })) is none
  expect strip().changed(:revise(shaped("c", "#"))) is none
}

test "a new version only takes another spot if it's unpinned and can't keep its own" {
  (a, b) = (shaped("a", "#"), shaped("b", "#"))
  proposal = Proposal { newcomer: loose(shaped("a", "##"), at(3, 0)), moves: [] }
  expect plate_of(5, 1, [loose(a, at(0, 0)), loose(b, at(1, 0))])
      .changed(:relocate(proposal))?.parts
    == [loose(b, at(1, 0)), proposal.newcomer]

  for own in [pinned(a, at(0, 0)), loose(a, at(2, 0)), loose(shaped("c", "#"), at(0, 0))] {
    expect plate_of(5, 1, [own, loose(b, at(1, 0))]).changed(:relocate(proposal)) is none
  }
}
