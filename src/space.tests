import ./plate { Plate }
import ./samples { Sketch, at, loose, scattered, shaped }

fn try_every_spot(plate: Plate, part: Part, turn: Turn) -> Spot? {
  for y in 0..plate.printer.depth {
    for x in 0..plate.printer.width {
      spot = Spot { x, y, turn }
      if Plate.checked(plate.printer, plate.parts + [loose(part, spot)]) is not none { return spot }
    }
  }

  none
}

test "the search finds the first spot that the rules allow" (others: List<Sketch>, sketch: Sketch) {
  plate = scattered(others)
  part = sketch.placed("new").part
  var space = Space(9, 8, [])
  for placed in plate.parts {
    _ = space.first_spot(part, sketch.turn)  // So what it remembers has to be kept up to date.
    space.occupy(placed)
  }

  for turn in Turn.all {
    expect space.first_spot(part, turn) == try_every_spot(plate, part, turn)
  }
}

test "a small part is put in another's bay" {
  var space = Space(5, 3, [loose(shaped("cup", "#...#/#...#/#####"), at(0, 0))])
  expect space.first_spot(Part { ..shaped("peg", "#"), clearance: 1 }, :unturned) == at(2, 0)
  expect space.first_spot(shaped("peg", "#"), :unturned) == at(1, 0)
  expect space.first_spot(shaped("bar", "####"), :quarter) is none
}
