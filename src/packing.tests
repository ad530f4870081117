import ./planning
import ./samples { Figure, Gap, Sketch, at, loose, pinned, plate_of, printer_of, scattered, shaped }

test "nothing is moved while there's room" {
  plate = plate_of(5, 1, [loose(shaped("peg", "#"), at(2, 0))])
  bar = shaped("bar", "##")
  expect find_room(plate, bar, true) == Proposal { newcomer: pinned(bar, at(0, 0)), moves: [] }
}

test "a part that's in the way is moved, unless it's pinned" {
  (peg, bar) = (shaped("peg", "#"), shaped("bar", "####"))
  expect find_room(plate_of(5, 1, [loose(peg, at(2, 0))]), bar, false)
    == Proposal { newcomer: loose(bar, at(0, 0)), moves: [Move { name: "peg", to: at(4, 0) }] }
  expect find_room(plate_of(5, 1, [pinned(peg, at(2, 0))]), bar, false) is none
}

test "parts are turned so that they interlock" {
  plate = plate_of(2, 4, [pinned(shaped("a", "##/#./#."), at(0, 0))])
  expect find_room(plate, shaped("b", "##/#./#."), false)?.newcomer.spot
    == Spot { x: 0, y: 1, turn: :half }
}

test "another order is tried when the largest first leaves no room" {
  // The gaps are 4 and 3 wide, so the bar of 3 has to leave the first to the two bars of 2.
  plate = plate_of(8, 1, [
    pinned(shaped("post", "#"), at(4, 0)),
    loose(shaped("a", "##"), at(1, 0)),
    loose(shaped("b", "##"), at(5, 0)),
  ])
  expect find_room(plate, shaped("c", "###"), false)?.newcomer.spot == at(5, 0)
}

test "the plate accepts whatever is proposed" (others: List<Sketch>, newcomers: List<Sketch>) {
  var plate = scattered(others)
  for index, sketch in newcomers {
    proposal = find_room(plate, sketch.placed("new{index}").part, sketch.is_pinned) else continue
    plate = plate.accepting(proposal) else panic("the proposal breaks a rule")
  }
}

fn every_spot(width: Side, depth: Side) -> List<Spot> {
  Turn.all.flat_map(turn => {
    List.filled_by(width * depth, cell => Spot { x: cell % width, y: cell / width, turn })
  })
}

// Asks the plate's own rules about every spot, with only these of its parts in the way.
fn fits_among(plate: Plate, others: [Placed], part: Part) -> Bool {
  every_spot(plate.printer.width, plate.printer.depth)
    .any(spot => Plate.checked(plate.printer, others + [loose(part, spot)]) is not none)
}

test "nothing is moved just when some spot is free" (others: List<Sketch>, sketch: Sketch) {
  (plate, part) = (scattered(others), sketch.placed("new").part)
  expect (find_room(plate, part, false)?.moves.size == 0) == fits_among(plate, plate.parts, part)
}

test "on a tight plate, room is found beside a pinned part just when there is some" {
  (width, depth) = (each(1..=5), each(1..=4))
  (first, part) =
    (shaped("a", each(Figure.all).picture), shaped("b", each("#", "###/###", "#/#", ".#/.#/##")))
  for spot in every_spot(width, depth) {
    plate = Plate.checked(printer_of(width, depth), [pinned(first, spot)]) else continue
    expect (find_room(plate, part, false) is not none) == fits_among(plate, plate.parts, part)
  }
}

type Cell = empty | loose_peg | pinned_peg

// A peg fits any cell that's left, so here it's known exactly when a rearrangement exists.
test "pegs are always moved aside, if they're loose and there are cells for them" (
  cells: [Cell; 12],
) {
  var pegs = List<Placed>()
  for index, cell in cells {
    if cell == :empty { continue }
    pegs.push(Placed {
      part: shaped("p{index}", "#"),
      spot: at(index % 4, index / 4),
      is_pinned: cell == :pinned_peg,
    })
  }

  plate = Plate.checked(printer_of(4, 3), pegs) else return
  for figure in Figure.all {
    part = shaped("new", figure.picture)
    has_room = pegs.size + figure.picture.count("#") <= cells.size
      and fits_among(plate, pegs.filter(peg => peg.is_pinned), part)
    found = find_room(plate, part, false)
    expect (found is not none) == has_room
    if found is some(proposal) { expect plate.accepting(proposal) is not none }
  }
}

test "parts are stood up when they don't fit lying down" {
  plate = plate_of(4, 3, [loose(shaped("a", "###/###"), at(0, 0))])
  expect find_room(plate, shaped("b", "###/###"), false)?.moves
    == [Move { name: "a", to: Spot { x: 2, y: 0, turn: :quarter } }]
}

// An ellipse that touches each side of its box.
fn oval(name: Str, width: Int, depth: Int) -> Part {
  rows = List.filled_by(
    depth,
    y => List
      .filled_by(width, x => {
        (across, down) = ((2 * x + 1 - width) * depth, (2 * y + 1 - depth) * width)
        is_on_axis = x == width / 2 or y == depth / 2
        if is_on_axis or across.pow(2) + down.pow(2) <= (width * depth).pow(2) { "#" } else { "." }
      })
      .join(""),
  )

  shaped("{name}", rows.join("/"))
}

type Count = Int where 1 <= it <= 4
type Girth = Int where 5 <= it <= 12
type Trim = Int where 0 <= it <= 1

// How one part of a batch differs from the largest.
data Variation { trim: Trim, is_sideways: Bool, clearance: Gap }

test "a batch stays on a plate that has a slot for each of its parts" (
  columns: Count,
  rows: Count,
  width: Girth,
  depth: Girth,
  variations: [Variation; 16],
) {
  batch = List.filled_by(columns * rows, index => {
    Variation { trim, is_sideways, clearance } = variations[index]
    (across, down) = if is_sideways { (depth, width) } else { (width, depth) }
    Part { ..oval("p{index}", across - trim, down - trim), clearance }
  })

  gap = batch.map(part => part.clearance).max() else panic("no batch is empty")
  printer = printer_of(columns * (width + gap) - gap, rows * (depth + gap) - gap)
  var plate = planning.new_plate(printer, batch[0], false)
  for part in batch[1..] {
    proposal = find_room(plate, part, false) else panic("{part.name} found no room")
    plate = plate.accepting(proposal) else panic("the proposal breaks a rule")
  }
}

// Returns where each part lies once they're all in rows, the newcomer last.
fn spots_in_rows(plate: Plate, newcomer: Part, posture: Posture) -> List<Spot>? {
  (spot, moves) = try in_rows(plate, newcomer, posture)
  now = plate.accepting(Proposal { newcomer: loose(newcomer, spot), moves })
    else panic("the proposal breaks a rule")
  now.parts.map(placed => placed.spot)
}

fn turned(x: Int, y: Int) -> Spot { Spot { x, y, turn: :quarter } }

test "slots take the widest and deepest box and the largest clearance, and fill in order" {
  parts = [
    loose(shaped("square", "###/###/###"), Spot { x: 0, y: 0, turn: :half }),
    loose(shaped("post", "#/#/#/#"), at(3, 0)),
    loose(shaped("dash", "##"), at(4, 0)),
  ]
  peg = Part { ..shaped("peg", "#"), clearance: 2 }
  expect spots_in_rows(plate_of(10, 8, parts), peg, :lying)
    == [at(0, 0), turned(6, 0), at(0, 5), at(6, 5)]
  expect spots_in_rows(plate_of(13, 10, parts), peg, :standing)
    == [at(0, 0), at(5, 0), turned(10, 0), at(0, 6)]
  expect spots_in_rows(each(plate_of(9, 8, parts), plate_of(10, 7, parts)), peg, :lying) is none
}

test "the plate accepts any rows that are proposed" (
  others: List<Sketch>,
  sketch: Sketch,
  width: Girth,
  depth: Girth,
) {
  parts = scattered(others).parts.map(placed => loose(placed.part, placed.spot))
  plate = plate_of(width + 4, depth + 3, parts)
  for posture in Posture.all { _ = spots_in_rows(plate, sketch.placed("new").part, posture) }
}
