// Looks for room on one plate, and rearranges its unpinned parts if there's none as they lie.
// This only proposes. Plate.accepting decides.
import ./part { Part, Placed, Spot, Turn }
import ./plate { Move, Plate, Proposal }
import ./space { Space, is_free }

// How many orders of the parts to try for each posture. Trying them all would take forever.
const orders_tried = 8

// Which to prefer when a part fits at several turns.
type Posture = lying | standing

// Whether the part can join the plate with nothing moved. A free spot implies that there are enough
// cells left, but that's only tested.
pub spec fn fits_as_it_lies(plate: Plate, part: Part) -> Bool {
  plate.covered_cells() + part.outline.area() <= plate.printer.width * plate.printer.depth
    and any spot: Spot { is_free_on(plate, part, spot) }
}

spec fn is_free_on(plate: Plate, part: Part, spot: Spot) -> Bool {
  is_free(plate.printer.width, plate.printer.depth, plate.parts, part, spot)
}

// Whether nothing is pinned, and the plate has a slot for each of its parts and for this one, in
// some grid of equal slots that keeps everyone's clearance.
pub spec fn fits_in_rows(plate: Plate, part: Part) -> Bool {
  (every placed in plate.parts { not placed.is_pinned })
    and any long: Int, short: Int, gap: Int, columns: Int, rows: Int {
      fits_slot(part, long, short, gap)
        and (every placed in plate.parts { fits_slot(placed.part, long, short, gap) })
        and columns * rows > plate.parts.size
        and ((fits_side(columns, long, gap, plate.printer.width)
            and fits_side(rows, short, gap, plate.printer.depth))
          or (fits_side(columns, short, gap, plate.printer.width)
            and fits_side(rows, long, gap, plate.printer.depth)))
    }
}

spec fn fits_slot(part: Part, long: Int, short: Int, gap: Int) -> Bool {
  max(part.outline.width, part.outline.depth) <= long
    and min(part.outline.width, part.outline.depth) <= short
    and part.clearance <= gap
}

spec fn fits_side(count: Int, length: Int, gap: Int, side: Int) -> Bool {
  count >= 1 and count * length + (count - 1) * gap <= side
}

pub fn find_room(plate: Plate, part: Part, is_pinned: Bool) -> Proposal? {
  claim if result is some(proposal) {
    proposal.newcomer.part == part and proposal.newcomer.is_pinned == is_pinned
  }

  claim if fits_as_it_lies(plate, part) {
    result is some(proposal)
      and proposal.moves.is_empty()
      and is_free_on(plate, part, proposal.newcomer.spot)
  }

  claim if fits_in_rows(plate, part) { result is not none }

  (spot, moves) = try search(plate, part)
  Proposal { newcomer: Placed { part, spot, is_pinned }, moves }
}

fn search(plate: Plate, part: Part) -> (Spot, List<Move>)? {
  if plate.covered_cells() + part.outline.area() > plate.printer.width * plate.printer.depth {
    return none
  }

  var space = Space(plate.printer.width, plate.printer.depth, plate.parts)
  if best_spot(edit space, part, :lying) is some(spot) { return (spot, List<Move>()) }
  rearrange(plate, part, :lying) else rearrange(plate, part, :standing)
}

fn best_spot(edit space: Space, part: Part, posture: Posture) -> Spot? {
  claim if result is some(spot) {
    is_free(old space.width, old space.depth, old space.occupants, part, spot)
  }

  claim every spot: Spot {
    if is_free(old space.width, old space.depth, old space.occupants, part, spot) {
      result is not none
    }
  }

  spots = Turn.all.filter_map(turn => space.first_spot(part, turn))
  spots.min_by(spot => match posture {
    :lying => (spot.y + part.depth(spot.turn), Int(spot.x))
    :standing => (Int(spot.y), spot.x + part.width(spot.turn))
  })
}

// A part that may be moved. `index` is its place in the plate's list, or none for the newcomer.
data Piece { part: read Part, index: Size? }

// Lifts every unpinned part, and lays them down again with the newcomer, largest first. A part
// that finds no room goes first in the next try.
fn rearrange(plate: Plate, newcomer: Part, posture: Posture) -> (Spot, List<Move>)? {
  var pieces: List<Piece> = [Piece { part: newcomer, index: none }]
  for index, placed in plate.parts {
    if not placed.is_pinned { pieces.push(Piece { part: placed.part, index }) }
  }

  pieces.sort_by_int(piece => -piece.part.outline.area())
  for _ in 0..orders_tried {
    spots = lay_down(plate, pieces, posture)
    if spots.size == pieces.size { return changes(plate, pieces, spots) }
    if spots.is_empty() { return none }  // The pinned parts alone keep it out.

    stuck = pieces.remove(spots.size)
    pieces.insert(0, stuck)
  }

  none
}

// Returns a spot for each piece in turn, and stops at the first that has none.
fn lay_down(plate: Plate, pieces: [Piece], posture: Posture) -> List<Spot> {
  pinned = plate.parts.filter(placed => placed.is_pinned)
  var space = Space(plate.printer.width, plate.printer.depth, pinned), spots = List<Spot>()
  for piece in pieces {
    spot = best_spot(edit space, piece.part, posture) else break
    space.occupy(Placed { part: piece.part, spot, is_pinned: false })
    spots.push(spot)
  }

  spots
}

// Returns the newcomer's spot, and a move for each other piece that isn't where it was.
fn changes(plate: Plate, pieces: [Piece], spots: [Spot]) -> (Spot, List<Move>) {
  var moves = List<Move>()
  for at, piece in pieces {
    if piece.index is some(index) and spots[at] != plate.parts[index].spot {
      moves.push(Move { index, to: spots[at] })
    }
  }

  newcomer = pieces.find_where(piece => piece.index is none) else panic("one piece is new")
  (spots[newcomer], moves)
}
