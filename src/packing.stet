// Looks for room on one plate, and rearranges its unpinned parts if there's none as they lie.
// This only proposes. Plate.accepting decides.
import ./grid { Clearance, Side }
import ./part { Part, Placed, Spot, Turn }
import ./plate { Move, Plate, Proposal }
import ./space { Space, is_free }

// How many orders of the parts to try for each posture. Trying them all would take forever.
const orders_tried = 8

// Which to prefer when a part fits at several turns.
type Posture = lying | standing

// Whether the part can join the plate with nothing moved. A free spot implies that there are enough
// cells left, but that's only tested.
pub spec fn fits_as_it_lies(plate: Plate, part: Part) -> Bool {
  plate.covered_cells() + part.outline.area() <= plate.printer.width * plate.printer.depth
    and any spot: Spot { is_free_on(plate, part, spot) }
}

spec fn is_free_on(plate: Plate, part: Part, spot: Spot) -> Bool {
  is_free(plate.printer.width, plate.printer.depth, plate.parts, part, spot)
}

// Whether nothing is pinned, and the plate has a slot for each of its parts and for this one, in
// some grid of equal slots that keeps everyone's clearance.
pub spec fn fits_in_rows(plate: Plate, part: Part) -> Bool {
  any posture: Posture, long: Int, short: Int, gap: Int, columns: Int, rows: Int {
    has_slots(plate, part, posture, long, short, gap, columns, rows)
  }
}

spec fn has_slots(
  plate: Plate,
  part: Part,
  posture: Posture,
  long: Int,
  short: Int,
  gap: Int,
  columns: Int,
  rows: Int,
) -> Bool {
  (width, depth) = if posture == :lying { (long, short) } else { (short, long) }
  (every placed in plate.parts { not placed.is_pinned })
    and all_fit_slot(plate, part, long, short, gap)
    and columns * rows > plate.parts.size
    and fits_side(columns, width, gap, plate.printer.width)
    and fits_side(rows, depth, gap, plate.printer.depth)
}

spec fn all_fit_slot(plate: Plate, part: Part, long: Int, short: Int, gap: Int) -> Bool {
  fits_slot(part, long, short, gap)
    and every placed in plate.parts { fits_slot(placed.part, long, short, gap) }
}

spec fn fits_slot(part: Part, long: Int, short: Int, gap: Int) -> Bool {
  max(part.outline.width, part.outline.depth) <= long
    and min(part.outline.width, part.outline.depth) <= short
    and part.clearance <= gap
}

spec fn fits_side(count: Int, length: Int, gap: Int, side: Int) -> Bool {
  count >= 1 and count * length + (count - 1) * gap <= side
}

pub fn find_room(plate: Plate, part: Part, is_pinned: Bool) -> Proposal? {
  claim if result is some(proposal) {
    proposal.newcomer.part == part and proposal.newcomer.is_pinned == is_pinned
  }

  claim if fits_as_it_lies(plate, part) {
    result is some(proposal)
      and proposal.moves.is_empty()
      and is_free_on(plate, part, proposal.newcomer.spot)
  }

  claim if fits_in_rows(plate, part) { result is not none }

  (spot, moves) =
    try (search(plate, part) else in_rows(plate, part, :lying) else in_rows(plate, part, :standing))
  Proposal { newcomer: Placed { part, spot, is_pinned }, moves }
}

fn search(plate: Plate, part: Part) -> (Spot, List<Move>)? {
  if plate.covered_cells() + part.outline.area() > plate.printer.width * plate.printer.depth {
    return none
  }

  var space = Space(plate.printer.width, plate.printer.depth, plate.parts)
  if best_spot(edit space, part, :lying) is some(spot) { return (spot, List<Move>()) }
  rearrange(plate, part, :lying) else rearrange(plate, part, :standing)
}

fn best_spot(edit space: Space, part: Part, posture: Posture) -> Spot? {
  claim if result is some(spot) {
    is_free(old space.width, old space.depth, old space.occupants, part, spot)
  }

  claim every spot: Spot {
    if is_free(old space.width, old space.depth, old space.occupants, part, spot) {
      result is not none
    }
  }

  spots = Turn.all.filter_map(turn => space.first_spot(part, turn))
  spots.min_by(spot => match posture {
    :lying => (spot.y + part.depth(spot.turn), Int(spot.x))
    :standing => (Int(spot.y), spot.x + part.width(spot.turn))
  })
}

// A part that may be moved. `index` is its place in the plate's list, or none for the newcomer.
data Piece { part: read Part, index: Size? }

// Lifts every unpinned part, and lays them down again with the newcomer, largest first. A part
// that finds no room goes first in the next try.
fn rearrange(plate: Plate, newcomer: Part, posture: Posture) -> (Spot, List<Move>)? {
  var pieces: List<Piece> = [Piece { part: newcomer, index: none }]
  for index, placed in plate.parts {
    if not placed.is_pinned { pieces.push(Piece { part: placed.part, index }) }
  }

  pieces.sort_by_int(piece => -piece.part.outline.area())
  for _ in 0..orders_tried {
    spots = lay_down(plate, pieces, posture)
    if spots.size == pieces.size { return changes(plate, pieces, spots) }
    if spots.is_empty() { return none }  // The pinned parts alone keep it out.

    stuck = pieces.remove(spots.size)
    pieces.insert(0, stuck)
  }

  none
}

// Returns a spot for each piece in turn, and stops at the first that has none.
fn lay_down(plate: Plate, pieces: [Piece], posture: Posture) -> List<Spot> {
  pinned = plate.parts.filter(placed => placed.is_pinned)
  var space = Space(plate.printer.width, plate.printer.depth, pinned), spots = List<Spot>()
  for piece in pieces {
    spot = best_spot(edit space, piece.part, posture) else break
    space.occupy(Placed { part: piece.part, spot, is_pinned: false })
    spots.push(spot)
  }

  spots
}

// Puts the parts in equal slots, in the order of their acceptance. This finds room for a batch of
// round parts, which `rearrange` tucks between each other until the last has none.
fn in_rows(plate: Plate, newcomer: Part, posture: Posture) -> (Spot, List<Move>)? {
  claim every long: Int, short: Int, gap: Int, columns: Int, rows: Int {
    if has_slots(plate, newcomer, posture, long, short, gap, columns, rows) { result is not none }
  } by {
    if has_slots(plate, newcomer, posture, long, short, gap, columns, rows) {
      slot = slot_for(plate, newcomer, posture)
      across = slot_count(plate.printer.width, slot.width, slot.gap)
      down = slot_count(plate.printer.depth, slot.depth, slot.gap)
      prove 1 <= columns <= across and 1 <= rows <= down
      prove columns * rows <= across * down
    }
  }

  if plate.parts.any(placed => placed.is_pinned) { return none }

  slot = slot_for(plate, newcomer, posture)
  across = slot_count(plate.printer.width, slot.width, slot.gap)
  down = slot_count(plate.printer.depth, slot.depth, slot.gap)
  if across * down <= plate.parts.size { return none }

  var pieces = List<Piece>()
  for index, placed in plate.parts { pieces.push(Piece { part: placed.part, index }) }
  pieces.push(Piece { part: newcomer, index: none })

  changes(plate, pieces, List.filled_by(pieces.size, at => Spot {
    x: at % across * (slot.width + slot.gap),
    y: at / across * (slot.depth + slot.gap),
    turn: turn_for(pieces[at].part, posture),
  }))
}

data Slot { width: Side, depth: Side, gap: Clearance }

// The smallest slot that suits the newcomer and each of the plate's parts.
fn slot_for(plate: Plate, newcomer: Part, posture: Posture) -> Slot {
  claim every long: Int, short: Int, gap: Int {
    if all_fit_slot(plate, newcomer, long, short, gap) {
      result.is_within(posture, long, short, gap)
    }
  }

  turn = turn_for(newcomer, posture)
  var slot = Slot {
    width: newcomer.width(turn),
    depth: newcomer.depth(turn),
    gap: newcomer.clearance,
  }

  for placed in plate.parts {
    own_turn = turn_for(placed.part, posture)
    slot = Slot {
      width: max(slot.width, placed.part.width(own_turn)),
      depth: max(slot.depth, placed.part.depth(own_turn)),
      gap: max(slot.gap, placed.part.clearance),
    }
  }

  slot
}

spec fn Slot.is_within(self, posture: Posture, long: Int, short: Int, gap: Int) -> Bool {
  @gap <= gap and match posture {
    :lying => @width <= long and @depth <= short
    :standing => @width <= short and @depth <= long
  }
}

// A lying part has its long side across, and a standing one has it down.
fn turn_for(part: Part, posture: Posture) -> Turn {
  is_so_already = match posture {
    :lying => part.outline.width >= part.outline.depth
    :standing => part.outline.depth >= part.outline.width
  }

  if is_so_already { :unturned } else { :quarter }
}

// How many slots fit along one side of a plate, with a gap between each two.
fn slot_count(side: Side, slot: Side, gap: Clearance) -> Int {
  claim every count: Int, length: Int, wider_gap: Int {
    if slot <= length and gap <= wider_gap and fits_side(count, length, wider_gap, side) {
      count <= result
    }
  }

  (side + gap) / (slot + gap)
}

// Returns the newcomer's spot, and a move for each other piece that isn't where it was.
fn changes(plate: Plate, pieces: [Piece], spots: [Spot]) -> (Spot, List<Move>) {
  var moves = List<Move>()
  for at, piece in pieces {
    if piece.index is some(index) and spots[at] != plate.parts[index].spot {
      moves.push(Move { name: piece.part.name, to: spots[at] })
    }
  }

  newcomer = pieces.find_where(piece => piece.index is none) else panic("one piece is new")
  (spots[newcomer], moves)
}
