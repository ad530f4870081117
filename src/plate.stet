// A plate and its rules. Only this module can make or change a Plate, so the rules hold for every
// one in the program, whatever the search proposes and whatever a file holds.
import time
import ./part { Millimetres, Name, Part, Placed, Serial, Spot, keep_clearance }
import ./printer { Printer }

// Parts are listed in the order of their acceptance.
pub type Plate { pub readonly printer: Printer, pub readonly parts: List<Placed> }
  claim @parts.size > 0
  claim is_sound(@printer, @parts)

pub type PlateNumber = Int where it >= 1
pub data Numbered { number: PlateNumber, plate: Plate }

spec fn is_sound(printer: Printer, parts: [Placed]) -> Bool {
  every i in 0..parts.size {
    is_printable(printer, parts[i]) and every j in 0..i {
      parts[i].part.alloy == parts[j].part.alloy
        and parts[i].part.name != parts[j].part.name
        and keep_clearance(parts[i], parts[j])
    }
  }
}

fn is_printable(printer: Printer, placed: Placed) -> Bool {
  // Nothing hangs over the plate's edge.
  claim every x: Int, y: Int {
    if result and placed.part.lies_on(placed.spot, x, y) {
      0 <= x < printer.width and 0 <= y < printer.depth
    }
  }

  placed.bounds().right <= printer.width
    and placed.bounds().bottom <= printer.depth
    and placed.part.height <= printer.max_height
    and placed.part.clearance >= printer.clearance
}

fn can_share(a: Placed, b: Placed) -> Bool {
  a.part.alloy == b.part.alloy and a.part.name != b.part.name and a.is_clear_of(b)
}

pub fn Plate.checked(printer: Printer, take parts: List<Placed>) -> Plate? {
  claim (result is not none) == ((old parts).size > 0 and is_sound(printer, old parts))
  claim if result is some(plate) { plate.printer == printer and plate.parts == old parts }

  if parts.is_empty() { return none }
  for i in 0..parts.size {
    if not is_printable(printer, parts[i]) { return none }
    for j in 0..i {
      if not can_share(parts[i], parts[j]) { return none }
    }
  }

  Plate { printer, parts }
}

// Every part is still there, unaltered, and each one that was pinned lies as it did.
pub spec fn keeps_parts(was: [Placed], now: [Placed]) -> Bool {
  was.size <= now.size and every i in 0..was.size {
    now[i].part == was[i].part and (not was[i].is_pinned or now[i].spot == was[i].spot)
  }
}

// A move names its part, since others may leave the plate between the search and the change.
pub data Move { name: Name, to: Spot }

// A new part, and the moves that make room for it.
pub data Proposal { newcomer: Placed, moves: List<Move> }

pub fn Proposal.with_serial(self, serial: Serial) -> Proposal {
  Proposal { ..self, newcomer: Placed { ..@newcomer, part: Part { ..@newcomer.part, serial } } }
}

// The newcomer is there as proposed. Nobody else's pin has changed, and each other part lies where
// the proposal put it, or else where it did.
pub spec fn is_added(was: [Placed], proposal: Proposal, now: [Placed]) -> Bool {
  now.size == was.size + 1 and now[was.size] == proposal.newcomer and every i in 0..was.size {
    now[i] == Placed { ..was[i], spot: spot_after(proposal.moves, was[i].part.name, was[i].spot) }
  }
}

spec fn spot_after(moves: [Move], name: Str, start: Spot) -> Spot {
  move = moves.last() else return start
  if move.name == name { move.to } else { spot_after(moves[..moves.size - 1], name, start) }
}

// Returns the plate with the proposal carried out, or none if that would break a rule. The proposal
// may have been made for an earlier state of the plate.
pub fn Plate.accepting(self, proposal: Proposal) -> Plate? {
  claim if result is some(now) {
    now.printer == @printer
      and is_added(@parts, proposal, now.parts)
      and keeps_parts(@parts, now.parts)
  }

  // A proposal that moves only unpinned parts, and breaks no rule, is never refused.
  claim every now: List<Placed> {
    if @can_move(proposal.moves) and is_added(@parts, proposal, now) and is_sound(@printer, now) {
      result is not none
    }
  }

  var parts = copy @parts
  for move in proposal.moves {
    index = try @find(move.name)
    if parts[index].is_pinned { return none }
    parts[index].spot = move.to
  }

  parts.push(proposal.newcomer)
  Plate.checked(@printer, parts)
}

spec fn Plate.can_move(self, moves: [Move]) -> Bool {
  every move in moves {
    any placed in @parts { placed.part.name == move.name and not placed.is_pinned }
  }
}

pub type Change =
  | add(Proposal)
  | set_pin(name: Name, is_pinned: Bool)
  | revise(Part)        // a new version, where the old one lies
  | relocate(Proposal)  // a new version that can't lie there

// The change has been made, and nothing else has.
pub spec fn is_made(was: [Placed], change: Change, now: [Placed]) -> Bool {
  match change {
    :add(proposal) => is_added(was, proposal, now)
    :set_pin(name, is_pinned) => is_pin_set(was, name, is_pinned, now)
    :revise(part) => is_revised(was, part, now)
    :relocate(proposal) => is_added(others(was, proposal.newcomer.part.name), proposal, now)
  }
}

// No part is dropped or altered but one that's being revised, and no pinned one is moved.
pub spec fn is_harmless(was: [Placed], change: Change, now: [Placed]) -> Bool {
  match change {
    :add(_) | :set_pin(_, _) => keeps_parts(was, now)
    :revise(part) => now.size == was.size and every i in 0..was.size {
      now[i].spot == was[i].spot and (was[i].part.name == part.name or now[i].part == was[i].part)
    }
    :relocate(proposal) => is_loose(was, proposal.newcomer.part.name)
      and keeps_parts(others(was, proposal.newcomer.part.name), now)
  }
}

pub spec fn others(parts: [Placed], name: Str) -> [Placed] {
  parts.filter(placed => placed.part.name != name)
}

spec fn is_loose(parts: [Placed], name: Str) -> Bool {
  any placed in parts { placed.part.name == name and not placed.is_pinned }
}

// Returns the plate after the change, or none if the change can't be made.
pub fn Plate.changed(self, change: Change) -> Plate? {
  claim if result is some(now) {
    is_made(@parts, change, now.parts) and is_harmless(@parts, change, now.parts)
  }

  // It refuses only what the functions for each change do, and a pin for a part that isn't here.
  claim (result is not none) == match change {
    :add(proposal) => @accepting(proposal) is not none
    :set_pin(name, _) => any placed in @parts { placed.part.name == name }
    :revise(part) => @with_version(part) is not none
    :relocate(proposal) => @relocating(proposal) is not none
  }

  match change {
    :add(proposal) => @accepting(proposal)
    :set_pin(name, is_pinned) => @with_pin(name, is_pinned)
    :revise(part) => @with_version(part)
    :relocate(proposal) => @relocating(proposal)
  }
}

// Nothing has moved, and nobody else's pin has changed.
pub spec fn is_pin_set(was: [Placed], name: Str, is_pinned: Bool, now: [Placed]) -> Bool {
  now.size == was.size and every i in 0..was.size {
    now[i] == if was[i].part.name == name { Placed { ..was[i], is_pinned } } else { was[i] }
  }
}

fn Plate.with_pin(self, name: Str, is_pinned: Bool) -> Plate? {
  claim if result is some(now) { is_pin_set(@parts, name, is_pinned, now.parts) }
  claim (result is not none) == any placed in @parts { placed.part.name == name }

  var parts = copy @parts
  parts[try @find(name)].is_pinned = is_pinned
  Plate.checked(@printer, parts)
}

// The part has its new version, with the same spot and pin, and nothing else has changed.
pub spec fn is_revised(was: [Placed], part: Part, now: [Placed]) -> Bool {
  now.size == was.size and every i in 0..was.size {
    now[i] == if was[i].part.name == part.name { Placed { ..was[i], part } } else { was[i] }
  }
}

// Returns the plate with a new version of a part where the old one lies, or none if it can't lie
// there.
pub fn Plate.with_version(self, part: Part) -> Plate? {
  claim if result is some(now) { is_revised(@parts, part, now.parts) }

  // A new version that breaks no rule there is never refused.
  claim every now: List<Placed> {
    if @find(part.name) is not none and is_revised(@parts, part, now) and is_sound(@printer, now) {
      result is not none
    }
  }

  var parts = copy @parts
  parts[try @find(part.name)].part = part
  Plate.checked(@printer, parts)
}

// The plate may have changed since the search, so that the part can keep its spot after all.
fn Plate.relocating(self, proposal: Proposal) -> Plate? {
  part = proposal.newcomer.part
  if @parts[try @find(part.name)].is_pinned or @with_version(part) is not none { return none }

  rest = @without(part.name) else return Plate.checked(@printer, [proposal.newcomer])
  rest.accepting(proposal)
}

// There's no plate just when there are no parts.
pub spec fn has_parts(plate: Plate?, parts: [Placed]) -> Bool {
  if plate is some(found) { found.parts == parts } else { parts.size == 0 }
}

// Returns the plate with that part gone and nothing moved, or none if it was the only one.
pub fn Plate.without(self, name: Str) -> Plate? {
  claim has_parts(result, others(@parts, name))
  claim if result is some(rest) { rest.printer == @printer }

  // Nobody else's part is dropped, altered or moved.
  claim every placed in @parts {
    placed.part.name == name or result is some(rest) and rest.parts.has(placed)
  }

  claim if result is some(rest) { rest.find(name) is none }

  parts = @parts.filter(placed => placed.part.name != name)
  if parts.is_empty() { none } else { Plate { printer: @printer, parts } }
}

pub fn Plate.find(self, name: Str) -> Size? {
  @parts.find_where(placed => placed.part.name == name)
}

// How many of these moves would change anything. Another command may have made some of them since
// the search.
pub fn Plate.moved_count(self, moves: [Move]) -> Int {
  moves.count(
    move => @parts.any(placed => placed.part.name == move.name and placed.spot != move.to)
  )
}

pub fn Plate.alloy(self) -> Name { @parts[0].part.alloy }

pub fn Plate.tallest(self) -> Millimetres {
  claim every placed in @parts { placed.part.height <= result }
  claim any placed in @parts { placed.part.height == result }

  tallest = @parts.max_by(placed => placed.part.height.units) else panic("no plate is empty")
  tallest.part.height
}

// A plate is due when its most urgent part is.
pub fn Plate.due(self) -> time.Date {
  first = @parts.min_by(placed => placed.part.due) else panic("no plate is empty")
  first.part.due
}

pub fn Plate.covered_cells(self) -> Int { @parts.sum(placed => placed.part.outline.area()) }

pub fn Plate.run_seconds(self) -> Int {
  @printer.shared_seconds(@tallest()) + @parts.sum(placed => @printer.melt_seconds(placed.part))
}

// How much longer the plate would run with this part on it.
pub fn Plate.added_seconds(self, part: Part) -> Int {
  taller = @printer.shared_seconds(part.height) - @printer.shared_seconds(@tallest())
  max(taller, 0) + @printer.melt_seconds(part)
}

// The same, with any other version of the part gone. If that leaves nothing, it's the whole run.
pub fn Plate.seconds_for(self, part: Part) -> Int {
  rest = @without(part.name)
    else return @printer.shared_seconds(part.height) + @printer.melt_seconds(part)
  rest.added_seconds(part)
}

// The time that plates are compared by is really what the run grows by, whatever is moved.
pub proof fn run_grows_by_added_seconds(was: Plate, proposal: Proposal, now: Plate) {
  require now.printer == was.printer, is_added(was.parts, proposal, now.parts)
  require every placed in now.parts { now.printer.melt_seconds(placed.part) returns _ }
  claim now.run_seconds() == was.run_seconds() + was.added_seconds(proposal.newcomer.part)

  part = proposal.newcomer.part
  printer.taller_is_never_quicker(was.printer, part.height, was.tallest())
  printer.taller_is_never_quicker(was.printer, was.tallest(), part.height)
  prove now.tallest() == max(was.tallest(), part.height)
  prove now.parts[..was.parts.size].sum(placed => was.printer.melt_seconds(placed.part))
    == was.parts.sum(placed => was.printer.melt_seconds(placed.part))
}
