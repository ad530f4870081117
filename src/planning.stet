// Chooses the plate for a part.
import time
import ./packing
import ./part { Part, Placed, Spot, Turn }
import ./plate { Change, Numbered, Plate, Proposal }
import ./printer { Printer }

pub data Choice { target: Numbered, proposal: Proposal }

spec fn has_room(plate: Plate, part: Part, is_pinned: Bool) -> Bool {
  plate.alloy() == part.alloy and packing.find_room(plate, part, is_pinned) is not none
}

// One part's search for a plate. It remembers the plates that had no room, since those are the
// slowest to search, and a submission that loses a race finds most of them as they were.
pub type Search {
  pub readonly part: Part,
  pub readonly is_pinned: Bool,
  pub readonly full: List<Plate> = [],
}
  claim every plate in @full {
    packing.find_room(plate, @part, @is_pinned) is none
      and not packing.fits_as_it_lies(plate, @part)
      and not packing.fits_in_rows(plate, @part)
  }

pub fn Search.new(take part: Part, is_pinned: Bool) -> Search { Search { part, is_pinned } }

// Returns the plate with room to which the part adds the least time. A tie goes to the plate whose
// due date is nearest the part's, and then to the first. Returns none if it takes a new plate,
// which is never quicker than one that has room.
pub fn Search.choose(edit self, plates: [Numbered]) -> Choice? {
  claim @part == old @part and @is_pinned == old @is_pinned
  claim if result is some(choice) {
    plates.has(choice.target)
      and choice.target.plate.alloy() == @part.alloy
      and packing.find_room(choice.target.plate, @part, @is_pinned) == choice.proposal
  }

  claim every other in plates {
    if has_room(other.plate, @part, @is_pinned) {
      result is some(choice)
        and choice.target.plate.added_seconds(@part) <= other.plate.added_seconds(@part)
    }
  }

  // This one doesn't take the search's word for where there's room.
  claim every other in plates {
    if other.plate.alloy() == @part.alloy
        and (packing.fits_as_it_lies(other.plate, @part)
          or packing.fits_in_rows(other.plate, @part)) {
      result is some(choice)
        and choice.target.plate.added_seconds(@part) <= other.plate.added_seconds(@part)
    }
  }

  order = cheapest_first(plates, @part)
  for done, index in order {
    invariant every i in 0..done {
      plates[order[i]].plate.alloy() != @part.alloy or @full.has(plates[order[i]].plate)
    }

    target = plates[index]
    if @room_on(target.plate) is some(proposal) { return Choice { target, proposal } }
  }

  none
}

fn Search.room_on(edit self, plate: Plate) -> Proposal? {
  if plate.alloy() != @part.alloy or @full.has(plate) { return none }

  proposal = packing.find_room(plate, @part, @is_pinned)
  if proposal is none { @full.push(plate) }
  proposal
}

// Where a part's new version goes.
pub type Plan = stay(Change) | move(Choice) | new_plate

spec fn is_rival(plate: Plate, part: Part, is_pinned: Bool) -> Bool {
  plate.find(part.name) is none and has_room(plate, part, is_pinned)
}

spec fn has_room_at_home(home: Plate, part: Part, is_pinned: Bool) -> Bool {
  home.with_version(part) is not none or match home.without(part.name) {
    some(rest) => has_room(rest, part, is_pinned)
    none => true
  }
}

// The change is for this version, and keeps its spot if it fits there.
spec fn is_at_home(home: Plate, part: Part, change: Change) -> Bool {
  if home.with_version(part) is not none {
    change == :revise(part)
  } else {
    change is :relocate(proposal) and proposal.newcomer.part == part
  }
}

// Chooses as for a new part, with the old version gone from its own plate, which wins a tie. That
// plate may be among the others too.
pub fn Search.choose_again(edit self, home: Plate, plates: [Numbered]) -> Plan {
  claim @part == old @part and @is_pinned == old @is_pinned
  claim if succeeds and result is :move(choice) {
    plates.has(choice.target)
      and is_rival(choice.target.plate, @part, @is_pinned)
      and packing.find_room(choice.target.plate, @part, @is_pinned) == choice.proposal
  }

  // No other plate that has room is quicker.
  claim every other in plates {
    if succeeds and is_rival(other.plate, @part, @is_pinned) {
      match result {
        :stay(_) => home.seconds_for(@part) <= other.plate.added_seconds(@part)
        :move(choice) =>
          choice.target.plate.added_seconds(@part) <= other.plate.added_seconds(@part)
        :new_plate => false
      }
    }
  }

  // If its own plate has room, it only leaves for a quicker one.
  claim if succeeds and has_room_at_home(home, @part, @is_pinned) {
    match result {
      :stay(_) => true
      :move(choice) => choice.target.plate.added_seconds(@part) < home.seconds_for(@part)
      :new_plate => false
    }
  }

  claim if succeeds and result is :stay(change) { is_at_home(home, @part, change) }

  at_home = @room_at_home(home)
  home_seconds = home.seconds_for(@part)
  rivals = plates.filter(other => {
    other.plate.find(@part.name) is none
      and (at_home is none or other.plate.added_seconds(@part) < home_seconds)
  })

  if @choose(rivals) is some(choice) { return :move(choice) }
  if at_home is some(change) { :stay(change) } else { :new_plate }
}

// If the part was alone, its plate is as good as a new one.
fn Search.room_at_home(edit self, home: Plate) -> Change? {
  claim @part == old @part and @is_pinned == old @is_pinned
  claim if succeeds {
    (result is not none) == has_room_at_home(home, @part, @is_pinned)
  }

  claim if succeeds and result is some(change) { is_at_home(home, @part, change) }

  if home.with_version(@part) is not none { return :revise(@part) }

  rest = home.without(@part.name) else {
    newcomer = new_plate(home.printer, @part, @is_pinned).parts[0]
    return :relocate(Proposal { newcomer, moves: [] })
  }

  :relocate(try @room_on(rest))
}

// What keeps a part's new version off the plate that was named for it.
pub table Obstacle | message: LogLine {
  alloy            | "the other parts there are of a different alloy"
  room             | "the search found no room there"
  pin              | "it would have to move"
}

// Returns the change that puts the new version on this plate, which may be its own. The pin comes
// last, so that nobody unpins a part only to be refused again.
pub fn Search.change_for(edit self, plate: Plate) -> Change {
  claim @part == old @part and @is_pinned == old @is_pinned

  // It gets a new part's spot on another plate, and on its own it keeps its spot if it can.
  claim if succeeds {
    if plate.find(@part.name) is none {
      result is :add(proposal) and packing.find_room(plate, @part, @is_pinned) == proposal
    } else {
      is_at_home(plate, @part, result)
    }
  }

  claim if succeeds and @is_pinned { result == :revise(@part) }

  // Each refusal is true.
  claim (fails Obstacle.alloy) == any placed in plate.parts {
    placed.part.name != @part.name and placed.part.alloy != @part.alloy
  }

  claim if fails Obstacle.room {
    if plate.find(@part.name) is none {
      packing.find_room(plate, @part, @is_pinned) is none
    } else {
      not has_room_at_home(plate, @part, @is_pinned)
    }
  }

  claim if fails Obstacle.pin { @is_pinned and plate.with_version(@part) is none }

  if plate.parts.any(
    placed => placed.part.name != @part.name and placed.part.alloy != @part.alloy
  ) {
    fail Obstacle.alloy
  }

  found = if plate.find(@part.name) is none {
    @room_on(plate).map(proposal => Change.add(proposal))
  } else {
    @room_at_home(plate)
  }

  change = found else fail Obstacle.room
  if @is_pinned and change is not :revise(_) { fail Obstacle.pin }
  change
}

// Call this when a plate hasn't taken a change. One that never fitted would be tried for ever.
pub fn expect_to_fit(seen: Plate, change: Change) {
  if seen.changed(change) is none {
    panic("the search only proposes what fits the plate that it saw")
  }
}

fn cheapest_first(plates: [Numbered], part: Part) -> List<Int> {
  claim every index in result { 0 <= index < plates.size }
  claim every index in 0..plates.size { result.has(index) }
  claim every i in 0..result.size {
    every j in 0..i {
      plates[result[j]].plate.added_seconds(part) <= plates[result[i]].plate.added_seconds(part)
    }
  }

  costs = plates.map(other => {
    (other.plate.added_seconds(part), time.days_between(other.plate.due(), part.due).abs())
  })

  List.filled_by(plates.size, index => index).sorted_by(index => costs[index])
}

// Returns a new plate with the part in its corner, or fails if the printer can't make that part.
pub fn new_plate(printer: Printer, part: Part, is_pinned: Bool) -> Plate {
  claim if succeeds {
    result.parts.size == 1
      and result.parts[0].part == part
      and result.parts[0].is_pinned == is_pinned
  }

  if printer.misfit(part) is some(reason) { fail reason }
  plates = Turn.all.filter_map(turn => {
    Plate.checked(printer, [Placed { part, spot: Spot { x: 0, y: 0, turn }, is_pinned }])
  })

  plates.first() else panic("a part that's no misfit goes on an empty plate")
}

// Sharing a plate never takes more of the printer's time than a plate of one's own would.
pub proof fn sharing_is_never_slower(plate: Plate, part: Part) {
  claim plate.added_seconds(part)
    <= plate.printer.shared_seconds(part.height) + plate.printer.melt_seconds(part)
}
