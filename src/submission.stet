// The commands that submit a part, and that pin or unpin it.
import ./packing
import ./part { Name, Part, Placed }
import ./planning { Choice, Search, expect_to_fit }
import ./plate { Numbered, Plate, PlateNumber, Proposal }
import ./retry { TryAgain, with_retries }
import ./shop { Location, NameLock, Shop, Survey }

pub data Receipt { location: Location, added_seconds: Int = 0, moved_count: Int = 0 }
pub data NameTaken { name: Name, number: PlateNumber }
pub data PlateSealed { number: PlateNumber }

// Searches with no lock, and searches again if the spot is gone by the time that the plate is
// locked. Submitting the same part again changes nothing, and says where it is.
pub fn submit(shop: Shop, part: Part, is_pinned: Bool) -> Receipt {
  // Each try acts on the choice that was made for this part from the latest survey.
  claim before try_to_place(_, name_lock, offered, seen, best, _) {
    name_lock.name == part.name
      and offered == part
      and last Shop.survey returned survey
      and seen == survey
      and last Search.choose(plates: survey.plates) returned chosen
      and best == chosen
  }

  claim before Search.choose(asked, _) { asked.part == part and asked.is_pinned == is_pinned }

  claim before Shop.add_plate(_, _, plate) {
    last planning.new_plate(part: part, is_pinned: is_pinned) returned own
      and last Shop.give_serial returned serial
      and own.with_version(Part { ..part, serial }) == plate
  }

  // The first try that succeeds is the last, and gives the receipt.
  claim before try_to_place { not try_to_place returned _ }
  claim if succeeds { last try_to_place returned receipt and result == receipt }

  claim if succeeds { result.location.placed.part.is_copy_of(part) }

  // One search serves all its tries.
  claim keep_searching.calls.size <= 1
  claim never uses packing.find_room except [keep_searching]

  own_plate = planning.new_plate(shop.printer, part, is_pinned)
  var search = Search(part, is_pinned)
  keep_searching(shop, edit search, own_plate)
}

fn keep_searching(shop: Shop, edit search: Search, own_plate: Plate) -> Receipt {
  // However many races it loses, it never repeats a search that found no room.
  claim before packing.find_room(plate, _, _) {
    every packing.find_room(earlier, _, _) returned found { found is not none or earlier != plate }
  }

  claim every packing.find_room(plate, _, _) returned found {
    found is not none or search.full.has(plate)
  }

  claim search.part == old search.part and search.is_pinned == old search.is_pinned

  with_retries(() => {
    survey = shop.survey()
    best = search.choose(survey.plates)
    try_to_place(shop, shop.lock_name(search.part.name), search.part, survey, best, own_plate)
  })
}

// Puts the part on the plate that was chosen, or opens its own plate if none was.
fn try_to_place(
  shop: Shop,
  name_lock: NameLock,
  part: Part,
  survey: Survey,
  best: Choice?,
  own_plate: Plate,
) -> Receipt {
  // The part is only offered to a plate after it was found on none, and its entry names that plate.
  claim before Shop.give_serial { last Shop.locate(name_lock: name_lock) returned none }
  claim before Shop.change_plate(_, offered, _) {
    last Shop.give_serial(number: offered) returned _
  }

  claim before Shop.add_plate(_, offered, _) { last Shop.give_serial(number: offered) returned _ }

  // It's offered to the plate that was chosen, and to no other, with the serial that it was given.
  claim Shop.change_plate.calls.size + Shop.add_plate.calls.size <= 1
  claim before Shop.change_plate(_, offered, change) {
    best is some(choice)
      and choice.target.number == offered
      and last Shop.give_serial returned serial
      and change == :add(choice.proposal.with_serial(serial))
  }

  claim before Shop.add_plate(_, _, plate) {
    best is none
      and last Shop.give_serial returned serial
      and own_plate.with_version(Part { ..part, serial }) == plate
  }

  // There's a receipt just when the part is on a plate, and it names that plate and that spot.
  claim if succeeds { is_confirmed(result.location) }
  claim if fails TryAgain(_) {
    Shop.change_plate never returned _ and Shop.add_plate never returned _
  }

  // A part that may have been saved keeps its entry.
  claim before Shop.take_back_serial {
    Shop.change_plate failed TryAgain(_) or Shop.add_plate failed TryAgain(_)
  }

  // The time is for the plate as it was under the lock, which may have grown since the survey.
  claim if succeeds and last Shop.change_plate returned was {
    result.added_seconds == was.added_seconds(part)
  }

  if shop.look_up(name_lock, survey) is some(location) {
    if not location.placed.part.is_copy_of(part) {
      fail NameTaken { name: part.name, number: location.number }
    }

    return Receipt { location }
  }

  number = if best is some(choice) { choice.target.number } else { survey.next_number }
  serial = shop.give_serial(name_lock, number)
  {
    if best is some(choice) {
      join_plate(shop, choice.target, choice.proposal.with_serial(serial), part)
    } else {
      open_plate(shop, number, own_plate, Part { ..part, serial })
    }
  } catch TryAgain(again) {
    shop.take_back_serial(name_lock)
    fail again
  }
}

fn join_plate(shop: Shop, seen: Numbered, proposal: Proposal, part: Part) -> Receipt {
  was = shop.change_plate(seen.number, :add(proposal)) catch TryAgain(again) {
    expect_to_fit(seen.plate, :add(proposal))
    fail again
  }

  Receipt {
    location: Location { number: seen.number, status: :open, placed: proposal.newcomer },
    added_seconds: was.added_seconds(part),
    moved_count: was.moved_count(proposal.moves),
  }
}

fn open_plate(shop: Shop, number: PlateNumber, own_plate: Plate, part: Part) -> Receipt {
  plate = own_plate.with_version(part) else panic("a serial breaks no rule")
  shop.add_plate(number, plate)
  Receipt {
    location: Location { number, status: :open, placed: plate.parts[0] },
    added_seconds: plate.run_seconds(),
  }
}

// Whether the shop has found the part there, or has saved it there.
spec fn is_confirmed(location: Location) -> Bool {
  (any Shop.locate(_, _) returned some(found) { found == location })
    or (any Shop.change_plate(_, number, change) returned _ {
      number == location.number
        and change is :add(proposal)
        and proposal.newcomer == location.placed
    })
    or any Shop.add_plate(_, number, plate) returned _ {
      number == location.number and plate.parts.has(location.placed)
    }
}

// A plate is only called sealed if that's where it was seen.
pub fn fail_if_sealed(location: Location) {
  if location.status == :sealed { fail PlateSealed { number: location.number } }
}

// Returns where the part lay when the plate was locked, since it may be moved until then.
pub fn set_pin(shop: Shop, name: Name, is_pinned: Bool) -> Location {
  claim before Shop.change_plate(_, number, change) {
    last Shop.locate(_, name_lock) returned some(found)
      and name_lock.name == name
      and number == found.number
      and change == :set_pin(name, is_pinned)
  }

  claim if succeeds {
    last Shop.change_plate(number: result.number) returned was and any placed in was.parts {
      placed.part.name == name and result.placed == Placed { ..placed, is_pinned }
    }
  }

  name_lock = shop.lock_part(name)
  location = shop.find(name_lock)
  fail_if_sealed(location)

  number = location.number
  was = shop.change_plate(number, :set_pin(name, is_pinned))
  index = was.find(name) else panic("the plate took its pin")
  Location { number, status: :open, placed: Placed { ..was.parts[index], is_pinned } }
}
