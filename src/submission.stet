// What an engineer's commands do.
import ./part { Name, Part, Placed }
import ./planning
import ./shop { Location, NameLock, NoSuchPart, PlateNumber, Shop }

pub data Receipt { location: Location, added_seconds: Int = 0, moved_count: Int = 0 }
pub data NameTaken { name: Name, number: PlateNumber }
pub data PlateSealed { number: PlateNumber }

// Searches with no lock, and searches again if the spot is gone by the time that the plate is
// locked. That only happens when another command has got its own work done, so there's no limit on
// the tries. Submitting the same part again changes nothing, and says where it is.
pub fn submit(shop: Shop, part: Part, is_pinned: Bool) -> Receipt {
  // The part is only offered to a plate after it was found on none, and its name was pointed there.
  claim before NameLock.point_to { last Shop.locate returned none }
  claim before Shop.change_plate(_, offered, _) {
    last NameLock.point_to(number: offered) returned _
  }

  claim before Shop.add_plate(_, offered, _) { last NameLock.point_to(number: offered) returned _ }

  own_plate = planning.new_plate(shop.printer, part, is_pinned)
  loop {
    survey = shop.survey()
    best = planning.choose(survey.plates, part, is_pinned)

    name_lock = shop.lock_name(part.name)
    if shop.locate(part.name) is some(location) {
      if location.placed.part != part {
        fail NameTaken { name: part.name, number: location.number }
      }

      return Receipt { location }
    }

    if survey.plates.any(plate => plate.find(part.name) is not none) {
      fail name_lock.misdirected()
    }

    number = if best is some(choice) { survey.numbers[choice.index] } else { survey.next_number }
    name_lock.point_to(number)
    if best is some(choice) {
      was = shop.change_plate(number, :add(choice.proposal)) else {
        // A proposal that never fitted would be made again and again.
        if survey.plates[choice.index].accepting(choice.proposal) is none {
          panic("the search only proposes what fits the plate that it saw")
        }

        continue
      }

      return Receipt {
        location: Location { number, status: :open, placed: choice.proposal.newcomer },
        added_seconds: was.added_seconds(part),
        moved_count: choice.proposal.moves.size,
      }
    }

    if shop.add_plate(number, own_plate) {
      return Receipt {
        location: Location { number, status: :open, placed: own_plate.parts[0] },
        added_seconds: own_plate.run_seconds(),
      }
    }
  }
}

pub fn find(shop: Shop, name: Name) -> Location { shop.locate(name) else fail NoSuchPart { name } }

// Returns where the part lay when the plate was locked, since it may be moved until then.
pub fn set_pin(shop: Shop, name: Name, is_pinned: Bool) -> Location {
  number = find(shop, name).number
  was = shop.change_plate(number, :set_pin(name, is_pinned)) else fail PlateSealed { number }
  index = was.find(name) else panic("no part leaves its plate")
  Location { number, status: :open, placed: Placed { ..was.parts[index], is_pinned } }
}
