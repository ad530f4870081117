// What an engineer's commands do.
import ./part { Part, Placed }
import ./planning
import ./shop { PlateNumber, Shop }

pub data Receipt { number: PlateNumber, placed: Placed, added_seconds: Int, moved_count: Int }

// Searches with no lock, and searches again if the spot is gone by the time that the plate is
// locked. That only happens when another command has got its own work done, so there's no limit on
// the tries.
pub fn submit(shop: Shop, part: Part, is_pinned: Bool) -> Receipt {
  own_plate = planning.new_plate(shop.printer, part, is_pinned)
  loop {
    survey = shop.survey()
    if planning.choose(survey.plates, part, is_pinned) is some(choice) {
      number = survey.numbers[choice.index]
      if shop.change_plate(number, choice.proposal) is some(was) {
        return Receipt {
          number,
          placed: choice.proposal.newcomer,
          added_seconds: was.added_seconds(part),
          moved_count: choice.proposal.moves.size,
        }
      }
    } else if shop.add_plate(survey.next_number, own_plate) {
      return Receipt {
        number: survey.next_number,
        placed: own_plate.parts[0],
        added_seconds: own_plate.run_seconds(),
        moved_count: 0,
      }
    }
  }
}
