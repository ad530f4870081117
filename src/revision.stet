// The commands that drop or alter an accepted part. Each holds the part's name throughout.
import io
import time
import ./grid { Clearance }
import ./outline { Outline }
import ./part { Millimetres, Name, Part, Placed }
import ./planning { Obstacle, Search, expect_to_fit }
import ./plate { Change, Numbered, Plate, PlateNumber, Proposal }
import ./retry { TryAgain, with_retries }
import ./shop { Damaged, Location, NameLock, PartWithdrawn, Shop, Status }
import ./submission { PlateSealed, Receipt, fail_if_sealed }

pub data Withdrawal { name: Name, number: PlateNumber, saved_seconds: Int }
pub data PartPinned { name: Name, number: PlateNumber }
pub data KeptOff { name: Name, number: PlateNumber, obstacle: Obstacle, is_pinned: Bool }

// Whatever is none is kept.
pub data Revision {
  outline: Outline?,
  height: Millimetres?,
  alloy: Name?,
  due: time.Date?,
  clearance: Clearance?,
}

fn Revision.applied_to(self, part: Part) -> Part {
  Part {
    name: part.name,
    alloy: @alloy else part.alloy,
    height: @height else part.height,
    due: @due else part.due,
    clearance: @clearance else part.clearance,
    outline: @outline else part.outline,
    serial: part.serial,
  }
}

// Withdrawing a part again changes nothing, and says which plate it was on.
pub fn withdraw(shop: Shop, name: Name) -> Withdrawal {
  claim before Shop.withdraw(_, name_lock, number) {
    name_lock.name == name
      and last Shop.find(name_lock: name_lock) returned found
      and number == found.number
      and Shop.adopt(_, name_lock, found) returned _
  }

  // It only succeeds if the part has been withdrawn, and it's only refused if this did nothing.
  claim if succeeds {
    Shop.withdraw returned _ or Shop.find failed PartWithdrawn(_)
  }

  claim if fails { Shop.withdraw never returned _ }

  name_lock = shop.lock_part(name)
  location = shop.find(name_lock) catch PartWithdrawn(earlier) {
    return Withdrawal { name, number: earlier.number, saved_seconds: 0 }
  }

  fail_if_sealed(location)
  shop.adopt(name_lock, location)
  number = location.number
  was = shop.withdraw(name_lock, number)
  Withdrawal { name, number, saved_seconds: was.seconds_for(location.placed.part) }
}

// Searches with no plate's lock, and again if another command gets in first, as a submission does.
// If a plate is named, the part goes there or the revision is refused.
pub fn revise(shop: Shop, name: Name, revision: Revision, named: PlateNumber?) -> Receipt {
  claim before try_to_revise(_, name_lock, asked, wanted, _) {
    name_lock.name == name and asked == revision and wanted == named
  }

  // The first try that succeeds is the last, and gives the receipt.
  claim before try_to_revise { not is_revised() }
  claim if fails { not is_revised() }
  claim if succeeds { last try_to_revise returned receipt and result == receipt }

  name_lock = with_retries(() => shop.lock_part(name))
  var search: Search? = none
  with_retries(() => try_to_revise(shop, name_lock, revision, named, edit search))
}

// `kept` is the search of an earlier try, which remembers the plates that had no room.
fn try_to_revise(
  shop: Shop,
  name_lock: NameLock,
  revision: Revision,
  named: PlateNumber?,
  edit kept: Search?,
) -> Receipt {
  // A plate is only chosen for a part that's unpinned, if more than its due date has changed.
  claim before try_anywhere(_, held, location, search, _) {
    held == name_lock
      and last Shop.find(name_lock: name_lock) returned found
      and location == found
      and not found.placed.is_pinned
      and search.part != Part { ..found.placed.part, due: search.part.due }
  }

  // Only a name's last copy is revised.
  claim before try_in_place(_, location, _) { last Shop.adopt(location: location) returned _ }
  claim before try_anywhere(_, _, location, _, _) { last Shop.adopt(location: location) returned _ }
  claim before try_named(_, _, location, _, _) { last Shop.adopt(location: location) returned _ }

  // It's revised in just one way, and nothing is refused after that.
  claim try_in_place.calls.size + try_anywhere.calls.size + try_named.calls.size <= 1
  claim if fails { not is_revised() }

  // If a plate is named, no other is tried or opened, and the receipt has that plate.
  claim before try_in_place { named is none }
  claim before try_anywhere { named is none }
  claim if succeeds and named is some(number) { result.location.number == number }
  claim before try_named(_, held, location, _, number) {
    named == number
      and held == name_lock
      and last Shop.find(name_lock: name_lock) returned found
      and location == found
  }

  // It only succeeds with no change if the part was found where the receipt says.
  claim if succeeds {
    is_revised() or last Shop.find returned found and found == result.location
  }

  location = shop.find(name_lock)
  part = revision.applied_to(location.placed.part)
  is_sent_away = named is not none and named != location.number
  if part == location.placed.part and not is_sent_away { return Receipt { location } }

  own_plate = planning.new_plate(shop.printer, part, false)
  fail_if_sealed(location)
  shop.adopt(name_lock, location)
  if named is some(number) { return try_named(shop, name_lock, location, part, number) }
  if has_to_stay(location.placed, part) { return try_in_place(shop, location, part) }

  // Another copy of the part may count by now, and so give another version.
  if kept?.part != part { kept = Search(part, false) }
  edit search = kept else panic("it has just been made")
  try_anywhere(shop, name_lock, location, edit search, own_plate)
}

spec fn is_revised() -> Bool {
  try_in_place returned _ or try_anywhere returned _ or try_named returned _
}

fn has_to_stay(placed: Placed, part: Part) -> Bool {
  placed.is_pinned or part == Part { ..placed.part, due: part.due }
}

fn try_in_place(shop: Shop, location: Location, part: Part) -> Receipt {
  claim before Shop.change_plate(_, number, change) {
    number == location.number and change == :revise(part)
  }

  claim if succeeds { Shop.change_plate returned _ }
  claim if fails TryAgain(_) { Shop.change_plate never returned _ }

  home = read_home(shop, location)
  if home.with_version(part) is none {
    fail PartPinned { name: part.name, number: location.number }
  }

  try_at_home(shop, location, home, :revise(part))
}

fn try_anywhere(
  shop: Shop,
  name_lock: NameLock,
  location: Location,
  edit search: Search,
  own_plate: Plate,
) -> Receipt {
  claim search.part == old search.part

  // It carries out the plan that was chosen, and no other.
  claim Shop.change_plate.calls.size + Shop.move_part.calls.size + Shop.move_to_new_plate.calls.size
    <= 1
  claim before Shop.change_plate(_, number, change) {
    number == location.number
      and last Search.choose_again returned :stay(chosen)
      and change == chosen
  }

  claim before Shop.move_part(_, held, from, to, proposal) {
    held == name_lock
      and from == location.number
      and last Shop.survey returned survey
      and last Search.choose_again(plates: survey.plates) returned :move(choice)
      and choice.target.number == to
      and proposal == choice.proposal
  }

  claim before Shop.move_to_new_plate(_, held, from, _, plate) {
    held == name_lock
      and from == location.number
      and plate == own_plate
      and last Search.choose_again returned :new_plate
  }

  claim if succeeds { is_taken() or Shop.move_to_new_plate returned _ }
  claim if fails TryAgain(_) { not is_taken() and Shop.move_to_new_plate never returned _ }

  (from, former) = (location.number, location.placed.part)
  home = read_home(shop, location)
  survey = shop.survey()
  match search.choose_again(home, survey.plates) {
    :stay(change) => try_at_home(shop, location, home, change)
    :move(choice) => try_to_move(shop, name_lock, location, choice.target, choice.proposal)
    :new_plate => {
      number = survey.next_number
      was = shop.move_to_new_plate(name_lock, from, number, own_plate)
      shop.point_to(name_lock, number)
      Receipt {
        location: Location { number, status: :open, placed: own_plate.parts[0] },
        added_seconds: own_plate.run_seconds() - was.seconds_for(former),
      }
    }
  }
}

spec fn is_taken() -> Bool { Shop.change_plate returned _ or Shop.move_part returned _ }

fn try_named(
  shop: Shop,
  name_lock: NameLock,
  location: Location,
  part: Part,
  number: PlateNumber,
) -> Receipt {
  // It offers the named plate the change that was worked out for it, and does nothing else.
  claim Shop.change_plate.calls.size + Shop.move_part.calls.size <= 1
  claim Shop.move_to_new_plate never called
  claim before Search.change_for(asked, _) { asked.part == part }
  claim before Shop.change_plate(_, offered, change) {
    offered == number
      and number == location.number
      and last Search.change_for returned chosen
      and change == chosen
  }

  claim before Shop.move_part(_, held, from, to, proposal) {
    held == name_lock
      and (from, to) == (location.number, number)
      and last Search.change_for returned :add(chosen)
      and proposal == chosen
  }

  // A pinned part is only offered the spot where it lies.
  claim before Shop.move_part { not location.placed.is_pinned }
  claim before Shop.change_plate(_, _, change) {
    not location.placed.is_pinned or change == :revise(part)
  }

  // There's a receipt just when that plate took the part, and nothing is refused after that.
  claim if succeeds { is_taken() and result.location.number == number }
  claim if fails and is_taken() { fails io.Error or fails Damaged }

  (name, is_pinned) = (part.name, location.placed.is_pinned)
  seen = if number == location.number {
    read_home(shop, location)
  } else {
    read_other(shop, location, name, number)
  }

  var search = Search(part, is_pinned)
  change = search.change_for(seen) catch Obstacle(obstacle) {
    fail KeptOff { name, number, obstacle, is_pinned }
  }

  if change is :add(proposal) {
    try_to_move(shop, name_lock, location, Numbered { number, plate: seen }, proposal)
  } else {
    try_at_home(shop, location, seen, change)
  }
}

fn try_to_move(
  shop: Shop,
  name_lock: NameLock,
  location: Location,
  seen: Numbered,
  proposal: Proposal,
) -> Receipt {
  number = seen.number
  (was, target) = shop.move_part(
    name_lock, location.number, number, proposal,
  ) catch TryAgain(again) {
    expect_to_fit(seen.plate, :add(proposal))
    fail again
  }

  shop.point_to(name_lock, number)
  placed = proposal.newcomer
  Receipt {
    location: Location { number, status: :open, placed },
    added_seconds: target.added_seconds(placed.part) - was.seconds_for(location.placed.part),
    moved_count: target.moved_count(proposal.moves),
  }
}

fn try_at_home(shop: Shop, location: Location, home: Plate, change: Change) -> Receipt {
  was = shop.change_plate(location.number, change) catch TryAgain(again) {
    expect_to_fit(home, change)
    fail again
  }

  former = was.parts[was.find(location.placed.part.name) else panic("the plate took its revision")]
  (placed, moved_count) = match change {
    :revise(part) => (Placed { ..former, part }, 0)
    :relocate(proposal) => (copy proposal.newcomer, was.moved_count(proposal.moves))
    :add(_) | :set_pin(_, _) => panic("that's no revision")
  }

  Receipt {
    location: Location { ..location, placed },
    added_seconds: was.seconds_for(placed.part) - was.seconds_for(former.part),
    moved_count,
  }
}

// Reads the part's plate with no lock. It's TryAgain if that's no longer open under its number.
fn read_home(shop: Shop, location: Location) -> Plate {
  home = shop.peek(location.number) else fail TryAgain {}
  if home.find(location.placed.part.name) is none { fail TryAgain {} }
  home
}

// Reads another open plate with no lock, or fails with what has become of it.
fn read_other(shop: Shop, location: Location, name: Name, number: PlateNumber) -> Plate {
  claim if succeeds { result.find(name) is none }

  (status, plate) = if shop.peek(number) is some(open) {
    (Status.open, open)
  } else {
    shop.read_plate(number) else fail shop.absent(number)
  }

  // It may be the part's own plate, which has just been given that number.
  has_name = plate.find(name) is not none
  if has_name { _ = read_home(shop, location) }
  if status == :sealed { fail PlateSealed { number } }
  if has_name { fail shop.duplicated(name, number) }
  plate
}
