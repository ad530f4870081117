// Which copy of a part counts. A plate that's set aside with no drawing is forgotten, so its parts
// may be placed again, and it may then be put back under any number. So each copy has a serial, and
// the name's entry lists those that it has given out. The last one's copy counts, or if that isn't
// in the shop, the latest that is.
//
// Only the last one is drawn, revised or withdrawn, so an earlier one is first adopted, by listing
// its serial again. Once a record has the name, no other copy ever counts.
part of shop

// A plate can't be drawn, since these parts have been placed on those plates, or else withdrawn.
pub data Outdated { folder: Text, parts: List<(Name, PlateNumber?)> }

data Sighting { status: Status, number: PlateNumber, serial: Serial }

// Whether that's the last copy. One with no serial is known only by its plate's number.
fn Entry.is_last(self, number: PlateNumber, serial: Serial) -> Bool {
  @serials.last() == serial and (serial != no_serial or number == @plate)
}

// Whether its last copy is known wherever it lies.
fn Entry.is_sure(self) -> Bool { @serials.last() is some(serial) and serial != no_serial }

fn Entry.passed_to(self, number: PlateNumber, serial: Serial) -> Entry {
  Entry { plate: number, serials: @serials + [serial] }
}

// Between copies with no serials, the best guess is the higher number.
fn Entry.latest(self, sightings: [Sighting]) -> Sighting? {
  sightings.max_by(seen => {
    age = @serials.find_last_where(serial => serial == seen.serial) else -1
    (age, seen.number == @plate, seen.number, seen.status == :sealed)
  })
}

// Finds each name's copies with no lock. It stops early once it has seen all the last ones.
fn Shop.sightings(self, entries: Map<Name, Entry>) -> Map<Name, List<Sighting>> {
  var found = Map.of_pairs(entries.map((name, _) => (name, List<Sighting>())))
  var certain = Set<Name>()
  @scan((status, number, plate) => {
    for placed in plate.parts {
      (name, serial) = (placed.part.name, placed.part.serial)
      entry = entries.get(name) else continue
      found[name].push(Sighting { status, number, serial })
      if entry.is_sure() and entry.is_last(number, serial) { certain.add(name) }
    }

    certain.size == entries.size
  })

  found
}

// Picks the copy that counts. `is_recorded` says whether any record has the name.
fn Shop.counting(
  self,
  name: Name,
  entry: Entry,
  sightings: [Sighting],
  is_recorded: Bool,
) -> Sighting? {
  claim if succeeds and not is_recorded { (result is none) == sightings.is_empty() }

  if not is_recorded { return entry.latest(sightings) }

  entry.latest(sightings.filter(seen => {
    entry.is_last(seen.number, seen.serial) or not entry.is_sure() and @looks_drawn(name, seen)
  }))
}

// With no serial to go by, this tells the copy that was drawn, unless its plate has been both
// reopened and renumbered.
fn Shop.looks_drawn(self, name: Name, seen: Sighting) -> Bool {
  @root.exists("{seen.status.name}/{seen.number}/{drawing_file}")
    or @root.exists("drawn/{seen.number}")
      and @lock_record(seen.number).lists.any(names => names.has(name))
}

// Whether the name's entry has this as its last copy, and it hasn't been withdrawn.
fn Shop.is_last_copy(self, number: PlateNumber, part: Part) -> Bool {
  claim if succeeds and result {
    last Shop.entry(name: part.name) returned some(entry)
      and entry.serials.last() == part.serial
      and (part.serial != no_serial or entry.plate == number)
      and last io.Folder.exists(_, path) returned false
      and path == "parts/{part.name}/{withdrawal_file}"
  }

  entry = @entry(part.name) else return false

  // Whoever adopted it may have been killed before making that durable.
  if entry.serials.size > 1 { @root.sync("parts/{part.name}") }
  entry.is_last(number, part.serial) and not @root.exists("parts/{part.name}/{withdrawal_file}")
}

// Call this before changing a part that `locate` found.
pub fn Shop.adopt(self, name_lock: NameLock, location: Location) {
  // A recorded name only passes to a copy that may be the one that was drawn.
  claim before Shop.archived_under { Shop.lock_entries returned _ }
  claim before NameLock.save_entry {
    was_unrecorded(location.placed.part.name)
      or last Shop.counting(is_recorded: true) returned some(_)
  }

  claim if succeeds {
    Shop.is_last_copy(_, location.number, location.placed.part) returned true
      or last NameLock.save_entry(name_lock, saved) returned _
        and saved.is_last(location.number, location.placed.part.serial)
  }

  part = location.placed.part
  if @is_last_copy(location.number, part) { return }

  entry = @entry(part.name) else fail @misdirected(part.name)
  seen = Sighting { status: location.status, number: location.number, serial: part.serial }
  _entries = @lock_entries()
  is_recorded = @archived_under(part.name) is not none
  if @counting(part.name, entry, [seen], is_recorded) is none { fail TryAgain {} }
  name_lock.save_entry(entry.passed_to(seen.number, seen.serial))
}

// Each lock keeps files open, and a plate may have thousands of parts.
const names_at_once = 200

// Adopts that plate's copies of these parts, or fails if others count. Call it with no lock held.
fn Shop.adopt_all(self, status: Status, number: PlateNumber, names: [Name]) {
  for batch in names.sorted().chunks(names_at_once) {
    @adopt_batch(status, number, batch.map(name => @lock_name(name)))
  }
}

fn Shop.adopt_batch(self, status: Status, number: PlateNumber, name_locks: [NameLock]) {
  entries = Map.of(name_locks, name_lock => {
    (name_lock.name, @entry(name_lock.name) else Entry { plate: number, serials: [] })
  })

  sightings = @sightings(entries)
  if not @root.exists("{status.name}/{number}") { fail TryAgain {} }

  _entries = @lock_entries()
  recorded = @recorded_names()
  var outdated = List<(Name, PlateNumber?)>(), adopted = Map<Name, Entry>()
  for name_lock in name_locks {
    name = name_lock.name
    if @withdrawn_from(name_lock) is not none {
      outdated.push((name, none))
      continue
    }

    seen = @counting(name, entries[name], sightings[name], recorded.has(name)) else {
      outdated.push((name, recorded.get(name) else fail TryAgain {}))
      continue
    }

    if (seen.status, seen.number) != (status, number) {
      outdated.push((name, seen.number))
    } else if not entries[name].is_last(number, seen.serial) {
      adopted[name] = entries[name].passed_to(number, seen.serial)
    }
  }

  if not outdated.is_empty() {
    fail Outdated { folder: @root.name_of("{status.name}/{number}"), parts: outdated }
  }

  for name_lock in name_locks {
    name_lock.save_entry(adopted.get(name_lock.name) else continue)
  }
}
