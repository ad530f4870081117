// Only a name's last copy is drawn, revised or withdrawn. So if an earlier one counts, it's first
// adopted, by listing its serial again. src/copies.stet says which counts.
part of shop

// A plate can't be drawn, since these parts have been placed on those plates, or else withdrawn.
pub data Outdated { folder: Text, parts: List<(Name, PlateNumber?)> }

// This is held while a plate is checked and drawn, and while a name passes to another copy. So
// whoever passes it on sees every drawing. Take it after a plate's lock, and before a record's.
fn Shop.lock_entries(self) -> Locked { Locked(@root.subfolder("parts")) }

// Whether the name's entry has this as its last copy, and it hasn't been withdrawn.
fn Shop.is_last_copy(self, number: PlateNumber, part: Part) -> Bool {
  claim if succeeds and result {
    last Shop.entry(name: part.name) returned some(entry)
      and entry.serials.last() == part.serial
      and (part.serial != no_serial or entry.plate == number)
      and last io.Folder.exists(_, path) returned false
      and path == "parts/{part.name}/{withdrawal_file}"
  }

  entry = @entry(part.name) else return false

  // Whoever adopted it may have been killed before making that durable.
  if entry.serials.size > 1 { @root.sync("parts/{part.name}") }
  entry.is_last(number, part.serial) and not @root.exists("parts/{part.name}/{withdrawal_file}")
}

// Call this before changing a part that `locate` found.
pub fn Shop.adopt(self, name_lock: NameLock, location: Location) {
  // A recorded name only passes to a copy that may be the one that was drawn.
  claim before Shop.archived_under { Shop.lock_entries returned _ }
  claim before NameLock.save_entry {
    was_unrecorded(location.placed.part.name)
      or (last Shop.archived_under(name: location.placed.part.name) returned recorded
        and last Shop.standing(recorded: recorded) returned :on_plate(_))
  }

  claim if succeeds {
    Shop.is_last_copy(_, location.number, location.placed.part) returned true
      or last NameLock.save_entry(name_lock, saved) returned _
        and saved.is_last(location.number, location.placed.part.serial)
  }

  part = location.placed.part
  if @is_last_copy(location.number, part) { return }

  entry = @entry(part.name) else fail @misdirected(part.name)
  _entries = @lock_entries()
  standing = @standing(part.name, entry, [location.sighting()], @archived_under(part.name))
  :on_plate(seen) = standing else fail TryAgain {}  // Another copy has just been drawn.
  name_lock.save_entry(entry.passed_to(seen.number, seen.serial))
}

// Each lock keeps files open, and a plate may have thousands of parts.
const names_at_once = 200

// Adopts that plate's copies of these parts, or fails if others count. Call it with no lock held.
fn Shop.adopt_all(self, status: Status, number: PlateNumber, names: [Name]) {
  for batch in names.sorted().chunks(names_at_once) {
    @adopt_batch(status, number, batch.map(name => @lock_name(name)))
  }
}

fn Shop.adopt_batch(self, status: Status, number: PlateNumber, name_locks: [NameLock]) {
  entries = Map.of(name_locks, name_lock => {
    (name_lock.name, @entry(name_lock.name) else Entry { plate: number, serials: [] })
  })

  sightings = @sightings(entries)
  if not @root.exists("{status.name}/{number}") { fail TryAgain {} }

  _entries = @lock_entries()

  // One pass over all the records is quicker than `archived_under` for each name. A name's highest
  // number comes last, and so wins.
  pairs = @recorded_numbers().flat_map(at => @lock_record(at).names().map(name => (name, at)))
  recorded = Map.of_pairs(pairs)

  var outdated = List<(Name, PlateNumber?)>(), adopted = Map<Name, Entry>()
  for name_lock in name_locks {
    name = name_lock.name
    if @withdrawn_from(name_lock) is not none {
      outdated.push((name, none))
      continue
    }

    entry = entries[name]
    match @standing(name, entry, sightings[name], recorded.get(name)) {
      :free => fail TryAgain {}
      :archived(other) => outdated.push((name, other))
      :on_plate(seen) if (seen.status, seen.number) != (status, number) =>
        outdated.push((name, seen.number))
      :on_plate(seen) => if not entry.is_last(number, seen.serial) {
        adopted[name] = entry.passed_to(number, seen.serial)
      }
    }
  }

  if not outdated.is_empty() {
    fail Outdated { folder: @root.name_of("{status.name}/{number}"), parts: outdated }
  }

  for name_lock in name_locks {
    name_lock.save_entry(adopted.get(name_lock.name) else continue)
  }
}
