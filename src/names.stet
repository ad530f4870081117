// What the shop knows of a part's name, and how it finds the part.
//
//   parts/NAME/                 its lock, which commands on the name take in turn
//   parts/NAME/last.json        its entry, which says where to look first
//   parts/NAME/withdrawn.json   the mark of its withdrawal
//
// If several plates have the name, src/copies.stet says which copy counts.
part of shop

pub data NoSuchPart { name: Name }
pub data PartArchived { name: Name, number: PlateNumber }
pub data PartWithdrawn { name: Name, number: PlateNumber }

// One command's turn at a part's name. Take it before a plate's lock, and never after.
pub program_only type NameLock { pub readonly name: Name, locked: Locked }

pub fn Shop.lock_name(self, name: Name) -> NameLock {
  @root.make_folders("parts/{name}")
  NameLock { name, locked: Locked(@root.subfolder("parts/{name}")) }
}

// Returns none, and makes nothing, if the shop has no entry for that name.
fn Shop.lock_known_name(self, name: Name) -> NameLock? {
  folder = @root.subfolder("parts/{name}") catch io.Error { reason: :missing, .. } { return none }
  NameLock { name, locked: Locked(folder) }
}

// Waits for other commands on this name. It leaves no trace of a name that the shop doesn't know.
pub fn Shop.lock_part(self, name: Name) -> NameLock {
  claim if succeeds { result.name == name }

  if @lock_known_name(name) is some(name_lock) { return name_lock }
  if not @survey().has_part(name) { fail NoSuchPart { name } }

  // It has just been submitted, or its entry is lost.
  @lock_known_name(name) else fail @misdirected(name)
}

// `plate` is the last plate that the part was offered to. Older versions gave out no serials.
data Entry { plate: PlateNumber, serials: List<Serial> = [no_serial] }
Entry is Json { is_saved = true }

fn Entry.passed_to(self, number: PlateNumber, serial: Serial) -> Entry {
  Entry { plate: number, serials: @serials + [serial] }
}

fn Shop.entry(self, name: Name) -> Entry? {
  read_json<Entry>(@root, "parts/{name}/{entry_file}") catch io.Error { reason: :missing, .. } {
    return none
  }
}

fn NameLock.save_entry(self, entry: Entry) {
  @locked.folder.save(entry_file, json.encode(entry) + "\n")
}

spec fn was_unrecorded(name: Name) -> Bool { last Shop.archived_under(name: name) returned none }

// Call this before each try at a plate, and give the part the serial that it returns. A name with
// no entry is then on no plate, whatever fails, so a new part doesn't take a search of every plate
// that was ever sealed.
pub fn Shop.give_serial(self, name_lock: NameLock, number: PlateNumber) -> Serial {
  claim before Shop.archived_under { Shop.lock_entries returned _ }
  claim before NameLock.save_entry { Shop.entry returned none or was_unrecorded(name_lock.name) }

  // No earlier copy has that serial, and it's saved as the last.
  claim if succeeds {
    result != no_serial
      and (every Shop.entry returned found {
        if found is some(entry) { not entry.serials.has(result) }
      })
      and last NameLock.save_entry(name_lock, saved) returned _
      and saved.serials.last() == result
  }

  earlier = @entry(name_lock.name) else {
    name_lock.save_entry(Entry { plate: number, serials: [1] })
    return 1
  }

  // Its plate may have been put back and drawn since it was looked for.
  _entries = @lock_entries()
  if @archived_under(name_lock.name) is not none { fail TryAgain {} }

  highest = earlier.serials.max() else no_serial
  if highest == Int.max_value() {
    fail Damaged {
      file: name_lock.locked.folder.name_of(entry_file),
      why: "it has a serial that's too high",
    }
  }

  serial = highest + 1
  name_lock.save_entry(earlier.passed_to(number, serial))
  serial
}

// Takes the serial back, once its try is known to have placed nothing. A new name's next try then
// needn't search every plate.
pub fn Shop.take_back_serial(self, name_lock: NameLock) {
  var entry = @entry(name_lock.name) else return
  _ = entry.serials.pop()
  if entry.serials.is_empty() {
    name_lock.locked.folder.remove(entry_file, durable: false)
  } else {
    name_lock.save_entry(entry)
  }
}

// Call this once a part has changed plates.
pub fn Shop.point_to(self, name_lock: NameLock, number: PlateNumber) {
  entry = @entry(name_lock.name) else fail @misdirected(name_lock.name)
  name_lock.save_entry(Entry { ..entry, plate: number })
}

// This says which plate the part was withdrawn from.
data WithdrawalMark { plate: PlateNumber }
WithdrawalMark is Json { is_saved = true }

fn mark_text(number: PlateNumber) -> Text { json.encode(WithdrawalMark { plate: number }) + "\n" }

// Returns the number that the part's plate had, if it was withdrawn. The command that withdrew it
// may have been killed before making that durable.
fn Shop.withdrawn_from(self, name_lock: NameLock) -> PlateNumber? {
  folder = name_lock.locked.folder
  if not folder.exists(withdrawal_file) { return none }

  number = read_json<WithdrawalMark>(folder, withdrawal_file).plate
  @sync_plate(number)
  folder.sync()
  number
}

pub data Location { number: PlateNumber, status: Status, placed: Placed }

fn Location.sighting(self) -> Sighting {
  Sighting { status: @status, number: @number, serial: @placed.part.serial }
}

// Finds the copy that counts. An entry only says where to look first, since the operator may have
// given that plate another number. The name's lock keeps the part on its plate. Fails if the part
// is withdrawn or archived.
fn Shop.locate(self, name_lock: NameLock) -> Location? {
  // A name that has an entry is only free if no record has it.
  claim if succeeds and result is none {
    not read_json<Entry> returned _ or last Shop.archived_under(name: name_lock.name) returned none
  }

  // A withdrawn part is never found, and its name is never free.
  claim if succeeds { last Shop.withdrawn_from(name_lock: name_lock) returned none }

  claim before Shop.archived_under { Shop.sightings returned _ }

  name = name_lock.name
  if @withdrawn_from(name_lock) is some(number) { fail PartWithdrawn { name, number } }

  entry = try @entry(name)
  if @read_plate(entry.plate) is some((status, plate)) and plate.find(name) is some(index) {
    location = Location { number: entry.plate, status, placed: plate.parts[index] }
    if @is_unrivalled(entry, location.sighting()) { return location }
  }

  match @search(name, entry) {
    :free => none
    :archived(number) => fail PartArchived { name, number }
    :on_plate(seen) => {
      plate = @read_at(seen.status, seen.number) else fail TryAgain {}
      placed = plate.parts[plate.find(name) else fail TryAgain {}]
      Location { number: seen.number, status: seen.status, placed }
    }
  }
}

// Like `locate`, but it notices a lost entry. A part gets its entry before it's saved, so if the
// survey saw it, the lookup has to find it, unless its plate has been taken out since.
pub fn Shop.look_up(self, name_lock: NameLock, earlier: Survey) -> Location? {
  claim if succeeds and result is none {
    every seen in earlier.plates { seen.plate.find(name_lock.name) is none }
  }

  name = name_lock.name
  location = @locate(name_lock)
  if location is none and earlier.has_part(name) {
    if @survey().has_part(name) { fail @misdirected(name) }
    fail TryAgain {}
  }

  location
}

// Like `look_up`, but it only pays for a survey if the part is missed. It then looks again, since a
// survey only contradicts a lookup that came after it: the plate may have been put back in between.
pub fn Shop.find(self, name_lock: NameLock) -> Location {
  location = @locate(name_lock) else @look_up(name_lock, @survey())
  location else fail NoSuchPart { name: name_lock.name }
}

// The failure for a part that was seen on a plate, but that `locate` doesn't find.
fn Shop.misdirected(self, name: Name) -> Damaged {
  Damaged {
    file: @root.name_of("parts/{name}/{entry_file}"),
    why: "it doesn't name the part's plate",
  }
}

// The failure for a part that was seen on this plate as well as on its own.
pub fn Shop.duplicated(self, name: Name, number: PlateNumber) -> Damaged {
  Damaged { file: @root.name_of("open/{number}"), why: "it has a second part named {name}" }
}
