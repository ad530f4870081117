// What stands in for a serial. Older versions gave out none, and an entry may have been lost, so
// such copies can only be told apart by their plates' numbers and drawings. README.md says where
// that goes wrong.
part of shop

// A last copy with no serial is the one on the plate that the entry names.
fn Entry.is_last_by_place(self, number: PlateNumber, serial: Serial) -> Bool {
  serial == no_serial and @serials.last() == no_serial and number == @plate
}

// Between copies that serials don't tell apart, the later is the one on the plate that the entry
// names, or else the one with the higher number, or else the sealed one.
fn Entry.rank_by_place(self, seen: Sighting) -> (Bool, PlateNumber, Bool) {
  (seen.number == @plate, seen.number, seen.status == :sealed)
}

// By that ranking, only a sealed plate with the same number could have a later copy.
fn Shop.is_unrivalled_by_place(self, entry: Entry, seen: Sighting) -> Bool {
  entry.is_last_by_place(seen.number, seen.serial)
    and (seen.status == :sealed or not @root.exists("sealed/{seen.number}"))
}

// If the entry has no last serial to go by, this tells the copy that was drawn, unless its plate
// has been both reopened and renumbered.
fn Shop.looks_drawn(self, name: Name, entry: Entry, seen: Sighting) -> Bool {
  if entry.serials.last() is some(serial) and serial != no_serial { return false }

  @root.exists("{seen.status.name}/{seen.number}/{drawing_file}")
    or @root.exists("drawn/{seen.number}") and @lock_record(seen.number).has(name)
}
