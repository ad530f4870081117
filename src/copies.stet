// Which copy of a part counts. A plate that's set aside with no drawing is forgotten, so its parts
// may be placed again, and it may then be put back under any number. So each copy has a serial, and
// the name's entry lists those that it has given out. `Shop.standing` is the rule that goes by
// them, and src/guesses.stet has all that stands in for a serial where there's none.
part of shop

data Sighting { status: Status, number: PlateNumber, serial: Serial }

// What has become of a name that hasn't been withdrawn.
type Standing = on_plate(Sighting) | archived(PlateNumber) | free

// The latest copy that's in the shop counts. But once a record has the name, only the copy that was
// drawn ever does, and that's the last. `recorded` is the number of that record.
fn Shop.standing(
  self,
  name: Name,
  entry: Entry,
  sightings: [Sighting],
  recorded: PlateNumber?,
) -> Standing {
  claim if succeeds {
    (result == :free) == (recorded is none and sightings.is_empty())
  }

  claim if succeeds and result is :archived(number) { recorded == number }
  claim if succeeds and result is :on_plate(seen) { sightings.has(seen) }

  candidates = sightings.filter(seen => {
    recorded is none or entry.is_last(seen.number, seen.serial) or @looks_drawn(name, entry, seen)
  })

  latest = candidates.max_by(seen => (entry.recency(seen.serial), entry.rank_by_place(seen)))
  if latest is some(seen) { return :on_plate(seen) }
  if recorded is some(number) { :archived(number) } else { :free }
}

// A serial that the entry doesn't list is older than any that it does.
fn Entry.recency(self, serial: Serial) -> Int {
  @serials.find_last_where(listed => listed == serial) else -1
}

fn Entry.is_last(self, number: PlateNumber, serial: Serial) -> Bool {
  @has_last_serial(serial) or @is_last_by_place(number, serial)
}

fn Entry.has_last_serial(self, serial: Serial) -> Bool {
  serial != no_serial and @serials.last() == serial
}

// Whether this copy, on the plate that the entry names, counts whatever a search would find.
fn Shop.is_unrivalled(self, entry: Entry, seen: Sighting) -> Bool {
  entry.has_last_serial(seen.serial) or @is_unrivalled_by_place(entry, seen)
}

// Searches the plates before the records, so that a plate which is archived meanwhile is still
// seen. The last copy counts whatever the records say, so they're only read if that's missing.
fn Shop.search(self, name: Name, entry: Entry) -> Standing {
  sightings = @sightings(Map.of_pairs([(name, entry)]))[name]
  is_last_seen = sightings.any(seen => entry.is_last(seen.number, seen.serial))
  @standing(name, entry, sightings, if is_last_seen { none } else { @archived_under(name) })
}

// Finds each name's copies with no lock. It stops early once it has seen all the last ones.
fn Shop.sightings(self, entries: Map<Name, Entry>) -> Map<Name, List<Sighting>> {
  var found = Map.of_pairs(entries.map((name, _) => (name, List<Sighting>())))
  var certain = Set<Name>()
  @scan((status, number, plate) => {
    for placed in plate.parts {
      (name, serial) = (placed.part.name, placed.part.serial)
      entry = entries.get(name) else continue
      found[name].push(Sighting { status, number, serial })
      if entry.has_last_serial(serial) { certain.add(name) }
    }

    certain.size == entries.size
  })

  found
}
