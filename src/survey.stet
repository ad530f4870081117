// Reads many plates, with no lock.
part of shop

// The open plates, as read with no lock. They may have changed since.
pub data Survey { plates: List<Numbered>, next_number: PlateNumber }

fn Survey.has_part(self, name: Name) -> Bool {
  @plates.any(seen => seen.plate.find(name) is not none)
}

pub fn Shop.survey(self) -> Survey {
  claim never uses files except [files.read]

  // Each plate is listed under its own number, and none that's still open is left out.
  claim if succeeds { result.is_what_was_read() }
  claim if succeeds {
    last Shop.numbers(status: :open) returned listed
      and every number in listed { Shop.peek(number: number) returned _ }
  }

  var survey = Survey { plates: [], next_number: @next_number() }
  for number in @numbers(:open) {
    plate = @peek(number) else {
      if not @root.exists("open/{number}") { fail TryAgain {} }
      continue
    }

    survey.plates.push(Numbered { number, plate })
  }

  survey
}

spec fn Survey.is_what_was_read(self) -> Bool {
  (every seen in @plates {
    any Shop.peek(_, number) returned some(plate) { seen.number == number and seen.plate == plate }
  })
    and every Shop.peek(_, number) returned found {
      found is none or any seen in @plates { seen.number == number }
    }
}

// The open plates as they all were at one moment, still with no lock. A survey may see a part
// that's changing plates on both of them, or on neither.
pub fn Shop.snapshot(self) -> Survey {
  claim never uses files except [files.read]

  var stamps = Map<PlateNumber, Stamp>(), plates = Map<PlateNumber, Plate?>()
  loop {
    latest = @stamps()
    if latest == stamps { break }

    // Only the plates that have changed are checked again, so this catches up with a busy shop.
    for number, stamp in latest {
      if stamps.get(number) != stamp { plates[number] = @peek(number) }
    }

    stamps = latest
  }

  Survey {
    plates: stamps.filter_map((number, _) => Numbered { number, plate: try plates[number] }),
    next_number: @next_number(),  // This also reports a sealed plate that has the wrong name.
  }
}

// This differs once a plate has changed, or a draft has left its folder.
data Stamp { stat: system.Stat?, text: List<u8>, names: List<Text> }

fn Shop.stamps(self) -> Map<PlateNumber, Stamp> {
  var stamps = Map<PlateNumber, Stamp>()
  for number in @numbers(:open) {
    folder = @plate_folder(:open, number) else fail TryAgain {}
    stamps[number] = Stamp {
      stat: folder.stat(plate_file),
      text: folder.read(plate_file),
      names: folder.list_names(),
    }
  }

  stamps
}

// Reads each plate with no lock, and passes it on until `is_enough` returns true. One that's sealed
// meanwhile is in the second listing, and one that's reopened is in the third.
fn Shop.scan(self, is_enough: fn(Status, PlateNumber, Plate) -> Bool) {
  open = @numbers(:open)
  if @scan_under(:open, open, is_enough) { return }

  sealed = @numbers(:sealed)
  reopened = @numbers(:open).filter(number => not open.has(number))
  _ = @scan_under(:open, reopened, is_enough) or @scan_under(:sealed, sealed, is_enough)
}

// A plate whose files are gone has been taken out of the shop.
fn Shop.scan_under(
  self,
  status: Status,
  numbers: [PlateNumber],
  is_enough: fn(Status, PlateNumber, Plate) -> Bool,
) -> Bool {
  for number in numbers {
    {
      plate =
        load_plate(@plate_folder(status, number) else fail TryAgain {}, @printer) else continue
      if is_enough(status, number, plate) { return true }
    } catch io.Error { reason: :missing | :not_folder, .. } {}
  }

  false
}
