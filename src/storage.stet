// Finds, locks, reads and saves one plate.
//
// A plate is a folder, and its lock is an flock on that folder, which stays with it through a
// rename. Files are only ever replaced whole, so reading one needs no lock. A plate's folder may
// also hold drafts, which src/departure.stet explains.
part of shop

data SavedPlate { parts: List<Placed>, leaving: Leaving? = none }
SavedPlate is Json { is_saved = true }

// Returns none if the plate has lost its last part.
fn load_plate(folder: io.Folder, printer: Printer) -> Plate? {
  claim if succeeds {
    last read_json<SavedPlate>(folder, plate_file) returned saved
      and last SavedPlate.plate_in(saved, folder, printer) returned plate
      and plate == result
  }

  read_json<SavedPlate>(folder, plate_file).plate_in(folder, printer)
}

fn SavedPlate.plate_in(self, folder: io.Folder, printer: Printer) -> Plate? {
  // It has all the file's parts, but for one whose draft was seen to have left.
  claim if succeeds {
    if @leaving is some(leaving) and io.Folder.exists(folder, leaving.draft) returned false {
      has_parts(result, others(@parts, leaving.name))
    } else {
      has_parts(result, @parts)
    }
  }

  claim if succeeds and result is some(plate) { plate.printer == printer }

  plate = Plate.checked(printer, @parts)
    else fail Damaged { file: folder.name_of(plate_file), why: "its parts break a plate's rules" }
  if @leaving is some(leaving) and not folder.exists(leaving.draft) {
    return plate.without(leaving.name)
  }

  plate
}

fn Shop.load_locked(self, locked: Locked) -> Plate? {
  claim if succeeds {
    last read_json<SavedPlate>(locked.folder, plate_file) returned saved
      and last SavedPlate.plate_in(saved, locked.folder, @printer) returned plate
      and plate == result
  }

  saved = read_json<SavedPlate>(locked.folder, plate_file)
  if saved.leaving is some(leaving) { @sync_departure(locked, leaving) }
  saved.plate_in(locked.folder, @printer)
}

fn plate_text(plate: Plate, leaving: Leaving? = none) -> Text {
  json.encode(SavedPlate { parts: plate.parts, leaving }) + "\n"
}

pub proof fn plate_reads_back(plate: Plate, leaving: Leaving?) {
  claim json.decode_saved<SavedPlate>(plate_text(plate, leaving)).parts == plate.parts
  claim json.decode_saved<SavedPlate>(plate_text(plate, leaving)).leaving == leaving
}

fn save_plate(locked: Locked, plate: Plate, leaving: Leaving? = none) {
  claim before io.Folder.save(folder, name, text, _, durable) {
    folder == locked.folder
      and name == plate_file
      and text == plate_text(plate, leaving)
      and durable
  }

  // Drawing takes the same lock, so a drawing never falls behind its plate.
  claim before io.Folder.save(folder, _, _, _, _) {
    last io.Folder.exists(checked, name) returned false
      and checked == folder
      and name == drawing_file
  }

  claim if succeeds { io.Folder.save returned _ }

  fail_if_drawn(locked)
  locked.folder.save(plate_file, plate_text(plate, leaving))
}

fn fail_if_drawn(locked: Locked) {
  if locked.folder.exists(drawing_file) {
    fail Damaged {
      file: locked.folder.name,
      why: "it was sealed. To reopen it, remove its layout.svg",
    }
  }
}

fn Shop.plate_folder(self, status: Status, number: PlateNumber) -> io.Folder? {
  @root.subfolder("{status.name}/{number}") catch io.Error { reason: :missing, .. } { return none }
}

// Whether this is the folder that was found under that plate's name.
spec fn is_plate(folder: io.Folder, status: Status, number: PlateNumber) -> Bool {
  any Shop.plate_folder(_, under, named) returned some(found) {
    under == status and named == number and found == folder
  }
}

// Fails if a plate was renamed to something other than a number. Passing over it would lose its
// parts, and give its number to another plate.
fn Shop.numbers(self, status: Status) -> List<PlateNumber> {
  var numbers = List<PlateNumber>()
  for name in @root.list_names(status.name) {
    path = "{status.name}/{name}"
    if number_named(name) is some(number) {
      numbers.push(number)
    } else if @root.stat(path)?.kind == :folder and @root.exists("{path}/{plate_file}") {
      fail Damaged { file: @root.name_of(path), why: "a plate's name has to be just its number" }
    }
  }

  numbers.sorted()
}

// Only a name that this program could have given is a plate's, so 07 and 7.bak aren't.
fn number_named(name: Str) -> PlateNumber? {
  number = try PlateNumber.of(try name.to_int())
  if "{number}" == name and number < Int.max_value() { number } else { none }
}

// Listing open/, sealed/ and drawn/ in that order means that a plate which is sealed or archived
// meanwhile is seen at least once.
fn Shop.next_number(self) -> PlateNumber {
  claim before Shop.numbers(_, status) { status == :open or Shop.numbers(status: :open) returned _ }
  claim if succeeds {
    Shop.numbers(status: :sealed) returned _
      and every Shop.numbers returned listed {
        every number in listed { number < result }
      }
  }

  claim before Shop.recorded_numbers { Shop.numbers(status: :sealed) returned _ }
  claim if succeeds {
    last Shop.recorded_numbers returned recorded and every number in recorded { number < result }
  }

  open = @numbers(:open)
  sealed = @numbers(:sealed)
  ((open + sealed + @recorded_numbers()).max() else 0) + 1
}

// Whoever last renamed a plate may have been killed before making that durable, or may have used
// mv.
fn Shop.sync_plate_names(self) {
  for folder in ["sealed", "open", ""] { @root.sync(folder) }
}

// Call this before telling anyone of a change that another command made, and may not have synced.
fn Shop.make_durable(self, number: PlateNumber, plate_folder: io.Folder) {
  @sync_record(number)
  plate_folder.sync()
  @sync_plate_names()
}

// Reads an open plate with no lock. Returns none if it's no longer open, or is empty.
pub fn Shop.peek(self, number: PlateNumber) -> Plate? {
  claim before load_plate(folder, _) { is_plate(folder, :open, number) }

  load_plate(try @plate_folder(:open, number), @printer)
}

fn Shop.is_still_under(self, status: Status, number: PlateNumber, locked: Locked) -> Bool {
  @root.stat("{status.name}/{number}") is some(named)
    and locked.folder.stat() is some(held)
    and named.is_same_file(held)
}

// A plate, as it was read under a lock that's still held.
program_only type Held { number: PlateNumber, locked: Locked, plate: Plate }

// It's TryAgain if the plate is no longer open, or is empty.
fn Shop.hold(self, number: PlateNumber) -> Held {
  claim Locked.new.calls.size <= 1
  claim before Shop.load_locked(_, locked) {
    is_plate(locked.folder, :open, number)
      and last Shop.is_still_under(_, :open, number, locked) returned true
  }

  claim if succeeds {
    result.number == number
      and last Shop.load_locked(locked: result.locked) returned some(plate)
      and plate == result.plate
  }

  locked = Locked(@plate_folder(:open, number) else fail TryAgain {})
  if not @is_still_under(:open, number, locked) { fail TryAgain {} }

  plate = @load_locked(locked) else fail TryAgain {}
  Held { number, locked, plate }
}

// Reads a plate once any change that's under way is done, so what's read as sealed is final.
// Returns none if it isn't in the shop, or is empty.
pub fn Shop.read_plate(self, number: PlateNumber) -> (Status, Plate)? {
  claim if succeeds and result is some((status, plate)) {
    last Shop.read_at(_, status, number) returned some(loaded) and plate == loaded
  }

  for status in Status.all {
    if @read_at(status, number) is some(plate) { return (status, plate) }
  }

  none
}

fn Shop.read_at(self, status: Status, number: PlateNumber) -> Plate? {
  // A plate only has the status and the number that it was seen to have under its lock.
  claim Locked.new.calls.size <= 1
  claim before Shop.load_locked(_, held) {
    is_plate(held.folder, status, number)
      and last Shop.is_still_under(_, status, number, held) returned true
  }

  claim if succeeds and result is some(plate) {
    last Shop.load_locked returned some(loaded) and plate == loaded
  }

  locked = Locked(try @plate_folder(status, number))
  @make_durable(number, locked.folder)
  if not @is_still_under(status, number, locked) { fail TryAgain {} }

  plate = @load_locked(locked)
  if plate is none { @retire(number, locked) }
  plate
}
