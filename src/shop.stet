// The folder that the engineers' and the operator's commands share.
//
//   printer.json
//   open/N/plate.json
//   sealed/N/plate.json
//   sealed/N/layout.svg
//   parts/NAME/last.json   the last plate that the part was offered to
//   next/                  a new plate, until it's renamed into open/
//
// A plate is a folder, and its lock is an flock on that folder, which stays with it through a
// rename. Files are only ever replaced whole, so reading one needs no lock.
import io
import json { Json }
import ./drawing
import ./part { Name, Placed }
import ./plate { Change, Plate, is_made, keeps_parts }
import ./printer { Printer }

const printer_file = "printer.json"
const plate_file = "plate.json"
const drawing_file = "layout.svg"
const pointer_file = "last.json"

data SavedPlate { parts: List<Placed> }
SavedPlate is Json { is_saved = true }

data Pointer { plate: PlateNumber }
Pointer is Json { is_saved = true }

pub type PlateNumber = Int where it >= 1
pub type Status = open | sealed

pub data Damaged { file: Text, why: LogLine }
pub data NoShop {}
pub data NoSuchPlate { number: PlateNumber }
pub data NoSuchPart { name: Name }
pub data OtherPrinter {}

pub program_only type Shop { root: io.Folder, pub readonly printer: Printer }

// Doing this again with the same printer changes nothing.
pub fn create(path: Path, printer: Printer) {
  root = io.Folder.open_or_create(path)
  for folder in ["open", "sealed", "parts"] { root.make_folders(folder) }
  root.save_new(
    printer_file,
    json.pretty(json.encode(printer)) + "\n",
  ) catch io.Error { reason: :exists, .. } {
    if read_json<Printer>(root, printer_file) != printer { fail OtherPrinter {} }
    root.sync()
  }
}

pub fn Shop.at(path: Path) -> Shop {
  {
    root = io.Folder.open_to_edit(path)
    printer = read_json<Printer>(root, printer_file)
    Shop { root, printer }
  } catch io.Error { reason: :missing, .. } {
    fail NoShop {}
  }
}

fn read_json<T: Json + Owned>(folder: io.Folder, name: Str) -> T {
  json.decode_saved<T>(folder.read(name)) catch json.Error(e) {
    fail Damaged { file: folder.name_of(name), why: "{e}" }
  }
}

fn load_plate(folder: io.Folder, printer: Printer) -> Plate {
  saved = read_json<SavedPlate>(folder, plate_file)
  Plate.checked(printer, saved.parts)
    else fail Damaged { file: folder.name_of(plate_file), why: "its parts break a plate's rules" }
}

fn save_plate(folder: io.Folder, plate: Plate) {
  folder.save(plate_file, json.encode(SavedPlate { parts: plate.parts }) + "\n")
}

fn Shop.plate_folder(self, status: Status, number: PlateNumber) -> io.Folder? {
  @root.subfolder("{status.name}/{number}") catch io.Error { reason: :missing, .. } { return none }
}

// Fails if a plate was renamed to something other than a number. Passing over it would lose its
// parts, and give its number to another plate.
fn Shop.numbers(self, status: Status) -> List<PlateNumber> {
  var numbers = List<PlateNumber>()
  for name in @root.list_names(status.name) {
    path = "{status.name}/{name}"
    if number_named(name) is some(number) {
      numbers.push(number)
    } else if @root.stat(path)?.kind == :folder and @root.exists("{path}/{plate_file}") {
      fail Damaged { file: @root.name_of(path), why: "a plate's name has to be just its number" }
    }
  }

  numbers.sorted()
}

// Only a name that this program could have given is a plate's, so 07 and 7.bak aren't.
fn number_named(name: Str) -> PlateNumber? {
  number = try PlateNumber.of(try name.to_int())
  if "{number}" == name and number < Int.max_value() { number } else { none }
}

// Listing open/ first means that a plate which is sealed meanwhile is seen at least once.
fn Shop.next_number(self) -> PlateNumber {
  open = @numbers(:open)
  ((open + @numbers(:sealed)).max() else 0) + 1
}

// Whoever last renamed a plate may have been killed before making that durable, or may have used
// mv.
fn Shop.sync_plate_names(self) {
  for folder in ["sealed", "open", ""] { @root.sync(folder) }
}

// The open plates, as read with no lock. They may have changed since.
pub data Survey { numbers: List<PlateNumber>, plates: List<Plate>, next_number: PlateNumber }

pub fn Shop.survey(self) -> Survey {
  claim never uses files except [files.read]

  var survey = Survey { numbers: [], plates: [], next_number: @next_number() }
  for number in @numbers(:open) {
    folder = @plate_folder(:open, number) else continue
    survey.plates.push(load_plate(folder, @printer))
    survey.numbers.push(number)
  }

  survey
}

fn Shop.is_still_open(self, number: PlateNumber, folder: io.Folder) -> Bool {
  @root.stat("open/{number}") is some(named)
    and folder.stat() is some(held)
    and named.is_same_file(held)
}

// Locks the plate, and makes the change if it still fits. Returns the plate as it was just
// before. Returns none, and changes nothing, if it doesn't fit or the plate has been sealed.
pub fn Shop.change_plate(self, number: PlateNumber, change: Change) -> Plate? {
  // The steps are: lock, see that it's open, read it, and save what was read with just this change.
  claim before Shop.is_still_open { io.Folder.lock returned _ }
  claim before load_plate { Shop.is_still_open returned true }
  claim before save_plate(_, now) {
    last load_plate returned was
      and is_made(was.parts, change, now.parts)
      and keeps_parts(was.parts, now.parts)
  }

  claim if succeeds { (result is not none) == (save_plate returned _) }

  folder = try @plate_folder(:open, number)
  _lock = folder.lock()
  if not @is_still_open(number, folder) { return none }

  was = load_plate(folder, @printer)
  save_plate(folder, try was.changed(change))
  @sync_plate_names()
  was
}

// Opens a new plate, unless someone else has taken that number, whose plate may well have room.
pub fn Shop.add_plate(self, number: PlateNumber, plate: Plate) -> Bool {
  open = @root.subfolder("open")
  _lock = open.lock()
  if @next_number() != number { return false }

  @root.make_folders("next")
  save_plate(@root.subfolder("next"), plate)
  @root.rename_new("next", "open/{number}")
  @sync_plate_names()
  true
}

// Seals the plate, saves its drawing and returns that file's name. If the plate is sealed already,
// as by a plain mv, this only draws it.
//
// The rename needs no lock. Whoever gets the lock after it sees that the plate isn't open, so only
// a command that holds the lock already can still change the plate, and the drawing waits for that
// one.
pub fn Shop.seal(self, number: PlateNumber) -> Text {
  // The steps are: find it under its sealed name, lock, read it, and draw what was read.
  claim before io.Folder.lock {
    any Shop.plate_folder(_, status, _) returned some(_) { status == :sealed }
  }

  claim before load_plate { io.Folder.lock returned _ }
  claim before drawing.layout(_, drawn, _) {
    last load_plate returned plate and drawn.parts == plate.parts
  }

  @root.rename_new("open/{number}", "sealed/{number}") catch io.Error { reason: :missing, .. } {}
  folder = @plate_folder(:sealed, number) else fail NoSuchPlate { number }
  _lock = folder.lock()
  @make_durable(folder)
  folder.save(drawing_file, drawing.layout(number, load_plate(folder, @printer), is_sealed: true))
  folder.name_of(drawing_file)
}

// Call this before telling anyone of a change that another command made, and may not have synced.
fn Shop.make_durable(self, plate_folder: io.Folder) {
  plate_folder.sync()
  @sync_plate_names()
}

// One submission's turn at a part's name. Take it before a plate's lock, and never after.
pub program_only type NameLock { folder: io.Folder, lock: io.Lock }

pub fn Shop.lock_name(self, name: Name) -> NameLock {
  @root.make_folders("parts/{name}")
  folder = @root.subfolder("parts/{name}")
  lock = folder.lock()
  NameLock { folder, lock }
}

// Call this before each try at a plate. The part is then on that plate or on none, whatever fails,
// so finding it doesn't take a search of every plate that was ever sealed.
pub fn NameLock.point_to(self, number: PlateNumber) {
  @folder.save(pointer_file, json.encode(Pointer { plate: number }) + "\n")
}

// The failure for a part that was seen on a plate, but that `locate` doesn't find.
pub fn NameLock.misdirected(self) -> Damaged {
  Damaged { file: @folder.name_of(pointer_file), why: "it doesn't name the part's plate" }
}

pub data Location { number: PlateNumber, status: Status, placed: Placed }

pub fn Shop.locate(self, name: Name) -> Location? {
  pointer = read_json<Pointer>(
    @root,
    "parts/{name}/{pointer_file}",
  ) catch io.Error { reason: :missing, .. } {
    return none
  }

  (status, plate) = try @read_plate(pointer.plate)
  Location { number: pointer.plate, status, placed: plate.parts[try plate.find(name)] }
}

// Reads a plate once any change that's under way is done, so what's read as sealed is final.
pub fn Shop.read_plate(self, number: PlateNumber) -> (Status, Plate)? {
  folder = try (@plate_folder(:open, number) else @plate_folder(:sealed, number))
  _lock = folder.lock()
  @make_durable(folder)
  status: Status = if @is_still_open(number, folder) { :open } else { :sealed }
  (status, load_plate(folder, @printer))
}
