// The folder that the engineers' and the operator's commands share.
//
//   printer.json
//   open/N/plate.json
//   sealed/N/plate.json
//   sealed/N/layout.svg
//   parts/NAME/last.json        the name's entry, which src/copies.stet explains
//   parts/NAME/withdrawn.json   the plate that it was withdrawn from
//   drawn/N/                    the names on the plate's drawing, which outlast its folder
//   drawn/N/emptied/            the folder of a plate that lost its last part
//   new.kept-by-plate/          a new plate, until it's renamed into open/
part changes, copies, departure, record, storage, survey

import io
import json { Json }
import system
import ./drawing
import ./locking { Locked }
import ./part { Name, Part, Placed, Serial, no_serial }
import ./plate { Change, Plate, Proposal, has_parts, is_harmless, is_made, others }
import ./printer { Printer }

const folders: List<Text> = ["open", "sealed", "parts"]
const printer_file = "printer.json"
const plate_file = "plate.json"
const drawing_file = "layout.svg"
const entry_file = "last.json"
const withdrawal_file = "withdrawn.json"

// Work in progress lies among the operator's files, so its name ends as none of theirs would.
const own_ending = ".kept-by-plate"
const new_plate_folder = "new{own_ending}"

data Pointer { plate: PlateNumber }
Pointer is Json { is_saved = true }

pub type PlateNumber = Int where it >= 1
pub type Status = open | sealed

// What became of a plate that isn't in the shop.
pub type Fate = unknown | archived | emptied

pub data Damaged { file: Text, why: LogLine }
pub data NoShop {}
pub data NoSuchPlate { number: PlateNumber, fate: Fate }
pub data NoSuchPart { name: Name }
pub data PartArchived { name: Name, number: PlateNumber }
pub data OtherPrinter {}

// A plate wasn't where it had just been seen, and the command has changed no plate yet. That says
// nothing of where the plate went, since the operator may move it anywhere.
pub data Moved {}

// Starts the command again whenever a plate moves under it, so that it runs wholly after the move.
pub fn afresh<T, E>(command: fn() -> T fails Moved | E) -> T fails E {
  loop {
    return command() catch Moved(_) { continue }
  }
}

pub program_only type Shop { root: io.Folder, pub readonly printer: Printer }

// Doing this again with the same printer changes nothing.
pub fn create(path: Path, printer: Printer) {
  locked = Locked(io.Folder.open_or_create(path))
  root = locked.folder
  if not is_shop(root) {
    for folder in folders { root.make_folders(folder) }
    root.save_new(printer_file, json.pretty(json.encode(printer)) + "\n")
  }

  if Shop.at(path).printer != printer { fail OtherPrinter {} }
  root.sync()
}

// Fails unless the shop is whole, so that a missing name inside it means no such plate or part.
pub fn Shop.at(path: Path) -> Shop {
  root = io.Folder.open_to_edit(path) catch io.Error { reason: :missing, .. } { fail NoShop {} }
  if not is_shop(root) { fail NoShop {} }
  for piece in folders + [printer_file] {
    if not root.exists(piece) {
      fail Damaged { file: root.name_of(piece), why: "it's missing" }
    }
  }

  printer = read_json<Printer>(root, printer_file)
  Shop { root, printer }
}

// A folder with any trace of a plate or a part is still a shop if its printer's file is lost. One
// with none may be the work of an init that was stopped.
fn is_shop(root: io.Folder) -> Bool {
  root.exists(printer_file)
    or ["open", "sealed", "drawn"].any(folder => {
      names_under(root, folder).any(name => number_named(name) is not none)
    })
    or names_under(root, "parts").any(name => {
      names_under(root, "parts/{name}").any(file => file == entry_file or file == withdrawal_file)
    })
}

fn names_under(root: io.Folder, path: Str) -> List<Text> {
  if root.stat(path)?.kind == :folder { root.list_names(path) } else { [] }
}

fn read_json<T: Json + Owned>(folder: io.Folder, name: Str) -> T {
  json.decode_saved<T>(folder.read(name)) catch json.Error(e) {
    fail Damaged { file: folder.name_of(name), why: "{e}" }
  }
}

fn pointer_text(number: PlateNumber) -> Text { json.encode(Pointer { plate: number }) + "\n" }

// Seals the plate, saves its drawing and returns that file's name. If the plate is sealed already,
// as by a plain mv, this only draws it.
//
// The rename needs no lock. Whoever gets the lock after it sees that the plate isn't open, so only
// a command that holds the lock already can still change the plate, and the drawing waits for that
// one.
pub fn Shop.seal(self, number: PlateNumber) -> Text {
  claim if succeeds { Shop.draw_sealed(_, number, :replace) returned _ }

  @root.rename_new("open/{number}", "sealed/{number}") catch e {
    if e.reason == :exists { @fail_if_either_is_outdated(number) }
    if e.reason != :missing { fail e }
  }

  _ = @draw_sealed(number, :replace)
  @root.name_of("sealed/{number}/{drawing_file}")
}

// A plate that's put back may meet the one that was given its number, and its parts, meanwhile.
fn Shop.fail_if_either_is_outdated(self, number: PlateNumber) {
  for status in Status.all {
    plate = @read_at(status, number) else continue
    @adopt_all(status, number, plate.parts.map(placed => placed.part.name))
  }
}

// Returns the plate's drawing. One that's headed as sealed may be printed from, so it's only given
// out once the shop remembers it.
pub fn Shop.draw(self, number: PlateNumber) -> Text {
  claim Shop.seal never called
  claim if succeeds {
    (last Shop.draw_sealed(number: number) returned svg and result == svg)
      or last drawing.layout(number, _, false) returned preview and result == preview
  }

  plate = @read_at(:open, number) else return @draw_sealed(number, :keep)
  drawing.layout(number, plate, is_sealed: false)
}

// What to do with a drawing that the plate has already, if the shop remembers it.
type Earlier = keep | replace

// These parts of a plate aren't their names' last copies.
data InDoubt { names: List<Name> }

fn Shop.draw_sealed(self, number: PlateNumber, earlier: Earlier) -> Text {
  claim if succeeds {
    last Shop.try_to_draw(_, number, earlier) returned svg and result == svg
  }

  loop {
    return @try_to_draw(number, earlier) catch InDoubt(doubt) {
      @adopt_all(:sealed, number, doubt.names)
      continue
    }
  }
}

fn Shop.try_to_draw(self, number: PlateNumber, earlier: Earlier) -> Text {
  // The steps are: find it under its sealed name, and then under one hold of its lock, read it and
  // draw what was read. The only other locks that it takes are the entries' and the record's.
  claim Locked.new.calls.size <= 3
  claim before Record.save_drawing { Shop.lock_record returned _ }
  claim before Shop.load_locked(_, held) { is_plate(held.folder, :sealed, number) }
  claim before Shop.save_drawing(_, held, titled, drawn, _) {
    titled == number and last Shop.load_locked(locked: held) returned some(plate) and drawn == plate
  }

  // Every part that's drawn was seen to be its name's last copy, under the entries' lock.
  claim before Shop.is_last_copy { Shop.lock_entries returned _ }
  claim before Shop.save_drawing(_, _, _, drawn, _) {
    every placed in drawn.parts { Shop.is_last_copy(_, number, placed.part) returned true }
  }

  claim if succeeds {
    last Shop.save_drawing(earlier: earlier) returned svg and result == svg
  }

  locked = Locked(@plate_folder(:sealed, number) else fail @absent(number))
  @make_durable(number, locked.folder)
  if not @is_still_under(:sealed, number, locked) { @fail_as_gone(number, locked, @fate(number)) }

  plate = @load_locked(locked) else {
    @retire(number, locked)
    fail NoSuchPlate { number, fate: :emptied }
  }

  _entries = @lock_entries()
  var doubted = List<Name>()
  for index, placed in plate.parts {
    invariant if doubted.is_empty() {
      every i in 0..index {
        Shop.is_last_copy(_, number, plate.parts[i].part) returned true
      }
    }

    if not @is_last_copy(number, placed.part) { doubted.push(placed.part.name) }
  }

  if not doubted.is_empty() { fail InDoubt { names: doubted } }
  @save_drawing(locked, number, plate, earlier)
}

fn Shop.save_drawing(
  self,
  locked: Locked,
  number: PlateNumber,
  plate: Plate,
  earlier: Earlier,
) -> Text {
  claim before Record.save_drawing(_, held, _, text) {
    held == locked and last drawing.layout(number, plate, true) returned svg and text == svg
  }

  // All its names go in its own record, whose lock was held when it was last seen in the shop.
  claim before Shop.is_still_under { Shop.lock_record returned _ }
  claim before Record.save_drawing(record, _, names, _) {
    names == plate.parts.map(placed => placed.part.name)
      and (any Shop.lock_record(_, asked) returned own { asked == number and own == record })
      and last Shop.is_still_under(_, :sealed, number, locked) returned true
  }

  // It returns a drawing of this plate, and only once that record has those names.
  claim if succeeds {
    last drawing.layout(number, plate, true) returned svg and result == svg
  }

  claim if succeeds {
    Record.save_drawing returned _
      or earlier == :keep
        and any Shop.lock_record(_, asked) returned record {
          asked == number and record.lists.has(plate.parts.map(placed => placed.part.name))
        }
  }

  svg = drawing.layout(number, plate, is_sealed: true)
  @reserve_number(number)
  record = @lock_record(number)

  // If the plate has been taken out, its parts may have been sent again, so it mustn't be drawn. If
  // it's taken out after this, whoever misses it waits for the record.
  if not @is_still_under(:sealed, number, locked) { @fail_as_gone(number, locked, record.fate()) }

  names = plate.parts.map(placed => placed.part.name)
  is_kept = earlier == :keep and record.lists.has(names) and locked.folder.exists(drawing_file)
  if not is_kept { record.save_drawing(locked, names, svg) }
  svg
}

// A seal only starts again for the same plate, and not for a new one that has been given its
// number.
fn Shop.fail_as_gone(self, number: PlateNumber, locked: Locked, fate: Fate) -> never {
  if @is_still_open(number, locked) { fail Moved {} }
  fail NoSuchPlate { number, fate }
}

// One command's turn at a part's name. Take it before a plate's lock, and never after.
pub program_only type NameLock { pub readonly name: Name, locked: Locked }

pub fn Shop.lock_name(self, name: Name) -> NameLock {
  @root.make_folders("parts/{name}")
  NameLock { name, locked: Locked(@root.subfolder("parts/{name}")) }
}

// Returns none, and makes nothing, if the shop has no entry for that name.
pub fn Shop.lock_known_name(self, name: Name) -> NameLock? {
  folder = @root.subfolder("parts/{name}") catch io.Error { reason: :missing, .. } { return none }
  NameLock { name, locked: Locked(folder) }
}

// The failure for a part that was seen on a plate, but that `locate` doesn't find.
pub fn Shop.misdirected(self, name: Name) -> Damaged {
  Damaged {
    file: @root.name_of("parts/{name}/{entry_file}"),
    why: "it doesn't name the part's plate",
  }
}

// The failure for a part that was seen on this plate as well as on its own.
pub fn Shop.duplicated(self, name: Name, number: PlateNumber) -> Damaged {
  Damaged { file: @root.name_of("open/{number}"), why: "it has a second part named {name}" }
}

pub data Location { number: PlateNumber, status: Status, placed: Placed }

// Finds the copy that counts. An entry only says where to look first, since the operator may have
// given that plate another number. Searching the plates before the records means that a plate which
// is archived meanwhile is still seen, and the name's lock keeps the part on its plate. Fails if
// the part is withdrawn or archived.
pub fn Shop.locate(self, name_lock: NameLock) -> Location? {
  // A name that has an entry is only free if no record has it.
  claim if succeeds and result is none {
    not read_json<Entry> returned _ or last Shop.archived_under(name: name_lock.name) returned none
  }

  // A withdrawn part is never found, and its name is never free.
  claim if succeeds { last Shop.withdrawn_from(name_lock: name_lock) returned none }

  claim before Shop.archived_under { Shop.sightings returned _ }

  name = name_lock.name
  if @withdrawn_from(name_lock) is some(number) { fail PartWithdrawn { name, number } }

  entry = try @entry(name)
  if @read_plate(entry.plate) is some((status, plate))
      and plate.find(name) is some(index)
      and entry.names(entry.plate, plate.parts[index].part.serial)
      and (entry.is_sure() or status == :sealed or not @root.exists("sealed/{entry.plate}")) {
    return Location { number: entry.plate, status, placed: plate.parts[index] }
  }

  sightings = @sightings(Map.of_pairs([(name, entry)]))[name]
  is_last_seen = sightings.any(seen => entry.names(seen.number, seen.serial))
  archived = if is_last_seen { none } else { @archived_under(name) }
  seen = @counting(name, entry, sightings, archived is not none) else {
    if archived is some(number) { fail PartArchived { name, number } }
    return none
  }

  plate = @read_at(seen.status, seen.number) else fail Moved {}
  placed = plate.parts[plate.find(name) else fail Moved {}]
  Location { number: seen.number, status: seen.status, placed }
}
