// The folder that the engineers' and the operator's commands share.
//
//   printer.json
//   open/N/plate.json
//   sealed/N/plate.json
//   sealed/N/layout.svg
//   parts/NAME/                 what's known of a part's name
//   drawn/N/                    the names on the plate's drawing, which outlast its folder
//   drawn/N/emptied/            the folder of a plate that lost its last part
//   new.kept-by-plate/          a new plate, until it's renamed into open/
//
// This file makes and opens a shop. Each of its parts has one other job:
//
//   storage     find, lock, read and save one plate
//   survey      read many plates
//   changes     change a plate, or open a new one
//   departure   take a part off its plate
//   sealing     seal a plate, and draw it
//   record      remember the plates that were drawn or emptied
//   names       lock a part's name, keep its entry, and find the part
//   copies      say which copy of a part counts
//   guesses     tell copies apart that have no serial
//   adoption    make the copy that counts its name's last
part adoption, changes, copies, departure, guesses, names, record, sealing, storage, survey

import io
import json { Json }
import system
import ./drawing
import ./locking { Locked }
import ./part { Name, Part, Placed, Serial, no_serial }
import ./plate {
  Change, Numbered, Plate, PlateNumber, Proposal, has_parts, is_harmless, is_made, others,
}
import ./printer { Printer }
import ./retry { TryAgain }

const folders: List<Text> = ["open", "sealed", "parts"]
const printer_file = "printer.json"
const plate_file = "plate.json"
const drawing_file = "layout.svg"
const entry_file = "last.json"
const withdrawal_file = "withdrawn.json"

// Work in progress lies among the operator's files, so its name ends as none of theirs would.
const own_ending = ".kept-by-plate"
const new_plate_folder = "new{own_ending}"

pub type Status = open | sealed

// What became of a plate that isn't in the shop.
pub type Fate = unknown | archived | emptied

pub data Damaged { file: Text, why: LogLine }
pub data NoShop {}
pub data NoSuchPlate { number: PlateNumber, fate: Fate }
pub data OtherPrinter {}

pub program_only type Shop { root: io.Folder, pub readonly printer: Printer }

// Doing this again with the same printer changes nothing.
pub fn create(path: Path, printer: Printer) {
  locked = Locked(io.Folder.open_or_create(path))
  root = locked.folder
  if not is_shop(root) {
    for folder in folders { root.make_folders(folder) }
    root.save_new(printer_file, json.pretty(json.encode(printer)) + "\n")
  }

  if Shop.at(path).printer != printer { fail OtherPrinter {} }
  root.sync()
}

// Fails unless the shop is whole, so that a missing name inside it means no such plate or part.
pub fn Shop.at(path: Path) -> Shop {
  root = io.Folder.open_to_edit(path) catch io.Error { reason: :missing, .. } { fail NoShop {} }
  if not is_shop(root) { fail NoShop {} }
  for piece in folders + [printer_file] {
    if not root.exists(piece) {
      fail Damaged { file: root.name_of(piece), why: "it's missing" }
    }
  }

  printer = read_json<Printer>(root, printer_file)
  Shop { root, printer }
}

// A folder with any trace of a plate or a part is still a shop if its printer's file is lost. One
// with none may be the work of an init that was stopped.
fn is_shop(root: io.Folder) -> Bool {
  root.exists(printer_file)
    or ["open", "sealed", "drawn"].any(folder => {
      names_under(root, folder).any(name => number_named(name) is not none)
    })
    or names_under(root, "parts").any(name => {
      names_under(root, "parts/{name}").any(file => file == entry_file or file == withdrawal_file)
    })
}

fn names_under(root: io.Folder, path: Str) -> List<Text> {
  if root.stat(path)?.kind == :folder { root.list_names(path) } else { [] }
}

fn read_json<T: Json + Owned>(folder: io.Folder, name: Str) -> T {
  json.decode_saved<T>(folder.read(name)) catch json.Error(e) {
    fail Damaged { file: folder.name_of(name), why: "{e}" }
  }
}
