// The command line of `plate`, and its exit codes.
import cli
import io
import settings
import system
import time
import ./drawing
import ./grid { Clearance, Side }
import ./outline
import ./part { Millimetres, Name, Part }
import ./plate { PlateNumber }
import ./printer { CellSize, Delay, MeltRate, Misfit, Printer }
import ./report
import ./retry { TryAgain, with_retries }
import ./revision { KeptOff, PartPinned, Revision }
import ./shop {
  Damaged, NoShop, NoSuchPart, NoSuchPlate, OtherPrinter, Outdated, PartArchived, PartWithdrawn,
  Shop,
}
import ./submission { NameTaken, PlateSealed }

// A new command can't get around the locks: these are the only ways to write a plate, or anything.
claim never uses shop.save_plate except [
  Shop.change_plate,
  Shop.add_if_next,
  Shop.send_off,
  Shop.move_to_new_plate,
]

claim never uses shop.Record.deliver except [Shop.draw_sealed]

// Nor can it give out a drawing that the shop doesn't know of.
claim never uses drawing.layout except [Shop.draw, Shop.draw_sealed]

claim never uses io.Folder.save except [
  shop.save_plate,
  shop.save_draft,
  shop.Record.deliver,
  shop.NameLock.save_entry,
]

claim never uses files except [
  files.read,
  shop.create,
  Shop.at,
  Shop.change_plate,
  Shop.add_plate,
  Shop.withdraw,
  Shop.move_part,
  Shop.move_to_new_plate,
  Shop.withdrawn_from,
  Shop.seal,
  Shop.draw_sealed,
  Shop.read_at,
  Shop.lock_entries,
  Shop.is_last_copy,
  Shop.lock_record,
  Shop.sync_record,
  Shop.lock_name,
  Shop.lock_known_name,
  shop.NameLock.save_entry,
  Shop.take_back_serial,
]

// Nor can it place a part without looking for its name first.
claim never uses Shop.change_plate except [
  submission.try_to_place,
  submission.set_pin,
  revision.revise,
]

claim never uses Shop.add_plate except [submission.try_to_place]

// Nor can it take an accepted part off its plate.
claim never uses Shop.send_off except [Shop.withdraw, Shop.move_part, Shop.move_to_new_plate]
claim never uses Shop.move_part except [revision.revise]
claim never uses Shop.move_to_new_plate except [revision.revise]
claim never uses Shop.withdraw except [revision.withdraw]

// Nor can it free a part's name.
claim never uses Shop.take_back_serial except [submission.try_to_place]

// Places parts on shared metal printing plates.
data Arguments {
  shop: cli.File?,  // the shared folder (default: $PLATE_SHOP, or else ./shop)
  command: Command,
}

type Command =
  | init(PrinterOptions)  // make a shop for a printer
  // place a part where it adds the least time
  | submit(name: Name, outline: cli.FileOrDash, PartOptions)
  | revise(name: Name, RevisionOptions)  // replace a part with a new version
  | withdraw(name: Name)                 // take a part off its plate for good
  | find(name: Name)                     // print where a part is now
  | pin(name: Name)                      // keep a part where it is now
  | unpin(name: Name)                    // let a part be moved again
  | list                                 // list the open plates, most urgent first
  | draw(plate: PlateNumber)             // print a plate's layout as SVG, without sealing it
  | seal(plate: PlateNumber)             // close a plate, and print the name of its drawing

data PrinterOptions {
  width: Side = 250,              // cells across a plate
  depth: Side = 250,              // cells down a plate
  cell: CellSize = 1,             // a cell's side, in mm
  clearance: Clearance = 3,       // the least gap between parts, in cells
  max_height: Millimetres = 300,  // the tallest part, in mm
  layer: Millimetres = 0.05,      // a layer's thickness, in mm
  setup_minutes: Delay = 120,     // the time to prepare and unload a plate
  recoat_seconds: Delay = 9,      // the time to spread one layer
  melt_rate: MeltRate = 5,        // cubic mm melted in a second
}

data PartOptions {
  height: Millimetres,    // the part's height
  alloy: Name,            // such as Ti64
  due: time.Date,         // such as 2027-03-15
  clearance: Clearance?,  // a wider gap than the printer's
  pin: Bool,              // never move the part once it's placed
}

data RevisionOptions {
  outline: cli.FileOrDash?,  // its new outline
  height: Millimetres?,      // its new height
  alloy: Name?,              // its new alloy
  due: time.Date?,           // its new due date
  clearance: Clearance?,     // its new clearance
  plate: PlateNumber?,       // the plate to put it on, whatever time that adds
}
  where outline is not none
      or height is not none
      or alloy is not none
      or due is not none
      or clearance is not none
      or plate is not none,
    "give at least one of --outline, --height, --alloy, --due, --clearance and --plate"

Arguments is cli.Cli { shop as "--shop FOLDER", command as "COMMAND" }

PartOptions is cli.Cli {
  height as "--height MM", due as "--due DATE", clearance as "--clearance CELLS"
}

RevisionOptions is cli.Cli {
  outline as "--outline FILE",
  height as "--height MM",
  due as "--due DATE",
  clearance as "--clearance CELLS",
  plate as "--plate N"
}

data BadOutline { message: LogLine }

fn PrinterOptions.printer(self) -> Printer {
  Printer {
    width: @width,
    depth: @depth,
    cell: @cell,
    clearance: @clearance,
    max_height: @max_height,
    layer: @layer,
    setup_minutes: @setup_minutes,
    recoat_seconds: @recoat_seconds,
    melt_rate: @melt_rate,
  }
}

fn read_outline(file: cli.FileOrDash) -> outline.Outline {
  picture = io.reader_or_stdin(file.path()).read_all() catch e {
    fail BadOutline { message: "{e}" }
  }

  outline.parse(picture.utf8_lossy()) catch e { fail BadOutline { message: "{file}: {e}" } }
}

fn submit(shop: Shop, name: Name, file: cli.FileOrDash, options: PartOptions) -> Text {
  part = Part {
    name,
    alloy: options.alloy,
    height: options.height,
    due: options.due,
    clearance: options.clearance else shop.printer.clearance,
    outline: read_outline(file),
  }

  report.receipt_line(submission.submit(shop, part, options.pin))
}

fn revise(shop: Shop, name: Name, options: RevisionOptions) -> Text {
  changes = Revision {
    outline: options.outline.map(file => read_outline(file)),
    height: options.height,
    alloy: options.alloy,
    due: options.due,
    clearance: options.clearance,
  }

  report.receipt_line(revision.revise(shop, name, changes, options.plate))
}

fn find(shop: Shop, name: Name) -> Text { report.location_line(shop.find(shop.lock_part(name))) }

fn set_pin(shop: Shop, name: Name, is_pinned: Bool) -> Text {
  report.location_line(submission.set_pin(shop, name, is_pinned))
}

fn print_answer<E>(folder: Path, command: fn(Shop) -> Text fails TryAgain | E) {
  shop = Shop.at(folder)
  Console.print(with_retries(() => command(shop)))
}

fn run(folder: Path, command: Command) {
  match command {
    :init(options) => shop.create(folder, options.printer())
    // These two retry by themselves, since they keep their outlines and searches between tries.
    :submit(name, file, options) => Console.print(submit(Shop.at(folder), name, file, options))
    :revise(name, options) => Console.print(revise(Shop.at(folder), name, options))
    :withdraw(name) =>
      print_answer(folder, shop => report.withdrawal_line(revision.withdraw(shop, name)))
    :find(name) => print_answer(folder, shop => find(shop, name))
    :pin(name) => print_answer(folder, shop => set_pin(shop, name, true))
    :unpin(name) => print_answer(folder, shop => set_pin(shop, name, false))
    :list => print_answer(folder, shop => report.plate_table(shop.snapshot()))
    :draw(number) => print_answer(folder, shop => shop.draw(number).trim_end())
    :seal(number) => print_answer(folder, shop => shop.seal(number))
  }
}

const refused: u8 = 1
const bad_input: u8 = 2
const shop_trouble: u8 = 3

fn main() -> u8 {
  arguments = cli.read<Arguments>("plate") catch e { return cli.report(e) }
  folder = arguments.shop?.path() else settings.path("PLATE_SHOP") else "shop"
  run(folder, arguments.command) catch failure {
    return match failure {
      Misfit(reason) => io.report(refused, "plate: the part is refused: {reason.message}")
      NameTaken(e) => io.report(refused, "plate: a different {e.name} is on plate {e.number}")
      PlateSealed(e) => io.report(refused, "plate: plate {e.number} is sealed")
      PartPinned(e) => io.report(
        refused,
        "plate: {e.name} is pinned on plate {e.number}, and its new version can't lie there",
      )
      KeptOff(e) => {
        pin: LogLine = if e.is_pinned { "is pinned, and can't" } else { "can't" }
        io.report(refused, "plate: {e.name} {pin} go on plate {e.number}: {e.obstacle.message}")
      }
      NoSuchPart(e) => io.report(refused, "plate: there's no part {e.name}")
      PartArchived(e) => io.report(
        refused,
        "plate: {e.name} is on plate {e.number}, which is archived. A reprint needs a new name",
      )
      PartWithdrawn(e) => io.report(refused, "plate: {e.name} was withdrawn from plate {e.number}")
      NoSuchPlate(e) => match e.fate {
        :archived => io.report(refused, "plate: plate {e.number} is archived")
        :emptied => io.report(refused, "plate: plate {e.number} is empty")
        :unknown => io.report(refused, "plate: there's no plate {e.number}")
      }
      OtherPrinter(_) => io.report(refused, "plate: that shop exists, with other settings")
      BadOutline(e) => io.report(bad_input, "plate: {e.message}")
      NoShop(_) => io.report(bad_input, "plate: there's no shop at {folder}. Make one with init")
      Outdated(e) => {
        why = system.unquoted_line(report.outdated_parts(e))
        io.report(
          shop_trouble,
          "plate: {e.folder} can't be drawn: {why}. README.md says how to carry on",
        )
      }
      Damaged(e) => io.report(shop_trouble, "plate: {e.file} is damaged: {e.why}")
      io.Error(e) => io.report(shop_trouble, "plate: {e}")
    }
  }

  0
}
