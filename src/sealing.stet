// Seals a plate and draws it. src/record.stet explains how the shop then remembers it.
part of shop

// Seals the plate, saves its drawing and returns that file's name. If the plate is sealed already,
// as by a plain mv, this only draws it.
//
// The rename needs no lock. Whoever gets the lock after it sees that the plate isn't open, so only
// a command that holds the lock already can still change the plate, and the drawing waits for that
// one.
pub fn Shop.seal(self, number: PlateNumber) -> Text {
  claim if succeeds { Shop.draw_sealed(_, number, :replace) returned _ }

  @root.rename_new("open/{number}", "sealed/{number}") catch e {
    if e.reason == :exists { @fail_if_either_is_outdated(number) }
    if e.reason != :missing { fail e }
  }

  _ = @draw_sealed(number, :replace)
  @root.name_of("sealed/{number}/{drawing_file}")
}

// A plate that's put back may meet the one that was given its number, and its parts, meanwhile.
fn Shop.fail_if_either_is_outdated(self, number: PlateNumber) {
  for status in Status.all {
    plate = @read_at(status, number) else continue
    @adopt_all(status, number, plate.parts.map(placed => placed.part.name))
  }
}

// Returns the plate's drawing. One that's headed as sealed may be printed from, so it's only given
// out once the shop remembers it.
pub fn Shop.draw(self, number: PlateNumber) -> Text {
  claim Shop.seal never called
  claim if succeeds {
    (last Shop.draw_sealed(number: number) returned svg and result == svg)
      or last drawing.layout(number, _, false) returned preview and result == preview
  }

  plate = @read_at(:open, number) else return @draw_sealed(number, :keep)
  drawing.layout(number, plate, is_sealed: false)
}

// What to do with a drawing that the plate has already, if the shop remembers it.
type Earlier = keep | replace

// Draws a plate that's in sealed/, if each of its parts is its name's last copy.
fn Shop.draw_sealed(self, number: PlateNumber, earlier: Earlier) -> Text {
  // The steps are: find it under its sealed name, and then under one hold of its lock, read it and
  // draw what was read. The only other locks that a drawing takes are the entries' and the
  // record's.
  claim if succeeds { Locked.new.calls.size <= 3 }
  claim before Record.deliver { Locked.new.calls.size <= 3 }
  claim before Record.deliver { Shop.lock_record returned _ }
  claim before Shop.load_locked(_, held) { is_plate(held.folder, :sealed, number) }
  claim before Shop.save_drawing(_, held, _) {
    held.number == number
      and last Shop.load_locked(locked: held.locked) returned some(plate)
      and held.plate == plate
  }

  // Every part that's drawn was seen to be its name's last copy, under the entries' lock.
  claim before Shop.is_last_copy { Shop.lock_entries returned _ }
  claim before Shop.save_drawing(_, held, _) {
    every placed in held.plate.parts { Shop.is_last_copy(_, number, placed.part) returned true }
  }

  claim if succeeds {
    last Shop.save_drawing(earlier: earlier) returned svg and result == svg
  }

  held = @hold_sealed(number)
  entries = @lock_entries()
  var doubted = List<Name>()
  for index, placed in held.plate.parts {
    invariant if doubted.is_empty() {
      every i in 0..index {
        Shop.is_last_copy(_, number, held.plate.parts[i].part) returned true
      }
    }

    if not @is_last_copy(number, placed.part) { doubted.push(placed.part.name) }
  }

  if doubted.is_empty() { return @save_drawing(held, earlier) }

  // Adopting takes the names' locks, which come before these.
  drop(entries)
  drop(held)
  @adopt_all(:sealed, number, doubted)
  fail TryAgain {}
}

// Waits for any command that's still changing the plate, and reads it.
fn Shop.hold_sealed(self, number: PlateNumber) -> Held {
  locked = Locked(@plate_folder(:sealed, number) else fail @absent(number))
  @make_durable(number, locked.folder)
  if not @is_still_under(:sealed, number, locked) { @fail_as_gone(number, locked, @fate(number)) }

  plate = @load_locked(locked) else {
    @retire(number, locked)
    fail NoSuchPlate { number, fate: :emptied }
  }

  Held { number, locked, plate }
}

fn Shop.save_drawing(self, held: Held, earlier: Earlier) -> Text {
  claim before Record.deliver(_, locked, _, text) {
    locked == held.locked
      and last drawing.layout(held.number, held.plate, true) returned svg
      and text == svg
  }

  // All its names go in its own record, whose lock was held when it was last seen in the shop.
  claim before Shop.is_still_under { Shop.lock_record returned _ }
  claim before Record.deliver(record, _, names, _) {
    names == held.plate.parts.map(placed => placed.part.name)
      and (any Shop.lock_record(_, asked) returned own { asked == held.number and own == record })
      and last Shop.is_still_under(_, :sealed, held.number, held.locked) returned true
  }

  // It returns a drawing of this plate, and only once that record has those names.
  claim if succeeds {
    last drawing.layout(held.number, held.plate, true) returned svg and result == svg
  }

  claim if succeeds {
    Record.deliver returned _
      or earlier == :keep
        and any Shop.lock_record(_, asked) returned record {
          asked == held.number
            and record.lists.has(held.plate.parts.map(placed => placed.part.name))
        }
  }

  Held { number, locked, plate } = held
  svg = drawing.layout(number, plate, is_sealed: true)
  @reserve_number(number)
  record = @lock_record(number)

  // If the plate has been taken out, its parts may have been sent again, so it mustn't be drawn. If
  // it's taken out after this, whoever misses it waits for the record.
  if not @is_still_under(:sealed, number, locked) { @fail_as_gone(number, locked, record.fate()) }

  names = plate.parts.map(placed => placed.part.name)
  is_kept = earlier == :keep and record.lists.has(names) and locked.folder.exists(drawing_file)
  if not is_kept { record.deliver(locked, names, svg) }
  svg
}

// A seal only starts again for the same plate, and not for a new one that has been given its
// number.
fn Shop.fail_as_gone(self, number: PlateNumber, locked: Locked, fate: Fate) -> never {
  if @is_still_under(:open, number, locked) { fail TryAgain {} }
  fail NoSuchPlate { number, fate }
}
