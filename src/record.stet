// What the shop remembers of each plate that has had a drawing, for when its folder is archived.
//
//   drawn/N/1.json   the names on plate N's first drawing
//   drawn/N/1.svg    that drawing, until it's renamed into the plate's folder
//
// A list of names counts once its drawing has left. So one rename both gives a plate its drawing
// and has it remembered, and no crash can do one without the other. A later drawing with other
// names, as of a plate that was reopened, adds 2.json.
//
// A plate that loses its last part ends up here too, as drawn/N/emptied/.
//
// The first seal or emptied plate makes drawn/, which older shops don't have.
part of shop

data SavedNames { names: List<Name> }
SavedNames is Json { is_saved = true }

// One plate number's lists of names. Take its lock after a plate's, and never before.
program_only type Record { locked: Locked, lists: List<List<Name>> }

fn Record.names(self) -> List<Name> { @lists.flat_map(names => names) }
fn Record.has(self, name: Name) -> Bool { @lists.any(names => names.has(name)) }

// No new plate gets this number, or a lower one.
fn Shop.reserve_number(self, number: PlateNumber) { @root.make_folders("drawn/{number}") }

// These include a number that was reserved by a command that's under way, or that was stopped.
fn Shop.recorded_numbers(self) -> List<PlateNumber> {
  names = @root.list_names("drawn") catch io.Error { reason: :missing, .. } { return [] }
  names.filter_map(name => number_named(name)).sorted()
}

// Waits for any seal that's under way, so that what's read says whether it made its drawing.
fn Shop.lock_record(self, number: PlateNumber) -> Record {
  locked = Locked(@root.subfolder("drawn/{number}"))
  var lists = List<List<Name>>()
  loop {
    (list, draft) = record_files(lists.size)
    if not locked.folder.exists(list) or locked.folder.exists(draft) {
      return Record { locked, lists }
    }

    lists.push(read_json<SavedNames>(locked.folder, list).names)
  }
}

// A seal may have been killed just after its rename. Call this before the plate's folder is synced,
// or a power cut could keep the drawing and also bring its draft back.
fn Shop.sync_record(self, number: PlateNumber) {
  @root.sync("drawn/{number}") catch io.Error { reason: :missing, .. } {}
}

// The names of a list and of its drawing.
fn record_files(index: Size) -> (Text, Text) { ("{index + 1}.json", "{index + 1}.svg") }

fn list_text(names: [Name]) -> Text { json.encode(SavedNames { names }) + "\n" }

// Saves the drawing in the plate's folder, and the names in the record, both or neither.
fn Record.deliver(self, plate: Locked, names: [Name], svg: Str) {
  // The drawing is saved in the plate's folder, or it's saved here and then renamed into it.
  claim before io.Folder.save(folder, name, text, _, durable) {
    durable
      and if @lists.has(names) {
        folder == plate.folder and name == drawing_file and text == svg
      } else {
        folder == @locked.folder
      }
  }

  claim before io.Folder.rename(folder, from, to, _, into) {
    folder == @locked.folder
      and to == drawing_file
      and into == plate.folder
      and any io.Folder.save(_, name, text, _, _) returned _ { name == from and text == svg }
  }

  // It's only delivered once its names are on the disk.
  claim before io.Folder.rename {
    last io.Folder.save(_, _, text, _, _) returned _ and text == list_text(names)
  }

  claim if succeeds {
    if @lists.has(names) { io.Folder.save returned _ } else { io.Folder.rename returned _ }
  }

  claim if succeeds {
    after io.Folder.rename returned _ { io.Folder.sync(plate.folder, "") returned _ }
  }

  folder = @locked.folder
  if @lists.has(names) {
    plate.folder.save(drawing_file, svg)
    return
  }

  (list, draft) = record_files(@lists.size)
  folder.save(draft, svg)
  folder.save(list, list_text(names))
  folder.rename(draft, drawing_file, durable: false, into: plate.folder)
  folder.sync()  // This comes first, as in sync_record.
  plate.folder.sync()
}

// Returns the highest number whose record has the name.
fn Shop.archived_under(self, name: Name) -> PlateNumber? {
  claim if succeeds and result is none {
    last Shop.recorded_numbers returned recorded
      and every number in recorded { Shop.lock_record(number: number) returned _ }
  }

  claim if succeeds and result is none {
    every Shop.lock_record returned record {
      every names in record.lists { not names.has(name) }
    }
  }

  for number in reverse @recorded_numbers() {
    if @lock_record(number).has(name) {
      @sync_record(number)
      return number
    }
  }

  none
}

// Moves an empty plate out of the operator's way and the search's, even if it's being sealed. Call
// this only once its last part's departure is durable.
fn Shop.retire(self, number: PlateNumber, locked: Locked) {
  for status in Status.all {
    if not @is_still_under(status, number, locked) { continue }

    @reserve_number(number)
    @root.remove_tree(emptied_folder(number))  // The operator may have used its number before.
    @root.rename_new(
      "{status.name}/{number}",
      emptied_folder(number),
    ) catch io.Error { reason: :missing, .. } {}
  }
}

fn emptied_folder(number: PlateNumber) -> Text { "drawn/{number}/emptied" }

fn Record.fate(self) -> Fate {
  if @lists.is_empty() { :unknown } else { :archived }
}

// The failure for a plate that wasn't found. One that has turned up since isn't called archived.
pub fn Shop.absent(self, number: PlateNumber) -> NoSuchPlate {
  fate = @fate(number)
  if Status.all.any(status => @root.exists("{status.name}/{number}")) { fail TryAgain {} }
  NoSuchPlate { number, fate }
}

fn Shop.fate(self, number: PlateNumber) -> Fate {
  if not @recorded_numbers().has(number) { return :unknown }
  if @root.exists(emptied_folder(number)) { return :emptied }
  @lock_record(number).fate()
}
