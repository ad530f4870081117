// Changes one plate, or opens a new one. A part that leaves its plate takes src/departure.stet.
part of shop

// Locks the plate, and makes the change if it still fits. Returns the plate as it was just
// before. It's TryAgain if the change doesn't fit, or the plate is sealed or empty.
pub fn Shop.change_plate(self, number: PlateNumber, change: Change) -> Plate {
  // Under one hold of this plate's lock, the steps are: see that it's open, read it, and save what
  // was read with just this change.
  claim Locked.new.calls.size <= 1
  claim before Shop.load_locked(_, held) {
    is_plate(held.folder, :open, number)
      and last Shop.is_still_under(_, :open, number, held) returned true
  }

  claim before save_plate(held, now) {
    last Shop.load_locked(locked: held) returned some(was)
      and is_made(was.parts, change, now.parts)
      and is_harmless(was.parts, change, now.parts)
  }

  claim if succeeds { save_plate returned _ }
  claim if fails TryAgain(_) { save_plate never called }
  claim if succeeds {
    after save_plate returned _ { Shop.sync_plate_names returned _ }
  }

  // Unless the plate isn't open, only its own rules refuse the change.
  claim if fails TryAgain(_) {
    Shop.plate_folder returned none
      or Shop.is_still_under returned false
      or Shop.load_locked returned _
  }

  claim if fails TryAgain(_) and last Shop.load_locked returned some(was) {
    was.changed(change) is none
  }

  claim if succeeds {
    last Shop.load_locked returned some(was) and was.changed(change) is not none and result == was
  }

  held = @hold(number)
  save_plate(held.locked, held.plate.changed(change) else fail TryAgain {})
  @sync_plate_names()
  held.plate
}

// Opens a new plate. It's TryAgain if someone else has taken that number, since their plate may
// well have room.
pub fn Shop.add_plate(self, number: PlateNumber, plate: Plate) {
  claim before Shop.add_if_next(_, held, _, _) {
    any io.Folder.subfolder(_, path) returned found { path == "open" and found == held.folder }
  }

  claim if succeeds {
    last Shop.add_if_next(number: number, plate: plate) returned _
  }

  claim if fails TryAgain(_) {
    Shop.add_if_next(number: number, plate: plate) failed TryAgain(_)
  }

  @add_if_next(Locked(@root.subfolder("open")), number, plate)
}

// The lock on open/ keeps others from taking the number, or the new folder, until this returns.
fn Shop.add_if_next(self, _open: Locked, number: PlateNumber, plate: Plate) {
  claim before save_plate(_, saved) {
    saved == plate and last Shop.next_number returned next and next == number
  }

  claim before io.Folder.rename_new(_, _, to, _, _) {
    save_plate returned _ and to == "open/{number}"
  }

  claim if succeeds { io.Folder.rename_new returned _ }
  claim if fails TryAgain(_) { io.Folder.rename_new never returned _ }
  claim if succeeds {
    after io.Folder.rename_new returned _ { Shop.sync_plate_names returned _ }
  }

  if @next_number() != number { fail TryAgain {} }

  @root.make_folders(new_plate_folder)
  save_plate(Locked(@root.subfolder(new_plate_folder)), plate)
  @root.rename_new(new_plate_folder, "open/{number}") catch io.Error { reason: :exists, .. } {
    fail TryAgain {}  // The operator takes no lock.
  }

  @sync_plate_names()
}
