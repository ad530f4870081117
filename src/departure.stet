// How a part leaves its plate. That changes two places, the plate and wherever the part goes, and
// one rename does both:
//
//   1. What has to appear in the other place is saved in the plate's folder, as a draft.
//   2. The plate is saved with a note that the part counts only while that draft is there.
//   3. The draft is renamed into its place.
//   4. The plate is saved without the part, or is retired if that was its last.
//
// The last step only tidies up. So wherever a command stops, each plate's own folder says what's on
// it, even after it's sealed, renumbered or archived.
//
// A draft that wasn't delivered is never removed, since a reader with no lock may have just seen
// the note. For the same reason, no two parts' drafts have the same name.
part of shop

// `to` is the plate that it's going to, or none if it's being withdrawn.
pub data Leaving { name: Name, draft: Text, to: PlateNumber? }

// Whether this is the plate that was found open under that number, and read, once it was locked.
spec fn is_held(held: Held, number: PlateNumber) -> Bool {
  any Shop.hold(_, asked) returned found { asked == number and found == held }
}

// Takes the part off that plate, and keeps its name from being used again. Returns the plate as it
// was just before. It's TryAgain unless the part is there and the plate is open.
pub fn Shop.withdraw(self, name_lock: NameLock, number: PlateNumber) -> Plate {
  claim before Shop.send_off(_, home, leaving, other, new_name) {
    is_held(home, number)
      and leaving.name == name_lock.name
      and last save_draft(home: home, text: mark_text(number)) returned drafted
      and drafted == leaving
      and other == name_lock.locked.folder
      and new_name == withdrawal_file
  }

  claim if succeeds { Shop.send_off returned _ }
  claim if fails TryAgain(_) { save_draft never called }

  home = @hold(number)
  if home.plate.find(name_lock.name) is none { fail TryAgain {} }

  leaving = save_draft(home, name_lock.name, none, mark_text(number))
  @send_off(home, leaving, name_lock.locked.folder, withdrawal_file)
  home.plate
}

// Takes the part off one plate, and carries out the proposal for its new version on another.
// Returns both as they were just before. It's TryAgain if that doesn't fit, or either plate has
// been sealed.
pub fn Shop.move_part(
  self,
  name_lock: NameLock,
  from: PlateNumber,
  to: PlateNumber,
  proposal: Proposal,
) -> (Plate, Plate) {
  // The draft is the other plate as it was read, with just this proposal, and it replaces that.
  claim before Shop.send_off(_, home, leaving, other, new_name) {
    leaving.name == name_lock.name
      and new_name == plate_file
      and any Shop.hold_both(_, first, second) returned (own, target) {
        (first, second) == (from, to)
          and home == own
          and other == target.locked.folder
          and fail_if_drawn(target.locked) returned _
          and target.plate.accepting(proposal) is some(now)
          and last save_draft(home: home, text: plate_text(now)) returned drafted
          and drafted == leaving
      }
  }

  claim if succeeds { Shop.send_off returned _ }
  claim if fails TryAgain(_) { save_draft never called }

  (home, target) = @hold_both(from, to)
  if home.plate.find(name_lock.name) is none { fail TryAgain {} }

  now = target.plate.accepting(proposal) else fail TryAgain {}
  fail_if_drawn(target.locked)
  @sync_plate_names()  // A power cut mustn't undo the opening of the plate that has the part.
  leaving = save_draft(home, name_lock.name, to, plate_text(now))
  @send_off(home, leaving, target.locked.folder, plate_file)
  (home.plate, target.plate)
}

// Plates are locked in one order, so that parts which go opposite ways don't wait for each other.
fn Shop.hold_both(self, from: PlateNumber, to: PlateNumber) -> (Held, Held) {
  claim if succeeds { is_held(result.0, from) and is_held(result.1, to) }
  claim before Shop.hold(_, later) {
    every Shop.hold(_, earlier) returned _ {
      any Shop.lock_order(_, a) returned low {
        a == earlier and any Shop.lock_order(_, b) returned high { b == later and low < high }
      }
    }
  }

  (own, other) = (@lock_order(from), @lock_order(to))
  if own == other { fail TryAgain {} }

  first = @hold(if own < other { from } else { to })
  second = @hold(if own < other { to } else { from })
  if not @is_still_under(:open, first.number, first.locked) { fail TryAgain {} }
  if own < other { (first, second) } else { (second, first) }
}

// An open plate's number won't do, since that can change while a command waits.
fn Shop.lock_order(self, number: PlateNumber) -> Int {
  @root.stat("open/{number}")?.inode else fail TryAgain {}
}

// Takes the part off its plate, and opens a new plate that has its new version. Returns the old
// plate as it was just before. It's TryAgain if that has been sealed or now has no other
// part, or if someone else has taken the number.
pub fn Shop.move_to_new_plate(
  self,
  name_lock: NameLock,
  from: PlateNumber,
  to: PlateNumber,
  plate: Plate,
) -> Plate {
  claim before Shop.send_off(_, home, leaving, _, new_name) {
    is_held(home, from)
      and leaving.name == name_lock.name
      and last save_plate(plate: plate) returned _
      and last Shop.next_number returned next
      and next == to
      and new_name == "{to}"
  }

  claim if succeeds { Shop.send_off returned _ }
  claim if fails TryAgain(_) {
    Shop.send_off never returned _ and (save_plate never called or Shop.send_off failed _)
  }

  home = @hold(from)
  if home.plate.find(name_lock.name) is none or home.plate.parts.size == 1 { fail TryAgain {} }

  open = Locked(@root.subfolder("open"))  // Take this after a plate's lock, and never before.
  if @next_number() != to or not @is_still_under(:open, from, home.locked) { fail TryAgain {} }

  fail_if_drawn(home.locked)
  leaving = Leaving { name: name_lock.name, draft: "{name_lock.name}.new{own_ending}", to }
  home.locked.folder.make_folders(leaving.draft)
  draft = Locked(home.locked.folder.subfolder(leaving.draft))
  save_plate(draft, plate)
  @send_off(home, leaving, open.folder, "{to}") catch io.Error {
    reason: :not_empty | :exists,
    ..,
  } {
    fail TryAgain {}  // The operator has just given that number to a plate.
  }

  home.plate
}

fn save_draft(home: Held, name: Name, to: PlateNumber?, text: Str) -> Leaving {
  claim before io.Folder.save(folder, file, saved, _, durable) {
    folder == home.locked.folder
      and file == "{name}.draft{own_ending}"
      and saved == text
      and durable
  }

  claim if succeeds {
    io.Folder.save returned _ and result.draft == "{name}.draft{own_ending}"
  }

  fail_if_drawn(home.locked)
  leaving = Leaving { name, draft: "{name}.draft{own_ending}", to }
  home.locked.folder.save(leaving.draft, text)
  leaving
}

spec fn is_delivered(other: io.Folder) -> Bool {
  io.Folder.rename returned _
    and after io.Folder.rename returned _ { io.Folder.sync(other, "") returned _ }
}

// Renames the draft into the other folder, which takes its part off the plate.
fn Shop.send_off(self, home: Held, leaving: Leaving, other: io.Folder, new_name: Str) {
  // The draft only leaves once the plate's note names it.
  claim before io.Folder.rename(folder, from, to, _, into) {
    folder == home.locked.folder
      and from == leaving.draft
      and to == new_name
      and into == other
      and last save_plate(home.locked, home.plate, leaving) returned _
  }

  // The plate keeps all its parts until that rename is on the disk, and then loses just this one.
  claim before save_plate(locked, plate, note) {
    locked == home.locked
      and if note is none {
        is_delivered(other) and plate == home.plate.without(leaving.name)
      } else {
        io.Folder.rename never called and plate == home.plate and note == leaving
      }
  }

  claim before Shop.retire {
    is_delivered(other) and home.plate.without(leaving.name) is none
  }

  // A plate's number is never free once it's empty.
  claim before io.Folder.rename {
    home.plate.without(leaving.name) is not none
      or Shop.reserve_number(number: home.number) returned _
  }

  claim if succeeds { is_delivered(other) }

  rest = home.plate.without(leaving.name)
  if rest is none { @reserve_number(home.number) }

  save_plate(home.locked, home.plate, leaving)
  home.locked.folder.rename(leaving.draft, new_name, durable: false, into: other)
  home.locked.folder.sync()  // This comes first, or a power cut could bring the draft back too.
  other.sync()
  if rest is some(plate) {
    save_plate(home.locked, plate)
  } else {
    @retire(home.number, home.locked)
  }

  @sync_plate_names()
}

// A command may have been killed just after its rename. If the plate were then saved or drawn
// without the part, a power cut that undid the rename would lose it.
fn Shop.sync_departure(self, home: Locked, leaving: Leaving) {
  home.folder.sync()
  if leaving.to is some(number) { @sync_plate(number) } else { @root.sync("parts/{leaving.name}") }
  @sync_plate_names()
}

fn Shop.sync_plate(self, number: PlateNumber) {
  for status in Status.all { @root.sync("{status.name}/{number}") }
}
