// Finds what the tally has charged for a file, which is all that its deletion may give back.
import ./journal { Journal }
import ./stamp { Stamp }
import ./tally { Entry }
import ./usage { Need }

// `reservation` is the name that it's still reserved under, if its delivery never confirmed it.
pub data Charge { size: Size, stamp: Stamp, reservation: Text? = none }

pub spec fn Charge.is_held_in_full(self, journal: Journal) -> Bool {
  if @reservation is some(name) and journal.tally.reserved.get(name) is some(held) {
    held.freed is none
  }
}

// Returns none if the tally has no charge for `file`, or if that can't be told.
// - `born`: when the file was made, if its disk keeps that.
// - `counted`: the stamp with its ID that the last recount took, if there is one.
pub fn find(journal: Journal, counted: Stamp?, file: Stamp, born: Moment?) -> Charge? {
  // It's never another file's charge, nor that of one that had this ID before this one was made.
  claim if result is some(charge) {
    charge.stamp.id == file.id and (if born is some(birth) { birth <= charge.stamp.changed })
  }

  // It's the very amount that the recount or a delivery charged, whatever the file's size is now.
  claim if result is some(charge) {
    (counted == charge.stamp and charge.size == charge.stamp.size) or any entry in journal.entries {
      entry.action is :reserve | :confirm
        and entry.stamp == charge.stamp
        and entry.size == charge.size
    }
  }

  // It's never a replacement's reservation, which holds less than that.
  claim if result is some(charge) { charge.is_held_in_full(journal) }

  // Nothing is found again once it has been credited, unless a later entry is about that ID.
  claim every at in 0..journal.entries.size {
    if is_latest(journal.entries, at, file) and journal.entries[at].action is :credit {
      result is none
    }
  }

  // A file that was delivered or counted is found, for as long as its stamp fits it.
  claim every at in 0..journal.entries.size {
    if is_latest(journal.entries, at, file)
        and journal.entries[at] is Entry { action: :confirm, stamp: some(stamp), .. }
        and stamp.is_of(file, born) {
      result is some(charge) and charge.size == journal.entries[at].size
    }
  }

  claim if counted is some(stamp)
      and stamp.is_of(file, born)
      and every entry in journal.entries { entry.stamp?.id != file.id } {
    result is some(charge) and charge.size == stamp.size
  }

  charge = if journal.entries.last_where(entry => entry.stamp?.id == file.id) is some(latest) {
    try left_by(journal, latest)
  } else {
    stamp = try counted
    Charge { size: stamp.size, stamp }
  }

  if charge.stamp.is_of(file, born) { charge } else { none }
}

spec fn is_latest(entries: [Entry], at: Int, file: Stamp) -> Bool {
  entries[at].stamp?.id == file.id
    and every later in at + 1..entries.size { entries[later].stamp?.id != file.id }
}

// Returns the charge on a file whose latest entry this is. A replacement that was never confirmed
// has none of its own, since it rests on that of the file it replaced.
fn left_by(journal: Journal, entry: Entry) -> Charge? {
  charge = Charge { size: entry.size, stamp: try entry.stamp }
  match entry.action {
    :confirm => charge
    :reserve if journal.tally.reserved.get(entry.name) == Need { size: entry.size } => Charge {
      ..charge,
      reservation: entry.name,
    }
    :reserve | :release | :credit => none
  }
}
