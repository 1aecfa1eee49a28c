// Gives back what the tally charges for a message that's deleted or replaced. In one turn, look up
// its charge while it's still there, remove it durably, and then credit it.
import file_details
import io
import ./charge { Charge }
import ./chores { leave_for_recount }
import ./index
import ./mailbox { Mailbox, Turn }
import ./maildir
import ./stamp
import ./tally { Entry }

// Returns none if it isn't charged, or if the lookup fails. That only leaves the tally too high.
pub fn look_up(mailbox: Mailbox, turn: Turn, file: io.File) -> Charge? {
  claim if succeeds and result is some(found) {
    turn.reading is :sound(current) and found.is_held_in_full(current)
  }

  charge_for(mailbox, turn, file) catch io.Error(e) {
    leave_for_recount(e)
    none
  }
}

pub fn charge_for(mailbox: Mailbox, turn: Turn, file: io.File) -> Charge? {
  // It asks about this file, in this turn's tally and the index that goes with that.
  claim before stamp.of_file(asked) { asked.name == file.name }
  claim before stamp.birth_of(asked) { asked.name == file.name }
  claim before index.look_up(_, baseline, id) {
    turn.reading is :sound(current)
      and baseline == current.baseline
      and last stamp.of_file returned now
      and id == now.id
  }

  claim before charge.find(journal, counted, now, born) {
    turn.reading is :sound(current)
      and identical(journal, current)
      and last index.look_up returned indexed
      and counted == indexed
      and last stamp.of_file returned stamped
      and now == stamped
      and last stamp.birth_of returned birth
      and born == birth
  }

  claim if succeeds and turn.reading is :sound(_) {
    last charge.find returned found and result == found
  }

  claim if succeeds and result is some(found) {
    turn.reading is :sound(current) and found.is_held_in_full(current)
  }

  :sound(journal) = turn.reading else return none
  now = stamp.of_file(file)
  counted = index.look_up(mailbox, journal.baseline, now.id)
  charge.find(journal, counted, now, stamp.birth_of(file))
}

// `file_name` is the name that `file` has just lost, and `charged` is what `look_up` found for it.
pub fn credit_if_gone(edit turn: Turn, file: io.File, file_name: Str, charged: Charge?) {
  proved require if charged is some(found) and turn.reading is :sound(journal) {
    found.is_held_in_full(journal)
  }

  if charged is some(found) and is_unlinked(file) {
    credit(edit turn, maildir.unique_name(file_name), found)
  }
}

// A file that still has a name may be in another folder, where it still counts.
pub fn is_unlinked(file: io.File) -> Bool {
  claim if succeeds {
    last file_details.metadata_of returned now and result == (now.links == 0)
  }

  file_details.metadata_of(file).links == 0
}

pub fn credit(edit turn: Turn, name: Str, found: Charge) {
  proved require if turn.reading is :sound(journal) { found.is_held_in_full(journal) }

  // The tally ends up charging just that much less, provided that it had so much.
  claim if succeeds
      and (old turn.reading) is :sound(was)
      and (found.reservation is not none
        or (was.tally.stored.bytes >= found.size and was.tally.stored.messages >= 1)) {
    turn.reading is :sound(now)
      and now.tally.charged.bytes == was.tally.charged.bytes - found.size
      and now.tally.charged.messages == was.tally.charged.messages - 1
      and now.entries.last() is some(entry)
      and entry.action is :credit
      and entry.stamp == found.stamp
  }

  Charge { size, stamp, reservation } = found

  // The message was there, so its delivery placed it, and died before it could say so.
  if reservation is some(reserved) {
    turn.record(Entry { action: :confirm, name: reserved, size, stamp })
  }

  // An earlier version's credits may have left the tally with less than this.
  if turn.reading is :sound(journal) and journal.tally.stored.minus(size) is not none {
    turn.record(Entry { action: :credit, name, size, stamp })
  }
}
