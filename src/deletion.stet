// Deletes one message, and then appends a credit for whatever the tally had charged for it.
//
// The credit comes only once the message is durably gone, so a crash can only leave the tally too
// high. It also lets a user make room on a disk that's too full to take the credit.
import file_details
import io
import system
import unix { FileControl }
import ./charge { Charge }
import ./chores { leave_for_recount, tidy }
import ./index
import ./mailbox { Mailbox, Turn }
import ./maildir
import ./recount
import ./stamp
import ./tally { Entry }

pub data NoSuchMessage {}

// `path` is relative to the mailbox, as in .Trash/cur/NAME.
pub fn delete(mailbox: Mailbox, path: Str) {
  // It succeeds only if the message was removed, and a folder was synced.
  claim if succeeds {
    FileControl.remove_in returned :done and io.Folder.sync returned _
  }

  // Nothing is credited until the message has been removed, and its folder has been synced.
  claim before credit(_, _, _) { FileControl.remove_in returned :done }
  claim before credit(_, _, _) { io.Folder.sync returned _ }
  claim before io.Folder.sync(_, _) { FileControl.remove_in returned :done }

  // The tally changes only by the charge that was found for the file.
  claim before Turn.record(_, entry) {
    last charge.find returned some(found)
      and entry.size == found.size
      and entry.stamp == found.stamp
  }

  // It doesn't change while the file has another name.
  claim before Turn.record(_, _) { last is_unlinked returned true }
  claim before is_unlinked(_) { FileControl.remove_in returned :done }

  // The file that's looked up, and whose names are counted, was opened by the name that's removed.
  claim before charge_for(_, _, file) {
    was_opened(path, file) and FileControl.remove_in never called
  }

  claim before is_unlinked(file) {
    was_opened(path, file)
      and any FileControl.remove_in(_, removed) returned :done {
        maildir.split_message_path(path) is some((_, name))
          and removed == system.raw_name_bytes(name)
      }
  }

  // A charge that was found is always credited, unless the file has another name or a step fails.
  claim if succeeds {
    not charge_for returned some(_)
      or credit called
      or is_unlinked failed _
      or is_unlinked returned false
  }

  claim credit.calls.size <= 1

  (folder_path, file_name) = maildir.split_message_path(path) else fail NoSuchMessage {}
  var turn = mailbox.take_turn()
  folder = mailbox.top.subfolder(folder_path) catch e { fail_to_find(e) }
  file = folder.open(file_name) catch e { fail_to_find(e) }
  charged = charge_for(mailbox, turn, file) catch io.Error(e) {
    leave_for_recount(e)
    none
  }

  // Unlike `folder.remove`, this says if another program has just moved the message away.
  if FileControl.remove_in(folder.handle, system.raw_name_bytes(file_name)) is :failed(reason) {
    fail_to_find(folder.error(file_name, reason))
  }

  folder.sync()
  tidy(() => {
    if charged is some(found) and is_unlinked(file) {
      credit(edit turn, maildir.unique_name(file_name), found)
    }
  })

  is_long = turn.reading.is_long()
  _ = take turn
  if is_long { recount.compact(mailbox) }
}

spec fn was_opened(path: Str, file: io.File) -> Bool {
  maildir.split_message_path(path) is some((_, file_name))
    and any io.Folder.open(_, name) returned opened {
      name == file_name and opened.name == file.name
    }
}

// A file that still has a name may be in another folder, where it still counts.
pub fn is_unlinked(file: io.File) -> Bool {
  claim if succeeds {
    last file_details.metadata_of returned now and result == (now.links == 0)
  }

  file_details.metadata_of(file).links == 0
}

pub fn is_no_message(e: io.Error) -> Bool {
  e.reason is :missing | :not_folder | :is_folder | :not_file | :link
}

fn fail_to_find(e: io.Error) -> never {
  if is_no_message(e) { fail NoSuchMessage {} }
  fail e
}

pub fn charge_for(mailbox: Mailbox, turn: Turn, file: io.File) -> Charge? {
  // It asks about this file, in this turn's tally and the index that goes with that.
  claim before stamp.of_file(asked) { asked.name == file.name }
  claim before stamp.birth_of(asked) { asked.name == file.name }
  claim before index.look_up(_, baseline, id) {
    turn.reading is :sound(current)
      and baseline == current.baseline
      and last stamp.of_file returned now
      and id == now.id
  }

  claim before charge.find(journal, counted, now, born) {
    turn.reading is :sound(current)
      and identical(journal, current)
      and last index.look_up returned indexed
      and counted == indexed
      and last stamp.of_file returned stamped
      and now == stamped
      and last stamp.birth_of returned birth
      and born == birth
  }

  claim if succeeds and turn.reading is :sound(_) {
    last charge.find returned found and result == found
  }

  claim if succeeds and result is some(found) {
    turn.reading is :sound(current) and found.is_held_in_full(current)
  }

  :sound(journal) = turn.reading else return none
  now = stamp.of_file(file)
  counted = index.look_up(mailbox, journal.baseline, now.id)
  charge.find(journal, counted, now, stamp.birth_of(file))
}

pub fn credit(edit turn: Turn, name: Str, found: Charge) {
  proved require if turn.reading is :sound(journal) { found.is_held_in_full(journal) }

  // The tally ends up charging just that much less, provided that it had so much.
  claim if succeeds
      and (old turn.reading) is :sound(was)
      and (found.reservation is not none
        or (was.tally.stored.bytes >= found.size and was.tally.stored.messages >= 1)) {
    turn.reading is :sound(now)
      and now.tally.charged.bytes == was.tally.charged.bytes - found.size
      and now.tally.charged.messages == was.tally.charged.messages - 1
      and now.entries.last() is some(entry)
      and entry.action is :credit
      and entry.stamp == found.stamp
  }

  Charge { size, stamp, reservation } = found

  // The message was there, so its delivery placed it, and died before it could say so.
  if reservation is some(reserved) {
    turn.record(Entry { action: :confirm, name: reserved, size, stamp })
  }

  // An earlier version's credits may have left the tally with less than this.
  if turn.reading is :sound(journal) and journal.tally.stored.minus(size) is not none {
    turn.record(Entry { action: :credit, name, size, stamp })
  }
}
