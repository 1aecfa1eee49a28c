// Deletes one message, and then appends a credit for whatever the tally had charged for it.
//
// The credit comes only once the message is durably gone, so a crash can only leave the tally too
// high. It also lets a user make room on a disk that's too full to take the credit.
import file_details
import io
import system
import unix { FileControl }
import ./charge { Charge }
import ./chores { leave_for_recount, tidy }
import ./index
import ./mailbox { Mailbox, Turn }
import ./maildir
import ./recount
import ./stamp
import ./tally { Entry }

pub data NoSuchMessage {}

// `path` is relative to the mailbox, as in .Trash/cur/NAME.
pub fn delete(mailbox: Mailbox, path: Str) {
  // Nothing is credited until the message has been removed, and its folder has been synced.
  claim before credit(_, _, _) { FileControl.remove_in returned :done }
  claim before credit(_, _, _) { io.Folder.sync returned _ }
  claim before io.Folder.sync(_, _) { FileControl.remove_in returned :done }

  // The tally changes only by the charge that was found for the file.
  claim before Turn.record(_, entry) {
    last charge.find returned some(found)
      and entry.size == found.size
      and entry.stamp == found.stamp
  }

  (folder_path, file_name) = maildir.split_message_path(path) else fail NoSuchMessage {}
  var turn = mailbox.take_turn()
  folder = mailbox.top.subfolder(folder_path) catch e { fail_to_find(e) }
  file = folder.open(file_name) catch e { fail_to_find(e) }
  charged = charge_for(mailbox, turn, file) catch io.Error(e) {
    leave_for_recount(e)
    none
  }

  // Unlike `folder.remove`, this says if another program has just moved the message away.
  if FileControl.remove_in(folder.handle, system.raw_name_bytes(file_name)) is :failed(reason) {
    fail_to_find(folder.error(file_name, reason))
  }

  folder.sync()
  tidy(() => {
    // A file that still has a name may be in another folder, where it still counts.
    if charged is some(found) and file_details.metadata_of(file).links == 0 {
      credit(edit turn, maildir.unique_name(file_name), found)
    }
  })

  is_long = turn.reading.is_long()
  _ = take turn
  if is_long { recount.compact(mailbox) }
}

fn fail_to_find(e: io.Error) -> never {
  if e.reason is :missing | :not_folder | :is_folder | :not_file | :link { fail NoSuchMessage {} }
  fail e
}

fn charge_for(mailbox: Mailbox, turn: Turn, file: io.File) -> Charge? {
  :sound(journal) = turn.reading else return none
  now = stamp.of_file(file)
  counted = index.look_up(mailbox, journal.baseline, now.id)
  charge.find(journal, counted, now, stamp.birth_of(file))
}

fn credit(edit turn: Turn, name: Str, found: Charge) {
  Charge { size, stamp, reservation } = found

  // The message was there, so its delivery placed it, and died before it could say so.
  if reservation is some(reserved) {
    turn.record(Entry { action: :confirm, name: reserved, size, stamp })
  }

  // An earlier version's credits may have left the tally with less than this.
  if turn.reading is :sound(journal) and journal.tally.stored.minus(size) is not none {
    turn.record(Entry { action: :credit, name, size, stamp })
  }
}
