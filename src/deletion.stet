// Deletes one message, and then appends its credit.
//
// The credit comes only once the message is durably gone, so a crash can only leave the tally too
// high. It also lets a user make room on a disk that's too full to take the credit.
import file_details
import io
import system
import unix { FileControl }
import ./chores { tidy }
import ./mailbox { Mailbox, Turn }
import ./maildir
import ./recount
import ./tally { Entry }

pub data NoSuchMessage {}

// `path` is relative to the mailbox, as in .Trash/cur/NAME.
pub fn delete(mailbox: Mailbox, path: Str) {
  // Nothing is credited until the message has been removed, and its folder has been synced.
  claim before credit(_, _, _) { FileControl.remove_in returned :done }
  claim before credit(_, _, _) { io.Folder.sync returned _ }
  claim before io.Folder.sync(_, _) { FileControl.remove_in returned :done }

  (folder_path, file_name) = maildir.split_message_path(path) else fail NoSuchMessage {}
  var turn = mailbox.take_turn()
  folder = mailbox.top.subfolder(folder_path) catch e { fail_to_find(e) }
  file = folder.open(file_name) catch e { fail_to_find(e) }

  // Unlike `folder.remove`, this says if another program has just moved the message away.
  if FileControl.remove_in(folder.handle, system.raw_name_bytes(file_name)) is :failed(reason) {
    fail_to_find(folder.error(file_name, reason))
  }

  folder.sync()
  tidy(() => {
    // A file that still has a name may be in another folder, where it still counts.
    removed = file_details.metadata_of(file)
    if removed.links == 0 {
      credit(edit turn, maildir.unique_name(file_name), Size(removed.size))
    }
  })

  is_long = turn.reading.is_long()
  _ = take turn
  if is_long { recount.compact(mailbox) }
}

fn fail_to_find(e: io.Error) -> never {
  if e.reason is :missing | :not_folder | :is_folder | :not_file | :link { fail NoSuchMessage {} }
  fail e
}

fn credit(edit turn: Turn, name: Str, size: Size) {
  // The message was there, so its delivery placed it, and died before it could say so.
  if turn.reading is :sound(journal) and journal.tally.reserved.get(name) is some(reserved) {
    turn.record(Entry { action: :confirm, name, size: reserved })
  }

  // If there's less than this in the tally, the message was never in it.
  if turn.reading is :sound(journal) and journal.tally.stored.minus(size) is not none {
    turn.record(Entry { action: :credit, name, size })
  }
}
