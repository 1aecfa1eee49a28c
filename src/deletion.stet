// Deletes one message, and then appends a credit for whatever the tally had charged for it.
//
// The credit comes only once the message is durably gone, so a crash can only leave the tally too
// high. It also lets a user make room on a disk that's too full to take the credit.
import io
import system
import unix { FileControl }
import ./charge
import ./chores { try_or_log }
import ./crediting { charge_for, credit, is_unlinked }
import ./mailbox { Mailbox, Turn }
import ./maildir { Lookup }
import ./recount

pub data NoSuchMessage {}

// `path` is relative to the mailbox, as in .Trash/cur/NAME.
pub fn delete(mailbox: Mailbox, path: Str) {
  // It succeeds only if the message was removed, and a folder was synced.
  claim if succeeds {
    FileControl.remove_in returned :done and io.Folder.sync returned _
  }

  // Nothing is credited until the message has been removed, and its folder has been synced.
  claim before credit(_, _, _) { FileControl.remove_in returned :done }
  claim before credit(_, _, _) { io.Folder.sync returned _ }
  claim before io.Folder.sync(_, _) { FileControl.remove_in returned :done }

  // The tally changes only by the charge that was found for the file.
  claim before Turn.record(_, entry) {
    last charge.find returned some(found)
      and entry.size == found.size
      and entry.stamp == found.stamp
  }

  // It doesn't change while the file has another name.
  claim before Turn.record(_, _) { last is_unlinked returned true }
  claim before is_unlinked(_) { FileControl.remove_in returned :done }

  // The file that's looked up, and whose names are counted, was opened by the name that's removed.
  claim before charge_for(_, _, file) {
    was_opened(path, file) and FileControl.remove_in never called
  }

  claim before is_unlinked(file) {
    was_opened(path, file)
      and any FileControl.remove_in(_, removed) returned :done {
        maildir.split_message_path(path) is some((_, name))
          and removed == system.raw_name_bytes(name)
      }
  }

  // A charge that was found is always credited, unless the file has another name or a step fails.
  claim if succeeds {
    not charge_for returned some(_)
      or credit called
      or is_unlinked failed _
      or is_unlinked returned false
  }

  claim credit.calls.size <= 1

  (folder_path, file_name) = maildir.split_message_path(path) else fail NoSuchMessage {}
  var turn = mailbox.take_turn()
  folder = mailbox.top.subfolder(folder_path) catch e { fail_to_find(e) }
  file = folder.open(file_name) catch e { fail_to_find(e) }
  charged = crediting.look_up(mailbox, turn, file)

  // Unlike `folder.remove`, this says if another program has just moved the message away.
  if FileControl.remove_in(folder.handle, system.raw_name_bytes(file_name)) is :failed(reason) {
    fail_to_find(folder.error(file_name, reason))
  }

  folder.sync()
  try_or_log(() => crediting.credit_if_gone(edit turn, file, file_name, charged))

  is_long = turn.reading.is_long()
  _ = take turn
  if is_long { recount.compact(mailbox) }
}

spec fn was_opened(path: Str, file: io.File) -> Bool {
  maildir.split_message_path(path) is some((_, file_name))
    and any io.Folder.open(_, name) returned opened {
      name == file_name and opened.name == file.name
    }
}

fn fail_to_find(e: io.Error) -> never {
  if Lookup.to_delete.finds_nothing(e) { fail NoSuchMessage {} }
  fail e
}
