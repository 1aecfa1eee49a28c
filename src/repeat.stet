// A save that's sent again, and finds its very bytes at its path. It changes no message and no
// charge.
import io
import ./draft { Draft }
import ./mailbox { Mailbox }
import ./maildir { Lookup }
import ./scratch
import ./stamp { FileId }
import ./target { Refusal, Target }

// Returns true if the message that's at the path now has the draft's bytes, and is there durably.
pub fn is_in_place(mailbox: Mailbox, message: Draft, wanted: Target) -> Bool {
  // The file that's compared with the draft was opened by the wanted path, and had the same bytes.
  claim before Draft.has_bytes_of(draft, file) {
    draft.name == message.name and file.name == mailbox.top.name_of(wanted.path)
  }

  claim if succeeds and result { last Draft.has_bytes_of returned true }

  // In a turn after that, the path still had the stamp that was taken before they were compared.
  claim before stamp.at(_, path) {
    path == wanted.path
      and after Draft.has_bytes_of(_, _) returned _ { Mailbox.take_turn returned _ }
  }

  claim if succeeds and result {
    last stamp.of_file returned compared
      and last stamp.at returned now
      and now == compared
      and after stamp.of_file(_) returned _ { Draft.has_bytes_of returned true }
  }

  // The file was synced, and then a folder.
  claim if succeeds and result { io.File.sync returned _ and io.Folder.sync returned _ }

  // It says no only if it found no message of that size, or other bytes.
  claim if succeeds and not result {
    target.open_match returned none or last Draft.has_bytes_of returned false
  }

  // It writes, renames, removes and lists nothing.
  claim never uses Disk.write_at
  claim never uses Fs.rename
  claim never uses Fs.remove
  claim never uses Fs.list

  loop {
    file = target.open_match(mailbox, wanted.path, message.size) else return false
    compared = stamp.of_file(file)
    if not message.has_bytes_of(file) { return false }
    file.sync()  // Whoever put it there may not have.

    // A save can take its message back until its turn ends. Comparing is too slow to do in one.
    _turn = mailbox.take_turn()
    if stamp.at(mailbox.top, wanted.path) == compared {
      wanted.sync_folder(mailbox)
      if wanted.old_path() is some(old_path) and old_path != wanted.path {
        check_replaced(mailbox, old_path, compared.id)
      }

      // A replacement that was killed may not have synced its swap.
      if wanted.old_path() is not none { mailbox.top.sync(scratch.folder) }
      return true
    }
  }
}

// An accepted replacement leaves one version. So this fails if a message other than `kept` is at
// the old path, and otherwise makes sure that a power cut won't put one back.
fn check_replaced(mailbox: Mailbox, old_path: Str, kept: FileId) {
  (folder_path, file_name) = maildir.split_message_path(old_path) else return
  {
    folder = mailbox.top.subfolder(folder_path)
    if folder.stat(file_name) is some(found)
        and found.kind is :file
        and (FileId { device: found.device, inode: found.inode }) != kept {
      fail Refusal.taken
    }

    folder.sync()
  } catch io.Error(e) {
    if not Lookup.to_replace.finds_nothing(e) { fail e }
  }
}
