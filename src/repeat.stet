// A save that's sent again, and finds its very bytes at its path. It changes no message and no
// charge.
import io
import ./deletion
import ./draft { Draft }
import ./mailbox { Mailbox }
import ./maildir
import ./stamp { FileId }
import ./target { Refusal, Target }

// Returns true if the message that's at the path now has the draft's bytes, and is there durably.
pub fn is_in_place(mailbox: Mailbox, message: Draft, wanted: Target) -> Bool {
  loop {
    file = target.open_match(mailbox, wanted.path, message.size) else return false
    compared = stamp.of_file(file)
    if not message.has_bytes_of(file) { return false }
    file.sync()  // Whoever put it there may not have.

    // A save can take its message back until its turn ends. Comparing is too slow to do in one.
    _turn = mailbox.take_turn()
    if stamp.at(mailbox.top, wanted.path) == compared {
      wanted.sync_folder(mailbox)
      if wanted.replaced_path is some(old_path) and old_path != wanted.path {
        check_replaced(mailbox, old_path, compared.id)
      }

      // A replacement that was killed may not have synced its swap.
      if wanted.replaced_path is not none { mailbox.top.sync("tmp") }
      return true
    }
  }
}

// An accepted replacement leaves one version. So this fails if a message other than `kept` is at
// the old path, and otherwise makes sure that a power cut won't put one back.
fn check_replaced(mailbox: Mailbox, old_path: Str, kept: FileId) {
  (folder_path, file_name) = maildir.split_message_path(old_path) else return
  {
    folder = mailbox.top.subfolder(folder_path)
    if folder.stat(file_name) is some(found)
        and found.kind is :file
        and (FileId { device: found.device, inode: found.inode }) != kept {
      fail Refusal.taken
    }

    folder.sync()
  } catch io.Error(e) {
    if not deletion.is_no_message(e) and e.reason is not :invalid { fail e }
  }
}
