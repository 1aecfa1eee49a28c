// The message that a save is to replace. It's kept open, so that no other file can get its inode.
import file_details
import io
import ./crediting
import ./mailbox { Mailbox, Turn }
import ./maildir { Lookup }
import ./recount { Recount }
import ./stamp { FileId }
import ./target { Refusal }

// `path` is `folder` and then `file_name`, and is relative to the mailbox.
pub type Original {
  pub readonly path: Text,
  pub readonly folder: Text,
  pub readonly file_name: Text,
  pub readonly file: io.File,
  pub readonly id: FileId,
}

pub fn open(mailbox: Mailbox, path: Str) -> Original {
  (folder, file_name) = maildir.split_message_path(path) else fail Refusal.no_original
  file = mailbox.top.open(path) catch e { fail_to_find(e) }
  Original { path, folder, file_name, id: stamp.of_file(file).id, file }
}

// Fails if it has been moved, deleted or replaced.
pub fn Original.check(self, mailbox: Mailbox) {
  found = stamp.id_at(mailbox.top, @path) catch e { fail_to_find(e) }
  if found != @id { fail Refusal.no_original }
}

pub fn fail_to_find(e: io.Error) -> never {
  if Lookup.to_replace.finds_nothing(e) { fail Refusal.no_original }
  fail e
}

// The room that a message can count on from the one that it replaces.
pub type Gain =
  | nothing
  | room(Size)
  | after_recount  // There's none yet, since the tally has no charge for it, or a wrong one.

pub fn Gain.freed(self) -> Size? {
  if self is :room(size) { size } else { none }
}

// `charged` is the size that the tally has for it.
pub fn Original.gain(self, charged: Size?) -> Gain {
  // It frees room just if it has one link and is charged at its size, and then frees that much.
  claim if succeeds {
    last file_details.metadata_of returned now
      and result.freed() == if now.links == 1 and charged == now.size { charged } else { none }
  }

  now = file_details.metadata_of(@file)
  if now.links != 1 { return :nothing }
  if charged is some(size) and size == now.size { :room(size) } else { :after_recount }
}

// Returns what a message gains by this turn's tally. That's nothing if it replaces none.
pub fn gain_in(mailbox: Mailbox, turn: Turn, replaced: read Original?) -> Gain {
  old_one = replaced else return :nothing
  old_one.gain(crediting.look_up(mailbox, turn, old_one.file)?.size)
}

// Like `gain_in`, for the turn of a recount, which has yet to write its index.
pub fn gain_after(counted: Recount, replaced: read Original?) -> Gain {
  old_one = replaced else return :nothing
  old_one.gain(counted.size_of(old_one.id))
}
