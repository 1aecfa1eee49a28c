// Where a save is to put its message, and what that is to replace.
import io
import system
import ./mailbox { Mailbox }
import ./maildir { Lookup }
import ./original { Original }

// After any of these, no message has changed.
pub table Refusal | message: LogLine {
  not_counted     | "a message at that path wouldn't be counted"
  taken           | "something else is at that path"
  no_original     | "the message to replace isn't there"
}

pub Refusal is Shown {
  fn text(self) -> LogLine { @message }
}

// The reasons for try later that only a save has.
pub table Mishap | message: LogLine {
  disturbed      | "another program changed the message while it was being replaced"
  path_changed   | "what took the path has gone again, and may have been the same message"
  empty_input    | "the input is empty"
}

pub Mishap is Shown {
  fn text(self) -> LogLine { @message }
}

// `path` is `folder` and then `file_name`, and is relative to the mailbox.
// - `occupant`: the message that was there at the start, if the save may turn out to repeat it.
// - `replaced`: the message that was at `replaced_path` at the start. A repeat needs none.
pub type Target {
  pub readonly path: Text,
  pub readonly folder: Text,
  pub readonly file_name: Text,
  pub readonly occupant: io.File?,
  pub readonly replaced_path: Text?,
  pub readonly replaced: Original?,
}
  claim if @replaced is not none { @replaced_path is not none }

pub fn find(mailbox: Mailbox, path: Str, replaced_path: Str?, declared_size: Size?) -> Target {
  claim if succeeds {
    result.path == path and result.replaced_path == replaced_path
  }

  (folder, file_name) = maildir.split_message_path(path) else fail Refusal.not_counted
  var occupant: io.File? = none
  if kind_at(mailbox, folder, file_name) is some(kind)
      and not (replaced_path == path and kind is :file) {
    if kind is not :file { fail Refusal.taken }
    occupant = open_match(mailbox, path, declared_size)

    // It's looked for again, since it may have just been moved away.
    if occupant is none and kind_at(mailbox, folder, file_name) is not none { fail Refusal.taken }
  }

  var replaced: Original? = none
  if replaced_path is some(old_path) {
    replaced = original.open(mailbox, old_path) catch e {
      // One that we may not read is still there, so this is no repeat.
      if occupant is not none and e is io.Error { reason: :denied, .. } { fail Refusal.taken }
      if e is not Refusal(_) { fail e }
      none
    }

    // This comes second, since the same replacement may have just finished.
    if occupant is none and (replaced is none or old_path == path) {
      occupant = open_match(mailbox, path, declared_size)
    }

    if occupant is none and replaced is none { fail Refusal.no_original }
  }

  Target { path, folder, file_name, occupant, replaced_path, replaced }
}

// Opens the message at this path, if there's one that we may read and that an input of this size
// could match. A symbolic link is no message.
pub fn open_match(mailbox: Mailbox, path: Str, size: Size?) -> io.File? {
  file = mailbox.top.open(path) catch e {
    if Lookup.to_compare.finds_nothing(e) { return none }
    fail e
  }

  if size is none or size == file.size() { file } else { none }
}

// Fails if the message couldn't be placed now. Other programs take no lock, so that can change.
pub fn Target.check(self, mailbox: Mailbox) {
  if @replaced_path != @path and not @is_vacant(mailbox) { fail Refusal.taken }

  if @replaced_path is none { return }
  replaced = @replaced else fail Refusal.no_original
  replaced.check(mailbox)
}

pub fn Target.is_vacant(self, mailbox: Mailbox) -> Bool {
  kind_at(mailbox, @folder, @file_name) is none
}

fn kind_at(mailbox: Mailbox, folder: Str, file_name: Str) -> system.FileKind? {
  {
    opened = mailbox.top.subfolder(folder) catch io.Error { reason: :missing, .. } {
      _ = mailbox.top.stat(file_name)  // This fails if the name is too long for the disk.
      return none
    }

    opened.stat(file_name)?.kind
  } catch e {
    fail_to_reach(e)
  }
}

pub fn fail_to_reach(e: io.Error) -> never {
  if e.reason is :exists { fail Refusal.taken }
  if e.reason is :link | :not_folder | :invalid { fail Refusal.not_counted }
  fail e
}

// Makes whatever is missing of the mail folder, durably.
pub fn Target.make_folder(self, mailbox: Mailbox) {
  subfolder = @subfolder()
  for name in ["cur", "new", "tmp"] {
    path = if subfolder.is_empty() { copy name } else { "{subfolder}/{name}" }
    if mailbox.top.stat(path) is none { mailbox.top.make_folders(path, durable: false) }
  }

  @sync_parents(mailbox)
}

// Makes the path durable, for a message that's already there.
pub fn Target.sync_folder(self, mailbox: Mailbox) {
  mailbox.top.sync(@folder)
  @sync_parents(mailbox)
}

// Even if a folder was there, whoever made it may not have synced it.
fn Target.sync_parents(self, mailbox: Mailbox) {
  subfolder = @subfolder()
  if not subfolder.is_empty() { mailbox.top.sync(subfolder) }
  mailbox.top.sync()
}

// This is empty for the inbox.
fn Target.subfolder(self) -> Str {
  if @folder.cut('/') is (name, some(_)) { name } else { "" }
}
