// Where a save is to put its message, and what that is to replace.
import io
import system
import ./mailbox { Mailbox }
import ./maildir { Lookup }
import ./original { Original }

// After any of these, no message has changed.
pub table Refusal | message: LogLine {
  not_counted     | "a message at that path wouldn't be counted"
  taken           | "something else is at that path"
  no_original     | "the message to replace isn't there"
}

pub Refusal is Shown {
  fn text(self) -> LogLine { @message }
}

// The reasons for try later that only a save has.
pub table Mishap | message: LogLine {
  disturbed      | "another program changed the message while it was being replaced"
  path_changed   | "what took the path has gone again, and may have been the same message"
  empty_input    | "the input is empty"
}

pub Mishap is Shown {
  fn text(self) -> LogLine { @message }
}

// What was at OLD, the path that --replace gave, at the start.
pub type Replacing =
  | nothing
  | missing(path: Text)  // The save is refused, unless it's a repeat.
  | found(Original)

// `path` is `folder` and then `file_name`, and is relative to the mailbox. `occupant` is the
// message that was there at the start, if the save may turn out to repeat it.
pub type Target {
  pub readonly path: Text,
  pub readonly folder: Text,
  pub readonly file_name: Text,
  pub readonly occupant: io.File?,
  replacing: Replacing,
}

pub fn Target.old_path(self) -> Str? {
  match @replacing {
    :nothing => none
    :missing(path) => path[..]
    :found(replaced) => replaced.path[..]
  }
}

pub fn Target.original(self) -> read Original? {
  if @replacing is :found(replaced) { replaced } else { none }
}

// Refuses a save that can be neither placed nor a repeat, before any input is read.
pub fn find(mailbox: Mailbox, path: Str, replaced_path: Str?, declared_size: Size?) -> Target {
  claim if succeeds { result.path == path and result.old_path() == replaced_path }

  (folder, file_name) = maildir.split_message_path(path) else fail Refusal.not_counted
  match replaced_path {
    none => {
      occupant = open_occupant(mailbox, folder, file_name, declared_size)
      Target { path, folder, file_name, occupant, replacing: :nothing }
    }

    // In place, so a message at the path is expected, and is no clash.
    some(old_path) if old_path == path => {
      if kind_at(mailbox, folder, file_name) is some(kind) and kind is not :file {
        fail Refusal.taken
      }

      replacing = open_old(mailbox, old_path)
      occupant = open_match(mailbox, path, declared_size)
      if replacing is :missing(_) and occupant is none { fail Refusal.no_original }
      Target { path, folder, file_name, occupant, replacing }
    }

    some(old_path) => {
      var occupant = open_occupant(mailbox, folder, file_name, declared_size)
      replacing = open_old(mailbox, old_path) catch e {
        // One that we may not read is still there, so this is no repeat.
        if occupant is not none and e is io.Error { reason: :denied, .. } { fail Refusal.taken }
        fail e
      }

      // The same replacement may have finished since we found the path vacant.
      if replacing is :missing(_) and occupant is none {
        occupant = open_match(mailbox, path, declared_size) else fail Refusal.no_original
      }

      Target { path, folder, file_name, occupant, replacing }
    }
  }
}

// Returns none if the path is vacant, and fails if the input can't be a repeat of what's there.
fn open_occupant(mailbox: Mailbox, folder: Str, file_name: Str, size: Size?) -> io.File? {
  kind = try kind_at(mailbox, folder, file_name)
  if kind is not :file { fail Refusal.taken }
  occupant = open_match(mailbox, "{folder}/{file_name}", size)

  // It's looked for again, since it may have just been moved away.
  if occupant is none and kind_at(mailbox, folder, file_name) is not none { fail Refusal.taken }
  occupant
}

fn open_old(mailbox: Mailbox, path: Str) -> Replacing {
  claim if succeeds {
    match result {
      :nothing => false
      :missing(sought) => sought == path
      :found(replaced) => replaced.path == path
    }
  }

  :found(original.open(mailbox, path) catch Refusal(_) { return :missing(path) })
}

// Opens the message at this path, if there's one that we may read and that an input of this size
// could match. A symbolic link is no message.
pub fn open_match(mailbox: Mailbox, path: Str, size: Size?) -> io.File? {
  file = mailbox.top.open(path) catch e {
    if Lookup.to_compare.finds_nothing(e) { return none }
    fail e
  }

  if size is none or size == file.size() { file } else { none }
}

// Fails if the message couldn't be placed now. Other programs take no lock, so that can change.
pub fn Target.check(self, mailbox: Mailbox) {
  if @old_path() != @path and not @is_vacant(mailbox) { fail Refusal.taken }
  match @replacing {
    :nothing => {}
    :missing(_) => fail Refusal.no_original
    :found(replaced) => replaced.check(mailbox)
  }
}

pub fn Target.is_vacant(self, mailbox: Mailbox) -> Bool {
  kind_at(mailbox, @folder, @file_name) is none
}

fn kind_at(mailbox: Mailbox, folder: Str, file_name: Str) -> system.FileKind? {
  {
    opened = mailbox.top.subfolder(folder) catch io.Error { reason: :missing, .. } {
      _ = mailbox.top.stat(file_name)  // This fails if the name is too long for the disk.
      return none
    }

    opened.stat(file_name)?.kind
  } catch e {
    fail_to_reach(e)
  }
}

pub fn fail_to_reach(e: io.Error) -> never {
  if e.reason is :exists { fail Refusal.taken }
  if e.reason is :link | :not_folder | :invalid { fail Refusal.not_counted }
  fail e
}

// Makes whatever is missing of the mail folder, durably.
pub fn Target.make_folder(self, mailbox: Mailbox) {
  subfolder = @subfolder()
  for name in ["cur", "new", "tmp"] {
    path = if subfolder.is_empty() { copy name } else { "{subfolder}/{name}" }
    if mailbox.top.stat(path) is none { mailbox.top.make_folders(path, durable: false) }
  }

  @sync_parents(mailbox)
}

// Makes the path durable, for a message that's already there.
pub fn Target.sync_folder(self, mailbox: Mailbox) {
  mailbox.top.sync(@folder)
  @sync_parents(mailbox)
}

// Even if a folder was there, whoever made it may not have synced it.
fn Target.sync_parents(self, mailbox: Mailbox) {
  subfolder = @subfolder()
  if not subfolder.is_empty() { mailbox.top.sync(subfolder) }
  mailbox.top.sync()
}

// This is empty for the inbox.
fn Target.subfolder(self) -> Str {
  if @folder.cut('/') is (name, some(_)) { name } else { "" }
}
