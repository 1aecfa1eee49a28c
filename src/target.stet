// Where a save is to put its message.
import io
import ./mailbox { Mailbox }
import ./maildir

// After any of these, no message has changed.
pub table Refusal | message: LogLine {
  not_counted     | "a message at that path wouldn't be counted"
  taken           | "something else is at that path"
}

pub Refusal is Shown {
  fn text(self) -> LogLine { @message }
}

// `path` is `folder` and then `file_name`, and is relative to the mailbox.
pub type Target { pub readonly path: Text, pub readonly folder: Text, pub readonly file_name: Text }

pub fn find(mailbox: Mailbox, path: Str) -> Target {
  (folder, file_name) = maildir.split_message_path(path) else fail Refusal.not_counted
  target = Target { path, folder, file_name }
  target.check(mailbox)
  target
}

// Fails if the message couldn't be placed now. Other programs take no lock, so that can change.
pub fn Target.check(self, mailbox: Mailbox) {
  found = mailbox.top.subfolder(@folder).stat(@file_name) catch e {
    if e.reason is :missing { return }
    fail_to_reach(e)
  }

  if found is not none { fail Refusal.taken }
}

pub fn fail_to_reach(e: io.Error) -> never {
  if e.reason is :exists { fail Refusal.taken }
  if e.reason is :link | :not_folder | :invalid { fail Refusal.not_counted }
  fail e
}

// Makes whatever is missing of the mail folder, durably.
pub fn Target.make_folder(self, mailbox: Mailbox) {
  subfolder = if @folder.cut('/') is (name, some(_)) { name } else { "" }
  for name in ["cur", "new", "tmp"] {
    path = if subfolder.is_empty() { copy name } else { "{subfolder}/{name}" }
    if mailbox.top.stat(path) is none { mailbox.top.make_folders(path, durable: false) }
  }

  // Even if it was there, whoever made it may not have synced it.
  if not subfolder.is_empty() { mailbox.top.sync(subfolder) }
  mailbox.top.sync()
}
