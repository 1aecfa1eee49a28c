// Our own files in tmp: drafts, what saves set aside, and how a recount sweeps up after both.
//
// Other programs have files there too, and may park any message there under its own name. So ours
// begin with a dot, which no message's name does.
//
// A draft's command keeps its file locked, and the kernel unlocks it when that process dies. That's
// how the others tell a slow command from a dead one, with no timeout and no process ID.
part aside, sweep, leftovers

import codec
import file_details
import io
import system
import unix { FileControl }
import ./label
import ./mailbox { Mailbox, Turn }
import ./maildir
import ./stamp { FileId }

pub const folder = "tmp"

// For the last two, see aside.stet.
type Role = draft | aside | seal

// Returns a name that no other draft has. A delivery's message keeps it.
pub fn new_draft_name() -> Text {
  "{Clock.now().seconds()}.R{codec.hex(Random.bytes(12))}.mailquota"
}

fn is_draft_name(name: Str) -> Bool {
  [seconds, unique, "mailquota"] = name.split('.').list() else return false
  seconds.to_int() is not none
    and unique.strip_prefix("R") is some(digits)
    and codec.from_hex(digits)?.size == 12
}

fn Role.file_name(self, draft_name: Str) -> Text {
  claim result.starts_with(".")

  ".{@name}.{draft_name}"
}

fn Role.path(self, draft_name: Str) -> Text { "tmp/{@file_name(draft_name)}" }

// Undoes `file_name`. Returns none for any other file.
fn Role.draft_name_of(self, file_name: Str) -> Str? {
  draft_name = try file_name.strip_prefix(".{@name}.")
  if is_draft_name(draft_name) { draft_name } else { none }
}

pub fn draft_path(draft_name: Str) -> Text { Role.draft.path(draft_name) }

// Returns a new draft's name, and its file, which is empty and stays locked until it's closed.
pub fn create_draft(mailbox: Mailbox) -> (Text, io.File) {
  loop {
    draft_name = new_draft_name()
    path = draft_path(draft_name)
    file = mailbox.top.create_new(path, replacing: none) catch io.Error { reason: :missing, .. } {
      mailbox.top.make_folders(folder)
      mailbox.top.create_new(path, replacing: none)
    }

    file.lock(mailbox.patience)

    // A recount may have swept it away just before we locked it.
    if file_details.metadata_of(file).links > 0 { return (draft_name, file) }
  }
}

// Returns true if the delivery or save that the tally calls `name` is running, and has yet to place
// its message.
pub fn is_under_way(mailbox: Mailbox, name: Str) -> Bool {
  draft_name = label.parse(name).draft_name
  is_locked(mailbox, draft_path(draft_name)) or is_locked(mailbox, undotted_path(draft_name))
}

fn is_locked(mailbox: Mailbox, path: Str) -> Bool {
  file = mailbox.top.open(path) catch io.Error { reason: :missing, .. } { return false }
  not try_lock(file)
}

// The lock is shared, so that two processes that ask at once don't take each other for the owner.
fn try_lock(file: io.File) -> Bool {
  file.lock(0s, shared: true) catch io.Error { reason: :busy, .. } { return false }
  true
}
