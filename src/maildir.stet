// The layout of a Maildir++. The inbox is the top folder, and each other mail folder is a folder in
// it whose name begins with a dot. Each keeps its messages in its own cur and new.
import codec
import file_details
import io
import sha256

const message_folder_names: List<Text> = ["cur", "new"]

pub fn is_mail_folder_name(name: Str) -> Bool {
  name.starts_with(".") and name != "." and name != ".."
}

pub fn is_message_folder_name(name: Str) -> Bool { message_folder_names.has(name) }

pub fn is_message_name(name: Str) -> Bool { not name.is_empty() and not name.starts_with(".") }

// Drops the flags, which change as the message is read or answered.
pub fn unique_name(file_name: Str) -> Str { file_name.cut(':').0 }

// Returns the folder and the file's name, or none if no message could be at this path.
pub fn split_message_path(path: Str) -> (Str, Str)? {
  (folder, some(file_name)) = path.cut_last('/') else return none
  is_message_folder = match folder.cut('/') {
    (inbox_part, none) => is_message_folder_name(inbox_part)
    (subfolder, some(part)) => is_mail_folder_name(subfolder) and is_message_folder_name(part)
  }

  if is_message_folder and is_message_name(file_name) { (folder, file_name) } else { none }
}

// Why a command looks for the message at a path.
pub type Lookup =
  | to_delete
  | to_replace
  | to_compare  // A save is a repeat if the message at its path has the same bytes.

// Returns true if this error means that there's no message there, and not that the lookup failed.
pub fn Lookup.finds_nothing(self, e: io.Error) -> Bool {
  match e.reason {
    // Nothing is there, or nothing that a recount would count.
    :missing | :not_folder | :is_folder | :not_file | :link => true

    // The name is too long for the disk. `delete` answers try later to that, which is an open
    // question in NOTES.md. A save has refused such a path before it comes to compare.
    :invalid => self is :to_replace

    // A message that we may not read can't be shown to be a repeat. But it's there, so it would be
    // wrong to say that there's none to delete or replace.
    :denied => self is :to_compare
    else => false
  }
}

// Returns the names of the mail folders other than the inbox.
pub fn subfolders(top: io.Folder) -> List<Text> {
  top.list()
    .filter(entry => entry.stat.kind is :folder and is_mail_folder_name(entry.name))
    .map(entry => copy entry.name)
}

// Returns the paths of the folders that hold messages, in the inbox and in these subfolders.
pub fn message_folders(top: io.Folder, subfolders: [Text]) -> List<Text> {
  var paths = copy message_folder_names
  for subfolder in subfolders {
    for name in message_folder_names { paths.push("{subfolder}/{name}") }
  }

  paths.filter(path => top.stat(path)?.kind == :folder)
}

// Two changes within one tick of the disk's clock leave the same time on a folder. The coarsest
// clock on a Linux file system that can hold a Maildir ticks once a second.
const settling_time = 2s

// Returns a text that will be different once any message is added, moved or removed. Returns none
// if a folder changed so lately that its next change might not show. It lists no messages.
pub fn fingerprint(top: io.Folder) -> Text? {
  settled_before = Clock.now() - settling_time
  var hash = sha256.Sha256.new()
  for path in message_folders(top, subfolders(top)) {
    folder = try file_details.metadata_in(top, path)
    if folder.changed.moment() >= settled_before { return none }
    hash.add("{path}\0{folder.inode} {folder.changed}\0")
  }

  codec.hex(hash.digest()[..16])
}
