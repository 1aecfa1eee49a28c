// The layout of a Maildir++. The inbox is the top folder, and each other mail folder is a folder in
// it whose name begins with a dot. Each keeps its messages in its own cur and new.
import io

const message_folder_names: List<Text> = ["cur", "new"]

pub fn is_mail_folder_name(name: Str) -> Bool {
  name.starts_with(".") and name != "." and name != ".."
}

pub fn is_message_folder_name(name: Str) -> Bool { message_folder_names.has(name) }

pub fn is_message_name(name: Str) -> Bool { not name.is_empty() and not name.starts_with(".") }

// Returns the names of the mail folders other than the inbox.
pub fn subfolders(top: io.Folder) -> List<Text> {
  top.list()
    .filter(entry => entry.stat.kind is :folder and is_mail_folder_name(entry.name))
    .map(entry => copy entry.name)
}

// Returns the paths of the folders that hold messages, in the inbox and in these subfolders.
pub fn message_folders(top: io.Folder, subfolders: [Text]) -> List<Text> {
  var paths = copy message_folder_names
  for subfolder in subfolders {
    for name in message_folder_names { paths.push("{subfolder}/{name}") }
  }

  paths.filter(path => top.stat(path)?.kind == :folder)
}
