// Names in tmp for a file that a save takes out of a folder.
//
// Linux can't remove or replace a name only if it's still a given file, and another program may
// have just put its own message there. So a save moves the file aside, and then looks at what it
// got. The name lists the inodes that may be removed, so that a recount can finish the job if the
// save dies.
//
//     tmp/.draft.DRAFT-NAME,INODE[,INODE]
//
// Use these names only during a turn.
import io
import ./mailbox { Mailbox }
import ./scratch
import ./stamp { FileId }

// Keep these files open until they've been moved, so that no other can get their inodes.
pub fn name_for(draft_name: Str, removable: [FileId]) -> Text {
  "{scratch.file_name(draft_name)},{removable.map(id => "{id.inode}").join(",")}"
}

fn is_removable(name: Str, id: FileId) -> Bool { name.split(',').has("{id.inode}") }

// Gives back a message that was taken by mistake. Its path may be taken again, so it goes in new.
pub fn rescue(mailbox: Mailbox, name: Str) {
  if stamp.id_at(mailbox.top, "tmp/{name}") is some(id) and not is_removable(name, id) {
    draft_name = scratch.draft_name_of(name) else panic("it was set aside for a draft")
    mailbox.top.rename_new("tmp/{name}", "new/{draft_name}")
  }
}

pub fn clear(mailbox: Mailbox, name: Str) {
  // A file that the name doesn't list is moved out first.
  claim before io.Folder.remove(_, _, _) {
    io.Folder.rename_new returned _
      or (last stamp.id_at returned found and if found is some(id) { is_removable(name, id) })
  }

  rescue(mailbox, name)
  mailbox.top.remove("tmp/{name}")
}
