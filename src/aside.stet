// Names in tmp for a file that a save takes out of a folder.
//
// Linux can't remove or replace a name only if it's still a given file, and another program may
// have just put its own message there. So a save moves the file aside, and then looks at what it
// got. The name lists the inodes that may be removed, so that a recount can finish the job if the
// save dies.
//
// Those inodes mean nothing in a copy of the mailbox. So the name also has the mark of a seal,
// which is an empty file beside it. No copy of the seal has that mark.
//
//     tmp/.aside.DRAFT-NAME,MARK,INODE[,INODE]
//     tmp/.seal.DRAFT-NAME
//
// Use these names only during a turn.
part of scratch

// `name` is in tmp.
pub type Aside { name: Text, draft_name: Text }

// Makes the seal. Keep these files open until they've been moved, so that no other can get their
// inodes.
pub fn prepare_aside(mailbox: Mailbox, draft_name: Str, removable: [FileId]) -> Aside {
  seal = mailbox.top.create_new(Role.seal.path(draft_name), replacing: none)
  inodes = removable.map(id => "{id.inode}").join(",")
  Aside { name: "{sealed_prefix(draft_name, seal)}{inodes}", draft_name }
}

// A restored seal may well get its old inode, but nothing can set these times.
fn sealed_prefix(draft_name: Str, seal: io.File) -> Text {
  now = stamp.of_file(seal)
  made = stamp.birth_of(seal) else now.changed
  "{Role.aside.file_name(draft_name)},{now.id.inode}-{made.micros()},"
}

pub fn Aside.path(self) -> Text { "tmp/{@name}" }

// Exchanges the file that's here with the one in a message folder.
//
// `Folder.swap` won't do. It refuses a file that's open for writing, as one that was just saved is.
pub fn Aside.swap_with(self, mailbox: Mailbox, folder_path: Str, file_name: Str) {
  (tmp, other) = (mailbox.top.subfolder(folder), mailbox.top.subfolder(folder_path))
  match FileControl.swap_in(tmp.handle, @name, other.handle, system.raw_name_bytes(file_name)) {
    :done => {}
    :unsupported => fail other.error(file_name, :unsupported)
    :failed(reason) => fail other.error(file_name, reason)
  }
}

fn Aside.is_removable(self, id: FileId) -> Bool { @name.split(',').has("{id.inode}") }

// Gives back a message that was taken by mistake. Its path may be taken again, so it goes in new.
fn Aside.rescue(self, mailbox: Mailbox) {
  if stamp.id_at(mailbox.top, @path()) is some(id) and not @is_removable(id) {
    mailbox.top.make_folders("new")
    mailbox.top.rename_new(@path(), "new/{@draft_name}")
  }
}

pub fn Aside.clear(self, mailbox: Mailbox) {
  // A file that the name doesn't list is moved out first.
  claim before io.Folder.remove(_, _, _) {
    io.Folder.rename_new returned _
      or (last stamp.id_at returned found and if found is some(id) { @is_removable(id) })
  }

  @rescue(mailbox)
  mailbox.top.remove(@path())
  remove_seal(mailbox, @draft_name)
}

// Like `clear`, but it leaves a file that the name lists, and its seal, to a recount.
pub fn Aside.abandon(self, mailbox: Mailbox) {
  @rescue(mailbox)
  if stamp.id_at(mailbox.top, @path()) is none { remove_seal(mailbox, @draft_name) }
}

// Like `clear`, for a save that died, and so may not have synced its move.
fn Aside.recover(self, mailbox: Mailbox) {
  mailbox.top.sync(folder)  // Or else a power cut could put the file back where it came from.
  @clear(mailbox)
}

fn remove_seal(mailbox: Mailbox, draft_name: Str) {
  mailbox.top.remove(Role.seal.path(draft_name), durable: false)
}
