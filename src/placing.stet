// How a save's draft gets into its folder. Other programs can change that folder at any instant.
part of draft

// Moves the message to a vacant path, durably. Sync it first.
pub fn Draft.place_at(edit self, mailbox: Mailbox, turn: Turn, wanted: Target) {
  proved require has_room(turn, @name, Need { size: @size })

  @may_be_placed = true
  mailbox.top.rename_new(tmp_path(@name), wanted.path, durable: false) catch e {
    @may_be_placed = e.reason is :other  // Only a failing disk leaves that in doubt.
    if @may_be_placed { tidy(() => @take_back(mailbox, wanted)) }
    target.fail_to_reach(e)
  }

  mailbox.top.sync(wanted.folder) catch e {
    tidy(() => @take_back(mailbox, wanted))
    fail e
  }
}

// Or else a retry would find its path taken.
fn Draft.take_back(self, mailbox: Mailbox, wanted: Target) {
  if not @is_at(mailbox, wanted.path) { return }
  name = aside.name_for(file_name_of(@name), [@stamp.id])
  mailbox.top.rename_new(wanted.path, "tmp/{name}", durable: false)
  sync_move(mailbox, from: wanted.folder, to: "tmp")
  aside.clear(mailbox, name)
}

// A power cut can undo a move until its new folder is synced, and leave both names until the old
// is.
fn sync_move(mailbox: Mailbox, from: Str, to: Str) {
  mailbox.top.sync(to)
  if from != to { mailbox.top.sync(from) }
}

fn Draft.is_at(self, mailbox: Mailbox, path: Str) -> Bool {
  stamp.id_at(mailbox.top, path) == @stamp.id
}
