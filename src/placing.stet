// How a save's draft gets into its folder. Other programs can change that folder at any instant.
part of draft

// Moves the message to a vacant path, durably. Sync it first.
pub fn Draft.place_at(edit self, mailbox: Mailbox, turn: Turn, wanted: Target) {
  proved require has_room(turn, @name, @size)

  @may_be_placed = true
  mailbox.top.rename_new(tmp_path(@name), wanted.path, durable: false) catch e {
    @may_be_placed = e.reason is :other  // Only a failing disk leaves that in doubt.
    target.fail_to_reach(e)
  }

  mailbox.top.sync(wanted.folder)
}
