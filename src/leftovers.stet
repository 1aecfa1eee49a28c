// An earlier version's files in tmp. Their names had no dot, so they look like parked messages.
part of scratch

// Where it has its draft, if it runs on through an upgrade. A dead one is never swept.
fn undotted_path(draft_name: Str) -> Text { "tmp/{draft_name}" }

// Its saves made no seal, and set a file aside as DRAFT-NAME,INODE[,INODE].
fn parse_unsealed(name: Str) -> Aside? {
  (draft_name, some(inodes)) = name.cut(',') else return none
  has_inodes = inodes.split(',').all(inode => inode.to_int() is not none)
  if is_draft_name(draft_name) and has_inodes { Aside { name, draft_name } } else { none }
}

// Returns true if the tally has its save, and the file was born by then. So it's no parked message
// from elsewhere, and no copy.
fn Aside.predates_its_save(self, mailbox: Mailbox, turn: Turn) -> Bool {
  journal = turn.reading.readable() else return false
  entry = journal.entries.first_where(each => {
    named = label.parse(each.name)
    named.is_save() and named.draft_name == @draft_name
  }) else return false

  file = mailbox.top.open(@path()) catch io.Error { reason: :missing, .. } { return false }
  entry.stamp is some(reserved) and stamp.birth_of(file) is some(born) and born <= reserved.changed
}

fn sweep_unsealed(mailbox: Mailbox, spot: Aside) {
  turn = mailbox.take_turn()
  if spot.predates_its_save(mailbox, turn) { spot.recover(mailbox) }
}
