// A save that's sent again, and finds its very bytes at its path. It changes no message and no
// charge.
import ./draft { Draft }
import ./mailbox { Mailbox }
import ./stamp
import ./target { Target }

// Returns true if the message that's at the path now has the draft's bytes, and is there durably.
pub fn is_in_place(mailbox: Mailbox, message: Draft, wanted: Target) -> Bool {
  loop {
    file = target.open_match(mailbox, wanted.path, message.size) else return false
    compared = stamp.of_file(file)
    if not message.has_bytes_of(file) { return false }
    file.sync()  // Whoever put it there may not have.

    // A save can take its message back until its turn ends. Comparing is too slow to do in one.
    _turn = mailbox.take_turn()
    if stamp.at(mailbox.top, wanted.path) == compared {
      wanted.sync_folder(mailbox)
      return true
    }
  }
}
