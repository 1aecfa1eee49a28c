// Counts the folders, and replaces the tally with a compact one.
//
// The long scan runs beside other processes. A recount takes its turn at the tally only to catch up
// with the last few changes, and since messages are placed and deleted only during a turn, none of
// those can then be half done.
import io
import ./census
import ./journal { Baseline }
import ./mailbox { Mailbox, Problem, RecountLock, Turn }
import ./scan { Upset }
import ./usage { Usage }

// A scan starts again if a folder is made, renamed or removed under it.
const max_attempts = 5

// Returns what the folders hold.
pub fn run(mailbox: Mailbox, lock: RecountLock) -> Usage {
  for _ in 0..max_attempts {
    return attempt(mailbox, lock) catch e {
      if e is Upset(_) | io.Error { reason: :missing, .. } { continue }
      fail e
    }
  }

  fail Upset {}
}

fn attempt(mailbox: Mailbox, lock: RecountLock) -> Usage {
  var counting = scan.start(mailbox, lock)
  counting.catch_up()  // This leaves little to do while the others wait.

  var turn = mailbox.take_turn()
  counting.catch_up()
  counted = census.total(counting.census.messages()) else fail Problem.too_large
  turn.replace_tally(Baseline { counted })
  counted
}
