// Counts the folders, and replaces the tally with a compact one.
//
// The long scan runs beside other processes. A recount takes its turn at the tally only to catch up
// with the last few changes, and since messages are placed and deleted only during a turn, none of
// those can then be half done.
import io
import ./census
import ./chores { tidy }
import ./draft
import ./journal { Baseline }
import ./mailbox { Mailbox, Problem, RecountLock, Turn }
import ./scan { Scan, Upset }
import ./tally { Entry }
import ./usage { Usage }

// A scan starts again if a folder is made, renamed or removed under it.
const max_attempts = 5

// A recount that has replaced the tally, and still has its turn. Until `finish`, the tally is
// exact.
pub type Recount { pub turn: Turn, counted: Usage, scan: Scan }

pub fn run(mailbox: Mailbox, lock: RecountLock) -> Recount {
  tidy(() => draft.sweep(mailbox))
  for _ in 0..max_attempts {
    return attempt(mailbox, lock) catch e {
      if e is Upset(_) | io.Error { reason: :missing, .. } { continue }
      fail e
    }
  }

  fail Upset {}
}

fn attempt(mailbox: Mailbox, lock: RecountLock) -> Recount {
  var counting = scan.start(mailbox, lock)
  counting.catch_up()  // This leaves little to do while the others wait.

  var turn = mailbox.take_turn()
  counting.catch_up()
  counted = census.total(counting.census.messages()) else fail Problem.too_large
  reserved = turn.reading.readable()?.tally.reserved else Map()
  reservations = reserved.map((name, size) => Entry { action: :reserve, name, size })

  // A dead delivery's message is either in the count or will never come, so its entry is dropped.
  under_way = reservations.filter(entry => draft.is_under_way(mailbox, entry.name))
  turn.replace_tally(Baseline { counted }, under_way)
  Recount { turn, counted, scan: counting }
}

// Ends the turn, and returns what the folders held. The scan is closed after that, since it's slow.
pub fn Recount.finish(take self) -> Usage {
  _ = take @turn
  @counted
}
