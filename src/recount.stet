// Counts the folders, and replaces the tally with a compact one.
//
// The long scan runs beside other processes. A recount takes its turn at the tally only to catch up
// with the last few changes, and since messages are placed and deleted only during a turn, none of
// those can then be half done.
import codec
import io
import ./census { Census, Message }
import ./chores { try_or_log }
import ./drift { Drift }
import ./index
import ./inventory
import ./journal { Baseline, Reading }
import ./mailbox { Mailbox, Problem, RecountLock, Turn }
import ./maildir
import ./scan { Scan, Upset }
import ./scratch
import ./stamp { FileId, Stamp }
import ./tally { Entry }
import ./usage { Usage }

const inventory_path = "quota/inventory"

// A scan starts again if a folder is made, renamed or removed under it.
const max_attempts = 5

// A recount that has replaced the tally, and still has its turn. Until `finish`, the tally is
// exact.
pub type Recount {
  pub turn: Turn,
  baseline: Baseline,
  files: Map<FileId, Stamp>,
  index_writer: index.Writer?,
  old_tally: Reading,
  abandoned: List<Entry>,
  scan: Scan,  // Closing this is slow, so it's kept until the turn has ended.
}

pub fn run(mailbox: Mailbox, lock: RecountLock) -> Recount {
  try_or_log(() => scratch.sweep(mailbox))
  for _ in 0..max_attempts {
    return attempt(mailbox, lock) catch e {
      if e is Upset(_) | io.Error { reason: :missing, .. } { continue }
      fail e
    }
  }

  fail Upset {}
}

fn attempt(mailbox: Mailbox, lock: RecountLock) -> Recount {
  // The tally is replaced by the total of a census that was brought up to date in this same turn.
  claim Mailbox.take_turn.calls.size <= 1
  claim before Census.files(taken) {
    Mailbox.take_turn returned _
      and after Mailbox.take_turn(_) returned _ { Scan.catch_up returned _ }
      and taken.is_settled()
      and any Scan.catch_up(caught_up) returned _ { identical(caught_up.census, taken) }
  }

  // A rename's events are trusted only after all those from before this turn have been collected,
  // so no change from before the turn can hide behind one.
  claim before Census.follow_renames(_) {
    Mailbox.take_turn returned _
      and after Mailbox.take_turn(_) returned _ { Census.advance returned _ }
  }

  claim before census.total(files) { last Census.files returned found and identical(files, found) }
  claim before Turn.replace_tally(_, baseline, _) {
    last census.total returned some(counted) and baseline.counted == counted
  }

  // The fingerprint is older than that count, so any change that the count misses will spoil it.
  claim before maildir.fingerprint(_) { Mailbox.take_turn never called }
  claim before Turn.replace_tally(_, baseline, _) {
    last maildir.fingerprint returned taken and baseline.fingerprint == taken
  }

  // A reservation is dropped only if its delivery was seen to have ended, and kept only if it
  // wasn't.
  claim before Turn.replace_tally(turn, _, kept) {
    (every entry in kept { scratch.is_under_way(name: entry.name) returned true })
      and if turn.reading is :sound(journal) {
        every name, _ in journal.tally.reserved {
          (any entry in kept { entry.name == name })
            or scratch.is_under_way(name: name) returned false
        }
      }
  }

  var counting = scan.start(mailbox, lock)
  counting.get_close()  // This leaves little to do while the others wait.

  fingerprint = maildir.fingerprint(mailbox.top)

  var turn = mailbox.take_turn()
  counting.catch_up()
  files = counting.census.files()
  counted = census.total(files) else fail Problem.too_large
  baseline = Baseline { counted, id: codec.hex(Random.bytes(8)), fingerprint }

  // A dead delivery's message is either in the count or will never come, so its entry is dropped.
  old_tally = copy turn.reading
  var under_way = List<Entry>(), abandoned = List<Entry>()
  for entry in old_tally.readable()?.reservations() else [] {
    if scratch.is_under_way(mailbox, entry.name) {
      under_way.push(entry)
    } else {
      abandoned.push(entry)
    }
  }

  var index_writer: index.Writer? = none
  try_or_log(() => { index_writer = index.start(mailbox) })
  turn.replace_tally(baseline, under_way)
  Recount { turn, baseline, files, index_writer, old_tally, abandoned, scan: counting }
}

// Returns the size that it counted a file at. The index can't tell until `finish` has written it.
pub fn Recount.size_of(self, id: FileId) -> Size? { @files.get(id)?.size }

// Recounts if the tally is long, unless another process is already doing so.
pub fn compact(mailbox: Mailbox) {
  try_or_log(() => {
    lock = mailbox.lock_recount(0s) catch Problem(_) { return }
    is_still_long = mailbox.take_turn().reading.is_long()
    if not is_still_long { return }
    report = run(mailbox, lock).finish(mailbox)
    _ = take lock
    report.log()
  })
}

// `drift` is none if there was no tally to compare with.
pub data Report { counted: Usage, damaged_line: Int?, drift: Drift? }

// Ends the turn, and then writes the index and works out what had drifted.
pub fn Recount.finish(take self, mailbox: Mailbox) -> Report {
  // Every part of a drift is traced to a message, unless the last recount's list couldn't be read.
  claim if result.drift is some(explained) and explained.unexplained != drift.Difference {} {
    read_inventory returned none
  }

  _ = take @turn
  if take @index_writer is some(writer) {
    try_or_log(() => writer.finish(@baseline, @files.values()))
  }

  _ = take @files  // This makes room for the lists of names.

  found = @scan.census.messages().values()
  explanation = @old_tally.readable().map(journal => {
    drift.explain(journal, @abandoned, read_inventory(mailbox, journal.baseline), found)
  })

  try_or_log(
    () => mailbox.top.save(inventory_path, inventory.text(@baseline, found), durable: false)
  )
  damaged_line = if @old_tally is :damaged(line_number, _) { line_number } else { none }
  Report { counted: @baseline.counted, damaged_line, drift: explanation }
}

// The recount has already worked, so a list that can't be read only makes the report less exact.
fn read_inventory(mailbox: Mailbox, baseline: Baseline) -> List<Message>? {
  inventory.parse(baseline, mailbox.top.read(inventory_path) catch _ { return none })
}

pub fn Report.text(self) -> Text {
  var lines: List<Text> = ["counted: {@counted}"]
  if @damaged_line is some(line_number) {
    lines.push("the tally was damaged from line {line_number} on")
  }

  lines += @drift?.lines() else ["there was no tally to compare with"]
  lines.join("\n")
}

// For a recount that nobody asked for, which is only worth a mention if it found something.
pub fn Report.log(self) {
  if @damaged_line is not none or @drift?.is_none() == false {
    io.print_error("mailquota: {@text()}")
  }
}
