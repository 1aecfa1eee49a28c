// A Maildir and the quota files that we keep in it:
//
//     quota/limits     the byte and message limits
//     quota/tally      see journal.stet
//     quota/index      see index.stet
//     quota/inventory  see inventory.stet
//     quota/recount    locked by the one process that's recounting
//
// The limits have a file of their own, so that a tally can always be rebuilt from nothing.
import io
import ./admission
import ./checked_lines { Chain, parse_size }
import ./journal { Baseline, Journal, Reading }
import ./tally { Entry }
import ./usage { Usage }

// `patience` is how long to wait for a lock that another process holds.
pub type Mailbox {
  pub readonly path: Path,
  pub readonly top: io.Folder,
  pub readonly patience: Duration,
}

pub table Problem | message: LogLine {
  no_limits       | "the mailbox has no limits yet: set them with the limit command"
  bad_limits      | "quota/limits is damaged: set the limits again with the limit command"
  locked          | "another process has been holding the tally for too long"
  recounting      | "another process is still recounting"
  too_large       | "the messages add up to more than can be counted"
}

pub Problem is Shown {
  fn text(self) -> LogLine { @message }
}

pub fn open(path: Path, patience: Duration) -> Mailbox {
  top = io.Folder.open_to_edit(path)
  if not top.exists("quota/limits") { fail Problem.no_limits }
  Mailbox { path, top, patience }
}

// Makes the Maildir too, if it isn't there yet.
pub fn set_limits(path: Path, limits: Usage, patience: Duration) {
  top = io.Folder.open_or_create(path)
  for name in ["cur", "new", "tmp", "quota"] { top.make_folders(name) }
  quota = top.subfolder("quota")
  _lock = lock_tally(quota, patience)
  var chain = Chain.new()
  quota.save("limits", chain.line("{limits.bytes} {limits.messages}"))
}

// The lock is on the folder, since its files are replaced.
fn lock_tally(quota: io.Folder, patience: Duration) -> io.Lock {
  quota.lock(patience) catch io.Error { reason: :busy, .. } { fail Problem.locked }
}

fn read_limits(quota: io.Folder) -> Usage {
  var limits: Usage? = none, chain = Chain.new()
  bad_line = chain.read(quota.read("limits"), line => {
    limits = parse_limits(line)
    limits is not none
  })

  if bad_line is not none { fail Problem.bad_limits }
  limits else fail Problem.bad_limits
}

fn parse_limits(line: Str) -> Usage? {
  (bytes, messages) = line.cut(' ')
  Usage { bytes: try parse_size(bytes), messages: try parse_size(try messages) }
}

// One process's turn at the tally. Every other process waits until it's dropped, so keep it short.
pub type Turn {
  pub readonly limits: Usage,
  pub readonly reading: Reading,
  pub readonly has_recounted: Bool = false,
  quota: io.Folder,
  lock: io.Lock,
}
  // Nothing but a recount's tally marks a turn as having recounted.
  claim every method except [replace_tally] { @has_recounted == old @has_recounted }

pub fn Mailbox.take_turn(self) -> Turn {
  claim if succeeds { lock_tally returned _ and not result.has_recounted }

  // The tally and the limits are read only under the lock.
  claim before io.Folder.read(_, _, _) { lock_tally returned _ }

  quota = @top.subfolder("quota")
  lock = lock_tally(quota, @patience)
  contents = quota.read("tally") catch io.Error { reason: :missing, .. } { [] }
  Turn { limits: read_limits(quota), reading: journal.parse(contents), quota, lock }
}

// Appends an entry to a sound tally, durably.
pub fn Turn.record(edit self, entry: Entry) {
  // No reservation is ever written that takes the tally over a limit, or further over one.
  proved require if entry.action is :reserve {
    @reading is :sound(now)
      and admission.fits(entry.need(), now.tally.charged.bytes, now.tally.charged.messages, @limits)
  }

  // What's recorded is on the disk, as the journal's line for it.
  claim if succeeds { io.Appender.sync returned _ }
  claim before io.Appender.sync(_) { io.Appender.add returned _ }
  claim before io.Appender.add(_, added) {
    io.Appender.add never called
      and last Journal.add(_, entry) returned some(line)
      and added == line
  }

  claim if succeeds {
    (old @reading) is :sound(was)
      and @reading is :sound(now)
      and now.entries == was.entries + [entry]
  }

  // A confirmation opens no reservation, and changes no other.
  claim if succeeds and entry.action is :confirm {
    (old @reading) is :sound(was)
      and @reading is :sound(now)
      and every name, need in now.tally.reserved { was.tally.reserved.get(name) == need }
  }

  :sound(before) = @reading else panic("entries are only added to a sound tally")
  var after = copy before
  line = after.add(entry) else panic("an entry is checked against the tally before it's recorded")
  var file = @quota.open_appender("tally", wait: 0s)
  file.add(line)
  file.sync()
  @reading = :sound(after)
}

// Replaces the tally with a recount's, and the reservations that are still open.
pub fn Turn.replace_tally(edit self, baseline: Baseline, reservations: [Entry]) {
  proved require every entry in reservations { entry.action is :reserve }

  // It stores just what was counted, and loses none of the reservations.
  claim if succeeds {
    @reading is :sound(now)
      and now.tally.stored == baseline.counted
      and every entry in reservations { now.tally.reserved.get(entry.name) == entry.need() }
  }

  claim if fails { @has_recounted == old @has_recounted }

  var (fresh, contents) = journal.start(baseline)
  for entry in reservations { contents += fresh.add(entry) else fail Problem.too_large }

  @quota.save("tally", contents)
  @reading = :sound(fresh)
  @has_recounted = true
}

pub const recount_lock_path = "quota/recount"

// The right to recount. Take it before a turn at the tally, and never during one.
pub type RecountLock { pub readonly file: io.File }

pub fn Mailbox.lock_recount(self, patience: Duration) -> RecountLock {
  file = @top.open_to_write(recount_lock_path, durable: false)
  file.lock(patience) catch io.Error { reason: :busy, .. } { fail Problem.recounting }
  RecountLock { file }
}
