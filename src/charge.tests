import ./journal { Baseline }
import ./stamp { FileId }
import ./tally { Action }
import ./usage { Usage }

const noon = Moment.from_seconds(1_800_000_000)
const seen = Stamp { id: FileId { device: 1, inode: 5 }, size: 30, modified: noon, changed: noon }

// Returns a journal with these entries, which are all about the file that was `seen`.
fn journal_with(actions: [Action]) -> Journal {
  var (log, _) = journal.start(Baseline { counted: Usage { bytes: 90, messages: 3 }, id: "1f" })
  for action in actions {
    entry = Entry {
      action,
      name: "a",
      size: 30,
      stamp: if action is :release { none } else { seen },
    }

    expect log.add(entry) is not none
  }

  log
}

test "a file is charged from its count or reservation, until its credit or release" {
  stored = Charge { size: 30, stamp: seen }
  expect find(journal_with([]), none, seen, noon) is none
  expect find(journal_with([]), seen, seen, noon) == stored
  expect find(journal_with([:credit]), seen, seen, noon) is none
  expect find(journal_with([:reserve]), none, seen, noon) == Charge { ..stored, reservation: "a" }
  expect find(journal_with([:reserve, :release]), none, seen, noon) is none
  expect find(journal_with([:reserve, :confirm]), none, seen, noon) == stored
  expect find(journal_with([:reserve, :confirm, :credit]), none, seen, noon) is none
  expect find(journal_with([:credit, :reserve, :confirm]), seen, seen, noon) == stored
}

test "a replacement has no charge until it's confirmed" {
  var log = journal_with([])
  expect log.add(Entry { action: :reserve, name: "a", size: 30, stamp: seen, freed: 20 })
    is not none
  expect find(log, none, seen, noon) is none
  expect log.add(Entry { action: :confirm, name: "a", size: 30, stamp: seen }) is not none
  expect find(log, none, seen, noon) == Charge { size: 30, stamp: seen }
}

test "a birth time tells an edited file from a new one with the same ID" {
  later = noon + 1ms
  edited = Stamp { ..seen, size: each(10, 30, 80), modified: later, changed: later }
  expect find(journal_with([]), seen, edited, noon)?.size == 30
  expect find(journal_with([]), seen, edited, none) is none

  look_alike = Stamp { ..seen, changed: later }
  expect find(journal_with([]), seen, look_alike, later) is none
}

test "the same inode on another device is another file" {
  other = Stamp { ..seen, id: FileId { device: 2, inode: 5 } }
  expect find(journal_with([:reserve, :confirm]), seen, other, noon) is none
}
