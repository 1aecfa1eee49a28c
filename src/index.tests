import system { FakeDisk }
import ./usage { Usage }

with Fs, Disk, FileInfo, FileControl = FakeDisk.new()

fn new_mailbox() -> Mailbox {
  mailbox.set_limits("box", Usage {}, 1s)
  mailbox.open("box", 1s)
}

fn baseline_of(id: Str, messages: Size) -> Baseline { Baseline { counted: Usage { messages }, id } }

fn sample(inode: Int) -> Stamp {
  time = Moment.epoch()
  Stamp { id: FileId { device: 1, inode }, size: 7, modified: time, changed: time }
}

test "just the latest recount's files are found" (earlier: List<Stamp>, drawn: List<Stamp>) {
  box = new_mailbox()
  start(box).finish(baseline_of("1f", earlier.size), earlier)
  latest = Map.of(drawn, stamp => (stamp.id, stamp))
  baseline = baseline_of("2e", latest.size)
  start(box).finish(baseline, latest.values())
  for stamp in earlier + drawn {
    expect look_up(box, baseline, stamp.id) == latest.get(stamp.id)
  }
}

test "an index that takes several writes is whole" {
  box = new_mailbox()
  baseline = baseline_of("1f", records_per_write + 2)
  start(box).finish(baseline, List.filled_by(records_per_write + 2, i => sample(-i)))
  for inode in [0, -1, -2, -records_per_write - 1] {
    expect look_up(box, baseline, sample(inode).id) == sample(inode)
  }
}

test "a missing, outdated, cut or damaged index is never believed" {
  box = new_mailbox()
  (baseline, id) = (baseline_of("1f", 1), sample(5).id)
  expect look_up(box, baseline, id) is none

  start(box).finish(baseline, [sample(5)])
  expect look_up(box, baseline, id) == sample(5) and look_up(box, baseline_of("2e", 1), id) is none

  var contents = box.top.read(path)
  at = each(0..record_bytes)
  if each(false, true) { contents.truncate(at) } else { contents[at] ^= 1 }
  box.top.save(path, contents)
  expect look_up(box, baseline, id) is none
}

test "an index that's written after a failed sync survives a power cut" {
  box = new_mailbox()
  stamps = List.filled_by(200, i => sample(i))
  start(box).finish(baseline_of("1f", 0), [])
  box.top.sync("quota")
  Disk.failing_syncs = 1
  expect start(box).finish(baseline_of("2e", 200), stamps) fails io.Error { .. }

  baseline = baseline_of("3d", 200)
  start(box).finish(baseline, stamps)
  Disk.restart(0)
  reopened = mailbox.open("box", 1s)
  for stamp in stamps { expect look_up(reopened, baseline, stamp.id) == stamp }
}

test "a lookup waits for an index that's being written" {
  box = new_mailbox()
  baseline = baseline_of("1f", 1)
  writer = start(box)
  expect look_up(box, baseline, sample(5).id) fails Problem.recounting
  writer.finish(baseline, [sample(5)])
  expect look_up(box, baseline, sample(5).id) == sample(5)
}
