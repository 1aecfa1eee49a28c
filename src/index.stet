// The stamps of the files that the last recount counted, so that a deletion can look one up with a
// few small reads.
//
// The records are in order of file ID. Each has a stamp's numbers, and then a checksum of those and
// of the recount's ID. So one that's torn, or left from another recount, is never believed.
import crc
import io
import ./journal { Baseline }
import ./mailbox { Mailbox, Problem }
import ./stamp { FileId, Stamp }

const path = "quota/index"
const stamp_bytes = 40
const record_bytes = stamp_bytes + 4
const records_per_write = 10_000

// Lookups wait until this is finished or dropped. A recount starts it during its turn, so that no
// deletion meets the new tally without its index, and finishes it after, to keep the turn short.
pub type Writer { file: io.File }

pub fn start(mailbox: Mailbox) -> Writer {
  file = mailbox.top.open_to_write(path, durable: false)
  file.lock(mailbox.patience)
  Writer { file }
}

pub fn Writer.finish(self, baseline: Baseline, take stamps: List<Stamp>) {
  stamps.sort_by_int(stamp => stamp.id.inode)
  stamps.sort_by_int(stamp => stamp.id.device)
  seed = crc.crc32(0, baseline.id)

  // Writing over the old index wouldn't do. If its sync failed, no later one saves those blocks.
  @file.resize(0)
  var at = 0
  for batch in stamps.chunks(records_per_write) {
    var records = List<u8>()
    for stamp in batch {
      for number in stamp.numbers() { records.put_le64(u64.wrap(number)) }
      records.put_le32(crc.crc32(seed, records.last_items(stamp_bytes)))
    }

    @file.write_at(at, records)
    at += records.size
  }

  @file.unlock()
  @file.sync()
}

// Returns the stamp that the recount that made `baseline` took of the file with this ID. Returns
// none if it counted no such file, or if the index can't tell. Call this during a turn.
pub fn look_up(mailbox: Mailbox, baseline: Baseline, id: FileId) -> Stamp? {
  file = mailbox.top.open(path) catch io.Error { reason: :missing, .. } { return none }
  file.lock(mailbox.patience, shared: true) catch io.Error { reason: :busy, .. } {
    fail Problem.recounting
  }

  seed = crc.crc32(0, baseline.id)
  var low = 0, high = Int(baseline.counted.messages)
  while low < high {
    middle = (low + high) / 2
    stamp = try parse_record(seed, try file.read_exact(middle * record_bytes, record_bytes))
    if stamp.id == id { return stamp }
    if (stamp.id.device, stamp.id.inode) < (id.device, id.inode) {
      low = middle + 1
    } else {
      high = middle
    }
  }

  none
}

fn parse_record(seed: u32, record: [u8]) -> Stamp? {
  numbers = record[..stamp_bytes]
  if record.le32(stamp_bytes) != crc.crc32(seed, numbers) { return none }
  Stamp.from_numbers(numbers.chunks(8).map(word => Int.wrap(word.le64(0) else panic("8 bytes"))))
}
