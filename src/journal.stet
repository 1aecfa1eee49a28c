// The tally as it's written in its file: one line from the last recount, and then one for each
// entry. Each line also has a checksum in front.
//
//     counted BYTES MESSAGES RECOUNT-ID FINGERPRINT|-
//     [freeing SIZE] reserve|confirm|release|credit SIZE NAME [DEVICE INODE SIZE MODIFIED CHANGED]
import ./checked_lines { Chain, escape, is_word, parse_size, unescape }
import ./stamp { Stamp }
import ./tally { Action, Entry, Tally }
import ./usage { Usage }

// What the last recount found. `id` ties it to that recount's inventory. For as long as the
// folders still have this `fingerprint`, they hold exactly what was counted.
pub data Baseline { counted: Usage, id: Text, fingerprint: Text? = none }

pub type Journal {
  pub readonly baseline: Baseline,
  pub readonly entries: List<Entry>,
  pub readonly tally: Tally,
  chain: Chain,
}
  // What's stored is what was counted, and the messages that have been confirmed or credited since.
  claim @tally.stored.bytes
    == @baseline.counted.bytes + @entries.sum(entry => bytes_stored_by(entry))
  claim @tally.stored.messages
    == @baseline.counted.messages + @entries.sum(entry => messages_stored_by(entry))

pub spec fn bytes_stored_by(entry: Entry) -> Int {
  match entry.action {
    :confirm => entry.size
    :credit => -entry.size
    :reserve | :release => 0
  }
}

pub spec fn messages_stored_by(entry: Entry) -> Int {
  match entry.action {
    :confirm => 1
    :credit => -1
    :reserve | :release => 0
  }
}

pub type Reading =
  | sound(Journal)
  | damaged(line_number: Int, readable: Journal?)  // `readable` has the lines above that one.
  | missing

// Returns as much of the journal as could be read.
pub fn Reading.readable(self) -> read Journal? {
  match self {
    :sound(journal) | :damaged(_, some(journal)) => journal
    :damaged(_, none) | :missing => none
  }
}

// Returns a journal with no entries, and the contents of its file.
pub fn start(baseline: Baseline) -> (Journal, Text) {
  var chain = Chain.new()
  line = chain.line(baseline_text(baseline))
  (Journal { baseline, entries: [], tally: Tally.new(baseline.counted), chain }, line)
}

fn baseline_text(baseline: Baseline) -> Text {
  claim if is_word(baseline.id)
      and (if baseline.fingerprint is some(hash) { is_word(hash) and hash != "-" }) {
    parse_baseline(result) == baseline and not result.has('\n')
  }

  Baseline { counted, id, fingerprint } = baseline
  "counted {counted.bytes} {counted.messages} {id} {fingerprint else "-"}"
}

// Returns the line to append to the file, or none if the entry can't follow the earlier ones.
pub fn Journal.add(edit self, entry: Entry) -> Text? {
  claim @baseline == old @baseline
  claim @entries == if result is none { old @entries } else { old @entries + [entry] }
  claim if result is not none and entry.action is :reserve {
    @tally.stored == old @tally.stored
      and @tally.reserved.get(entry.name) == entry.need()
      and every name, need in old @tally.reserved { @tally.reserved.get(name) == need }
  }

  claim if entry.action is :confirm {
    every name, need in @tally.reserved { (old @tally.reserved).get(name) == need }
  }

  // It returns one line, which holds this entry.
  claim if result is some(line) {
    last Chain.line(_, content) returned written
      and line == written
      and parse_entry(content) == entry
      and not content.has('\n')
  }

  if not @tally.apply(entry) { return none }
  @entries.push(entry)
  @chain.line(entry_text(entry))
}

fn entry_text(entry: Entry) -> Text {
  // Any entry reads back as it was written, from one line.
  claim parse_entry(result) == entry
  claim not result.has('\n')

  text = text_without_freed(entry)
  freed = entry.freed else return text
  "freeing {freed} {text}"
}

fn text_without_freed(entry: Entry) -> Text {
  claim parse_without_freed(result) == Entry { ..entry, freed: none }
  claim not result.starts_with("freeing ")
  claim not result.has('\n')

  head = "{entry.action.name} {entry.size} {escape(entry.name)}"
  stamp = entry.stamp else return head
  [device, inode, size, modified, changed] = stamp.numbers()
  tail = "{device} {inode} {size} {modified} {changed}"
  prove head.bytes.parts(' ')
    == [entry.action.name.bytes, signed_decimal(entry.size), escape(entry.name).bytes]
  prove tail.bytes.parts(' ') == [
    signed_decimal(device),
    signed_decimal(inode),
    signed_decimal(size),
    signed_decimal(modified),
    signed_decimal(changed),
  ]
  proof parts_join(head, ' ', tail)
  "{head} {tail}"
}

// Returns the entries that made the reservations that are still open.
pub fn Journal.reservations(self) -> List<Entry> {
  claim every entry in result { entry.action is :reserve }
  claim result.map(entry => entry.name) == @tally.reserved.keys()

  @tally.reserved.map((name, _) => {
    entry = @entries.last_where(each => each.action is :reserve and each.name == name)
    copy (entry else panic("every reservation was made by an entry"))
  })
}

// Every command reads the whole tally, so it's compacted once it has this many finished entries.
pub const max_finished_entries = 1000

pub fn Reading.is_long(self) -> Bool {
  self is :sound(journal)
    and journal.entries.size - journal.tally.reserved.size >= max_finished_entries
}

pub fn parse(contents: [u8]) -> Reading {
  if contents.is_empty() { return :missing }

  var so_far: Journal? = none, chain = Chain.new()
  bad_line = chain.read(contents, line => {
    if edit so_far is some(journal) {
      parse_entry(line) is some(entry) and journal.add(entry) is not none
    } else {
      so_far = parse_baseline(line).map(baseline => start(baseline).0)
      so_far is not none
    }
  })

  if bad_line is some(line_number) { return :damaged(line_number, so_far) }
  journal = so_far else panic("a file that isn't empty has a first line")
  :sound(Journal { ..journal, chain })
}

fn parse_baseline(line: Str) -> Baseline? {
  ["counted", bytes, messages, id, fingerprint] = line.split(' ').list() else return none
  Baseline {
    counted: Usage { bytes: try parse_size(bytes), messages: try parse_size(messages) },
    id,
    fingerprint: if fingerprint == "-" { none } else { fingerprint },
  }
}

fn parse_entry(line: Str) -> Entry? {
  rest = line.strip_prefix("freeing ") else return parse_without_freed(line)
  (freed, text) = rest.cut(' ')
  Entry { ..try parse_without_freed(try text), freed: try parse_size(freed) }
}

fn parse_without_freed(line: Str) -> Entry? {
  words = line.split(' ').list()
  [action, size, name, ..] = words else return none
  Entry {
    action: try Action.from_name(action),
    name: try unescape(name),
    size: try parse_size(size),
    stamp: if words.size == 3 { none } else { try parse_stamp(words[3..]) },
  }
}

fn parse_stamp(words: [Str]) -> Stamp? {
  [device, inode, size, modified, changed] = words else return none
  Stamp.from_numbers([
    try device.to_int(),
    try inode.to_int(),
    try size.to_int(),
    try modified.to_int(),
    try changed.to_int(),
  ])
}
