// Explains the difference between a tally and what a recount found. No answer depends on this.
import ./census { Message }
import ./checked_lines { escape }
import ./journal { Journal, bytes_stored_by, messages_stored_by }
import ./label
import ./stamp { FileId, Likeness }
import ./tally { Entry }
import ./usage { Usage, amount }

// This is positive where the folders held more than the tally had charged.
pub data Difference { bytes: Int = 0, messages: Int = 0 }

pub Difference is Shown {
  fn text(self) -> Text { "{signed(@bytes, "byte")}, {signed(@messages, "message")}" }
}

fn signed(count: Int, unit: Str) -> Text {
  "{if count < 0 { "" } else { "+" }}{amount(count, unit)}"
}

// Adds a message if `sign` is 1, and takes one away if it's -1.
fn Difference.add(edit self, sign: Int, size: Size) {
  @bytes += sign * size
  @messages += sign
}

pub table Cause   | wording: Str {
  never_placed    | "was reserved by a delivery that died, and isn't there"
  never_confirmed | "was placed by a delivery that died before confirming it"
  appeared        | "was added by another program"
  vanished        | "was removed with no credit, by another program or by a deletion that was cut short"
  resized         | "has changed size"
}

pub data Finding { name: Text, cause: Cause, difference: Difference }

// `unexplained` is the part of `total` that no finding accounts for.
pub data Drift { total: Difference, findings: List<Finding>, unexplained: Difference }

// The name that each file was charged under. A move can give it another, and that's no drift.
//
// A save that was never confirmed keeps its whole label, since another message may
// have the one that it wanted. With --size, its stamp was taken before it was written.
type Names { by_likeness: Map<Likeness, Str>, unconfirmed: Map<(FileId, Size), Str> }

fn Names.new(earlier: [Message], entries: [Entry], abandoned: [Entry]) -> Names {
  var by_likeness = Map<Likeness, Str>(), unconfirmed = Map<(FileId, Size), Str>()
  for message in earlier {
    if message.likeness is some(likeness) { by_likeness[likeness] = message.name }
  }

  for entry in entries {
    if entry.action is :reserve | :confirm and entry.stamp is some(stamp) {
      by_likeness[stamp.likeness()] = if entry.action is :confirm {
        label.parse(entry.name).message_name()
      } else {
        entry.name
      }
    }
  }

  for entry in abandoned {
    if label.parse(entry.name).is_save() and entry.stamp is some(stamp) {
      unconfirmed[(stamp.id, entry.size)] = entry.name
    }
  }

  Names { by_likeness, unconfirmed }
}

fn Names.of(self, likeness: Likeness?, own_name: Str) -> Str {
  key = likeness else return own_name
  if @by_likeness.get(key) is some(name) { return name }
  if @unconfirmed.get((key.id, key.size)) is some(name) { name } else { own_name }
}

// - `abandoned`: the journal's reservations whose deliveries have died.
// - `earlier`: the messages that the last recount found, unless that list has been lost.
// - `found`: the messages that this one found.
pub fn explain(
  journal: Journal,
  abandoned: [Entry],
  earlier: [Message]?,
  found: [Message],
) -> Drift {
  // The drift is what was found, less what the tally had as stored or held for dead deliveries.
  claim result.total.bytes
    == found.sum(message => message.size)
      - journal.tally.stored.bytes
      - abandoned.sum(entry => entry.need().bytes())
  claim result.total.messages
    == found.size - journal.tally.stored.messages - abandoned.sum(entry => entry.need().messages())

  // The reasons add up to it.
  claim result.total.bytes == bytes_of(result.findings) + result.unexplained.bytes
  claim result.total.messages == messages_of(result.findings) + result.unexplained.messages

  // None of it is left unexplained, unless the last recount's list has been lost.
  claim if earlier is some(messages) and is_list_of(messages, journal.baseline.counted) {
    result.unexplained == Difference {}
  }

  stored = journal.tally.stored
  names = Names(earlier else [], journal.entries, abandoned)
  var total = Difference { bytes: -stored.bytes, messages: -stored.messages }
  var by_name = Map<Text, Difference>(), findings = List<Finding>()
  for done, message in found {
    invariant total.bytes == found[..done].sum(each => each.size) - stored.bytes
    invariant total.bytes == bytes_in(by_name) - stored.bytes
    invariant total.messages == messages_in(by_name) - stored.messages

    total.add(1, message.size)
    name = names.of(message.likeness, message.name)
    by_name.get_or_insert(name, Difference {}).add(1, message.size)
  }

  spec before = total
  for done, entry in abandoned {
    invariant total.bytes == before.bytes - abandoned[..done].sum(each => each.need().bytes())
    invariant total.messages
      == before.messages - abandoned[..done].sum(each => each.need().messages())
    invariant total.bytes == bytes_in(by_name) + bytes_of(findings) - stored.bytes
    invariant total.messages == messages_in(by_name) + messages_of(findings) - stored.messages

    held = entry.need()
    var difference = Difference { bytes: -held.bytes(), messages: -held.messages() }
    total.bytes += difference.bytes
    total.messages += difference.messages
    if edit by_name.get(entry.name) is some(placed) {
      placed.add(-1, entry.size)
      difference.add(1, entry.size)
      findings.push(Finding { name: entry.name, cause: :never_confirmed, difference })
    } else {
      findings.push(Finding { name: entry.name, cause: :never_placed, difference })
    }
  }

  if earlier is some(messages) {
    subtract_expected(edit by_name, messages, journal.entries, names)
    add_findings(edit findings, by_name)
  }

  unexplained = Difference {
    bytes: total.bytes - findings.sum(finding => finding.difference.bytes),
    messages: total.messages - findings.sum(finding => finding.difference.messages),
  }

  Drift { total, findings: findings.sorted_by(finding => finding.name[..]), unexplained }
}

spec fn bytes_of(findings: [Finding]) -> Int { findings.sum(finding => finding.difference.bytes) }

spec fn messages_of(findings: [Finding]) -> Int {
  findings.sum(finding => finding.difference.messages)
}

spec fn bytes_in(by_name: Map<Text, Difference>) -> Int { by_name.values().sum(each => each.bytes) }

spec fn messages_in(by_name: Map<Text, Difference>) -> Int {
  by_name.values().sum(each => each.messages)
}

pub spec fn is_list_of(messages: [Message], counted: Usage) -> Bool {
  messages.size == counted.messages and messages.sum(message => message.size) == counted.bytes
}

// Takes away each message that the tally had as stored.
fn subtract_expected(
  edit by_name: Map<Text, Difference>,
  earlier: [Message],
  entries: [Entry],
  names: Names,
) {
  claim bytes_in(by_name)
    == bytes_in(old by_name)
      - earlier.sum(message => message.size)
      - entries.sum(entry => bytes_stored_by(entry))
  claim messages_in(by_name)
    == messages_in(old by_name) - earlier.size - entries.sum(entry => messages_stored_by(entry))

  for done, message in earlier {
    invariant bytes_in(by_name) == bytes_in(old by_name) - earlier[..done].sum(each => each.size)
    invariant messages_in(by_name) == messages_in(old by_name) - done

    by_name.get_or_insert(message.name, Difference {}).add(-1, message.size)
  }

  spec before = by_name
  for done, entry in entries {
    invariant bytes_in(by_name)
      == bytes_in(before) - entries[..done].sum(each => bytes_stored_by(each))
    invariant messages_in(by_name)
      == messages_in(before) - entries[..done].sum(each => messages_stored_by(each))

    name = names.of(entry.stamp?.likeness(), entry.name)
    match entry.action {
      :confirm => by_name.get_or_insert(name, Difference {}).add(-1, entry.size)
      :credit => by_name.get_or_insert(name, Difference {}).add(1, entry.size)
      :reserve | :release => {}
    }
  }
}

fn add_findings(edit findings: List<Finding>, by_name: Map<Text, Difference>) {
  claim bytes_of(findings) == bytes_of(old findings) + bytes_in(by_name)
  claim messages_of(findings) == messages_of(old findings) + messages_in(by_name)

  for name, difference in by_name {
    if cause_of(difference) is some(cause) { findings.push(Finding { name, cause, difference }) }
  }
}

fn cause_of(difference: Difference) -> Cause? {
  if difference.messages > 0 { return :appeared }
  if difference.messages < 0 { return :vanished }
  if difference.bytes != 0 { :resized } else { none }
}

pub fn Drift.is_none(self) -> Bool { @findings.is_empty() and @total == Difference {} }

pub fn Drift.lines(self) -> List<Text> {
  if @is_none() { return ["drift: none"] }

  var lines: List<Text> = ["drift: {@total}"]
  for finding in @findings {
    name = escape(label.parse(finding.name).message_name())
    lines.push("  {finding.difference}: {name} {finding.cause.wording}")
  }

  if @unexplained != Difference {} {
    lines.push(
      "  {@unexplained}: can't be traced, since the last recount's list of messages was lost"
    )
  }

  lines
}
