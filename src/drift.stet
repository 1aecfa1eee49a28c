// Explains the difference between a tally and what a recount found. No answer depends on this.
import ./census { Message }
import ./checked_lines { escape }
import ./journal { Journal }
import ./tally { Entry }
import ./usage { amount }

// This is positive where the folders held more than the tally had charged.
pub data Difference { bytes: Int = 0, messages: Int = 0 }

pub Difference is Shown {
  fn text(self) -> Text { "{signed(@bytes, "byte")}, {signed(@messages, "message")}" }
}

fn signed(count: Int, unit: Str) -> Text {
  "{if count < 0 { "" } else { "+" }}{amount(count, unit)}"
}

// Adds a message if `sign` is 1, and takes one away if it's -1.
fn Difference.add(edit self, sign: Int, size: Size) {
  @bytes += sign * size
  @messages += sign
}

pub table Cause   | wording: Str {
  never_placed    | "was reserved by a delivery that died, and isn't there"
  never_confirmed | "was placed by a delivery that died before confirming it"
  appeared        | "was added by another program"
  vanished        | "was removed with no credit, by another program or by a deletion that was cut short"
  resized         | "has changed size"
}

pub data Finding { name: Text, cause: Cause, difference: Difference }

// `unexplained` is the part of `total` that no finding accounts for.
pub data Drift { total: Difference, findings: List<Finding>, unexplained: Difference }

// - `abandoned`: the journal's reservations whose deliveries have died.
// - `earlier`: the messages that the last recount found, unless that list has been lost.
// - `found`: the messages that this one found.
pub fn explain(
  journal: Journal,
  abandoned: [Entry],
  earlier: [Message]?,
  found: [Message],
) -> Drift {
  stored = journal.tally.stored
  var total = Difference { bytes: -stored.bytes, messages: -stored.messages }
  var by_name = Map<Text, Difference>(), findings = List<Finding>()
  for message in found {
    total.add(1, message.size)
    by_name.get_or_insert(message.name, Difference {}).add(1, message.size)
  }

  for entry in abandoned {
    total.add(-1, entry.size)
    if edit by_name.get(entry.name) is some(difference) {
      difference.add(-1, entry.size)
      findings.push(Finding {
        name: entry.name,
        cause: :never_confirmed,
        difference: Difference {},
      })
    } else {
      difference = Difference { bytes: -entry.size, messages: -1 }
      findings.push(Finding { name: entry.name, cause: :never_placed, difference })
    }
  }

  if earlier is some(messages) {
    subtract_expected(edit by_name, messages, journal.entries)
    for name, difference in by_name {
      if cause_of(difference) is some(cause) { findings.push(Finding { name, cause, difference }) }
    }
  }

  unexplained = Difference {
    bytes: total.bytes - findings.sum(finding => finding.difference.bytes),
    messages: total.messages - findings.sum(finding => finding.difference.messages),
  }

  Drift { total, findings: findings.sorted_by(finding => finding.name[..]), unexplained }
}

// Takes away each message that the tally had as stored.
fn subtract_expected(edit by_name: Map<Text, Difference>, earlier: [Message], entries: [Entry]) {
  for message in earlier {
    by_name.get_or_insert(message.name, Difference {}).add(-1, message.size)
  }

  for entry in entries {
    match entry.action {
      :confirm => by_name.get_or_insert(entry.name, Difference {}).add(-1, entry.size)
      :credit => by_name.get_or_insert(entry.name, Difference {}).add(1, entry.size)
      :reserve | :release => {}
    }
  }
}

fn cause_of(difference: Difference) -> Cause? {
  if difference.messages > 0 { return :appeared }
  if difference.messages < 0 { return :vanished }
  if difference.bytes != 0 { :resized } else { none }
}

pub fn Drift.is_none(self) -> Bool { @findings.is_empty() and @total == Difference {} }

pub fn Drift.lines(self) -> List<Text> {
  if @is_none() { return ["drift: none"] }

  var lines: List<Text> = ["drift: {@total}"]
  for finding in @findings {
    lines.push("  {finding.difference}: {escape(finding.name)} {finding.cause.wording}")
  }

  if @unexplained != Difference {} {
    lines.push(
      "  {@unexplained}: can't be traced, since the last recount's list of messages was lost"
    )
  }

  lines
}
