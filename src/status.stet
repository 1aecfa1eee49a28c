import ./checked_lines { escape }
import ./mailbox { Mailbox, Turn }
import ./scratch
import ./usage { amount }

// This ends the turn, so that a slow reader of the text can't hold up deliveries.
pub fn describe(mailbox: Mailbox, take turn: Turn) -> Text {
  var lines: List<Text> = ["limit: {turn.limits}"]
  match turn.reading {
    :sound(journal) => {
      lines.push("stored: {journal.tally.stored}")
      for name, need in journal.tally.reserved {
        state = if scratch.is_under_way(mailbox, name) { "reserved" } else { "doubtful" }
        lines.push("{state}: {amount(need.bytes(), "byte")} for {escape(name)}")
      }
    }
    :damaged(line_number, _) =>
      lines.push("the tally is damaged at line {line_number}, and needs a recount")
    :missing => lines.push("there's no tally until the first recount")
  }

  lines.join("\n")
}
