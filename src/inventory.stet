// The list of messages that a recount found, kept so that the next one can explain its drift. Each
// line also has a checksum in front.
//
//     RECOUNT-ID
//     SIZE NAME
import ./census { Message }
import ./checked_lines { Chain, escape, parse_size, unescape }
import ./drift
import ./journal { Baseline }

pub fn text(baseline: Baseline, messages: [Message]) -> Text {
  var chain = Chain.new()
  var contents = chain.line(baseline.id)
  for message in messages {
    contents += chain.line("{message.size} {escape(message.name)}")
  }

  contents
}

// Returns none unless this is the whole list from the recount that made `baseline`.
pub fn parse(baseline: Baseline, contents: [u8]) -> List<Message>? {
  claim if result is some(listed) { drift.is_list_of(listed, baseline.counted) }

  var messages = List<Message>(), has_id = false, chain = Chain.new()
  bad_line = chain.read(contents, line => {
    if not has_id {
      has_id = line == baseline.id
      return has_id
    }

    messages.push(parse_message(line) else return false)
    true
  })

  is_whole = messages.size == baseline.counted.messages
    and messages.sum(message => i128(message.size)) == baseline.counted.bytes
  if bad_line is none and has_id and is_whole { messages } else { none }
}

fn parse_message(line: Str) -> Message? {
  (size, name) = line.cut(' ')
  Message { name: try unescape(try name), size: try parse_size(size) }
}
