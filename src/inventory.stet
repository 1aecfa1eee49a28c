// The list of messages that a recount found, kept so that the next one can explain its drift. Each
// line also has a checksum in front.
//
//     RECOUNT-ID
//     SIZE[,DEVICE,INODE,MODIFIED] NAME
import ./census { Message }
import ./checked_lines { Chain, escape, parse_size, unescape }
import ./drift
import ./journal { Baseline }
import ./stamp { FileId, Likeness }

pub fn text(baseline: Baseline, messages: [Message]) -> Text {
  var chain = Chain.new()
  var contents = chain.line(baseline.id)
  for message in messages { contents += chain.line(message_text(message)) }
  contents
}

fn message_text(message: Message) -> Text {
  Likeness { id, modified, .. } =
    message.likeness else return "{message.size} {escape(message.name)}"

  "{message.size},{id.device},{id.inode},{modified.micros()} {escape(message.name)}"
}

// Returns none unless this is the whole list from the recount that made `baseline`.
pub fn parse(baseline: Baseline, contents: [u8]) -> List<Message>? {
  claim if result is some(listed) { drift.is_list_of(listed, baseline.counted) }

  var messages = List<Message>(), has_id = false, chain = Chain.new()
  bad_line = chain.read(contents, line => {
    if not has_id {
      has_id = line == baseline.id
      return has_id
    }

    messages.push(parse_message(line) else return false)
    true
  })

  is_whole = messages.size == baseline.counted.messages
    and messages.sum(message => i128(message.size)) == baseline.counted.bytes
  if bad_line is none and has_id and is_whole { messages } else { none }
}

fn parse_message(line: Str) -> Message? {
  (numbers, name) = line.cut(' ')
  (digits, rest) = numbers.cut(',')
  size = try parse_size(digits)
  likeness = if rest is some(words) { try parse_likeness(size, words) } else { none }
  Message { name: try unescape(try name), size, likeness }
}

fn parse_likeness(size: Size, numbers: Str) -> Likeness? {
  [device, inode, modified] = numbers.split(',').list() else return none
  Likeness {
    id: FileId { device: try device.to_int(), inode: try inode.to_int() },
    size,
    modified: try Moment.checked_from_micros(try modified.to_int()),
  }
}
