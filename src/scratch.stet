// The names of our own files in tmp.
//
// Other programs have files there too, and may park any message there under its own name. So ours
// begin with a dot, which no message's name does.
import codec
import ./maildir

const prefix = ".draft."

// Returns a name that no other draft has. A delivery's message keeps it.
pub fn new_draft_name() -> Text {
  "{Clock.now().seconds()}.R{codec.hex(Random.bytes(12))}.mailquota"
}

fn is_draft_name(name: Str) -> Bool {
  [seconds, unique, "mailquota"] = name.split('.').list() else return false
  seconds.to_int() is not none
    and unique.strip_prefix("R") is some(digits)
    and codec.from_hex(digits)?.size == 12
}

// The draft's other files have this name too, and then a comma and more.
pub fn file_name(draft_name: Str) -> Text {
  claim not maildir.is_message_name(result)

  "{prefix}{draft_name}"
}

// Returns the draft that a file in tmp belongs to, or none if the file isn't ours.
pub fn draft_name_of(name: Str) -> Str? {
  claim if maildir.is_message_name(name) { result is none }

  draft_name = (try name.strip_prefix(prefix)).cut(',').0
  if is_draft_name(draft_name) { draft_name } else { none }
}
