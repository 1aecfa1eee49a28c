// The names of our own files in tmp.
//
// Other programs have files there too, and may park any message there under its own name. So ours
// begin with a dot, which no message's name does.
import codec

// For the last two, see aside.stet.
pub type Role = draft | aside | seal

// Returns a name that no other draft has. A delivery's message keeps it.
pub fn new_draft_name() -> Text {
  "{Clock.now().seconds()}.R{codec.hex(Random.bytes(12))}.mailquota"
}

pub fn is_draft_name(name: Str) -> Bool {
  [seconds, unique, "mailquota"] = name.split('.').list() else return false
  seconds.to_int() is not none
    and unique.strip_prefix("R") is some(digits)
    and codec.from_hex(digits)?.size == 12
}

pub fn Role.file_name(self, draft_name: Str) -> Text {
  claim result.starts_with(".")

  ".{@name}.{draft_name}"
}

pub fn Role.path(self, draft_name: Str) -> Text { "tmp/{@file_name(draft_name)}" }

// Undoes `file_name`. Returns none for any other file.
pub fn Role.draft_name_of(self, file_name: Str) -> Str? {
  draft_name = try file_name.strip_prefix(".{@name}.")
  if is_draft_name(draft_name) { draft_name } else { none }
}
