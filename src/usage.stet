// An amount of mail. A mailbox's limits are an amount too.

pub data Usage { bytes: Size = 0, messages: Size = 0 }

pub Usage is Shown {
  fn text(self) -> Text { "{amount(@bytes, "byte")} in {amount(@messages, "message")}" }
}

// This puts no commas in the number, since scripts read it too.
pub fn amount(count: Int, unit: Str) -> Text {
  if count == 1 or count == -1 { "{count} {unit}" } else { "{count} {unit}s" }
}

// Adds one message. Returns none if the sum is too large to be a Size.
pub fn Usage.plus(self, size: Size) -> Usage? {
  Usage { bytes: try Size.of(@bytes + size), messages: try Size.of(@messages + 1) }
}

// Takes away one message. Returns none if there isn't that much.
pub fn Usage.minus(self, size: Size) -> Usage? {
  Usage { bytes: try Size.of(@bytes - size), messages: try Size.of(@messages - 1) }
}

pub fn Usage.is_within(self, limits: Usage) -> Bool {
  @bytes <= limits.bytes and @messages <= limits.messages
}

pub fn Usage.has_room_for(self, size: Size, limits: Usage) -> Bool {
  @plus(size) is some(total) and total.is_within(limits)
}

expect "{Usage { bytes: 12, messages: 1 }}" == "12 bytes in 1 message"
