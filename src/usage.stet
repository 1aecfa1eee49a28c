// An amount of mail. A mailbox's limits are an amount too.

pub data Usage { bytes: Size = 0, messages: Size = 0 }

pub Usage is Shown {
  fn text(self) -> Text { "{amount(@bytes, "byte")} in {amount(@messages, "message")}" }
}

// This puts no commas in the number, since scripts read it too.
pub fn amount(count: Int, unit: Str) -> Text {
  if count == 1 or count == -1 { "{count} {unit}" } else { "{count} {unit}s" }
}

// Adds a message, or else `messages` of them. Returns none if the sum is too large to be a Size.
pub fn Usage.plus(self, size: Size, messages: Size = 1) -> Usage? {
  Usage { bytes: try Size.of(@bytes + size), messages: try Size.of(@messages + messages) }
}

// Takes away a message, or else `messages` of them. Returns none if there isn't that much.
pub fn Usage.minus(self, size: Size, messages: Size = 1) -> Usage? {
  Usage { bytes: try Size.of(@bytes - size), messages: try Size.of(@messages - messages) }
}

pub fn Usage.is_within(self, limits: Usage) -> Bool {
  @bytes <= limits.bytes and @messages <= limits.messages
}

pub fn Usage.has_room_for(self, need: Need, limits: Usage) -> Bool {
  need.adds_nothing()
    or (@plus(need.bytes(), need.messages()) is some(total) and total.is_within(limits))
}

// What a message asks of the quota. If it replaces one whose room will come back, `freed` is that
// one's size. That one stays charged until it's gone, so this needs only what it adds.
pub data Need { size: Size, freed: Size? = none }

pub fn Need.bytes(self) -> Size {
  // With what it frees, it covers whichever of the two messages is there, and no more.
  claim result + (@freed else 0) == max(@size, @freed else 0)

  Size(max(@size - (@freed else 0), 0))
}

pub fn Need.messages(self) -> Size {
  if @freed is none { 1 } else { 0 }
}

pub fn Need.adds_nothing(self) -> Bool { @freed is some(freed) and @size <= freed }

expect "{Usage { bytes: 12, messages: 1 }}" == "12 bytes in 1 message"
