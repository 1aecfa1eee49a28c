// The running count of a mailbox: what the last recount found, and the entries made since.
import ./stamp { Stamp }
import ./usage { Usage }

pub type Action =
  | reserve  // A delivery has been promised room.
  | confirm  // Its message is in a folder.
  | release  // It gave up, and placed nothing.
  | credit   // A message has been deleted.

// `stamp` says which file it's about. A release has none, nor do the entries of earlier versions.
pub data Entry { action: Action, name: Text, size: Size, stamp: Stamp? = none }

// `stored` is what's known to be in the folders. `charged` also has every open reservation, whose
// message may or may not be there, so it's the most that the folders can come to hold.
pub type Tally {
  pub readonly stored: Usage,
  pub readonly reserved: Map<Text, Size>,
  pub readonly charged: Usage,
}
  claim @charged.bytes == @stored.bytes + @reserved.values().sum()
  claim @charged.messages == @stored.messages + @reserved.size

pub fn Tally.new(stored: Usage) -> Tally {
  claim result.stored == stored and result.reserved.is_empty()

  Tally { stored, reserved: Map(), charged: stored }
}

// Returns false if the entry can't follow the earlier ones, as when it confirms what nobody
// reserved, or credits more than is stored.
pub fn Tally.apply(edit self, entry: Entry) -> Bool {
  claim result or identical(self, old self)

  // It refuses nothing else, short of a total that's too large to be a Size.
  claim result == match entry.action {
    :reserve => not (old @reserved).has(entry.name)
      and old @charged.bytes + entry.size <= 1 << 56
      and old @charged.messages < 1 << 56
    :confirm | :release => (old @reserved).get(entry.name) == entry.size
    :credit => old @stored.bytes >= entry.size and old @stored.messages >= 1
  }

  // An entry never touches another delivery's reservation.
  claim every other: Text {
    other == entry.name or @reserved.get(other) == (old @reserved).get(other)
  }

  claim if result {
    match entry.action {
      :reserve => @stored == old @stored
        and @reserved.get(entry.name) == entry.size
        and @charged.bytes == old @charged.bytes + entry.size
        and @charged.messages == old @charged.messages + 1
      :confirm => @charged == old @charged
        and not @reserved.has(entry.name)
        and @stored.bytes == old @stored.bytes + entry.size
        and @stored.messages == old @stored.messages + 1
      :release => @stored == old @stored
        and not @reserved.has(entry.name)
        and @charged.bytes == old @charged.bytes - entry.size
        and @charged.messages == old @charged.messages - 1
      :credit => identical(@reserved, old @reserved)
        and @stored.bytes == old @stored.bytes - entry.size
        and @stored.messages == old @stored.messages - 1
    }
  }

  match entry.action {
    :reserve => {
      if @reserved.has(entry.name) { return false }
      @charged = @charged.plus(entry.size) else return false
      @reserved[entry.name] = entry.size
    }
    :confirm => {
      if @reserved.get(entry.name) != entry.size { return false }
      @stored = @stored.plus(entry.size) else return false
      _ = @reserved.swap_remove(entry.name)
    }
    :release => {
      if @reserved.get(entry.name) != entry.size { return false }
      @charged = @charged.minus(entry.size) else return false
      _ = @reserved.swap_remove(entry.name)
    }
    :credit => {
      stored = @stored.minus(entry.size) else return false
      @charged = @charged.minus(entry.size) else return false
      @stored = stored
    }
  }

  true
}
