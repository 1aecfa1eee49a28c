// The running count of a mailbox: what the last recount found, and the entries made since.
import ./stamp { Stamp }
import ./usage { Need, Usage }

pub type Action =
  | reserve  // A delivery has been promised room.
  | confirm  // Its message is in a folder.
  | release  // It gave up, and placed nothing.
  | credit   // A message has been deleted.

// `stamp` says which file it's about. A release has none, nor do the entries of earlier versions.
// Only a replacement's reservation has `freed`.
pub data Entry { action: Action, name: Text, size: Size, stamp: Stamp? = none, freed: Size? = none }

pub fn Entry.need(self) -> Need { Need { size: @size, freed: @freed } }

// `stored` is what's known to be in the folders. `charged` also has every open reservation, whose
// message may or may not be there, so it's the most that the folders can come to hold.
pub type Tally {
  pub readonly stored: Usage,
  pub readonly reserved: Map<Text, Need>,
  pub readonly charged: Usage,
}
  claim @charged.bytes == @stored.bytes + @reserved_bytes()
  claim @charged.messages == @stored.messages + @reserved_messages()

pub spec fn Tally.reserved_bytes(self) -> Int { @reserved.values().sum(need => need.bytes()) }

pub spec fn Tally.reserved_messages(self) -> Int { @reserved.values().sum(need => need.messages()) }

pub fn Tally.new(stored: Usage) -> Tally {
  claim result.stored == stored and result.reserved.is_empty()

  Tally { stored, reserved: Map(), charged: stored }
}

// Returns false if the entry can't follow the earlier ones, as when it confirms what nobody
// reserved, or credits more than is stored.
pub fn Tally.apply(edit self, entry: Entry) -> Bool {
  claim result or identical(self, old self)

  // It refuses nothing else, short of a total that's too large to be a Size.
  claim result == match entry.action {
    :reserve => not (old @reserved).has(entry.name)
      and old @charged.bytes + entry.need().bytes() <= 1 << 56
      and old @charged.messages + entry.need().messages() <= 1 << 56
    :confirm => (old @reserved).get(entry.name) is some(held)
      and held.size == entry.size
      and old @charged.bytes - held.bytes() + entry.size <= 1 << 56
      and old @charged.messages - held.messages() < 1 << 56
    :release => (old @reserved).get(entry.name)?.size == entry.size
    :credit => old @stored.bytes >= entry.size and old @stored.messages >= 1
  }

  // An entry never touches another delivery's reservation.
  claim every other: Text {
    other == entry.name or @reserved.get(other) == (old @reserved).get(other)
  }

  claim if result {
    match entry.action {
      :reserve => @stored == old @stored
        and @reserved.get(entry.name) == entry.need()
        and @charged.bytes == old @charged.bytes + entry.need().bytes()
        and @charged.messages == old @charged.messages + entry.need().messages()
      :confirm => (old @reserved).get(entry.name) is some(held)
        and @charged.bytes == old @charged.bytes - held.bytes() + entry.size
        and @charged.messages == old @charged.messages - held.messages() + 1
        and not @reserved.has(entry.name)
        and @stored.bytes == old @stored.bytes + entry.size
        and @stored.messages == old @stored.messages + 1
      :release => @stored == old @stored
        and not @reserved.has(entry.name)
        and (old @reserved).get(entry.name) is some(held)
        and @charged.bytes == old @charged.bytes - held.bytes()
        and @charged.messages == old @charged.messages - held.messages()
      :credit => identical(@reserved, old @reserved)
        and @stored.bytes == old @stored.bytes - entry.size
        and @stored.messages == old @stored.messages - 1
    }
  }

  match entry.action {
    :reserve => {
      if @reserved.has(entry.name) { return false }
      need = entry.need()
      @charged = @charged.plus(need.bytes(), need.messages()) else return false
      @reserved[entry.name] = need
    }
    :confirm => {
      // A replacement is now charged in full. The credit for what it replaced comes next.
      charged = @charged_without(entry)?.plus(entry.size) else return false
      @stored = @stored.plus(entry.size) else return false
      @charged = charged
      _ = @reserved.swap_remove(entry.name)
    }
    :release => {
      @charged = @charged_without(entry) else return false
      _ = @reserved.swap_remove(entry.name)
    }
    :credit => {
      stored = @stored.minus(entry.size) else return false
      @charged = @charged.minus(entry.size) else return false
      @stored = stored
    }
  }

  true
}

// Returns none unless the entry has the name and the size of an open reservation.
fn Tally.charged_without(self, entry: Entry) -> Usage? {
  held = try @reserved.get(entry.name)
  if held.size == entry.size { @charged.minus(held.bytes(), held.messages()) } else { none }
}
