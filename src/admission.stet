// Decides whether a message may have room.
import ./tally { Tally }
import ./usage { Need, Usage }

// How far the tally can be trusted.
pub type Standing =
  | verified    // It matches the folders as they are now.
  | unverified  // It has no doubtful entry, but another program may have changed the folders.
  | doubtful    // It has a reservation whose delivery has died.

pub type Decision =
  | accept
  | over_quota
  | wait_for_others  // Only deliveries that are under way, and may yet fail, stand in the way.
  | recount          // It doesn't seem to fit, but the tally may be wrong.

// Returns true if there's room for the message beside this much mail, once what it replaces has
// been deleted. One that's no larger than what it replaces needs none.
pub spec fn fits(need: Need, bytes: Int, messages: Int, limits: Usage) -> Bool {
  if need.freed is some(freed) {
    need.size <= freed
      or (bytes - freed + need.size <= limits.bytes and messages <= limits.messages)
  } else {
    bytes + need.size <= limits.bytes and messages + 1 <= limits.messages
  }
}

pub fn decide(tally: Tally, standing: Standing, limits: Usage, need: Need) -> Decision {
  // A message is accepted exactly when it would fit even if every reserved one arrived too.
  claim (result is :accept) == fits(
    need,
    tally.stored.bytes + tally.reserved_bytes(),
    tally.stored.messages + tally.reserved_messages(),
    limits,
  )

  // It's bounced exactly when the tally is verified, and it wouldn't fit even if none arrived.
  claim (result is :over_quota)
    == (standing is :verified and not fits(need, tally.stored.bytes, tally.stored.messages, limits))

  // Whatever is accepted leaves the mailbox within each limit, or no further over it.
  claim if result is :accept {
    tally.charged.bytes + need.size - (need.freed else 0) <= max(limits.bytes, tally.charged.bytes)
      and (need.freed is not none or tally.charged.messages < limits.messages)
  }

  // A dead delivery never holds mail up without a recount, and one recount is enough.
  claim if standing is :doubtful { result is :accept | :recount }
  claim if standing is :verified { result is not :recount }

  if tally.charged.has_room_for(need, limits) { return :accept }
  if standing is :doubtful { return :recount }
  if tally.stored.has_room_for(need, limits) { return :wait_for_others }
  if standing is :verified { :over_quota } else { :recount }
}

// A reservation isn't enough by itself. Since it was made, the limits may have been lowered, or a
// recount may have found mail that the tally didn't have.
pub fn may_place(tally: Tally, limits: Usage, name: Str, need: Need) -> Bool {
  // Even if every other reserved message is in the folders or gets there, this one fits too, or
  // else is no larger than what it replaces.
  claim result
    == (tally.reserved.get(name) == need
      and ((need.freed is some(freed) and need.size <= freed)
        or (tally.stored.bytes + tally.reserved_bytes() <= limits.bytes
          and tally.stored.messages + tally.reserved_messages() <= limits.messages)))

  tally.reserved.get(name) == need and (need.adds_nothing() or tally.charged.is_within(limits))
}
