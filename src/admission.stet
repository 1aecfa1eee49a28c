// Decides whether a message may have room.
import ./tally { Tally }
import ./usage { Usage }

// How far the tally can be trusted.
pub type Standing =
  | verified    // It matches the folders as they are now.
  | unverified  // It has no doubtful entry, but another program may have changed the folders.
  | doubtful    // It has a reservation whose delivery has died.

pub type Decision =
  | accept
  | over_quota
  | wait_for_others  // Only deliveries that are under way, and may yet fail, stand in the way.
  | recount          // It doesn't seem to fit, but the tally may be wrong.

pub fn decide(tally: Tally, standing: Standing, limits: Usage, size: Size) -> Decision {
  // A message is accepted exactly when it would fit even if every reserved one arrived too.
  claim (result is :accept)
    == (tally.stored.bytes + tally.reserved.values().sum() + size <= limits.bytes
      and tally.stored.messages + tally.reserved.size + 1 <= limits.messages)

  // It's bounced exactly when the tally is verified, and it wouldn't fit even if none arrived.
  claim (result is :over_quota)
    == (standing is :verified
      and (tally.stored.bytes + size > limits.bytes or tally.stored.messages + 1 > limits.messages))

  // A dead delivery never holds mail up without a recount, and one recount is enough.
  claim if standing is :doubtful { result is :accept | :recount }
  claim if standing is :verified { result is not :recount }

  if tally.charged.has_room_for(size, limits) { return :accept }
  if standing is :doubtful { return :recount }
  if tally.stored.has_room_for(size, limits) { return :wait_for_others }
  if standing is :verified { :over_quota } else { :recount }
}

// A reservation isn't enough by itself. Since it was made, the limits may have been lowered, or a
// recount may have found mail that the tally didn't have.
pub fn may_place(tally: Tally, limits: Usage, name: Str, size: Size) -> Bool {
  // Even if every other reserved message is in the folders or gets there, this one fits too.
  claim result
    == (tally.reserved.get(name) == size
      and tally.stored.bytes + tally.reserved.values().sum() <= limits.bytes
      and tally.stored.messages + tally.reserved.size <= limits.messages)

  tally.reserved.get(name) == size and tally.charged.is_within(limits)
}
