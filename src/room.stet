// How a delivery or a save gets room in the tally. It reserves the room, and then either confirms
// that its message is in a folder, or releases the room.
//
// The reservation is on the disk before the message can be, and stays charged until it's confirmed
// or a recount has looked. So whenever a command dies, the tally can only be too high.
import ./admission { Decision, Standing }
import ./census
import ./chores { try_or_log }
import ./draft { Draft }
import ./journal { Journal, Reading }
import ./mailbox { Mailbox, Turn }
import ./maildir
import ./original { Gain, Original }
import ./recount
import ./scan { Scan }
import ./scratch
import ./tally { Entry }
import ./usage { Need, Usage }

// What a delivery or a save answers. Every failure but a save's `Refusal` means try later.
pub type Answer = accept(path: Text) | over_quota

pub table Delay | message: LogLine {
  room_is_held  | "the room is reserved for other deliveries"
  lost_room     | "the tally or the limits changed during the delivery"
}

pub Delay is Shown {
  fn text(self) -> LogLine { @message }
}

// Reserves room if the message fits, and recounts first if it doesn't seem to.
pub fn reserve(mailbox: Mailbox, message: Draft, size: Size, replaced: read Original?) -> Decision {
  // A tally is taken as verified only if it stores just what a count of the folders found. Either
  // that count was brought up to date in the current turn, or the folders look as they did at it.
  claim before admission.decide(tally, standing, _, _) {
    if standing is :verified {
      was_counted_in_turn(tally.stored) or is_as_counted(tally.stored)
    }
  }

  // Each decision is about this size, and the limits that were read in the current turn.
  claim before admission.decide(_, _, limits, asked) { asked.size == size and are_current(limits) }

  // It counts on no room but what the message that it replaces was just found to free.
  claim before admission.decide(_, _, _, asked) {
    if replaced is none {
      asked.freed is none
    } else {
      last Original.gain returned gain and asked.freed == gain.freed()
    }
  }

  // It isn't bounced while that message might free more after a recount.
  claim if succeeds and result is :over_quota and replaced is not none {
    recount.run returned _ or last Original.gain returned :nothing | :room(_)
  }

  // No folder is listed for a message that fits a sound, short tally.
  claim before recount.run(_, _) { has_reason_to_list() }
  claim before maildir.fingerprint(_) { has_reason_to_list() }

  // That size is reserved, under the message's name, whenever it's accepted.
  claim before Turn.record(_, entry) {
    entry.action is :reserve and entry.name == message.name and entry.size == size
  }

  claim if succeeds and result is :accept { Turn.record returned _ }

  claim if succeeds and result is :over_quota {
    last admission.decide(standing: :verified) returned :over_quota
  }

  // The answer is that of the latest turn.
  claim if succeeds {
    last reserve_in_turn returned decision and result == decision
  }

  var turn = mailbox.take_turn()
  first_gain = original.gain_in(mailbox, turn, replaced)
  at_first = reserve_in_turn(mailbox, edit turn, message, size, first_gain)
  is_long = turn.reading.is_long()
  _ = take turn
  if at_first is not :recount {
    // This comes before the message is placed. After that, a delivery that's stopped for taking
    // too long would be sent again.
    if is_long { recount.compact(mailbox) }
    return at_first
  }

  // Whoever held this lock may have just made the recount that we need.
  lock = mailbox.lock_recount(mailbox.patience)
  after_waiting = reserve_without_recount(mailbox, message, size, replaced)
  if after_waiting is not :recount { return after_waiting }

  var counted = recount.run(mailbox, lock)
  gain = original.gain_after(counted, replaced)
  decision = reserve_in_turn(mailbox, edit counted.turn, message, size, gain)
  report = counted.finish(mailbox)
  _ = take lock
  report.log()
  decision
}

pub spec fn has_reason_to_list() -> Bool {
  journal.parse returned :missing | :damaged(_, _)
    or Reading.is_long returned true
    or admission.decide returned :recount
}

spec fn are_current(limits: Usage) -> Bool {
  last mailbox.read_limits returned latest and limits == latest
}

spec fn was_counted_in_turn(stored: Usage) -> Bool {
  last census.total returned some(counted)
    and stored == counted
    and after Mailbox.take_turn(_) returned _ {
      Scan.catch_up returned _ and census.total returned _
    }
}

spec fn is_as_counted(stored: Usage) -> Bool {
  last journal.parse returned :sound(latest)
    and stored == latest.baseline.counted
    and latest.baseline.fingerprint is some(recorded)
    and last maildir.fingerprint returned now
    and now == recorded
    and after Mailbox.take_turn(_) returned _ { maildir.fingerprint returned _ }
}

fn reserve_without_recount(
  mailbox: Mailbox,
  message: Draft,
  size: Size,
  replaced: read Original?,
) -> Decision {
  var turn = mailbox.take_turn()
  gain = original.gain_in(mailbox, turn, replaced)
  reserve_in_turn(mailbox, edit turn, message, size, gain)
}

fn reserve_in_turn(
  mailbox: Mailbox,
  edit turn: Turn,
  message: Draft,
  size: Size,
  gain: Gain,
) -> Decision {
  // Room is given exactly when the message fits beside all that this turn's tally has.
  claim if succeeds {
    (result is :accept)
      == ((old turn.reading) is :sound(was)
        and admission.fits(
          Need { size, freed: gain.freed() },
          was.tally.stored.bytes + was.tally.reserved_bytes(),
          was.tally.stored.messages + was.tally.reserved_messages(),
          old turn.limits,
        ))
  }

  :sound(journal) = turn.reading else return :recount

  need = Need { size, freed: gain.freed() }

  // Most messages fit even if we assume the worst, and then there's no need to look any further.
  var decision = admission.decide(journal.tally, :doubtful, turn.limits, need)
  if decision is not :accept and (gain is not :after_recount or turn.has_recounted) {
    decision =
      admission.decide(journal.tally, standing_of(mailbox, turn, journal), turn.limits, need)
  }

  if decision is :accept {
    turn.record(Entry {
      action: :reserve,
      name: message.name,
      size,
      stamp: message.stamp,
      freed: need.freed,
    })
  }

  decision
}

fn standing_of(mailbox: Mailbox, turn: Turn, journal: Journal) -> Standing {
  // A tally is verified only by a recount in this turn, or by folders that look as they did at one.
  claim if succeeds and result is :verified and not turn.has_recounted {
    journal.baseline.fingerprint is some(recorded)
      and last maildir.fingerprint returned now
      and now == recorded
  }

  if turn.has_recounted { return :verified }
  for name, _ in journal.tally.reserved {
    if not scratch.is_under_way(mailbox, name) { return :doubtful }
  }

  // This spares a full mailbox a scan for each message that it bounces.
  is_unchanged = journal.tally.stored == journal.baseline.counted
    and journal.baseline.fingerprint is some(recorded)
    and maildir.fingerprint(mailbox.top) == recorded
  if is_unchanged { :verified } else { :unverified }
}

pub type Grant = reserved | over_quota

// Takes what `reserve` returned, and fails if that means try later.
pub fn grant(decision: Decision) -> Grant {
  match decision {
    :accept => :reserved
    :over_quota => :over_quota
    :wait_for_others => fail Delay.room_is_held
    :recount => panic("a recount verifies the tally")
  }
}

// Call this in the turn that placed the message.
pub fn confirm(edit turn: Turn, message: Draft) {
  turn.record(Entry {
    action: :confirm,
    name: message.name,
    size: message.size,
    stamp: message.stamp,
  })
}

// Clears up after a message that failed on its way.
pub fn give_up(mailbox: Mailbox, message: Draft) {
  claim before release(_, _) { not message.may_be_placed }
  claim message.may_be_placed or release called

  // If the message may be in a folder, its reservation has to stay until a recount has looked.
  if not message.may_be_placed { try_or_log(() => release(mailbox, message.name)) }
  try_or_log(() => message.discard(mailbox))
}

fn release(mailbox: Mailbox, name: Str) {
  var turn = mailbox.take_turn()
  release_in_turn(edit turn, name)
}

pub fn release_in_turn(edit turn: Turn, name: Str) {
  if turn.reading is :sound(journal) and journal.tally.reserved.get(name) is some(held) {
    turn.record(Entry { action: :release, name, size: held.size })
  }
}
