// Saves one message at a path that the caller chose. It gets its room just as a delivery does.
import io
import ./admission
import ./charge { Charge }
import ./chores { try_or_log }
import ./crediting
import ./draft { Draft }
import ./mailbox { Mailbox, Turn }
import ./maildir
import ./original { Gain, Original }
import ./recount
import ./repeat
import ./room { Answer, Delay, Grant }
import ./scratch { Aside }
import ./target { Mishap, Refusal, Target }
import ./usage { Need }

// Reads the message from standard input. The paths are relative to the mailbox, as in
// .Sent/cur/NAME.
pub fn save(mailbox: Mailbox, path: Str, replaced_path: Str?, declared_size: Size?) -> Answer {
  // A message is accepted only once it has been synced and placed, and it isn't taken back. The
  // one other way is as a repeat.
  claim before Draft.sync(_) { Draft.fill returned _ }
  claim before Draft.place_at(_, _, _, _) { Draft.sync returned _ }
  claim before Draft.replace(_, _, _, _, _, _) { Draft.sync returned _ }
  claim if succeeds and result is :accept(placed) {
    placed == path and (was_placed(replaced_path is not none) or was_repeat())
  }

  // A repeat is looked for only with all of the input, and one that's found is accepted.
  claim before repeat.is_in_place(_, _, sought) { Draft.fill returned _ and sought.path == path }
  claim if repeat.is_in_place returned true { succeeds and result is :accept(_) }

  // It's never charged. If it's found before room is asked for, it leaves the tally alone and lists
  // no folder. If it's found later, the release of its room has been tried.
  claim not repeat.is_in_place returned true or confirm_and_credit never called
  claim not starts_as_repeat returned true
    or (Turn.record never called and recount.run never called and maildir.fingerprint never called)
  claim not ends_as_repeat returned true or room.release called
  claim before room.reserve(_, _, _, _) { starts_as_repeat returned false }

  // A replacement is neither judged nor placed unless its size was given or it has a byte.
  claim before room.reserve(_, _, size, _) {
    replaced_path is none or declared_size is not none or size > 0
  }

  claim before Draft.replace(message, _, _, _, _, _) {
    declared_size is not none or message.size > 0
  }

  // It's bounced only by the latest decision, which was made on a verified tally. Then no folder
  // has been made, and no message touched.
  claim if succeeds and result is :over_quota { was_bounced() and is_untouched() }

  // The file is written once, from its start. All else that's written is the quota's own files.
  claim never uses Disk.write_at except [
    Draft.fill,
    Turn.record,
    recount.run,
    recount.Recount.finish,
  ]
  claim before Draft.fill(filled, _) { filled.size == 0 and Draft.fill never called }

  // It never renames over a file, or removes one but from tmp. A recount does both in quota.
  claim never uses Fs.rename except [
    io.Folder.rename_new,
    Aside.swap_with,
    recount.run,
    recount.Recount.finish,
  ]
  claim never uses Fs.remove except [
    io.Folder.rename_new,
    Aside.clear,
    scratch.remove_seal,
    Draft.discard,
    recount.run,
    recount.Recount.finish,
  ]

  // No folder is listed for a message that fits a sound, short tally.
  claim never uses Fs.list except [recount.run, maildir.fingerprint]
  claim before recount.run(_, _) { room.has_reason_to_list() }
  claim before maildir.fingerprint(_) { room.has_reason_to_list() }

  wanted = target.find(mailbox, path, replaced_path, declared_size)
  var message = draft.create(mailbox, saved_as: maildir.unique_name(wanted.file_name))
  is_repeat = starts_as_repeat(mailbox, edit message, wanted, declared_size) catch e {
    try_or_log(() => message.discard(mailbox))
    fail e
  }

  if is_repeat {
    try_or_log(() => message.discard(mailbox))
    return :accept(wanted.path)
  }

  answer = offer(mailbox, edit message, wanted, declared_size) catch e {
    // This takes a turn, so another save that was halfway through placing its message has finished.
    room.give_up(mailbox, message)
    if e is Refusal(reason)
        and ends_as_repeat(mailbox, edit message, wanted, declared_size, reason) {
      return :accept(wanted.path)
    }

    fail e
  }

  if answer is :over_quota { try_or_log(() => message.discard(mailbox)) }
  answer
}

spec fn was_placed(is_replacement: Bool) -> Bool {
  (if is_replacement { Draft.replace returned _ } else { Draft.place_at returned _ })
    and Draft.take_back never called
    and Draft.swap_back never called
}

spec fn was_repeat() -> Bool {
  last repeat.is_in_place returned true
    and Draft.place_at never returned _
    and Draft.replace never returned _
}

spec fn was_bounced() -> Bool {
  last admission.decide(standing: :verified) returned :over_quota
}

spec fn is_untouched() -> Bool {
  Target.make_folder never called and Draft.place_at never called and Draft.replace never called
}

// This comes before any room is asked for. It leaves the input unread if its size is known, and no
// message of that size is at the path.
fn starts_as_repeat(
  mailbox: Mailbox,
  edit message: Draft,
  wanted: Target,
  declared_size: Size?,
) -> Bool {
  claim (repeat.is_in_place returned true) == (succeeds and result)
  claim if succeeds and result { last repeat.is_in_place returned true }
  claim message.may_be_placed == old message.may_be_placed

  if declared_size is not none and wanted.occupant is none { return false }
  message.fill(declared_size)
  if repeat.is_in_place(mailbox, message, wanted) { return true }

  // A different message at the start is a clash, even if it has gone since.
  if wanted.old_path() != wanted.path
      and wanted.occupant is some(file)
      and not message.has_bytes_of(file) {
    fail Refusal.taken
  }

  false
}

// A save that was refused on its way may have lost a race to its own bytes.
fn ends_as_repeat(
  mailbox: Mailbox,
  edit message: Draft,
  wanted: Target,
  declared_size: Size?,
  refusal: Refusal,
) -> Bool {
  claim (repeat.is_in_place returned true) == (succeeds and result)
  claim if succeeds and result { last repeat.is_in_place returned true }

  if refusal is :not_counted { return false }
  if not message.is_filled and target.open_match(mailbox, wanted.path, declared_size) is not none {
    message.fill(declared_size)
  }

  if message.is_filled and repeat.is_in_place(mailbox, message, wanted) { return true }
  if refusal is :taken and wanted.is_vacant(mailbox) { fail Mishap.path_changed }
  false
}

// A save is judged once more if its original is linked or first counted after the room is reserved.
const max_judgments = 2

fn offer(mailbox: Mailbox, edit message: Draft, wanted: Target, declared_size: Size?) -> Answer {
  // All of the message is written before it's synced.
  claim before Draft.sync(_) { old message.is_filled or Draft.fill returned _ }

  claim if succeeds and result is :accept(placed) {
    placed == wanted.path and was_placed(wanted.old_path() is not none)
  }

  claim if fails Refusal(_) {
    confirm_and_credit never called
      and Draft.place_at never returned _
      and Draft.replace never returned _
  }

  claim if succeeds and result is :over_quota { was_bounced() and is_untouched() }

  // After a refusal or a bounce it's known to be in no folder, so its room can be released.
  claim if not old message.may_be_placed
      and (fails Refusal(_) or (succeeds and result is :over_quota)) {
    not message.may_be_placed
  }

  // This is what a sender that died leaves, and it would wipe out the original.
  if wanted.old_path() is not none and declared_size is none and message.size == 0 {
    wanted.check(mailbox)  // A refusal comes first.
    fail Mishap.empty_input
  }

  size = declared_size else message.size
  for judgment in 0..max_judgments {
    if get_room(mailbox, message, wanted, size) is :over_quota { return :over_quota }
    if judgment == 0 {
      if not message.is_filled { message.fill(declared_size) }
      message.sync()
    }

    if place_and_confirm(mailbox, edit message, wanted) is :placed { return :accept(wanted.path) }
  }

  fail Delay.lost_room
}

fn get_room(mailbox: Mailbox, message: Draft, wanted: Target, size: Size) -> Grant {
  claim if succeeds and result is :over_quota { was_bounced() }

  decision = room.reserve(mailbox, message, size, wanted.original())
  wanted.check(mailbox)  // A refusal comes before the quota's answer.
  room.grant(decision)
}

type Placement =
  | placed
  | judge_again  // What the original frees may have changed, so the room has been released.

fn place_and_confirm(mailbox: Mailbox, edit message: Draft, wanted: Target) -> Placement {
  // A replacement counts only on the room that its original was found to free in this turn.
  claim before Draft.replace(_, _, _, _, _, freed) {
    last Original.gain returned gain and freed == gain.freed()
  }

  claim before Original.gain(_, size) {
    last crediting.look_up returned found and size == found?.size
  }

  // Nothing is confirmed, and the original isn't removed, until the message has been placed.
  claim before confirm_and_credit(_, _, _, _, _) {
    Draft.place_at returned _ or Draft.replace returned _
  }

  claim if succeeds {
    match result {
      :placed => confirm_and_credit called and was_placed(wanted.original() is not none)
      :judge_again => is_untouched()
    }
  }

  // Only the original's own charge is credited, and only once that file has no name left.
  claim before crediting.credit(_, _, credited) {
    last crediting.look_up returned some(found)
      and credited == found
      and Draft.remove_replaced returned _
      and last crediting.is_unlinked returned true
  }

  var turn = mailbox.take_turn()
  wanted.check(mailbox)
  var charged: Charge? = none, gain = Gain.nothing
  if wanted.original() is some(replaced) {
    charged = crediting.look_up(mailbox, turn, replaced.file)
    gain = replaced.gain(charged?.size)
  }

  :sound(journal) = turn.reading else fail Delay.lost_room
  need = Need { size: message.size, freed: gain.freed() }
  if not admission.may_place(journal.tally, turn.limits, message.name, need) {
    held = journal.tally.reserved.get(message.name) else fail Delay.lost_room
    if held == need and gain is not :after_recount { fail Delay.lost_room }
    room.release_in_turn(edit turn, message.name)
    return :judge_again
  }

  wanted.make_folder(mailbox)
  if wanted.original() is some(replaced) {
    message.replace(mailbox, turn, wanted, replaced, need.freed)
  } else {
    message.place_at(mailbox, turn, wanted)
  }

  // The message has been saved, so nothing may fail from here on.
  try_or_log(() => confirm_and_credit(mailbox, edit turn, message, wanted, charged))
  :placed
}

// Until the confirmation, the original's charge covers the new message. So the original is kept
// that long, or a file that got its inode might be credited with that charge.
fn confirm_and_credit(
  mailbox: Mailbox,
  edit turn: Turn,
  message: Draft,
  wanted: Target,
  charged: Charge?,
) {
  proved require if charged is some(found) and turn.reading is :sound(journal) {
    found.is_held_in_full(journal)
  }

  room.confirm(edit turn, message)
  replaced = wanted.original() else return
  message.remove_replaced(mailbox)
  crediting.credit_if_gone(edit turn, replaced.file, replaced.file_name, charged)
}
