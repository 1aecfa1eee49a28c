// Saves one message at a path that the caller chose. It gets its room just as a delivery does.
import ./admission
import ./charge { Charge }
import ./chores { tidy }
import ./deletion
import ./delivery { Answer, Delay }
import ./draft { Draft }
import ./mailbox { Mailbox, Turn }
import ./maildir
import ./original { Gain }
import ./tally { Entry }
import ./target { Target }
import ./usage { Need }

// Reads the message from standard input. The paths are relative to the mailbox, as in
// .Sent/cur/NAME.
pub fn save(mailbox: Mailbox, path: Str, replaced_path: Str?, declared_size: Size?) -> Answer {
  wanted = target.find(mailbox, path, replaced_path)
  var message = draft.create(mailbox, saved_as: maildir.unique_name(wanted.file_name))
  answer = offer(mailbox, edit message, wanted, declared_size) catch e {
    delivery.give_up(mailbox, message)
    fail e
  }

  if answer is :over_quota { tidy(() => message.discard(mailbox)) }
  answer
}

fn offer(mailbox: Mailbox, edit message: Draft, wanted: Target, declared_size: Size?) -> Answer {
  if declared_size is none { message.fill(none) }
  if not get_room(mailbox, message, wanted, declared_size else message.size) { return :over_quota }
  if declared_size is not none { message.fill(declared_size) }
  message.sync()
  if not place_and_confirm(mailbox, edit message, wanted) {
    // What the original frees may have changed, as when it has just been linked or counted.
    if not get_room(mailbox, message, wanted, message.size) { return :over_quota }
    if not place_and_confirm(mailbox, edit message, wanted) { fail Delay.lost_room }
  }

  :accept(wanted.path)
}

// Returns false if the message is over quota.
fn get_room(mailbox: Mailbox, message: Draft, wanted: Target, size: Size) -> Bool {
  decision = delivery.reserve(mailbox, message, size, wanted.replaced)
  wanted.check(mailbox)  // A refusal comes before the quota's answer.
  match decision {
    :accept => true
    :over_quota => false
    :wait_for_others => fail Delay.room_is_held
    :recount => panic("a recount verifies the tally")
  }
}

// Returns false, and releases the room, if the message has to be judged again.
fn place_and_confirm(mailbox: Mailbox, edit message: Draft, wanted: Target) -> Bool {
  var turn = mailbox.take_turn()
  wanted.check(mailbox)
  var charged: Charge? = none, gain = Gain.nothing
  if wanted.replaced is some(replaced) {
    charged = replaced.charge(mailbox, turn)
    gain = replaced.gain(charged?.size)
  }

  :sound(journal) = turn.reading else fail Delay.lost_room
  need = Need { size: message.size, freed: gain.freed() }
  if not admission.may_place(journal.tally, turn.limits, message.name, need) {
    held = journal.tally.reserved.get(message.name) else fail Delay.lost_room
    if held == need and gain is not :after_recount { fail Delay.lost_room }
    turn.record(Entry { action: :release, name: message.name, size: held.size })
    return false
  }

  wanted.make_folder(mailbox)
  if wanted.replaced is some(replaced) {
    message.replace(mailbox, turn, wanted, replaced, need.freed)
  } else {
    message.place_at(mailbox, turn, wanted)
  }

  // The message has been saved, so nothing may fail from here on.
  tidy(() => confirm(mailbox, edit turn, message, wanted, charged))
  true
}

// Until the confirmation, the original's charge covers the new message. So the original is kept
// that long, or a file that got its inode might be credited with that charge.
fn confirm(mailbox: Mailbox, edit turn: Turn, message: Draft, wanted: Target, charged: Charge?) {
  turn.record(Entry {
    action: :confirm,
    name: message.name,
    size: message.size,
    stamp: message.stamp,
  })

  replaced = wanted.replaced else return
  message.remove_replaced(mailbox, replaced)
  if charged is some(found) and deletion.is_unlinked(replaced.file) {
    deletion.credit(edit turn, maildir.unique_name(replaced.file_name), found)
  }
}
