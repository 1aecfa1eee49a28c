// Saves one message at a path that the caller chose. It gets its room just as a delivery does.
import ./admission
import ./chores { tidy }
import ./delivery { Answer, Delay }
import ./draft { Draft }
import ./mailbox { Mailbox }
import ./maildir
import ./tally { Entry }
import ./target { Target }
import ./usage { Need }

// Reads the message from standard input. `path` is relative to the mailbox, as in .Sent/cur/NAME.
pub fn save(mailbox: Mailbox, path: Str, declared_size: Size?) -> Answer {
  wanted = target.find(mailbox, path)
  var message = draft.create(mailbox, saved_as: maildir.unique_name(wanted.file_name))
  answer = offer(mailbox, edit message, wanted, declared_size) catch e {
    delivery.give_up(mailbox, message)
    fail e
  }

  if answer is :over_quota { tidy(() => message.discard(mailbox)) }
  answer
}

fn offer(mailbox: Mailbox, edit message: Draft, wanted: Target, declared_size: Size?) -> Answer {
  if declared_size is none { message.fill(none) }
  if not get_room(mailbox, message, wanted, declared_size else message.size) { return :over_quota }
  if declared_size is not none { message.fill(declared_size) }
  message.sync()
  place_and_confirm(mailbox, edit message, wanted)
  :accept(wanted.path)
}

// Returns false if the message is over quota.
fn get_room(mailbox: Mailbox, message: Draft, wanted: Target, size: Size) -> Bool {
  decision = delivery.reserve(mailbox, message, size)
  wanted.check(mailbox)  // A refusal comes before the quota's answer.
  match decision {
    :accept => true
    :over_quota => false
    :wait_for_others => fail Delay.room_is_held
    :recount => panic("a recount verifies the tally")
  }
}

fn place_and_confirm(mailbox: Mailbox, edit message: Draft, wanted: Target) {
  var turn = mailbox.take_turn()
  wanted.check(mailbox)
  :sound(journal) = turn.reading else fail Delay.lost_room
  if not admission.may_place(journal.tally, turn.limits, message.name, Need {
    size: message.size,
  }) {
    fail Delay.lost_room
  }

  wanted.make_folder(mailbox)
  message.place_at(mailbox, turn, wanted)

  // The message has been saved, so nothing may fail from here on.
  entry = Entry { action: :confirm, name: message.name, size: message.size, stamp: message.stamp }
  tidy(() => turn.record(entry))
}
