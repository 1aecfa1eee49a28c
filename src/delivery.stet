// Delivers one message: reserve its size, write it, place it, and confirm it.
import ./admission
import ./chores { try_or_log }
import ./draft { Draft }
import ./mailbox { Mailbox, Turn }
import ./maildir
import ./recount
import ./room { Answer, Delay }
import ./usage { Need }

// Reads the message from standard input. With `declared_size`, it answers before reading anything
// that doesn't fit.
pub fn deliver(mailbox: Mailbox, declared_size: Size?) -> Answer {
  // A message is accepted only once it has been synced and placed, and it isn't removed again.
  claim before Draft.place(_, _, _) { Draft.sync returned _ }
  claim if succeeds and result is :accept(_) {
    Draft.place returned _ and Draft.discard never called
  }

  // It's bounced only by the latest decision, which was made on a verified tally, and isn't placed.
  claim if succeeds and result is :over_quota {
    last admission.decide(standing: :verified) returned :over_quota and Draft.place never called
  }

  // The file is written once, from its start. All else that's written is the quota's own files.
  claim never uses Disk.write_at except [
    Draft.fill,
    Turn.record,
    recount.run,
    recount.Recount.finish,
  ]
  claim before Draft.fill(filled, _) { filled.size == 0 and Draft.fill never called }

  // Folders are listed only to recount or to take a fingerprint.
  claim never uses Fs.list except [recount.run, maildir.fingerprint]

  // Neither is done for a message that fits a sound, short tally.
  claim before recount.run(_, _) { room.has_reason_to_list() }
  claim before maildir.fingerprint(_) { room.has_reason_to_list() }

  // Room is never released for a message that may have reached a folder.
  claim before room.release(_, _) { Draft.place never called }

  var message = draft.create(mailbox)
  answer = offer(mailbox, edit message, declared_size) catch e {
    room.give_up(mailbox, message)
    fail e
  }

  if answer is :over_quota { try_or_log(() => message.discard(mailbox)) }
  answer
}

fn offer(mailbox: Mailbox, edit message: Draft, declared_size: Size?) -> Answer {
  // The size that's judged is the one that was declared, or else that of what was written.
  claim before room.reserve(_, draft, size, replaced) {
    replaced is none
      and if declared_size is some(declared) {
        size == declared
      } else {
        size == draft.size and Draft.fill returned _
      }
  }

  // All of the message is written before it's synced.
  claim before Draft.sync(_) { Draft.fill returned _ }

  if declared_size is none { message.fill(none) }
  decision = room.reserve(mailbox, message, declared_size else message.size, replaced: none)
  if room.grant(decision) is :over_quota { return :over_quota }

  if declared_size is not none { message.fill(declared_size) }
  message.sync()
  place_and_confirm(mailbox, edit message)
  :accept(message.path())
}

fn place_and_confirm(mailbox: Mailbox, edit message: Draft) {
  // Only a message that has been placed is confirmed, at the size of what was written.
  claim before Turn.record(_, entry) {
    Draft.place returned _
      and entry.action is :confirm
      and entry.name == old message.name
      and entry.size == old message.size
  }

  claim if succeeds { Turn.record called }

  // This syncs the folder's name even if it's there, since whoever made it may not have.
  mailbox.top.make_folders("new")

  var turn = mailbox.take_turn()
  :sound(journal) = turn.reading else fail Delay.lost_room
  need = Need { size: message.size }
  if not admission.may_place(journal.tally, turn.limits, message.name, need) {
    fail Delay.lost_room
  }

  message.place(mailbox, turn)

  // The message has been delivered, so to fail now would have it sent twice.
  try_or_log(() => room.confirm(edit turn, message))
}
