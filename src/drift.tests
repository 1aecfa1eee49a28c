import ./census { Message }
import ./journal { Baseline }
import ./tally { Action, Entry }
import ./usage { Usage }

// What becomes of one message between two recounts.
type Fate =
  | kept
  | deleted
  | delivered
  | delivered_and_deleted
  | released
  | still_under_way
  | died_before_placing
  | died_after_placing
  | added_outside
  | added_outside_and_deleted
  | added_outside_and_credited  // Only an earlier version's tally has such a credit.
  | removed_outside
  | delivered_and_removed_outside
  | grown

// Whether the first recount found it, its entries in the tally, and whether the second finds it.
table history(fate: Fate) -> (Bool, List<Action>, Bool) {
  :kept or :grown                          => (true, [], true)
  :deleted                                 => (true, [:credit], false)
  :delivered                               => (false, [:reserve, :confirm], true)
  :delivered_and_deleted                   => (false, [:reserve, :confirm, :credit], false)
  :released                                => (false, [:reserve, :release], false)
  :still_under_way or :died_before_placing => (false, [:reserve], false)
  :died_after_placing                      => (false, [:reserve], true)
  :added_outside                           => (false, [], true)
  :added_outside_and_deleted               => (false, [], false)
  :added_outside_and_credited              => (false, [:credit], false)
  :removed_outside                         => (true, [], false)
  :delivered_and_removed_outside           => (false, [:reserve, :confirm], false)
}

fn expected_finding(fate: Fate, name: Str, size: Size) -> Finding? {
  (cause, bytes, messages) = match fate {
    :kept | :deleted | :delivered | :delivered_and_deleted | :released | :still_under_way =>
      return none
    :died_before_placing => (Cause.never_placed, -size, -1)
    :died_after_placing => (Cause.never_confirmed, 0, 0)
    :added_outside_and_deleted => return none
    :added_outside | :added_outside_and_credited => (Cause.appeared, size, 1)
    :removed_outside | :delivered_and_removed_outside => (Cause.vanished, -size, -1)
    :grown => (Cause.resized, 1, 0)
  }

  Finding { name, cause, difference: Difference { bytes, messages } }
}

test "each difference is traced to its message and its cause" (fates: List<(Fate, u8)>) {
  var earlier = List<Message>(), found = List<Message>(), expected = List<Finding>()
  var entries = List<Entry>(), abandoned = List<Entry>()
  for index, (fate, size) in fates {
    name = index.zero_pad(6)
    (was_there, actions, is_there) = history(fate)
    if was_there { earlier.push(Message { name, size }) }
    for action in actions { entries.push(Entry { action, name, size }) }
    if is_there {
      found.push(Message { name, size: Int(size) + if fate is :grown { 1 } else { 0 } })
    }

    if fate is :died_before_placing | :died_after_placing {
      abandoned.push(Entry { action: :reserve, name, size })
    }

    if expected_finding(fate, name, size) is some(finding) { expected.push(finding) }

    // This one stays, so that the tally always has enough for a credit.
    earlier.push(Message { name: "{name} spare", size })
    found.push(Message { name: "{name} spare", size })
  }

  counted = Usage { bytes: earlier.sum(message => message.size), messages: earlier.size }
  var (log, _) = journal.start(Baseline { counted, id: "1f" })
  for entry in entries { expect log.add(entry) is not none }

  drift = explain(log, abandoned, earlier, found)
  expect drift.findings == expected and drift.unexplained == Difference {}

  // Without the earlier list, the drift is the same, and only the dead deliveries are named.
  blind = explain(log, abandoned, none, found)
  expect blind.total == drift.total and blind.findings.size == abandoned.size
}
