// Tests a mailbox whose empty folders were dropped, as by a restore.
import server/scenarios { run_command }
import ./scenes { as_other_program, expect_nothing_held, messages, with_mailbox }

test "a mailbox with no tmp or no new takes mail" with scenarios {
  with_mailbox(() => {
    missing = each("tmp", "new")
    as_other_program(box => box.remove(missing))
    expect run_command(each("deliver box", "save box cur/a"), input: "hi\n").exit_code == 0
    expect messages() == [3]
    expect_nothing_held()
  })
}
