// These tests run the real main on a simulated machine.
import server/scenarios { CommandResult, run_command, write_file }
import ./scenes { as_other_program, with_mailbox }

test "limits can be set, changed and shown" with scenarios {
  with_mailbox(() => {
    expect run_command("status box").stdout
      == "limit: 100 bytes in 4 messages\nthere's no tally until the first recount\n"
    expect run_command("limit box --bytes 2K --messages 1").exit_code == 0
    expect run_command("status box").stdout.starts_with("limit: 2048 bytes in 1 message\n")
  })
}

test "limits don't change during another command's turn" with scenarios {
  with_mailbox(() => {
    as_other_program(box => {
      _turn = box.subfolder("quota").lock()
      expect run_command("limit box --bytes 1 --messages 1").exit_code == 75
    })

    expect run_command("status box").stdout.starts_with("limit: 100 bytes in 4 messages\n")
  })
}

test "a limit that isn't a size is refused" with scenarios {
  with_mailbox(() => {
    limits = each(
      "--bytes=-1 --messages 1",
      "--bytes 1X --messages 1",
      "--bytes 1 --messages=-1",
      "--bytes 1",
    )
    expect run_command("limit box {limits}").exit_code == 2
  })
}

test "missing or damaged limits are never guessed at" with scenarios {
  with_mailbox(() => {
    write_file("other/cur/a", "x")
    expect run_command("status other") == CommandResult {
      exit_code: 75,
      stderr: "mailquota: the mailbox has no limits yet: set them with the limit command\n",
    }

    write_file("box/quota/limits", each("", "00000000 100 4\n"))
    expect run_command("status box").stderr.contains("quota/limits is damaged")
  })
}
