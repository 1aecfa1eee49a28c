// These tests run the real main on a simulated machine.
import server/scenarios { CommandResult, run_command, write_file }
import ./scenes { as_other_program, bounced, with_mailbox }

test "limits can be set, changed and shown" with scenarios {
  with_mailbox(() => {
    expect run_command("status box").stdout
      == "limit: 100 bytes in 4 messages\nthere's no tally until the first recount\n"
    expect run_command("limit box --bytes 2K --messages 1").exit_code == 0
    expect run_command("status box").stdout.starts_with("limit: 2048 bytes in 1 message\n")
  })
}

test "limits don't change during another command's turn" with scenarios {
  with_mailbox(() => {
    as_other_program(box => {
      _turn = box.subfolder("quota").lock()
      expect run_command("limit box --bytes 1 --messages 1").exit_code == 75
    })

    expect run_command("status box").stdout.starts_with("limit: 100 bytes in 4 messages\n")
  })
}

test "a limit that isn't a size is refused" with scenarios {
  with_mailbox(() => {
    limits = each(
      "--bytes=-1 --messages 1",
      "--bytes 1X --messages 1",
      "--bytes 1 --messages=-1",
      "--bytes 1",
    )
    expect run_command("limit box {limits}").exit_code == 2
  })
}

test "missing or damaged limits are never guessed at" with scenarios {
  with_mailbox(() => {
    write_file("other/cur/a", "x")
    expect run_command("status other") == CommandResult {
      exit_code: 75,
      stderr: "mailquota: the mailbox has no limits yet: set them with the limit command\n",
    }

    write_file("box/quota/limits", each("", "00000000 100 4\n"))
    expect run_command("status box").stderr.contains("quota/limits is damaged")
  })
}

test "a mailbox that other programs have filled is counted, explained and repaired" with scenarios {
  with_mailbox(() => {
    write_file("box/cur/a:2,S", "aaaa\n")
    write_file("box/.Trash/cur/b", "bb\n")
    write_file("box/cur/.hidden", "h\n")
    write_file("box/Plain/cur/c", "c\n")
    expect run_command("limit box --bytes 1K --messages 3") == CommandResult {}
    expect run_command("recount box").stdout
      == "counted: 8 bytes in 2 messages\nthere was no tally to compare with\n"

    write_file("box/cur/a:2,S", "aaaaaaa\n")
    write_file("box/new/x y%", "stray\n")
    expect run_command("recount box").stdout.lines() == [
      "counted: 17 bytes in 3 messages",
      "drift: +9 bytes, +1 message",
      "  +3 bytes, +0 messages: a has changed size",
      "  +6 bytes, +1 message: x%20y%25 was added by another program",
    ]
    expect run_command("deliver box") == bounced

    write_file("box/quota/tally", "junk\n")
    expect run_command("status box").stdout
      == "limit: 1024 bytes in 3 messages\nthe tally is damaged at line 1, and needs a recount\n"
    expect run_command("delete box .Trash/cur/b") == CommandResult {}
    result = run_command("deliver box --size 5", input: "hi\n")
    expect result.exit_code == 75
      and result.stdout == "try later: the message's size isn't the 5 that --size gave\n"
      and result.stderr.contains("damaged")
    expect run_command("status box").stdout
      == "limit: 1024 bytes in 3 messages\nstored: 14 bytes in 2 messages\n"
  })
}
