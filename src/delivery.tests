import file_details
import server/scenarios {
  CommandResult, read_file, read_file_bytes, remove_file, run_command, set_disk_fault,
  start_command, wait, write_file,
}
import ./scenes {
  accepted_path, as_other_program, bounced, finish_input, last_recount, messages, plant, send,
  sizes_in, start_delivery, stored, with_mailbox,
}

test "a message is accepted whole, until a limit is reached exactly" with scenarios {
  with_mailbox(() => {
    path = accepted_path(run_command("deliver box", input: "Subject: hi\r\n\r\n"))
    expect read_file("box/{path}") == "Subject: hi\r\n\r\n"

    expect send(86) == bounced
    expect send(85).exit_code == 0
    expect send(1) == bounced
    expect send(0).exit_code == 0 and send(0).exit_code == 0
    expect send(0) == bounced
    expect messages() == [0, 0, 15, 85] and sizes_in("/tmp/").is_empty()
  })
}

test "a message that's read in several pieces is charged for them all" with scenarios {
  with_mailbox(() => {
    message = List.filled_by(150_000, at => u8(at % 251))
    command = each("deliver box", "deliver box --size {message.size}")
    expect run_command("limit box --bytes {message.size - 1} --messages 4").exit_code == 0
    expect run_command(command, input: message) == bounced

    expect run_command("limit box --bytes {message.size} --messages 4").exit_code == 0
    path = accepted_path(run_command(command, input: message))
    expect read_file_bytes("box/{path}") == message
    expect stored() == "150000 bytes in 1 message"
  })
}

test "a tally that's too high bounces nothing" with scenarios {
  with_mailbox(() => {
    plant("cur/a", 100)
    expect send(50) == bounced
    remove_file("box/cur/a")
    expect send(50).exit_code == 0
  })
}

test "room that a running delivery holds means try later, even after a recount" with scenarios {
  with_mailbox(() => {
    slow = start_delivery(60)
    if each(false, true) { expect run_command("recount box").exit_code == 0 }
    expect send(41) == CommandResult {
      exit_code: 75,
      stdout: "try later: the room is reserved for other deliveries\n",
    }

    expect send(40).exit_code == 0
    expect finish_input(slow, 60) == 0
    expect messages() == [40, 60] and send(1) == bounced
  })
}

test "so does a tally that's too high beside a running delivery, with no recount" with scenarios {
  with_mailbox(() => {
    plant("cur/a", 50)
    slow = start_delivery(40)
    remove_file("box/cur/a")
    before = last_recount()
    expect send(20).exit_code == 75 and last_recount() == before
    expect finish_input(slow, 40) == 0 and send(20).exit_code == 0
  })
}

test "room that a dead delivery held is given back, and its draft is removed" with scenarios {
  with_mailbox(() => {
    plant("tmp/someone-elses", 3)
    start_delivery(60).signal(:kill)
    expect send(100).exit_code == 0
    expect sizes_in("/tmp/") == [3]
  })
}

test "a dead delivery isn't taken for a live one while another command asks about it"
    with scenarios {
  with_mailbox(() => {
    start_delivery(60).signal(:kill)
    as_other_program(box => {
      asked_about = box.open("tmp/{box.list_names("tmp")[0]}")
      asked_about.lock(shared: true)
      expect send(100).exit_code == 0
    })
  })
}

test "a delivery that answers try later after a failed sync leaves no message" with scenarios {
  with_mailbox(() => {
    expect send(10).exit_code == 0
    good_syncs = each(0..10)
    set_disk_fault(:error_after(good_syncs), optional: true)
    expect (send(20).exit_code, messages()) is (0, [10, 20]) | (75, [10])
    if good_syncs == 9 { expect messages() == [10, 20] }  // So each sync has failed in some run.
  })
}

test "a delivery that dies before reserving holds no room, and a recount removes its draft"
    with scenarios {
  with_mailbox(() => {
    wait(1m)
    expect run_command("recount box").exit_code == 0
    dying = start_command("deliver box")
    wait(1s)
    dying.signal(:kill)
    expect send(101) == bounced and send(100).exit_code == 0 and sizes_in("/tmp/") == [0]
    expect run_command("recount box").exit_code == 0 and sizes_in("/tmp/").is_empty()
  })
}

test "a message that isn't the declared size is never placed, and its room is released"
    with scenarios {
  with_mailbox(() => {
    result = run_command("deliver box --size 3", input: each("", "ab", "abcd"))
    expect result == CommandResult {
      exit_code: 75,
      stdout: "try later: the message's size isn't the 3 that --size gave\n",
    }

    expect messages().is_empty() and sizes_in("/tmp/").is_empty()
    expect read_file("box/quota/tally") is some(tally) and tally.contains(" release 3 ")
  })
}

test "a delivery whose room is taken away places nothing" with scenarios {
  with_mailbox(() => {
    slow = start_delivery(60)
    if each(false, true) {
      expect run_command("limit box --bytes 59 --messages 4").exit_code == 0
    } else {
      remove_file("box/quota/tally")
      expect send(59).exit_code == 0
    }

    expect finish_input(slow, 60) == 75 and not messages().has(60)
  })
}

test "a damaged tally is rebuilt before it's used" with scenarios {
  with_mailbox(() => {
    expect send(60).exit_code == 0
    write_file("box/quota/tally", each("", "00000000 counted 0 0\n", "\0\0\0"))
    expect send(41).exit_code == 77 and send(40).exit_code == 0
  })
}

test "a mistake in the setup means try later" with scenarios {
  with_mailbox(() => {
    expect run_command(
      each("deliver nowhere", "deliver", "deliver box --size x", "--wat deliver box")
    ).exit_code == 75
  })
}

test "the exit code is still the answer if nobody reads the output" with scenarios {
  with_mailbox(() => {
    process = start_command("deliver box")
    process.close_output()
    expect finish_input(process, 5) == 0 and messages() == [5]
  })
}

test "neither a message that fits nor a second bounce takes a recount" with scenarios {
  with_mailbox(() => {
    expect send(10).exit_code == 0
    first = last_recount()
    expect send(80).exit_code == 0 and last_recount() == first

    wait(1m)
    expect send(11) == bounced
    second = last_recount()
    expect second != first
    expect send(11) == bounced and last_recount() == second
  })
}

test "any change to the folders ends a verification" with scenarios {
  with_mailbox(() => {
    plant(".Old/cur/a", 90)
    wait(1m)
    expect send(11) == bounced
    change = each(0..4)
    as_other_program(box => match change {
      0 => box.remove(".Old/cur/a")
      1 => box.remove_tree(".Old")
      2 => {
        // A backup tool may put the folder's time back.
        modified = box.stat(".Old/cur")?.modified
        box.remove(".Old/cur/a")
        file_details.set_metadata(box, ".Old/cur", modified: modified)
      }
      else => {
        box.save("tmp/smaller", "x")
        box.rename("tmp/smaller", ".Old/cur/a")
      }
    })

    wait(each(0s, 1m))
    expect send(11).exit_code == 0
  })
}

test "a recount of folders that have only just changed verifies nothing for later" with scenarios {
  with_mailbox(() => {
    plant("cur/a", 90)
    wait(each(0s, 1.8s))
    expect send(11) == bounced and last_recount().ends_with(" -")
  })
}
