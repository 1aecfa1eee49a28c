import file_details
import server/scenarios {
  CommandResult, power_loss, read_file, remove_file, run_command, wait, write_file,
}
import ./scenes {
  as_other_program, expect_no_drift, expect_nothing_held, finish_delivery, messages, plant, send,
  send_to, start_save, with_mailbox,
}
import ./stamp { Stamp }

fn accepted(path: Str) -> CommandResult { CommandResult { stdout: "accept {path}\n" } }

fn stamp_at(path: Str) -> Stamp {
  var found: Stamp? = none
  as_other_program(box => { found = stamp.at(box, path) })
  found else panic("nothing is at {path}")
}

test "a repeat is accepted whatever the limits, and leaves the file and the tally as they were"
    with scenarios {
  with_mailbox(() => {
    size = each(0, 60)
    if each(false, true) {
      plant("cur/a", size)
    } else {
      expect send_to("cur/a", size).exit_code == 0
    }

    limits = each("--bytes 200 --messages 4", "--bytes 60 --messages 1", "--bytes 0 --messages 0")
    expect run_command("limit box {limits}").exit_code == 0
    if each(false, true) { write_file("box/quota/tally", "damage") }
    (file, tally) = (stamp_at("cur/a"), read_file("box/quota/tally"))
    wait(1m)
    expect send_to("cur/a {each("", "--size {size}")}", size) == accepted("cur/a")
    expect stamp_at("cur/a") == file and read_file("box/quota/tally") == tally
    expect messages() == [size] and scenes.sizes_in("/tmp/").is_empty()
  })
}

test "any other message at the path is still a clash, with no wait for the tally" with scenarios {
  with_mailbox(() => {
    expect run_command("save box cur/a", input: "hello").exit_code == 0
    (options, text) = each(
      ("", "hellp"),
      ("", "Hello"),
      ("", "hell"),
      ("", "hello\n"),
      ("", ""),
      ("--size 5", "hellp"),
    )
    as_other_program(box => {
      _turn = box.subfolder("quota").lock()
      expect run_command("save box cur/a {options}", input: text) == CommandResult {
        exit_code: 73,
        stderr: "mailquota: can't save cur/a: something else is at that path\n",
      }
    })

    expect read_file("box/cur/a") == "hello"
    expect_nothing_held()
  })
}

test "so is a symbolic link to the same bytes, or a message that can't be read" with scenarios {
  with_mailbox(() => {
    expect send_to("cur/a", 1).exit_code == 0
    as_other_program(box => file_details.make_symlink_below(box, "cur/link", "a"))
    expect send_to("cur/link {each("", "--size 1")}", 1).exit_code == 73
    as_other_program(box => file_details.set_metadata(box, "cur/a", mode: 0))
    expect send_to("cur/a", each(1, 2)).exit_code == 73
  })
}

test "another size is refused before the input, and input of another length means try later"
    with scenarios {
  with_mailbox(() => {
    expect send_to("cur/a", 5).exit_code == 0
    expect scenarios.start_command("save box cur/a --size {each(4, 6)}").wait_for_exit(1m) == 73
    expect send_to("cur/a --size 5", each(4, 6)).exit_code == 75
    expect_nothing_held()
  })
}

test "a repeat holds no room while it reads its input" with scenarios {
  with_mailbox(() => {
    expect send_to("cur/a", 30).exit_code == 0
    slow = start_save("cur/a --size 30")
    expect send(70).exit_code == 0 and finish_delivery(slow, 30) == 0
    expect_no_drift()
  })
}

test "once the message has been moved or deleted, it's an ordinary save" with scenarios {
  with_mailbox(() => {
    (size, is_moved, code, count) = each((30, true, 0, 2), (60, true, 77, 1), (60, false, 0, 1))
    expect send_to("cur/a", size).exit_code == 0
    slow = start_save("cur/a {each("", "--size {size}")}")
    if is_moved {
      as_other_program(box => box.rename("cur/a", "cur/a:2,S"))
    } else {
      as_other_program(box => box.remove("cur/a"))
    }

    expect finish_delivery(slow, size) == code and messages() == List.filled(count, size)
    expect read_file("box/cur/a")?.size == if code == 0 { size } else { none }
    expect_nothing_held()
  })
}

test "a different message at the start is a clash, unless the same one takes its place"
    with scenarios {
  with_mailbox(() => {
    expect run_command("save box cur/a", input: "hello").exit_code == 0
    slow = start_save("cur/a {each("", "--size 5")}")
    as_other_program(box => box.rename("cur/a", "cur/a:2,S"))
    code = each(0, 73)
    if code == 0 { plant("cur/a", 5) }
    expect finish_delivery(slow, 5) == code and messages() == if code == 0 { [5, 5] } else { [5] }
    expect_nothing_held()
  })
}

test "a repeat makes the message durable, even if whoever put it there didn't" with scenarios {
  with_mailbox(() => {
    as_other_program(box => {
      box.make_folders(".Sent/cur", durable: false)
      box.save_new(".Sent/cur/a", "xxx", durable: false)
    })

    expect send_to(".Sent/cur/a", 3) == accepted(".Sent/cur/a")
    scenarios.main_host().edit_disk(disk => disk.restart(each(0..10)))
    expect read_file("box/.Sent/cur/a") == "xxx"
  })
}
