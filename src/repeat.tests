// Tests a save that's sent again.
import file_details
import io
import tasks
import server/scenarios {
  CommandResult, HostProcess, main_host, power_loss, read_file, run_command, start_command, wait,
  write_file,
}
import ./scenes {
  accepted, as_other_program, expect_no_drift, expect_nothing_held, expect_to_fill_exactly,
  finish_input, interrupted_by, messages, plant, run_save, send, sizes_in, start_save, stored,
  with_mailbox,
}
import ./stamp { Stamp }
import ./versions { drop_second_name, new_text, old_text, replace_at, save_old_draft, texts }

fn stamp_at(path: Str) -> Stamp {
  var found: Stamp? = none
  as_other_program(box => { found = stamp.at(box, path) })
  found else panic("nothing is at {path}")
}

test "a repeat is accepted whatever the limits, and leaves the file and the tally as they were"
    with scenarios {
  with_mailbox(() => {
    size = each(0, 60)
    if each(false, true) {
      plant("cur/a", size)
    } else {
      expect run_save("cur/a", size).exit_code == 0
    }

    limits = each("--bytes 200 --messages 4", "--bytes 60 --messages 1", "--bytes 0 --messages 0")
    expect run_command("limit box {limits}").exit_code == 0
    if each(false, true) { write_file("box/quota/tally", "damage") }
    (file, tally) = (stamp_at("cur/a"), read_file("box/quota/tally"))
    wait(1m)
    expect run_save("cur/a {each("", "--size {size}")}", size) == accepted("cur/a")
    expect stamp_at("cur/a") == file and read_file("box/quota/tally") == tally
    expect messages() == [size] and sizes_in("/tmp/").is_empty()
  })
}

test "any other message at the path is still a clash, with no wait for the tally" with scenarios {
  with_mailbox(() => {
    expect run_command("save box cur/a", input: "hello").exit_code == 0
    (options, text) = each(
      ("", "hellp"),
      ("", "Hello"),
      ("", "hell"),
      ("", "hello\n"),
      ("", ""),
      ("--size 5", "hellp"),
    )
    as_other_program(box => {
      _turn = box.subfolder("quota").lock()
      expect run_command("save box cur/a {options}", input: text) == CommandResult {
        exit_code: 73,
        stderr: "mailquota: can't save cur/a: something else is at that path\n",
      }
    })

    expect read_file("box/cur/a") == "hello"
    expect_nothing_held()
  })
}

test "so is a symbolic link to the same bytes, or a message that can't be read" with scenarios {
  with_mailbox(() => {
    expect run_save("cur/a", 1).exit_code == 0
    as_other_program(box => file_details.make_symlink_below(box, "cur/link", "a"))
    expect run_save("cur/link {each("", "--size 1")}", 1).exit_code == 73
    as_other_program(box => file_details.set_metadata(box, "cur/a", mode: 0))
    expect run_save("cur/a", each(1, 2)).exit_code == 73
  })
}

test "another size is refused before the input, and input of another length means try later"
    with scenarios {
  with_mailbox(() => {
    expect run_save("cur/a", 5).exit_code == 0
    expect start_command("save box cur/a --size {each(4, 6)}").wait_for_exit(1m) == 73
    expect run_save("cur/a --size 5", each(4, 6)).exit_code == 75
    expect_nothing_held()
  })
}

test "a repeat holds no room while it reads its input" with scenarios {
  with_mailbox(() => {
    expect run_save("cur/a", 30).exit_code == 0
    slow = start_save("cur/a --size 30")
    expect send(70).exit_code == 0 and finish_input(slow, 30) == 0
    expect_no_drift()
  })
}

test "once the message has been moved or deleted, it's an ordinary save" with scenarios {
  with_mailbox(() => {
    (size, is_moved, code, count) = each((30, true, 0, 2), (60, true, 77, 1), (60, false, 0, 1))
    expect run_save("cur/a", size).exit_code == 0
    slow = start_save("cur/a {each("", "--size {size}")}")
    if is_moved {
      as_other_program(box => box.rename("cur/a", "cur/a:2,S"))
    } else {
      as_other_program(box => box.remove("cur/a"))
    }

    expect finish_input(slow, size) == code and messages() == List.filled(count, size)
    expect read_file("box/cur/a")?.size == if code == 0 { size } else { none }
    expect_nothing_held()
  })
}

test "a different message at the start is a clash, unless the same one takes its place"
    with scenarios {
  with_mailbox(() => {
    expect run_command("save box cur/a", input: "hello").exit_code == 0
    slow = start_save("cur/a {each("", "--size 5")}")
    as_other_program(box => box.rename("cur/a", "cur/a:2,S"))
    code = each(0, 73)
    if code == 0 { plant("cur/a", 5) }
    expect finish_input(slow, 5) == code and messages() == if code == 0 { [5, 5] } else { [5] }
    expect_nothing_held()
  })
}

test "a repeat makes the message durable, even if whoever put it there didn't" with scenarios {
  with_mailbox(() => {
    as_other_program(box => {
      box.make_folders(".Sent/cur", durable: false)
      box.save_new(".Sent/cur/a", "xxx", durable: false)
    })

    expect run_save(".Sent/cur/a", 3) == accepted(".Sent/cur/a")
    main_host().edit_disk(disk => disk.restart(each(0..10)))
    expect read_file("box/.Sent/cur/a") == "xxx"
  })
}

test "a draft is sent twice in a full mailbox, and is there once" with scenarios {
  with_mailbox(() => {
    (draft_path, sent) = (".Drafts/cur/d1:2,D", ".Sent/cur/s1:2,S")
    text = "Dear Ann, see you on Tuesday.\n"
    expect run_command("limit box --bytes 30 --messages 1") == CommandResult {}
    expect run_command("save box {draft_path}", input: "Dear Ann,\n") == accepted(draft_path)
    for _ in 0..2 {
      expect run_command("save box {sent} --replace {draft_path}", input: text) == accepted(sent)
    }

    expect run_command("save box {sent} --size 30", input: text) == accepted(sent)
    expect run_command("save box {sent} --size 30", input: "Dear Ann, see you on Tuesday.!")
      is CommandResult { exit_code: 73, stdout: "", .. }
    expect run_command("save box {sent}", input: "Dear Ann, see you on Tuesday.")
      is CommandResult { exit_code: 73, stdout: "", .. }
    expect run_command("recount box").stdout == "counted: 30 bytes in 1 message\ndrift: none\n"
  })
}

test "a repeat is accepted if the old message has gone, or is the very same file" with scenarios {
  with_mailbox(() => {
    expect run_save("cur/a", 60).exit_code == 0
    plant("cur/d/a", 0)
    as_other_program(box => file_details.make_hard_link_in(box, "cur/a", "new/link"))
    (file, tally) = (stamp_at("cur/a"), read_file("box/quota/tally"))
    wait(1m)
    old_path = each("cur/a", "new/link", "cur/gone", ".Gone/cur/a", "cur/d", "quota/limits")
    expect run_save("cur/a --replace {old_path} {each("", "--size 60")}", 60) == accepted("cur/a")
    expect stamp_at("cur/a") == file and stamp_at("new/link") == file
    expect read_file("box/quota/tally") == tally
    expect_nothing_held()
  })
}

test "it's refused while another message is at the old path, which would be a second version"
    with scenarios {
  with_mailbox(() => {
    (old_size, size) = (each(10, 30), each(30, 31))
    expect run_save("cur/a", 30).exit_code == 0 and run_save("cur/old", old_size).exit_code == 0
    if each(false, true) {
      as_other_program(box => file_details.set_metadata(box, "cur/old", mode: 0))
    }

    expect run_save("cur/a --replace cur/old", size).exit_code == 73
    expect messages() == [old_size, 30]
    expect_nothing_held()
  })
}

test "a message is still replaced by one of its size that differs" with scenarios {
  with_mailbox(() => {
    expect run_save("cur/a", 100).exit_code == 0
    text = "{"x".repeat(99)}y"
    expect run_command("save box cur/a --replace cur/a {each("", "--size 100")}", input: text)
      == accepted("cur/a")
    expect read_file("box/cur/a") == text
    expect_no_drift()
  })
}

test "a replacement whose message has been moved finds no old one" with scenarios {
  with_mailbox(() => {
    expect run_save("cur/a", 30).exit_code == 0
    slow = start_save("cur/a --replace {each("cur/a", "cur/gone")} {each("", "--size 30")}")
    as_other_program(box => box.rename("cur/a", "cur/a:2,S"))
    expect finish_input(slow, 30) == 66 and messages() == [30]
    expect_nothing_held()
  })
}

test "a message that comes while the input is read is repeated, and the room is given back"
    with scenarios {
  with_mailbox(() => {
    expect run_save("cur/old", 10).exit_code == 0
    (path, options) =
      each(("cur/a", ""), ("cur/a", "--replace cur/old"), ("cur/old", "--replace cur/old"))
    slow = start_save("{path} {options} {each("", "--size 40")}")
    (text, code) = each(("x", 0), ("y", if path == "cur/old" { 66 } else { 73 }))
    if each(false, true) {
      expect run_command("save box {path} {options}", input: text.repeat(40)).exit_code == 0
    } else {
      as_other_program(box => {
        if options != "" { box.remove("cur/old") }
        box.save_new(path, text.repeat(40))
      })
    }

    expect run_command("limit box --bytes {each(0, 100)} --messages 4").exit_code == 0
    (file, charged) = (stamp_at(path), stored())
    expect finish_input(slow, 40) == code and stamp_at(path) == file
    if code == 0 { expect stored() == charged }
    expect_nothing_held()
  })
}

test "so is one that another program puts there at any point" with scenarios {
  set_time_limit(120s)
  with_mailbox(() => {
    expect send(10).exit_code == 0
    (result, file) = interrupted_by("save box cur/a {each("", "--size 5")}", "hello", () => {
      as_other_program(box => {
        if not box.exists("cur/a") { box.save_new("cur/a", "hello") }
      })

      stamp_at("cur/a").id
    })

    expect result == accepted("cur/a") and stamp_at("cur/a").id == file and messages() == [5, 10]
    expect_nothing_held()
  })
}

// Starts a save of 5 bytes, and acts while it waits for its first turn.
fn start_before_turn(input: [u8]?, act: fn(io.Folder) fails io.Error) -> HostProcess {
  var process: HostProcess? = none
  as_other_program(box => {
    _turn = box.subfolder("quota").lock()
    process = start_command("save box cur/a --size 5", piped_input: input)
    wait(1s)
    act(box)
  })

  wait(1s)
  process else panic("it was started")
}

test "one that changes after it was compared is compared again" with scenarios {
  with_mailbox(() => {
    expect run_command("save box cur/a", input: "hello").exit_code == 0
    (change, code, text) =
      each((0, 73, "hellp"), (1, 73, "hellp"), (2, 0, "hello"), (3, 0, "hello"))
    process = start_before_turn("hello".bytes, box => match change {
      0 => box.open_to_write("cur/a").write_at(4, "p")
      1 | 2 => box.save("cur/a", text)
      else => box.remove("cur/a")
    })

    expect process.exit_code() == code and read_file("box/cur/a") == text
    expect_nothing_held()
  })
}

test "a save that finds its path taken, and then vacant, isn't told of a clash" with scenarios {
  with_mailbox(() => {
    expect send(10).exit_code == 0
    slow = start_before_turn(none, box => box.save_new("cur/a", "xxxxx"))
    as_other_program(box => box.rename("cur/a", "cur/a:2,S"))
    expect finish_input(slow, 5) == 75
    expect_nothing_held()
  })
}

test "a replacement that's sent again at any point of the first is accepted, or made to wait"
    with scenarios {
  set_time_limit(120s)
  with_mailbox(() => {
    expect run_save("cur/old", 10).exit_code == 0
    path = each("cur/old", ".Sent/cur/a")
    command = "save box {path} --replace cur/old {each("", "--size 5")}"
    (first, second) = interrupted_by(command, "hello", () => {
      process = start_command(command, piped_input: "hello".bytes)
      wait(1s)
      process
    })

    expect first == accepted(path) and second.wait_for_exit(1m) == 0
    expect messages() == [5] and stored() == "5 bytes in 1 message"
    expect_nothing_held()
    expect_no_drift()
  })
}

test "one that's overtaken at any point by the same replacement leaves that one's file"
    with scenarios {
  set_time_limit(120s)
  with_mailbox(() => {
    expect run_save("cur/old", 10).exit_code == 0
    path = each("cur/old", "cur/a")
    command = "save box {path} --replace cur/old {each("", "--size 5")}"
    (slow, placed) = interrupted_by(command, "hello", () => {
      is_accepted = run_command("--wait 1s {command}", input: "hello").exit_code == 0
      if is_accepted { stamp_at(path).id } else { none }
    })

    expect slow == accepted(path) and messages() == [5]
    if placed is some(id) { expect stamp_at(path).id == id }
    expect_no_drift()
  })
}

test "identical saves at once are all accepted, and charged once" with scenarios {
  with_mailbox(() => {
    expect run_save("cur/old", 10).exit_code == 0
    (options, after) = each(("cur/a", [10, 20]), ("cur/a --replace cur/old", [20]))
    codes = simulate(only: [], () => tasks.map_index(3, i => {
      run_save("{options} {if i == 0 { "--size 20" } else { "" }}", 20).exit_code
    }))

    expect codes == [0, 0, 0] and messages() == after
    expect_nothing_held()
    expect_no_drift()
  })
}

test "whatever became of a save, sending it again leaves one copy, even after a power cut"
    with scenarios {
  set_time_limit(120s)
  with_mailbox(() => {
    save_old_draft()
    (path, is_replacement) =
      each((".Sent/cur/a", false), (".Sent/cur/a", true), (".Drafts/cur/old", true))
    command = if is_replacement { replace_at(path) } else { "save box {path}" }
    text = if is_replacement { new_text } else { "sent" }
    _ = simulate(() => run_command(command, input: text))
    expect run_command(command, input: text).stdout == "accept {path}\n"
    power_loss()
    expect read_file("box/{path}") == text
      and texts() == if is_replacement { [text] } else { [text, old_text] }
    drop_second_name(path)
    expect_to_fill_exactly()
  })
}

test "whatever fails in a repeat, it's never refused, and the message and the tally stay"
    with scenarios {
  with_mailbox(() => {
    save_old_draft()
    command = replace_at(each(".Drafts/cur/old", ".Sent/cur/a"))
    expect run_command(command, input: new_text).exit_code == 0
    tally = read_file("box/quota/tally")
    result = simulate(() => run_command(command, input: new_text))
    expect result.exit_code is 0 | 75 | 137 | 143  // The last two are SIGKILL and SIGTERM.
    expect texts() == [new_text] and read_file("box/quota/tally") == tally
  })
}
