// Tests save --replace.
import file_details
import server/scenarios { CommandResult, read_file, remove_file, run_command, wait, write_file }
import ./scenes {
  accepted, as_other_program, bounced, expect_no_drift, expect_nothing_held, finish_input,
  forget_last_entries, last_recount, messages, plant, run_save, send, start_delivery, start_save,
  stored, with_mailbox,
}

// Leaves 90 bytes in the mailbox. The charge for the 30 at cur/old is in the tally or in the index.
fn save_old_in_inbox() {
  plant("cur/kept", 60)
  expect run_save("cur/old", 30).exit_code == 0
  if each(false, true) { expect run_command("recount box").exit_code == 0 }
}

fn set_limits(bytes: Size, count: Size) {
  expect run_command("limit box --bytes {bytes} --messages {count}").exit_code == 0
}

test "a draft is stripped, saved and sent in a full mailbox" with scenarios {
  with_mailbox(() => {
    plant("cur/kept:2,S", 60)
    plant("cur/big:2,S", 70)
    set_limits(100, 2)
    expect run_save("cur/lean:2,S --replace cur/big:2,S", 50).stdout == "accept cur/lean:2,S\n"
    expect run_save("cur/lean:2,S --replace cur/lean:2,S", 51) == bounced
    expect run_command("delete box cur/lean:2,S") == CommandResult {}
    expect run_save(".Drafts/cur/d1:2,D", 30).stdout == "accept .Drafts/cur/d1:2,D\n"
    expect run_save(".Sent/cur/s1:2,S --size 40 --replace .Drafts/cur/d1:2,D", 40)
      == accepted(".Sent/cur/s1:2,S")
    expect run_save(".Sent/cur/s1:2,S --replace .Drafts/cur/d1:2,D", 41)
      is CommandResult { exit_code: 73, stdout: "", .. }
    expect run_command("recount box").stdout == "counted: 100 bytes in 2 messages\ndrift: none\n"
  })
}

test "a replacement is judged without the old message, and takes no recount if it fits"
    with scenarios {
  with_mailbox(() => {
    save_old_in_inbox()
    set_limits(100, 2)
    (path, before) = (each("cur/old", "cur/old:2,S", ".Sent/new/a"), last_recount())
    expect run_save("{path} --replace cur/old {each("", "--size 40")}", 40).exit_code == 0
    expect last_recount() == before and stored() == "100 bytes in 2 messages"
    expect messages() == [40, 60] and read_file("box/{path}")?.size == 40
    expect_nothing_held()
    expect_no_drift()
    expect run_save("cur/b --replace {path}", 41) == bounced and messages() == [40, 60]
  })
}

test "one that's no larger is accepted over the limits, even if the tally can't tell its charge"
    with scenarios {
  with_mailbox(() => {
    save_old_in_inbox()
    (bytes, count) = each((10, 4), (100, 1))
    set_limits(bytes, count)
    wait(1m)
    expect run_save("cur/old --replace cur/old", 31) == bounced  // This leaves the tally verified.
    match each(0..4) {
      0 => {}
      1 => remove_file("box/quota/index")
      2 => write_file("box/quota/tally", "damage")
      else => as_other_program(box => box.save("cur/old", "y".repeat(30)))
    }

    (size, options) = each((30, ""), (0, "--size 0"))
    command = "save box cur/old --replace cur/old {options}"
    expect run_command(command, input: "z".repeat(size)).exit_code == 0
    expect messages() == [size, 60] and stored() == "{60 + size} bytes in 2 messages"
  })
}

test "an old message that was never counted frees nothing, and bounces nothing that fits"
    with scenarios {
  with_mailbox(() => {
    expect send(60).exit_code == 0
    plant("cur/old", 30)
    before = last_recount()
    if each(false, true) {
      expect run_save("cur/a --replace cur/old", 40).exit_code == 0 and last_recount() == before
    } else {
      slow = start_delivery(10)
      if each(false, true) {
        expect run_save("cur/a --replace cur/old", 41).exit_code == 77
      }

      expect run_save("cur/a --replace cur/old", 30).exit_code == 0
      expect finish_input(slow, 10) == 0
    }

    expect stored().starts_with("100 bytes") and send(1) == bounced
  })
}

test "one with another link frees nothing, even if it gets that while the input is read"
    with scenarios {
  with_mailbox(() => {
    save_old_in_inbox()
    (size, code, after) = each((10, 0, [10, 30, 60]), (11, 77, [30, 60]))
    options = if each(false, true) { "--size {size}" } else { "" }
    slow = start_save("cur/a --replace cur/old {options}")
    as_other_program(box => file_details.make_hard_link_in(box, "cur/old", "new/link"))
    expect finish_input(slow, size) == code and messages() == after
    expect_nothing_held()
    expect_no_drift()
  })
}

test "one that's first counted while the input is read is credited" with scenarios {
  with_mailbox(() => {
    expect send(60).exit_code == 0
    plant("cur/old", 30)
    slow = start_save("cur/a --replace cur/old --size 40")
    expect run_command("recount box").exit_code == 0
    expect finish_input(slow, 40) == 0 and stored() == "100 bytes in 2 messages"
    expect_no_drift()
  })
}

test "one whose save died before confirming it can be replaced in turn" with scenarios {
  with_mailbox(() => {
    plant("cur/kept", 60)
    expect run_save("cur/old", 30).exit_code == 0
    if each(false, true) {
      expect run_save("cur/old --replace cur/old", 35).exit_code == 0
      forget_last_entries(1)
    }

    forget_last_entries(1)
    expect run_save("cur/old --replace cur/old", 40).exit_code == 0
    expect stored() == "100 bytes in 2 messages"
    expect_no_drift()
  })
}

test "a running replacement keeps the old message's room, and holds only what it adds"
    with scenarios {
  with_mailbox(() => {
    save_old_in_inbox()
    (size, spare) = each((5, 10), (34, 6))
    slow = start_save("cur/old --replace cur/old --size {size}")
    if each(false, true) { expect_no_drift() }
    expect send(11) == bounced and send(spare + 1).exit_code != 0 and send(spare).exit_code == 0
    expect finish_input(slow, size) == 0 and messages() == [size, spare, 60].sorted()
    expect_no_drift()
  })
}

test "a missing old message is refused after a bad path, and before the quota" with scenarios {
  with_mailbox(() => {
    save_old_in_inbox()
    for path in ["cur/.a", "cur/d/a", "x/cur/a"] { plant(path, 0) }
    old_path =
      each("cur/none", "cur/.a", "cur/d", "x/cur/a", "../cur/a", ".No/cur/a", "quota/limits")
    (path, code) = each(("cur/a", 66), ("cur/kept", 73), ("tmp/a", 73))
    result = run_save("{path} --replace {old_path}", 101)
    expect result.exit_code == code and result.stdout == "" and result.stderr != ""
    expect_nothing_held()
  })
}

test "so is one that's moved, deleted or replaced while the input is read" with scenarios {
  with_mailbox(() => {
    save_old_in_inbox()
    (options, size) = each(("", 0), ("", 35), ("", 101), ("--size 35", 35))
    slow = start_save("{each("cur/old", ".Sent/cur/a")} --replace cur/old {options}")
    match each(0..4) {
      0 => as_other_program(box => box.rename("cur/old", "cur/old:2,S"))
      1 => as_other_program(box => box.save("cur/old", "y".repeat(30)))
      2 => expect run_command("delete box cur/old").exit_code == 0
      else => expect run_command(
        "save box cur/old --replace cur/old",
        input: "z".repeat(30),
      ).exit_code == 0
    }

    before = messages()
    expect finish_input(slow, size) == 66 and slow.stdout() == "" and messages() == before
    expect_nothing_held()
  })
}

const empty_input = CommandResult { exit_code: 75, stdout: "try later: the input is empty\n" }

test "a webmail that dies leaves the draft, and only --size 0 empties it" with scenarios {
  with_mailbox(() => {
    parked = "box/tmp/1799357327.R80ecae406c817d9b8f9939c1.mailquota"
    set_limits(20, 10)
    write_file("box/cur/kept:2,S", "kept\n")
    expect run_command("save box cur/d", input: "Dear Ann,\n") == accepted("cur/d")
    expect run_command("save box cur/d --replace cur/d") == empty_input

    write_file(parked, "precious\n")
    write_file("box/tmp/notes.mailquota", "notes\n")
    expect run_command("recount box").stdout == "counted: 15 bytes in 2 messages\ndrift: none\n"
    expect run_command("save box .Sent/cur/s --replace cur/gone")
      is CommandResult { exit_code: 66, stdout: "", .. }
    expect run_command("save box cur/d --replace cur/d --size 0") == accepted("cur/d")
    expect run_command("save box cur/d --replace cur/d") == accepted("cur/d")
    expect run_command("save box cur/d --replace cur/kept:2,S")
      is CommandResult { exit_code: 73, stdout: "", .. }
    expect run_command("recount box").stdout == "counted: 5 bytes in 2 messages\ndrift: none\n"
    expect read_file(parked) == "precious\n" and read_file("box/tmp/notes.mailquota") == "notes\n"
  })
}

test "an empty input gets try later before the quota's answer, and changes nothing" with scenarios {
  with_mailbox(() => {
    save_old_in_inbox()
    if each(false, true) {
      set_limits(10, 1)
      as_other_program(box => file_details.make_hard_link_in(box, "cur/old", "backup"))
    }

    tally = read_file("box/quota/tally")
    expect run_save("{each("cur/old", ".Sent/cur/a")} --replace cur/old", 0) == empty_input
    expect messages() == [30, 60] and read_file("box/quota/tally") == tally
    expect_nothing_held()
  })
}

test "it's a clash or a repeat if a message takes its path while it's read" with scenarios {
  with_mailbox(() => {
    save_old_in_inbox()
    slow = start_save("cur/a --replace cur/old")
    (size, has_old_gone, code) = each((1, false, 73), (1, true, 73), (0, false, 73), (0, true, 0))
    plant("cur/a", size)
    if has_old_gone { remove_file("box/cur/old") }
    expect finish_input(slow, 0) == code
    expect_nothing_held()
  })
}
