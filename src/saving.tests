import server/scenarios {
  CommandResult, power_loss, read_file, remove_file, run_command, set_disk_fault,
}
import ./scratch
import ./stamp
import ./scenes {
  accepted, as_other_program, bounced, expect_no_drift, expect_nothing_held, finish_input,
  forget_last_entries, interrupted_by, last_recount, messages, names_in, plant, real_usage,
  run_save, send, sizes_in, start_save, stored, with_mailbox,
}

test "a save shares the quota with deliveries, up to each limit exactly" with scenarios {
  with_mailbox(() => {
    expect send(60).exit_code == 0
    first = last_recount()
    expect run_command("save box cur/a:2,S {each("", "--size 5")}", input: "hello")
      == accepted("cur/a:2,S")
    expect read_file("box/cur/a:2,S") == "hello" and stored() == "65 bytes in 2 messages"
    expect last_recount() == first

    expect run_save("new/b", 36) == bounced and run_save("new/b", 35).exit_code == 0
    expect send(1) == bounced
      and run_save("new/c", 0).exit_code == 0
      and run_save("new/d", 0) == bounced
    expect messages() == [0, 5, 35, 60]
    expect_nothing_held()
  })
}

test "a saved message is no drift, and is credited when it's deleted" with scenarios {
  with_mailbox(() => {
    expect run_save("cur/a:2,S {each("", "--size 30")}", 30).exit_code == 0
    if each(false, true) { expect_no_drift() }
    expect run_command("delete box cur/a:2,S") == CommandResult {}
    expect stored() == "0 bytes in 0 messages"
    expect_no_drift()
  })
}

test "a missing folder is made for good, but not for a save that's over quota" with scenarios {
  with_mailbox(() => {
    expect run_save(".Sent/cur/a", 101) == bounced and not names_in("").has(".Sent")
    if each(false, true) {
      as_other_program(box => box.make_folders(".Sent/cur", durable: false))
    }

    expect run_save(".Sent/cur/a", 100).exit_code == 0
    power_loss()
    expect names_in(".Sent") == ["cur", "new", "tmp"] and names_in(".Sent/cur") == ["a"]
  })
}

test "a path that wouldn't be counted, or is taken, is refused before the quota is asked"
    with scenarios {
  with_mailbox(() => {
    for path in ["cur/taken", "cur/d/a", ".File", ".Odd/cur"] { plant(path, 1) }
    path = each(
      "cur/taken",
      "cur/d",
      "cur/d/b",
      "cur/.a",
      "tmp/a",
      ".Sent/tmp/a",
      "x/cur/a",
      "../cur/a",
      "./cur/a",
      "/cur/a",
      "cur/",
      "quota/limits",
      ".File/cur/a",
      ".Odd/cur/a",
    )
    result = run_save(path, each(2, 101))
    expect result.exit_code == 73 and result.stdout == "" and result.stderr != ""
    expect read_file("box/cur/taken") == "x"
    expect_nothing_held()
  })
}

test "so is one that's taken while the input is read" with scenarios {
  with_mailbox(() => {
    (options, size) = each(("", 60), ("", 101), ("--size 60", 60))
    slow = start_save("cur/a {options}")
    expect run_save("cur/a", 5).exit_code == 0
    expect finish_input(slow, size) == 73 and slow.stdout() == "" and messages() == [5]
    expect_nothing_held()
  })
}

test "a message that takes the path at any point of a save is never overwritten" with scenarios {
  with_mailbox(() => {
    expect send(10).exit_code == 0
    (result, _) = interrupted_by("save box cur/a", "saved", () => {
      as_other_program(box => {
        if not box.exists("cur/a") { box.save_new("cur/a", "other") }
      })

      true
    })

    expect (result.exit_code, read_file("box/cur/a") else "") is (0, "saved") | (73, "other")
    expect_nothing_held()
  })
}

test "a running save holds its room, even through a recount, and a dead one doesn't"
    with scenarios {
  with_mailbox(() => {
    slow = start_save("cur/a --size 60")
    if each(false, true) { expect_no_drift() }
    expect send(41).exit_code == 75
      and run_save("cur/b", 41) == CommandResult {
        exit_code: 75,
        stdout: "try later: the room is reserved for other deliveries\n",
      }

    if each(false, true) {
      slow.signal(:kill)
      expect send(100).exit_code == 0
    } else {
      expect finish_input(slow, 60) == 0 and send(41) == bounced
    }

    expect_nothing_held()
  })
}

test "a drift calls a saved message by its own name" with scenarios {
  with_mailbox(() => {
    expect run_save("cur/a:2,S", 30).exit_code == 0
    remove_file("box/cur/a:2,S")
    expect run_command("recount box").stdout
      .lines()[2]
      .starts_with("  -30 bytes, -1 message: a was removed with no credit")
  })
}

test "a drift tells whether a dead save placed its message, even beside one of that name"
    with scenarios {
  with_mailbox(() => {
    expect run_save("cur/a", 30).exit_code == 0
    reason = if each(false, true) {
      start_save(".Sent/cur/a --size 30").signal(:kill)
      "  -30 bytes, -1 message: a was reserved by a delivery that died, and isn't there"
    } else {
      expect run_save(".Sent/cur/a {each("", "--size 30")}", 30).exit_code == 0
      forget_last_entries(1)
      "  +0 bytes, +0 messages: a was placed by a delivery that died before confirming it"
    }

    expect run_command("recount box").stdout.lines()[2..] == [reason]
  })
}

test "a save of the wrong size, or whose room is taken, means try later" with scenarios {
  with_mailbox(() => {
    expect run_save("cur/a --size 3", each(2, 4)).exit_code == 75
    expect_nothing_held()

    slow = start_save("cur/a --size 60")
    expect run_command("limit box --bytes 59 --messages 4").exit_code == 0
    expect finish_input(slow, 60) == 75 and messages().is_empty()
    expect_nothing_held()
  })
}

test "a save that answers try later after a failed sync leaves no message" with scenarios {
  with_mailbox(() => {
    expect send(10).exit_code == 0
    good_syncs = each(0..10)
    set_disk_fault(:error_after(good_syncs), optional: true)
    expect (run_save(".Sent/cur/a", 20).exit_code, messages()) is (0, [10, 20]) | (75, [10])
    if good_syncs == 9 { expect messages() == [10, 20] }  // So each sync has failed in some run.
  })
}

test "a recount removes what a dead save set aside, unless that's another message" with scenarios {
  with_mailbox(() => {
    plant("tmp/file", 30)
    plant("tmp/{each("someone-elses,3", "1.R3.mailquota,S=3")}", 3)
    is_own = each(false, true)
    as_other_program(box => {
      id = stamp.id_at(box, if is_own { "tmp/file" } else { "tmp" }) else panic("it's there")
      opened = mailbox.open("box", 0s) catch e { panic("{e}") }
      box.rename("tmp/file", scratch.prepare_aside(opened, scratch.new_draft_name(), [id]).path())
    })

    expect run_command("recount box").exit_code == 0 and sizes_in("/tmp/") == [3]
    expect messages() == (if is_own { [] } else { [30] }) and stored() == "{real_usage()}"
  })
}

test "a wrong command line exits with 2, whatever words it has" with scenarios {
  with_mailbox(() => {
    expect run_command(each("save box", "save deliver", "save box cur/a --size x")).exit_code == 2
    expect run_command("deliver save --size x").exit_code == 75
  })
}
