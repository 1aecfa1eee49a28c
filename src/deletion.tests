import file_details
import server/scenarios {
  CommandResult, power_loss, read_file, read_file_bytes, remove_file, run_command, set_disk_fault,
  wait, write_file,
}
import ./checked_lines { Chain }
import ./scenes {
  accepted_path, as_other_program, bounced, forget_last_entries, interrupted, messages, plant, send,
  stored, with_mailbox,
}

fn count_90_bytes() {
  plant(".Trash/cur/a:2,S", 60)
  plant("new/b", 30)
  expect run_command("recount box").exit_code == 0
}

test "a deletion is credited at once, and only once" with scenarios {
  with_mailbox(() => {
    count_90_bytes()
    expect run_command("delete box .Trash/cur/a:2,S") == CommandResult {}
    expect run_command("delete box .Trash/cur/a:2,S") == CommandResult {
      exit_code: 66,
      stderr: "mailquota: no such message: \".Trash/cur/a:2,S\"\n",
    }

    expect messages() == [30] and stored() == "30 bytes in 1 message"
  })
}

test "nothing but a message can be deleted" with scenarios {
  with_mailbox(() => {
    count_90_bytes()
    for path in ["tmp/a", "cur/.a", "cur/d/a", "x/cur/a", "../cur/a"] { plant(path, 0) }
    path = each(
      "quota/limits",
      "tmp/a",
      "cur/.a",
      "cur/d",
      "cur/d/a",
      "x/cur/a",
      "../cur/a",
      "/new/b",
      "new/",
      "new",
      ".No/cur/a",
    )
    expect run_command("delete box {path}").exit_code == 66
  })
}

test "a message that can't be read can't be deleted or replaced" with scenarios {
  with_mailbox(() => {
    count_90_bytes()
    as_other_program(box => file_details.set_metadata(box, "new/b", mode: 0))
    command =
      each("delete box new/b", "save box new/b --replace new/b", "save box cur/c --replace new/b")
    expect run_command(command, input: "hi").exit_code == 75 and messages() == [30, 60]
  })
}

test "a message that still has another name isn't credited" with scenarios {
  with_mailbox(() => {
    count_90_bytes()
    as_other_program(box => file_details.make_hard_link_in(box, "new/b", "cur/b"))
    expect run_command("delete box new/b").exit_code == 0 and stored() == "90 bytes in 2 messages"
    expect run_command("delete box cur/b").exit_code == 0 and stored() == "60 bytes in 1 message"
  })
}

test "a message that's moved away during its deletion is credited only if it's gone"
    with scenarios {
  with_mailbox(() => {
    count_90_bytes()
    result = interrupted("delete box new/b", () => as_other_program(box => {
      if box.exists("new/b") { box.rename("new/b", "cur/b:2,S") }
    }))

    expect (result.exit_code, messages(), stored()) is (0, [60], "60 bytes in 1 message")
      | (66, [30, 60], "90 bytes in 2 messages")
  })
}

test "a message can be deleted with no tally, or one that never had it" with scenarios {
  with_mailbox(() => {
    if each(false, true) { expect send(5).exit_code == 0 }
    plant("cur/a", 60)
    expect run_command("delete box cur/a") == CommandResult {} and not messages().has(60)
  })
}

test "a message can be deleted from a full disk, and its room isn't lost" with scenarios {
  with_mailbox(() => {
    count_90_bytes()
    set_disk_fault(:full)
    expect run_command("delete box new/b").exit_code == 0
    set_disk_fault(:ok)
    expect send(40).exit_code == 0
  })
}

// Leaves a message of 10 bytes as if its delivery had died before confirming it. Returns its name.
fn deliver_unconfirmed() -> Text {
  path = accepted_path(send(10))
  forget_last_entries(1)
  expect run_command("status box").stdout.contains("doubtful: 10 bytes")
  path.strip_prefix("new/") else panic("it was delivered to {path}")
}

test "a message whose delivery died before confirming it is settled by its deletion"
    with scenarios {
  with_mailbox(() => {
    count_90_bytes()
    name = deliver_unconfirmed()
    expect run_command("delete box new/{name}") == CommandResult {}
    expect run_command("recount box").stdout == "counted: 90 bytes in 2 messages\ndrift: none\n"
  })
}

test "deleting a copy of an unconfirmed message leaves its room charged" with scenarios {
  with_mailbox(() => {
    count_90_bytes()
    name = deliver_unconfirmed()
    plant(".Trash/cur/{name}", 10)
    expect run_command("delete box .Trash/cur/{name}") == CommandResult {}
    expect send(1).exit_code == 77
  })
}

test "deleting a draft that was never counted makes no room" with scenarios {
  with_mailbox(() => {
    expect send(90).exit_code == 0
    plant(".Drafts/cur/draft:2,DS", 80)
    expect run_command("delete box .Drafts/cur/draft:2,DS") == CommandResult {}
    expect messages() == [90] and stored() == "90 bytes in 1 message"
    expect send(90) == bounced
  })
}

test "of a draft, a copy and a counted message, only the last is credited" with scenarios {
  with_mailbox(() => {
    plant("cur/kept:2,S", 90)
    plant("cur/small:2,S", 5)
    expect run_command("limit box --bytes 100 --messages 10") == CommandResult {}
    expect run_command("recount box").stdout
      == "counted: 95 bytes in 2 messages\nthere was no tally to compare with\n"

    plant(".Drafts/cur/draft:2,DS", 80)
    expect run_command("delete box .Drafts/cur/draft:2,DS") == CommandResult {}
    plant(".Trash/cur/kept:2,S", 90)
    expect run_command("delete box .Trash/cur/kept:2,S") == CommandResult {}
    expect run_command("delete box cur/small:2,S") == CommandResult {}

    expect run_command("status box").stdout
      == "limit: 100 bytes in 10 messages\nstored: 90 bytes in 1 message\n"
    expect send(11) == bounced
    expect run_command("recount box").stdout == "counted: 90 bytes in 1 message\ndrift: none\n"
  })
}

test "a message that has grown doesn't give back another's room" with scenarios {
  with_mailbox(() => {
    count_90_bytes()
    as_other_program(box => box.open_to_write("new/b").write_at(30, "x".repeat(50)))
    expect run_command("delete box new/b") == CommandResult {}
    expect send(41).exit_code == 77 and send(40).exit_code == 0
  })
}

test "a deletion that can't be told gets no credit, and bounces nothing that fits" with scenarios {
  with_mailbox(() => {
    count_90_bytes()
    outdated = read_file_bytes("box/quota/index") else panic("no index")
    wait(1m)
    expect send(11).exit_code == 77  // This leaves the tally verified.
    match each(0..4) {
      0 => remove_file("box/quota/index")
      1 => write_file("box/quota/index", outdated)
      2 => write_file("box/quota/index", "x".repeat(outdated.size))
      else => {
        remove_file("box/quota/index")
        plant("quota/index/unreadable", 0)
      }
    }

    expect run_command("delete box new/b").exit_code == 0
    expect messages() == [60] and stored() == "90 bytes in 2 messages"
    wait(each(0s, 1m))
    expect send(40).exit_code == 0 and stored() == "100 bytes in 2 messages"
  })
}

test "a message that was counted before a power cut is still credited" with scenarios {
  with_mailbox(() => {
    count_90_bytes()
    power_loss()
    expect run_command("delete box new/b") == CommandResult {}
    expect stored() == "60 bytes in 1 message"
  })
}

test "an earlier version's tally opens, and its messages are credited after a recount"
    with scenarios {
  with_mailbox(() => {
    for name in ["a", "b", "c"] { plant("new/{name}", 20) }
    var chain = Chain.new(), tally = ""
    for line in ["counted 45 3 1f -", "credit 5 d", "reserve 20 c", "confirm 20 c"] {
      tally += chain.line(line)
    }

    write_file("box/quota/tally", tally)
    expect run_command("delete box new/c") == CommandResult {}
    expect stored() == "60 bytes in 3 messages"
    expect run_command("recount box").stdout.starts_with("counted: 40 bytes in 2 messages\n")
    expect run_command("delete box new/b") == CommandResult {}
    expect stored() == "20 bytes in 1 message"
  })
}
