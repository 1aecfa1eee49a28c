import file_details
import server/scenarios { CommandResult, read_file, run_command, set_disk_fault, write_file }
import ./scenes { as_other_program, interrupted, messages, plant, send, stored, with_mailbox }

fn plant_and_count() {
  plant(".Trash/cur/a:2,S", 60)
  plant("new/b", 30)
  expect run_command("recount box").exit_code == 0
}

test "a deletion is credited at once, and only once" with scenarios {
  with_mailbox(() => {
    plant_and_count()
    expect run_command("delete box .Trash/cur/a:2,S") == CommandResult {}
    expect run_command("delete box .Trash/cur/a:2,S") == CommandResult {
      exit_code: 66,
      stderr: "mailquota: no such message: \".Trash/cur/a:2,S\"\n",
    }

    expect messages() == [30] and stored() == "30 bytes in 1 message"
  })
}

test "nothing but a message can be deleted" with scenarios {
  with_mailbox(() => {
    plant_and_count()
    for path in ["tmp/a", "cur/.a", "cur/d/a", "x/cur/a", "../cur/a"] { plant(path, 0) }
    path = each(
      "quota/limits",
      "tmp/a",
      "cur/.a",
      "cur/d",
      "cur/d/a",
      "x/cur/a",
      "../cur/a",
      "/new/b",
      "new/",
      "new",
      ".No/cur/a",
    )
    expect run_command("delete box {path}").exit_code == 66
  })
}

test "a message that still has another name isn't credited" with scenarios {
  with_mailbox(() => {
    plant_and_count()
    as_other_program(box => file_details.make_hard_link_in(box, "new/b", "cur/b"))
    expect run_command("delete box new/b").exit_code == 0 and stored() == "90 bytes in 2 messages"
    expect run_command("delete box cur/b").exit_code == 0 and stored() == "60 bytes in 1 message"
  })
}

test "a message that's moved away during its deletion is credited only if it's gone"
    with scenarios {
  with_mailbox(() => {
    plant_and_count()
    result = interrupted("delete box new/b", () => as_other_program(box => {
      if box.exists("new/b") { box.rename("new/b", "cur/b:2,S") }
    }))

    expect (result.exit_code, messages(), stored()) is (0, [60], "60 bytes in 1 message")
      | (66, [30, 60], "90 bytes in 2 messages")
  })
}

test "a message can be deleted with no tally, or one that never had it" with scenarios {
  with_mailbox(() => {
    if each(false, true) { expect send(5).exit_code == 0 }
    plant("cur/a", 60)
    expect run_command("delete box cur/a") == CommandResult {} and not messages().has(60)
  })
}

test "a message can be deleted from a full disk, and its room isn't lost" with scenarios {
  with_mailbox(() => {
    plant_and_count()
    set_disk_fault(:full)
    expect run_command("delete box new/b").exit_code == 0
    set_disk_fault(:ok)
    expect send(40).exit_code == 0
  })
}

test "a message whose delivery died before confirming it is settled by its deletion"
    with scenarios {
  with_mailbox(() => {
    plant_and_count()
    accepted = send(10).stdout
    path = accepted.trim().strip_prefix("accept ") else panic("{accepted}")
    tally = read_file("box/quota/tally") else panic("no tally")
    write_file("box/quota/tally", "{tally.lines()[..2].join("\n")}\n")
    expect run_command("status box").stdout.contains("doubtful: 10 bytes")

    expect run_command("delete box {path}") == CommandResult {}
    expect run_command("recount box").stdout == "counted: 90 bytes in 2 messages\ndrift: none\n"
  })
}
