import file_details
import server/scenarios {
  HostProcess, power_loss, read_file, remove_file, run_command, start_command, wait, write_file,
}
import ./scenes {
  accepted_path, as_other_program, interrupted, plant, send, start_delivery, stored, with_mailbox,
}
import ./tally { Action }

test "a recount counts the messages of every folder, and nothing else" with scenarios {
  with_mailbox(() => {
    for path in ["new/a", "cur/b:2,S", ".Trash/cur/c d\n", ".Work.Old/new/e"] { plant(path, 10) }
    for path in [
      "tmp/a", "cur/.hidden", "cur/folder/a", "dovecot.index", ".Trash/tmp/a", "x/cur/a",
    ] {
      plant(path, 1)
    }

    expect run_command("recount box").stdout.starts_with("counted: 40 bytes in 4 messages\n")
    expect run_command("status box").stdout.contains("stored: 40 bytes in 4 messages\n")
  })
}

table Move          | from: Str  | to: Str {
  to_later_folder   | "cur/a"    | ".Z/new/a"
  to_earlier_folder | ".Z/new/z" | "cur/z:2,S"
  to_another_name   | "cur/a"    | "cur/other"
  whole_folder      | ".Z"       | ".A"
}

fn plant_two() {
  plant("cur/a", 10)
  plant(".Z/new/z", 7)
}

test "a message that's moved at any point of a recount is counted once" with scenarios {
  with_mailbox(() => {
    plant_two()
    move = each(Move.all)
    result =
      interrupted("recount box", () => as_other_program(box => box.rename(move.from, move.to)))
    expect result.stdout.starts_with("counted: 17 bytes in 2 messages\n")
  })
}

test "so is one that's moved to a new folder, or is halfway through a move by a link"
    with scenarios {
  with_mailbox(() => {
    plant_two()
    is_finished = each(false, true)
    result = interrupted("recount box", () => as_other_program(box => {
      box.make_folders(".New/cur")
      file_details.make_hard_link_in(box, "cur/a", ".New/cur/a")
      if is_finished { box.remove("cur/a") }
    }))

    expect result.stdout.starts_with("counted: 17 bytes in 2 messages\n")
  })
}

test "so is one that's moved to a cur that's made during the recount" with scenarios {
  with_mailbox(() => {
    plant_two()
    result = interrupted("recount box", () => as_other_program(box => {
      box.make_folders(".Z/cur")
      box.rename("cur/a", ".Z/cur/a")
    }))

    expect result.stdout.starts_with("counted: 17 bytes in 2 messages\n")
  })
}

test "so are two that swap places in one step, and one that's swapped in from tmp" with scenarios {
  with_mailbox(() => {
    plant_two()
    plant("tmp/same-size", 10)
    (first, second) = each(
      ("cur/a", ".Z/new/z"),
      (".Z/new/z", "cur/a"),
      ("tmp/same-size", "cur/a"),
      ("cur/a", "tmp/same-size"),
    )
    result =
      interrupted("recount box", () => as_other_program(box => { expect box.swap(first, second) }))

    expect result.stdout.starts_with("counted: 17 bytes in 2 messages\n")
    expect send(84).exit_code == 77
  })
}

test "a recount takes in what changed while it waited for its turn" with scenarios {
  with_mailbox(() => {
    plant_two()
    var recounting: HostProcess? = none
    as_other_program(box => {
      _turn = box.subfolder("quota").lock()
      recounting = start_command("recount box")
      wait(1s)
      box.open_to_write("cur/a").write_at(10, "12345")
      box.remove(".Z/new/z")
      for path in ["new/b", "new/.hidden"] { box.save(path, "xx") }
    })

    expect recounting is some(process)
      and process.wait_for_exit(1m) == 0
      and process.stdout().starts_with("counted: 17 bytes in 2 messages\n")
  })
}

test "a power cut brings back no message that a recount left out" with scenarios {
  with_mailbox(() => {
    plant_two()
    gone = each(".Z/new/z", ".Z/new", ".Z")
    result = interrupted("recount box", () => as_other_program(box => {
      box.remove_tree(gone, durable: false)
    }))

    power_loss()
    expect result.exit_code == 0
    expect stored() == "17 bytes in 2 messages"
      or (stored() == "10 bytes in 1 message" and read_file("box/.Z/new/z") is none)
  })
}

test "a recount explains what other programs and dead deliveries did" with scenarios {
  with_mailbox(() => {
    for name in ["gone", "grown", "moved"] { plant("new/{name}", 10) }
    expect run_command("recount box").stdout
      == "counted: 30 bytes in 3 messages\nthere was no tally to compare with\n"
    expect run_command("recount box").stdout == "counted: 30 bytes in 3 messages\ndrift: none\n"

    start_delivery(20).signal(:kill)
    status = run_command("status box").stdout
    dead = status.lines()[2].strip_prefix("doubtful: 20 bytes for ") else panic("{status}")
    remove_file("box/new/gone")
    plant("new/grown", 11)
    plant("cur/stray\n:2,", 5)
    as_other_program(box => box.rename("new/moved", "cur/moved:2,S"))
    expect run_command("recount box").stdout.lines() == [
      "counted: 26 bytes in 3 messages",
      "drift: -24 bytes, -1 message",
      "  -20 bytes, -1 message: {dead} was reserved by a delivery that died, and isn't there",
      "  -10 bytes, -1 message: gone was removed with no credit, by another program or by a deletion that was cut short",
      "  +1 byte, +0 messages: grown has changed size",
      "  +5 bytes, +1 message: stray%0A was added by another program",
    ]
  })
}

test "a message that's given another name is no drift, even if it's then deleted" with scenarios {
  with_mailbox(() => {
    path = accepted_path(send(10))
    if each(false, true) { expect run_command("recount box").exit_code == 0 }
    as_other_program(box => box.rename(path, "cur/other,U=7:2,S"))
    if each(false, true) {
      expect run_command("delete box cur/other,U=7:2,S").exit_code == 0
    }

    expect run_command("recount box").stdout.lines()[1..] == ["drift: none"]
  })
}

test "a lost, cut or outdated inventory is never used to explain a drift" with scenarios {
  with_mailbox(() => {
    plant("new/a", 10)
    expect run_command("recount box").exit_code == 0
    outdated = read_file("box/quota/inventory") else panic("no inventory")
    expect run_command("recount box").exit_code == 0
    current = read_file("box/quota/inventory") else panic("no inventory")
    write_file("box/quota/inventory", each("", outdated, "{current.lines()[0]}\n"))
    plant("new/b", 5)
    expect run_command("recount box").stdout.lines()[1..] == [
      "drift: +5 bytes, +1 message",
      "  +5 bytes, +1 message: can't be traced, since the last recount's list of messages was lost",
    ]
  })
}

test "an inventory whose sizes aren't what was counted is never used" {
  listed = [Message { name: "a", size: 10 }]
  baseline = Baseline { counted: Usage { bytes: each(9, 10, 11), messages: 1 }, id: "1f" }
  expect inventory.parse(baseline, inventory.text(baseline, listed))
    == if baseline.counted.bytes == 10 { listed } else { none }
}

test "an inventory reads back, as does an earlier version's" (files: List<(Text, u8, Stamp?)>) {
  listed = files.map(((name, size, stamp)) => {
    Message { name, size, likeness: stamp.map(each => Stamp { ..each, size }.likeness()) }
  })

  counted = Usage { bytes: listed.sum(message => message.size), messages: listed.size }
  baseline = Baseline { counted, id: "1f" }
  expect inventory.parse(baseline, inventory.text(baseline, listed)) == listed
}

test "a delivery that recounts logs what it found" with scenarios {
  with_mailbox(() => {
    expect send(10).stderr == ""
    tally = read_file("box/quota/tally") else panic("no tally")
    write_file("box/quota/tally", "{tally}0123")
    expect send(10).stderr
      == "mailquota: counted: 10 bytes in 1 message\nthe tally was damaged from line 4 on\ndrift: none\n"
  })
}

test "a delivery or a deletion compacts a long tally" with scenarios {
  with_mailbox(() => {
    plant("cur/a", 10)
    expect run_command("recount box").exit_code == 0
    :sound(short) = journal.parse(read_file("box/quota/tally") else "") else panic("no tally")
    var (long, contents) = journal.start(short.baseline)
    for _ in 0..journal.max_finished_entries / 2 {
      for action in [Action.reserve, :release] {
        contents += long.add(Entry { action, name: "b", size: 1 }) else panic("a fair entry")
      }
    }

    write_file("box/quota/tally", contents)
    (command, after, lines) = each(
      ("deliver box", "15 bytes in 2 messages", 3),
      ("delete box cur/a", "0 bytes in 0 messages", 1),
    )
    result = run_command(command, input: "hello")
    expect result.exit_code == 0 and result.stderr == "" and stored() == after
    expect read_file("box/quota/tally") is some(tally) and tally.lines().size == lines
  })
}
