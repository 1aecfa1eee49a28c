import file_details
import server/scenarios { run_command }
import ./scenes { as_other_program, interrupted, plant, with_mailbox }

test "a recount counts the messages of every folder, and nothing else" with scenarios {
  with_mailbox(() => {
    for path in ["new/a", "cur/b:2,S", ".Trash/cur/c d\n", ".Work.Old/new/e"] { plant(path, 10) }
    for path in [
      "tmp/a", "cur/.hidden", "cur/folder/a", "dovecot.index", ".Trash/tmp/a", "x/cur/a",
    ] {
      plant(path, 1)
    }

    expect run_command("recount box").stdout.starts_with("counted: 40 bytes in 4 messages\n")
    expect run_command("status box").stdout.contains("stored: 40 bytes in 4 messages\n")
  })
}

table Move          | from: Str  | to: Str {
  to_later_folder   | "cur/a"    | ".Z/new/a"
  to_earlier_folder | ".Z/new/z" | "cur/z:2,S"
  to_another_name   | "cur/a"    | "cur/other"
  whole_folder      | ".Z"       | ".A"
}

fn plant_two() {
  plant("cur/a", 10)
  plant(".Z/new/z", 7)
}

test "a message that's moved at any point of a recount is counted once" with scenarios {
  with_mailbox(() => {
    plant_two()
    move = each(Move.all)
    result =
      interrupted("recount box", () => as_other_program(box => box.rename(move.from, move.to)))
    expect result.stdout.starts_with("counted: 17 bytes in 2 messages\n")
  })
}

test "so is one that's moved to a new folder, or is halfway through a move by a link"
    with scenarios {
  with_mailbox(() => {
    plant_two()
    is_finished = each(false, true)
    result = interrupted("recount box", () => as_other_program(box => {
      box.make_folders(".New/cur")
      file_details.make_hard_link_in(box, "cur/a", ".New/cur/a")
      if is_finished { box.remove("cur/a") }
    }))

    expect result.stdout.starts_with("counted: 17 bytes in 2 messages\n")
  })
}
