// Tests a mailbox that has been restored or copied, so that it has lost its empty folders, or its
// files have new inodes.
import server/scenarios { main_host, run_command, start_command, wait }
import ./mailbox
import ./scenes {
  as_other_program, expect_nothing_held, expect_no_drift, interrupted_by, messages, names_in, plant,
  send, with_mailbox,
}
import ./scratch
import ./versions { new_text, replace_at, save_old_draft, texts }

test "a mailbox with no tmp or no new takes mail" with scenarios {
  with_mailbox(() => {
    missing = each("tmp", "new")
    as_other_program(box => box.remove(missing))
    expect run_command(each("deliver box", "save box cur/a"), input: "hi\n").exit_code == 0
    expect messages() == [3]
    expect_nothing_held()
  })
}

fn drop_folders(names: [Str]) {
  as_other_program(box => for name in names { box.remove(name) })
}

fn lose_all_that_is_unsynced() { main_host().edit_disk(disk => disk.restart(0)) }

test "whichever folders are missing, each command answers as usual, and what's accepted stays"
    with scenarios {
  with_mailbox(() => {
    if each(false, true) { expect run_command("recount box").exit_code == 0 }
    for name in ["cur", "new", "tmp"] {
      if each(false, true) { drop_folders([name]) }
    }

    (command, size, code) = each(
      ("deliver box", 5, 0),
      ("deliver box --size 5", 5, 0),
      ("deliver box", 101, 77),
      ("save box cur/a", 5, 0),
      ("save box new/a --size 5", 5, 0),
      ("save box .Sent/cur/a", 5, 0),
      ("save box cur/a", 101, 77),
      ("save box cur/a --replace new/a", 5, 66),
      ("recount box", 0, 0),
    )
    result = run_command(command, input: "x".repeat(size))
    expect result.exit_code == code and (code == 66 or result.stderr == "")
    lose_all_that_is_unsynced()
    expect messages() == if code == 0 and size > 0 { [size] } else { [] }
  })
}

test "a delivery survives a power cut, even if whoever made its folder was stopped" with scenarios {
  set_time_limit(120s)
  with_mailbox(() => {
    expect run_command("recount box").exit_code == 0
    drop_folders(["cur", "new", "tmp"])
    command = each("deliver box", "save box cur/a")
    _ = simulate(() => run_command(command, input: "first"))
    expect send(10).exit_code == 0
    lose_all_that_is_unsynced()
    expect messages().has(10)
  })
}

test "two commands can make the folders at once" with scenarios {
  set_time_limit(120s)
  with_mailbox(() => {
    expect run_command("recount box").exit_code == 0
    drop_folders(["cur", "new", "tmp"])
    command = each("deliver box", "save box cur/a")
    (first, second) = interrupted_by("deliver box", "first", () => {
      process = start_command(command, piped_input: "second".bytes)
      wait(1s)
      process
    })

    expect first.exit_code == 0 and second.wait_for_exit(1m) == 0 and messages() == [5, 6]
    expect_no_drift()
  })
}

test "a message that a dead save took by mistake comes back, even with no new" with scenarios {
  with_mailbox(() => {
    drop_folders(["new"])
    as_other_program(box => {
      opened = mailbox.open("box", 0s) catch e { panic("{e}") }
      box.save(scratch.prepare_aside(opened, scratch.new_draft_name(), []).path(), "other")
    })

    expect run_command("recount box").exit_code == 0 and messages() == [5]
  })
}

test "nothing is made for a mailbox that's missing or has no limits" with scenarios {
  with_mailbox(() => {
    plant("bare/cur/a", 1)
    path = each("box/bare", "box/bare/missing")
    expect run_command(each("deliver {path}", "save {path} new/a"), input: "hi").exit_code == 75
    expect names_in("bare") == ["cur"]
  })
}

// Gives every file a new inode and new times, as a migration does, or a restore into the same
// folders.
fn copy_mailbox() {
  keeps_folders = each(false, true)
  as_other_program(box => {
    entries = box.walk(enter: _ => true)
    files = entries
      .filter(entry => entry.stat.kind is :file)
      .map(entry => (copy entry.name, box.read(entry.name)))
    if not keeps_folders {
      for name in box.list_names() { box.remove_tree(name) }
      for entry in entries.filter(each => each.stat.kind is :folder) {
        box.make_folders(entry.name)
      }
    }

    for (path, contents) in files { box.save(path, contents) }
  })
}

test "wherever a replacement stops, a recount of a copy adds nothing to the folders"
    with scenarios {
  set_time_limit(120s)
  with_mailbox(() => {
    save_old_draft()
    command = replace_at(each(".Drafts/cur/old", ".Sent/cur/a"))
    _ = simulate(except: [:power_loss], () => run_command(command, input: new_text))
    before = texts()
    copy_mailbox()
    expect run_command("recount box").exit_code == 0 and texts() == before and before.size == 1
  })
}
