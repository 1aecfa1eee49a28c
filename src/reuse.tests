// Kills commands and fails the disk under them, on a disk that reuses inodes as a real one does.
import file_details
import system
import server/scenarios {
  CommandResult, count_writes_containing, power_loss, read_file, remove_file, run_command,
}
import ./inodes { InodeTable, Inodes, inode_at, tick, with_reusing_disk }
import ./journal
import ./scenes { accepted_path, as_other_program, expect_to_fill_and_sweep, messages, plant, send }
import ./usage { Usage }

with scenarios, Inodes = InodeTable.new(keeps_births: true)

const with_message = Usage { bytes: 90, messages: 2 }
const without_message = Usage { bytes: 60, messages: 1 }

// Returns all that the tally charges, or none if it's damaged.
fn charged() -> Usage? {
  :sound(sound) = journal.parse(read_file("box/quota/tally") else "") else return none
  sound.tally.charged
}

// This message stays, so that the tally always has enough for a wrong credit.
fn count_neighbor() {
  plant("cur/neighbor", 60)
  tick()
  expect run_command("recount box").exit_code == 0
  tick()
}

// Returns the path of a message of 30 bytes, whose charge is in the tally or else in the index.
fn charge_message() -> Text {
  count_neighbor()
  path = accepted_path(send(30))
  if each(false, true) { expect run_command("recount box").exit_code == 0 }
  tick()
  path
}

// Makes cur/heir with the inode of a message that has gone, and with its size and time too.
fn plant_heir(inode: Int, modified: system.FileTime?) {
  tick()
  plant("cur/heir", 30)
  as_other_program(box => file_details.set_metadata(box, "cur/heir", modified: modified))
  tick()
  expect inode_at("cur/heir") == inode
}

fn modified_at(path: Str) -> system.FileTime? {
  var modified: system.FileTime? = none
  as_other_program(box => { modified = box.stat(path)?.modified })
  modified
}

fn replace_with_heir(path: Str) {
  (inode, modified) = (inode_at(path), modified_at(path))
  remove_file("box/{path}")
  plant_heir(inode, modified)
}

// This looks at what's written, and not at the tally. That may also change because the simulation
// cuts the power here, and loses an entry that a killed command hadn't synced.
fn expect_no_credit_for_heir() {
  credits = count_writes_containing(" credit ")
  expect run_command("delete box cur/heir") == CommandResult {}
  expect count_writes_containing(" credit ") == credits
}

fn maybe_lose_power() {
  if each(false, true) { power_loss() }
}

test "whatever fails in deleting a file with a charged one's inode, it gives nothing back" {
  with_reusing_disk(() => {
    replace_with_heir(charge_message())
    result = simulate(() => run_command("delete box cur/heir"))
    maybe_lose_power()
    expect charged() == with_message
    if result.exit_code == 0 { expect messages() == [60] }
    expect_to_fill_and_sweep()
  })
}

test "whatever fails in deleting an edited message, its charge is given back at most once" {
  with_reusing_disk(() => {
    path = charge_message()
    (inode, modified) = (inode_at(path), modified_at(path))
    as_other_program(box => {
      box.open_to_write(path).resize(20)
      box.rename(path, "cur/edited:2,S")
      box.sync_tree()
    })

    result = simulate(() => run_command("delete box cur/edited:2,S"))
    maybe_lose_power()
    if result == CommandResult {} { expect charged() == without_message }
    if messages() == [20, 60] {
      expect result.exit_code != 0 and charged() == with_message
      expect run_command("delete box cur/edited:2,S") == CommandResult {}
      expect charged() == without_message
    }

    expect charged() is none or charged() == with_message or charged() == without_message
    plant_heir(inode, modified)
    expect_no_credit_for_heir()
    expect_to_fill_and_sweep()
  })
}

test "whatever fails in a delivery, only its own file gives its room back" {
  set_time_limit(120s)
  with_reusing_disk(() => {
    count_neighbor()
    command = each("deliver box", "deliver box --size 30")
    _ = simulate(() => run_command(command, input: "x".repeat(30)))
    maybe_lose_power()

    // If the delivery left its file anywhere, that has the next inode after the neighbor's.
    inode = inode_at("cur/neighbor") + 1
    var placed = List<Text>()
    as_other_program(box => {
      for name in box.list_names("tmp") { box.remove("tmp/{name}") }
      placed = box.list_names("new")
    })

    tick()
    for name in placed {
      expect inode_at("new/{name}") == inode
      is_sound = charged() is not none
      expect run_command("delete box new/{name}") == CommandResult {}
      if is_sound { expect charged() == without_message }
    }

    plant_heir(inode, none)
    expect_no_credit_for_heir()
    expect_to_fill_and_sweep()
  })
}

test "whatever fails in a recount, a file with an old one's inode gives back only its own room" {
  set_time_limit(120s)
  with_reusing_disk(() => {
    replace_with_heir(charge_message())
    as_other_program(box => {
      box.open_to_write("cur/heir").resize(20)
      box.sync_tree()
    })

    result = simulate(() => run_command("recount box"))
    maybe_lose_power()
    tick()
    if charged() == with_message {
      expect result.exit_code != 0
      expect_no_credit_for_heir()
    } else {
      expect charged() == Usage { bytes: 80, messages: 2 }
      expect run_command("delete box cur/heir") == CommandResult {}

      // It's credited unless the recount didn't get to write its index.
      if count_writes_containing(" credit ") > 0 {
        expect charged() == without_message
      } else {
        expect result.exit_code != 0 or result.stderr != ""
      }
    }

    expect_to_fill_and_sweep()
  })
}

test "a new file with an old one's inode and size isn't reported as that one, renamed" {
  with_reusing_disk(() => {
    path = charge_message()
    inode = inode_at(path)
    remove_file("box/{path}")
    plant_heir(inode, none)
    report = run_command("recount box").stdout
    expect report.contains("heir was added by another program") and report.contains("no credit")
  })
}

test "with no birth times, a look-alike gives back the room of the one that's gone, once"
    with Inodes = InodeTable.new(keeps_births: false) {
  with_reusing_disk(() => {
    path = charge_message()
    (inode, modified) = (inode_at(path), modified_at(path))
    remove_file("box/{path}")
    plant_heir(inode, none)
    expect_no_credit_for_heir()

    plant_heir(inode, modified)
    expect run_command("delete box cur/heir") == CommandResult {} and charged() == without_message
    expect count_writes_containing(" credit ") == 1
    plant_heir(inode, modified)
    expect_no_credit_for_heir()
  })
}
