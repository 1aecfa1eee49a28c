// Tests what a recount does with the files in tmp.
import server/scenarios { CommandResult, read_file, remove_file, run_command, write_file }
import ./scenes {
  accepted_path, as_other_program, interrupted_by, messages, names_in, send, start_delivery,
  with_mailbox,
}

// Moves the message that a command accepted to tmp, and returns its path there.
fn park(answer: CommandResult) -> Text {
  path = accepted_path(answer)
  parked = "tmp/{path.cut_last('/').1 else panic("a message is in a folder")}"
  as_other_program(box => box.rename(path, parked))
  "box/{parked}"
}

test "a parked message stays in tmp, and so does another program's file" with scenarios {
  with_mailbox(() => {
    parked = park(run_command("deliver box", input: "precious\n"))
    write_file("box/tmp/notes.mailquota", "notes\n")
    expect run_command("recount box").stdout.starts_with("counted: 0 bytes in 0 messages\n")
    expect read_file(parked) == "precious\n" and read_file("box/tmp/notes.mailquota") == "notes\n"
  })
}

// Has each kind of command start a recount, and adds no message.
fn recount_somehow() {
  if each(false, true) { remove_file("box/quota/tally") }
  (command, code) = each(("recount box", 0), ("deliver box", 77), ("save box cur/large", 77))
  expect run_command(command, input: "x".repeat(101)).exit_code == code
}

// The names come from the program, so that this holds however it comes to name its files.
test "a parked message stays, even if it's named after a file that a command ever has in tmp"
    with scenarios {
  set_time_limit(120s)
  with_mailbox(() => {
    expect run_command("limit other --bytes 100 --messages 4").exit_code == 0
    expect run_command("save other cur/a", input: "old").exit_code == 0
    command = each("deliver other", "save other cur/b", "save other cur/b --replace cur/a")
    (_, names) = interrupted_by(command, "new", () => names_in("tmp", of: "other"))

    var parked = List<Text>()
    for name in names {
      for visible in Set.of([copy name, copy name.trim_prefix(".")]) {
        result = run_command("save box cur/{visible}", input: "precious")
        if result.exit_code != 73 { parked.push(park(result)) }
      }
    }

    if parked.is_empty() { return }
    recount_somehow()
    expect parked.all(path => read_file(path) == "precious") and messages().is_empty()
  })
}

const earlier_draft = "1799357327.R80ecae406c817d9b8f9939c1.mailquota"

test "a dead delivery's file goes, but none that an earlier version or another program left"
    with scenarios {
  with_mailbox(() => {
    start_delivery(60).signal(:kill)
    name = each(earlier_draft, "{earlier_draft},1,2", ".{earlier_draft}", ".draft.notes.mailquota")
    write_file("box/tmp/{name}", "precious")
    recount_somehow()
    expect names_in("tmp") == [name] and messages().is_empty()
  })
}

test "an earlier version's delivery that's still running keeps its room" with scenarios {
  with_mailbox(() => {
    _running = start_delivery(60)
    name = names_in("tmp")[0]
    as_other_program(box => box.rename("tmp/{name}", "tmp/{name.trim_prefix(".draft.")}"))
    expect run_command("recount box").exit_code == 0 and send(41).exit_code == 75
  })
}
