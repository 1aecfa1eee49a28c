// Tests what a recount does with the files in tmp.
import server/scenarios { read_file, run_command, write_file }
import ./scenes { as_other_program, with_mailbox }

// Moves the message that a command accepted to tmp, and returns its path there.
fn park(answer: Str) -> Text {
  path = answer.trim().strip_prefix("accept ") else panic("not accepted: {answer}")
  parked = "tmp/{path.cut_last('/').1 else panic("a message is in a folder")}"
  as_other_program(box => box.rename(path, parked))
  "box/{parked}"
}

test "a parked message stays in tmp, and so does another program's file" with scenarios {
  with_mailbox(() => {
    parked = park(run_command("deliver box", input: "precious\n").stdout)
    write_file("box/tmp/notes.mailquota", "notes\n")
    expect run_command("recount box").stdout.starts_with("counted: 0 bytes in 0 messages\n")
    expect read_file(parked) == "precious\n" and read_file("box/tmp/notes.mailquota") == "notes\n"
  })
}
