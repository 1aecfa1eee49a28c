// Helpers for the tests that run the real main on a simulated machine.
import io
import sim
import server/scenarios { CommandResult, main_host, run_command, write_file }
import ./main

// Runs a test on a machine whose mailbox, `box`, may hold 100 bytes in 4 messages.
pub fn with_mailbox(scene: fn()) {
  scenarios.run(main.main, autostart: false, () => {
    expect run_command("limit box --bytes 100 --messages 4") == CommandResult {}
    scene()
  })
}

// Puts a message in the mailbox behind the tally's back.
pub fn plant(path: Str, size: Size) { write_file("box/{path}", "x".repeat(size)) }

// Acts on the mailbox as another program would, such as an IMAP server.
pub fn as_other_program(act: fn(io.Folder) fails io.Error) {
  main_host().run_function(() => act(io.Folder.open_to_edit("box")) catch e { panic("{e}") })
}

// Runs the command once for each of its file operations, with `meanwhile` just before that one.
pub fn interrupted(command: Str, input: Str = "", meanwhile: concurrent fn()) -> CommandResult {
  last_operation = 200
  operation = each(1..=last_operation)
  (result, interruption) = sim.pause_at_file_operation(
    operation,
    1m,
    () => run_command(command, input: input),
    _ => meanwhile(),
  )
  if operation == last_operation { expect interruption is none }  // So none was left out.
  if interruption is none { meanwhile() }
  result
}
