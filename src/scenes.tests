// Helpers for the tests that run the real main on a simulated machine.
import io
import sim
import server/scenarios {
  CommandResult, HostProcess, main_host, read_file, run_command, start_command, wait, write_file,
}
import ./main
import ./usage { Usage }

// Runs a test on a machine whose mailbox, `box`, may hold 100 bytes in 4 messages.
pub fn with_mailbox(scene: fn()) { with_program(main.main, scene) }

pub fn with_program(program: concurrent fn() -> u8, scene: fn()) {
  scenarios.run(program, autostart: false, () => {
    expect run_command("limit box --bytes 100 --messages 4") == CommandResult {}
    scene()
  })
}

// Puts a message in the mailbox behind the tally's back.
pub fn plant(path: Str, size: Size) { write_file("box/{path}", "x".repeat(size)) }

// Acts on the mailbox as another program would, such as an IMAP server.
pub fn as_other_program(act: fn(io.Folder) fails io.Error) {
  main_host().run_function(() => act(io.Folder.open_to_edit("box")) catch e { panic("{e}") })
}

pub fn names_in(folder: Str, of: Str = "box") -> List<Text> {
  var names = List<Text>()
  main_host().run_function(() => {
    names = io.Folder.open_to_read("./{of}").list_names(folder) catch e { panic("{e}") }
  })

  names
}

// Runs the command once for each of its file operations, with `meanwhile` just before that one, and
// once with it after the end.
pub fn interrupted_by<T>(
  command: Str,
  input: Str,
  meanwhile: concurrent fn() -> T,
) -> (CommandResult, T) {
  last_operation = 200
  operation = each(1..=last_operation)
  (result, interruption) = sim.pause_at_file_operation(
    operation,
    1m,
    () => run_command(command, input: input),
    _ => meanwhile(),
  )

  if operation == last_operation { expect interruption is none }  // So none was left out.
  (result, interruption else meanwhile())
}

pub fn interrupted(command: Str, meanwhile: concurrent fn()) -> CommandResult {
  interrupted_by(command, "", () => {
    meanwhile()
    true
  }).0
}

pub const bounced = CommandResult { exit_code: 77, stdout: "over quota\n" }

pub fn accepted(path: Str) -> CommandResult { CommandResult { stdout: "accept {path}\n" } }

// Returns where a delivery or a save says that it put its message. It must have been accepted.
pub fn accepted_path(result: CommandResult) -> Text {
  path = result.stdout.trim().strip_prefix("accept ") else panic("not accepted: {result.stdout}")
  expect result.exit_code == 0
  path
}

pub fn send(size: Size) -> CommandResult { run_command("deliver box", input: "x".repeat(size)) }

pub fn run_save(arguments: Str, size: Size) -> CommandResult {
  run_command("save box {arguments}", input: "x".repeat(size))
}

// Starts a save, which waits for the test to type the message.
pub fn start_save(arguments: Str) -> HostProcess {
  process = start_command("save box {arguments}")
  wait(1s)
  expect process.exit_code() is none
  process
}

// Starts a delivery, which reserves its room and then waits for the test to type the message.
pub fn start_delivery(size: Size) -> HostProcess {
  process = start_command("deliver box --size {size}")
  wait(1s)
  expect process.exit_code() is none
  process
}

// Types the message for a delivery or a save that was started, and returns its exit code.
pub fn finish_input(process: HostProcess, size: Size) -> Int? {
  process.type_text("x".repeat(size))
  process.close_input()
  process.wait_for_exit(1m)
}

// Returns the sizes of the files below the mailbox whose paths contain `part`.
pub fn sizes_in(part: Str) -> List<Int> {
  main_host().edit_disk(disk => disk.files.filter_map((path, contents) => {
    if path.contains("box/") and path.contains(part) { contents.size } else { none }
  }))
}

// Returns the sizes of the messages that are really in the mailbox, in order.
pub fn messages() -> List<Int> { (sizes_in("/new/") + sizes_in("/cur/")).sorted() }

// Returns what the tally says is stored.
pub fn stored() -> Text {
  status = run_command("status box").stdout
  status.lines()[1].strip_prefix("stored: ") else panic("no tally: {status}")
}

// Returns the tally's first line, which is different after every recount.
pub fn last_recount() -> Text {
  tally = read_file("box/quota/tally") else panic("no tally")
  tally.lines()[0]
}

// Drops the tally's last lines, as if the command that wrote them had died first.
pub fn forget_last_entries(count: Size) {
  tally = read_file("box/quota/tally") else panic("no tally")
  lines = tally.lines()
  write_file("box/quota/tally", "{lines[..lines.size - count].join("\n")}\n")
}

pub fn real_usage() -> Usage {
  sizes = messages()
  Usage { bytes: Size(sizes.sum()), messages: sizes.size }
}

pub fn expect_no_drift() {
  expect run_command("recount box").stdout == "counted: {real_usage()}\ndrift: none\n"
}

// Checks that no command has left a reservation or a file in tmp.
pub fn expect_nothing_held() {
  expect run_command("status box").stdout.lines().size == 2 and sizes_in("/tmp/").is_empty()
}

// After any trouble, the mailbox must take a message that fills it exactly, and nothing larger. The
// larger one goes first, so that it meets the tally as the trouble left it.
pub fn expect_to_fill_exactly() {
  used = real_usage()
  expect used.bytes <= 100 and used.messages <= 4
  expect send(Size(101 - used.bytes)).exit_code == 77
  expect send(Size(100 - used.bytes)).exit_code == if used.messages < 4 { 0 } else { 77 }
  expect stored() == "{real_usage()}"
}

// Like `expect_to_fill_exactly`, but it checks tmp too. If those deliveries start a recount, that
// must leave tmp empty, and otherwise they must leave tmp as it was.
pub fn expect_to_fill_and_sweep() {
  (tally, drafts) = (read_file("box/quota/tally") else "", sizes_in("/tmp/"))
  as_other_program(box => box.save("quota/unsynced", "no power cut", durable: false))
  expect_to_fill_exactly()

  // Only a recount sweeps a dead delivery's draft, and a verified tally needs none.
  has_recounted = not tally.starts_with(last_recount())

  // `simulate` may have cut the power since, which can bring a draft back until the next recount.
  if has_recounted and read_file("box/quota/unsynced") != "no power cut" {
    expect run_command("recount box").exit_code == 0
  }

  expect sizes_in("/tmp/") == if has_recounted { [] } else { drafts }
}
