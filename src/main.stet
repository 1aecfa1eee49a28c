// mailquota keeps a Maildir within its quota while many processes change it.
import cli
import io
import settings
import system
import ./mailbox
import ./recount
import ./usage { Usage }

// Keeps a Maildir within its quota.
data Options {
  wait: Duration = 10s,  // how long to wait for each lock
  command: Command,
}

type Command =
  | limit(mailbox: cli.File, Limits)  // set the limits, and make the mailbox if it's missing
  | recount(mailbox: cli.File)        // count the folders, and compact the tally
  | status(mailbox: cli.File)         // print the limits and the tally

data Limits {
  bytes: ByteCount,  // the most bytes, such as 5000 or 2G
  messages: Size,    // the most messages
}

data ByteCount { value: Size }

ByteCount is Shown, FromText {
  misfit = "must be a size, such as 5000 or 2G"

  fn text(self) -> Text { "{@value}" }

  fn read(text: Str) -> ByteCount? {
    ByteCount { value: try Size.of(try settings.SizeBase.binary.parse_size(text)) }
  }
}

Options is cli.Cli { command as "COMMAND" }
Limits is cli.Cli { bytes as "--bytes SIZE" }

// This is EX_TEMPFAIL from sysexits.h, for which a mail server keeps the message and tries again.
const try_later: u8 = 75

fn print_status(path: Path, patience: Duration) {
  turn = mailbox.open(path, patience).take_turn()
  tally = match turn.reading {
    :sound(journal) => "stored: {journal.tally.stored}"
    :damaged(line_number, _) => "the tally is damaged at line {line_number}, and needs a recount"
    :missing => "there's no tally until the first recount"
  }

  text = "limit: {turn.limits}\n{tally}"
  _ = take turn  // A slow reader mustn't hold up deliveries.
  Console.print(text)
}

fn print_recount(path: Path, patience: Duration) {
  box = mailbox.open(path, patience)
  Console.print("counted: {recount.run(box, box.lock_recount(patience))}")
}

fn run(options: Options) -> u8 {
  match options.command {
    :limit(folder, limits) => {
      usage = Usage { bytes: limits.bytes.value, messages: limits.messages }
      mailbox.set_limits(folder.path(), usage, options.wait)
    }
    :recount(folder) => print_recount(folder.path(), options.wait)
    :status(folder) => print_status(folder.path(), options.wait)
  }

  0
}

pub fn main() -> u8 {
  system.private_file_modes()
  options = cli.read<Options>("mailquota") catch e { return cli.report(e) }
  run(options) catch e { io.report(try_later, "mailquota: {e}") }
}
