// mailquota keeps a Maildir within its quota while many processes change it.
import cli
import io
import settings
import system
import tasks
import ./deletion { NoSuchMessage }
import ./delivery
import ./mailbox
import ./recount
import ./room { Answer }
import ./saving
import ./status
import ./target { Refusal }
import ./usage { Usage }

// Only a count of the folders can replace the tally.
claim never uses mailbox.Turn.replace_tally except [recount.attempt]

// Keeps a Maildir within its quota.
data Options {
  wait: Duration = 10s,  // how long to wait for each lock
  command: Command,
}

type Command =
  | limit(mailbox: cli.File, Limits)  // set the limits, and make the mailbox if it's missing
  | deliver(mailbox: cli.File, Delivery)  // deliver the message on standard input
  | save(mailbox: cli.File, path: Text, Saving)  // save standard input, as in .Sent/cur/NAME
  | delete(mailbox: cli.File, message: Text)  // delete a message, such as .Trash/cur/NAME
  | recount(mailbox: cli.File)  // count the folders, and compact the tally
  | status(mailbox: cli.File)  // print the limits and the tally

data Limits {
  bytes: ByteCount,  // the most bytes, such as 5000 or 2G
  messages: Size,    // the most messages
}

data Delivery {
  size: Size?,  // the message's exact size, to get an answer before it's read
}

data Saving {
  size: Size?,     // the message's exact size, to get an answer before it's read
  replace: Text?,  // the message that this one takes the place of
}

data ByteCount { value: Size }

ByteCount is Shown, FromText {
  misfit = "must be a size, such as 5000 or 2G"

  fn text(self) -> Text { "{@value}" }

  fn read(text: Str) -> ByteCount? {
    ByteCount { value: try Size.of(try settings.SizeBase.binary.parse_size(text)) }
  }
}

Options is cli.Cli { command as "COMMAND" }
Limits is cli.Cli { bytes as "--bytes SIZE" }
Delivery is cli.Cli { size as "--size BYTES" }
Saving is cli.Cli { size as "--size BYTES", replace as "--replace OLD" }

// These are from sysexits.h. A mail server keeps a message after the first, and bounces it after
// the second.
const try_later: u8 = 75
const over_quota: u8 = 77
const no_such_message: u8 = 66
const cannot_create: u8 = 73

fn deliver(path: Path, declared_size: Size?, patience: Duration) -> u8 {
  // No failure is ever reported as an acceptance or a bounce.
  claim result == try_later
    or (result == 0 and delivery.deliver returned :accept(_))
    or (result == over_quota and delivery.deliver returned :over_quota)

  // This turns a panic into a failure. A mail server would bounce the message for its exit code.
  answer = tasks.isolated(
    () => delivery.deliver(mailbox.open(path, patience), declared_size)
  ) catch e {
    return answer_with(try_later, "try later: {e}")
  }

  announce(answer)
}

fn save(path: Path, message: Str, options: Saving, patience: Duration) -> u8 {
  // No failure is ever reported as an acceptance or a bounce, nor any other as a refusal.
  claim result == try_later
    or (result == 0 and saving.save returned :accept(_))
    or (result == over_quota and saving.save returned :over_quota)
    or (result == no_such_message and saving.save failed Refusal(:no_original))
    or (result == cannot_create and saving.save failed Refusal(:not_counted | :taken))

  answer = tasks.isolated(
    () => saving.save(mailbox.open(path, patience), message, options.replace, options.size)
  ) catch e {
    if e is Refusal(reason) {
      code = if reason is :no_original { no_such_message } else { cannot_create }
      return io.report(code, "mailquota: can't save {message}: {reason}")
    }

    return answer_with(try_later, "try later: {e}")
  }

  announce(answer)
}

fn announce(answer: Answer) -> u8 {
  match answer {
    :accept(placed) => answer_with(0, "accept {placed}")
    :over_quota => answer_with(over_quota, "over quota")
  }
}

// A mail server acts on the exit code, so that mustn't change if the line can't be printed.
fn answer_with(code: u8, line: Str) -> u8 {
  io.write_stdout(system.raw_name_bytes("{line}\n")) catch e { Log.line("mailquota: {e}") }
  code
}

fn delete(path: Path, message: Str, patience: Duration) -> u8 {
  deletion.delete(mailbox.open(path, patience), message) catch NoSuchMessage(_) {
    return io.report(no_such_message, "mailquota: no such message: {message}")
  }

  0
}

fn print_status(path: Path, patience: Duration) {
  box = mailbox.open(path, patience)
  text = status.describe(box, box.take_turn())
  Console.print(text)
}

fn print_recount(path: Path, patience: Duration) {
  box = mailbox.open(path, patience)
  report = recount.run(box, box.lock_recount(patience)).finish(box)
  Console.print(report.text())
}

fn run(options: Options) -> u8 {
  match options.command {
    :limit(folder, limits) => {
      usage = Usage { bytes: limits.bytes.value, messages: limits.messages }
      mailbox.set_limits(folder.path(), usage, options.wait)
    }
    :deliver(folder, message) => return deliver(folder.path(), message.size, options.wait)
    :save(folder, message, how) => return save(folder.path(), message, how, options.wait)
    :delete(folder, message) => return delete(folder.path(), message, options.wait)
    :recount(folder) => print_recount(folder.path(), options.wait)
    :status(folder) => print_status(folder.path(), options.wait)
  }

  0
}

pub fn main() -> u8 {
  system.private_file_modes()
  options = cli.read<Options>("mailquota") catch e {
    code = cli.report(e)

    // A mail server would bounce the message for the usual code, 2.
    is_delivery = Env.args().filter(word => word == "deliver" or word == "save").first()
        is some(word)
      and word == "deliver"
    return if code != 0 and is_delivery { try_later } else { code }
  }

  run(options) catch e { io.report(try_later, "mailquota: {e}") }
}
