// A message on its way in. Until it's placed, it's a file in tmp, as scratch.stet describes.
part placing

import file_details
import io
import unix { FileControl }
import ./chores { try_or_log }
import ./contents
import ./label { Label }
import ./mailbox { Mailbox, Turn }
import ./original { Original }
import ./scratch { Aside }
import ./stamp { Stamp }
import ./target { Mishap, Refusal, Target }
import ./usage { Need }

// - `name`: what the tally calls it, as label.stet describes.
// - `own_name`: what its files in tmp are named after.
// - `may_be_placed`: true once we've tried to move it to a folder, unless it's known not to be
//   there.
// - `set_aside`: where it has left the message that it replaced.
pub type Draft {
  pub readonly name: Text,
  pub readonly size: Size = 0,
  pub readonly is_filled: Bool = false,
  pub readonly stamp: Stamp,
  pub readonly may_be_placed: Bool = false,
  own_name: Text,
  is_save: Bool,
  file: io.File,
  set_aside: Aside? = none,
}
  claim every method except [fill] { @size == old @size and @is_filled == old @is_filled }

pub data WrongSize { declared: Size }

pub WrongSize is Shown {
  fn text(self) -> LogLine { "the message's size isn't the {@declared} that --size gave" }
}

// A save gives the name that its message will have.
pub fn create(mailbox: Mailbox, saved_as: Str? = none) -> Draft {
  // It starts as a new and empty file.
  claim if succeeds {
    result.size == 0
      and not result.is_filled
      and not result.may_be_placed
      and io.Folder.create_new returned _
  }

  claim io.File.write_at never called

  (own_name, file) = scratch.create_draft(mailbox)
  name = Label { draft_name: own_name, saved_as }.text()
  Draft { name, stamp: stamp.of_file(file), own_name, is_save: saved_as is not none, file }
}

fn Draft.tmp_path(self) -> Text { scratch.draft_path(@own_name) }

// Copies the message from standard input. It never writes more than was declared.
pub fn Draft.fill(edit self, declared_size: Size?) {
  // Each piece of the input is written once, as it was read, just after the one before it.
  claim before io.File.write_at(file, at, piece) {
    file.name == old @file.name
      and last io.read_stdin_chunk returned some(chunk)
      and piece == chunk
      and io.File.write_at.calls.size + 1 == io.read_stdin_chunk.calls.size
      and ends_at(old @size, at)
      and if declared_size is some(declared) { at + piece.size <= declared }
  }

  // The size is where the last piece ends, and no piece is left out.
  claim if succeeds {
    ends_at(old @size, @size)
      and last io.read_stdin_chunk returned none
      and io.File.write_at.calls.size + 1 == io.read_stdin_chunk.calls.size
      and io.File.write_at never failed
      and if declared_size is some(declared) { @size == declared }
  }

  claim @is_filled == (succeeds or old @is_filled)

  while io.read_stdin_chunk() is some(chunk) {
    size = Size.of(@size + chunk.size) else fail @file.error(:too_large)
    if declared_size is some(declared) and size > declared { fail WrongSize { declared } }
    @file.write_at(@size, chunk)
    @size = size
  }

  if declared_size is some(declared) and @size != declared { fail WrongSize { declared } }
  @stamp = stamp.of_file(@file)
  @is_filled = true
}

// Returns true if the latest write ended at `end`, or there has been none since `start`.
spec fn ends_at(start: Int, end: Int) -> Bool {
  if io.File.write_at called {
    last io.File.write_at(_, at, piece) returned _ and at + piece.size == end
  } else {
    start == end
  }
}

pub fn Draft.has_bytes_of(self, other: io.File) -> Bool {
  claim if succeeds {
    last contents.are_equal(own, compared) returned answer
      and own.name == @file.name
      and compared.name == other.name
      and result == answer
  }

  contents.are_equal(@file, other)
}

pub fn Draft.sync(self) {
  claim if succeeds { io.File.sync returned _ }

  @file.sync()
}

// A message is placed only during a turn, and only into room that the tally holds for it.
spec fn has_room(turn: Turn, name: Str, need: Need) -> Bool {
  turn.reading is :sound(journal)
    and journal.tally.reserved.get(name) == need
    and ((need.freed is some(freed) and need.size <= freed)
      or (journal.tally.charged.bytes <= turn.limits.bytes
        and journal.tally.charged.messages <= turn.limits.messages))
}

// Moves the message to new, durably. Sync it first.
pub fn Draft.place(edit self, mailbox: Mailbox, turn: Turn) {
  proved require has_room(turn, @name, Need { size: @size })

  claim if succeeds { io.Folder.rename returned _ and io.Folder.sync returned _ }
  claim before io.Folder.sync(_, _) { io.Folder.rename returned _ }

  @may_be_placed = true
  mailbox.top.rename(@tmp_path(), @path(), durable: false)
  mailbox.top.sync("new")
}

// Where a delivery's message is once it has been placed.
pub fn Draft.path(self) -> Text { "new/{@own_name}" }

pub fn Draft.discard(self, mailbox: Mailbox) {
  mailbox.top.remove(@tmp_path(), durable: false)

  // A save's path may be another message's by now, so it takes its own back during its turn.
  if @may_be_placed and not @is_save { mailbox.top.remove(@path()) }
}
