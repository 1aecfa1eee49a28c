// A message on its way in, as a file in tmp.
//
// Its delivery keeps the file locked, and the kernel unlocks it when that process dies. That's how
// the others tell a slow delivery from a dead one, with no timeout and no process ID.
part placing

import file_details
import io
import system
import unix { FileControl }
import ./aside { Aside }
import ./chores { tidy }
import ./contents
import ./label { Label }
import ./mailbox { Mailbox, Turn }
import ./maildir
import ./original { Original }
import ./scratch { Role }
import ./stamp { Stamp }
import ./target { Mishap, Refusal, Target }
import ./usage { Need }

// - `name`: what the tally calls it, as label.stet describes.
// - `own_name`: what its files in tmp are named after.
// - `may_be_placed`: true once we've tried to move it to a folder, unless it's known not to be
//   there.
// - `set_aside`: where it has left the message that it replaced.
pub type Draft {
  pub readonly name: Text,
  pub readonly size: Size = 0,
  pub readonly is_filled: Bool = false,
  pub readonly stamp: Stamp,
  pub readonly may_be_placed: Bool = false,
  own_name: Text,
  is_save: Bool,
  file: io.File,
  set_aside: Aside? = none,
}
  claim every method except [fill] { @size == old @size and @is_filled == old @is_filled }

pub data WrongSize { declared: Size }

pub WrongSize is Shown {
  fn text(self) -> LogLine { "the message's size isn't the {@declared} that --size gave" }
}

// A save gives the name that its message will have.
pub fn create(mailbox: Mailbox, saved_as: Str? = none) -> Draft {
  // It starts as a new and empty file.
  claim if succeeds {
    result.size == 0
      and not result.is_filled
      and not result.may_be_placed
      and io.Folder.create_new returned _
  }

  claim io.File.write_at never called

  loop {
    own_name = scratch.new_draft_name()
    path = Role.draft.path(own_name)
    file = mailbox.top.create_new(path, replacing: none) catch io.Error { reason: :missing, .. } {
      mailbox.top.make_folders("tmp")
      mailbox.top.create_new(path, replacing: none)
    }

    file.lock(mailbox.patience)

    // A recount may have swept it away just before we locked it.
    if file_details.metadata_of(file).links > 0 {
      name = Label { draft_name: own_name, saved_as }.text()
      is_save = saved_as is not none
      return Draft { name, stamp: stamp.of_file(file), own_name, is_save, file }
    }
  }
}

fn Draft.tmp_path(self) -> Text { Role.draft.path(@own_name) }

// Copies the message from standard input. It never writes more than was declared.
pub fn Draft.fill(edit self, declared_size: Size?) {
  // Each piece of the input is written once, as it was read, just after the one before it.
  claim before io.File.write_at(file, at, piece) {
    file.name == old @file.name
      and last io.read_stdin_chunk returned some(chunk)
      and piece == chunk
      and io.File.write_at.calls.size + 1 == io.read_stdin_chunk.calls.size
      and ends_at(old @size, at)
      and if declared_size is some(declared) { at + piece.size <= declared }
  }

  // The size is where the last piece ends, and no piece is left out.
  claim if succeeds {
    ends_at(old @size, @size)
      and last io.read_stdin_chunk returned none
      and io.File.write_at.calls.size + 1 == io.read_stdin_chunk.calls.size
      and io.File.write_at never failed
      and if declared_size is some(declared) { @size == declared }
  }

  claim @is_filled == (succeeds or old @is_filled)

  while io.read_stdin_chunk() is some(chunk) {
    size = Size.of(@size + chunk.size) else fail @file.error(:too_large)
    if declared_size is some(declared) and size > declared { fail WrongSize { declared } }
    @file.write_at(@size, chunk)
    @size = size
  }

  if declared_size is some(declared) and @size != declared { fail WrongSize { declared } }
  @stamp = stamp.of_file(@file)
  @is_filled = true
}

// Returns true if the latest write ended at `end`, or there has been none since `start`.
spec fn ends_at(start: Int, end: Int) -> Bool {
  if io.File.write_at called {
    last io.File.write_at(_, at, piece) returned _ and at + piece.size == end
  } else {
    start == end
  }
}

pub fn Draft.has_bytes_of(self, other: io.File) -> Bool {
  claim if succeeds {
    last contents.are_equal(own, compared) returned answer
      and own.name == @file.name
      and compared.name == other.name
      and result == answer
  }

  contents.are_equal(@file, other)
}

pub fn Draft.sync(self) {
  claim if succeeds { io.File.sync returned _ }

  @file.sync()
}

// A message is placed only during a turn, and only into room that the tally holds for it.
spec fn has_room(turn: Turn, name: Str, need: Need) -> Bool {
  turn.reading is :sound(journal)
    and journal.tally.reserved.get(name) == need
    and ((need.freed is some(freed) and need.size <= freed)
      or (journal.tally.charged.bytes <= turn.limits.bytes
        and journal.tally.charged.messages <= turn.limits.messages))
}

// Moves the message to new, durably. Sync it first.
pub fn Draft.place(edit self, mailbox: Mailbox, turn: Turn) {
  proved require has_room(turn, @name, Need { size: @size })

  claim if succeeds { io.Folder.rename returned _ and io.Folder.sync returned _ }
  claim before io.Folder.sync(_, _) { io.Folder.rename returned _ }

  @may_be_placed = true
  mailbox.top.rename(@tmp_path(), @path(), durable: false)
  mailbox.top.sync("new")
}

// Where a delivery's message is once it has been placed.
pub fn Draft.path(self) -> Text { "new/{@own_name}" }

pub fn Draft.discard(self, mailbox: Mailbox) {
  mailbox.top.remove(@tmp_path(), durable: false)

  // A save's path may be another message's by now, so it takes its own back during its turn.
  if @may_be_placed and not @is_save { mailbox.top.remove(@path()) }
}

// Returns true if the delivery with this name is running, and has yet to place its message.
pub fn is_under_way(mailbox: Mailbox, name: Str) -> Bool {
  draft_name = label.parse(name).draft_name

  // The second path is where an earlier version has its draft, if one runs on through an upgrade.
  is_locked(mailbox, Role.draft.path(draft_name)) or is_locked(mailbox, "tmp/{draft_name}")
}

fn is_locked(mailbox: Mailbox, path: Str) -> Bool {
  file = mailbox.top.open(path) catch io.Error { reason: :missing, .. } { return false }
  not try_lock(file)
}

// Removes the drafts of deliveries that have died, and what dead saves had set aside.
pub fn sweep(mailbox: Mailbox) {
  // It removes or moves nothing that has a message's name, or that isn't in tmp, unless it was
  // found to be what an earlier version's save had set aside.
  claim before io.Folder.remove(_, path, _) { is_scratch(path) or was_set_aside(path) }
  claim before io.Folder.rename_new(_, from, _, _, _) { is_scratch(from) or was_set_aside(from) }
  claim never uses Fs.remove except [io.Folder.remove, io.Folder.rename_new]
  claim never uses Fs.rename except [io.Folder.rename_new]

  names = mailbox.top.list_names("tmp") catch io.Error { reason: :missing, .. } { return }
  for name in names {
    if Role.seal.draft_name_of(name) is some(draft_name) {
      _turn = mailbox.take_turn()  // A save that's still running has finished with it by then.
      aside.recover(mailbox, draft_name)
    } else if Role.draft.draft_name_of(name) is some(draft_name) {
      path = Role.draft.path(draft_name)
      file = mailbox.top.open(path) catch io.Error { reason: :missing, .. } { continue }
      if try_lock(file) { mailbox.top.remove(path, durable: false) }
    } else if aside.parse_unsealed(name) is some(spot) {
      turn = mailbox.take_turn()
      if spot.predates_its_save(mailbox, turn) {
        mailbox.top.sync("tmp")  // Or else a power cut could put the file back in its folder.
        spot.clear(mailbox)
      }
    }
  }
}

spec fn is_scratch(path: Str) -> Bool {
  path.strip_prefix("tmp/") is some(name) and not maildir.is_message_name(name)
}

spec fn was_set_aside(path: Str) -> Bool {
  last Aside.predates_its_save(spot, _, _) returned true and path == spot.path()
}

// The lock is shared, so that two processes that ask at once don't take each other for the owner.
fn try_lock(file: io.File) -> Bool {
  file.lock(0s, shared: true) catch io.Error { reason: :busy, .. } { return false }
  true
}
