// Runs drawn histories of a mailbox, beside a model that knows which file each charge was for.
import file_details
import server/scenarios { CommandResult, run_command }
import ./drift { Difference }
import ./inodes { InodeTable, Inodes, tick, with_reusing_disk }
import ./scenes {
  accepted_path, as_other_program, bounced, messages, plant, run_save, send, stored, with_mailbox,
}
import ./usage { Usage }

table Bulk | size: Size {
  small    | 10
  medium   | 30
  large    | 60
}

// Where a message goes when another program moves, links or copies it.
type Target = flagged | trash | renamed

fn Target.path_for(self, path: Str) -> Text {
  name = path.cut_last('/').1 else panic("a message is in a folder")
  match self {
    :flagged => "cur/{name.cut(':').0}:2,S"
    :trash => ".Trash/cur/{name}"
    :renamed => "cur/other"
  }
}

// What happens to a message that's there. All but the first are another program's doing.
type Fate = delete | remove | grow | move(Target) | link(Target) | duplicate(Target)

// `pick` chooses among the messages that are there.
type Step =
  | deliver(Bulk)
  | save(Bulk)
  | plant_draft(Bulk)
  | recount
  | befall(pick: u8, Fate)
  | replace(pick: u8, Bulk, in_place: Bool)
  | resend(pick: u8, replaced: u8?, is_altered: Bool)

// `charge` is what the tally has for this file, if anything.
data File { size: Size, charge: Size? = none, was_edited: Bool = false }

// `files` has every file that there has ever been, and `paths` has positions in it.
type Model { keeps_births: Bool = false, files: List<File> = [], paths: Map<Text, Size> = Map() }

fn usage_of(sizes: [Size]) -> Usage { Usage { bytes: Size(sizes.sum()), messages: sizes.size } }

fn fits(used: Usage, size: Size) -> Bool { used.bytes + size <= 100 and used.messages < 4 }

fn Model.is_there(self, file: Size) -> Bool { @paths.values().has(file) }

fn Model.charged(self) -> Usage { usage_of(@files.filter_map(file => file.charge)) }

// The mail that's there, apart from what other programs have added since it was counted.
fn Model.counted_and_there(self) -> Usage {
  usage_of(Set.of(@paths.values()).filter_map(file => @files[file].charge))
}

// Only a file whose charge is wrong can be a reason for drift. An edited one can be two, since
// under another name it can't be told from a new file.
fn Model.most_reasons(self) -> Int {
  var reasons = 0
  for at, file in @files {
    if file.charge != (if @is_there(at) { file.size } else { none }) {
      reasons += if file.was_edited { 2 } else { 1 }
    }
  }

  reasons
}

fn Model.add(edit self, path: Str, file: File) {
  @paths[path] = @files.size
  @files.push(file)
}

fn Model.recount(edit self) {
  for file in 0..@files.size {
    size = @files[file].size
    @files[file] = File { size, charge: if @is_there(file) { size } else { none } }
  }
}

// With a path, it's a save, and otherwise a delivery.
fn Model.store(edit self, size: Size, at: Str? = none) {
  if not fits(@charged(), size) { @recount() }
  result = if at is some(path) { run_save(path, size) } else { send(size) }
  if result.exit_code == 0 {
    expect fits(@counted_and_there(), size)
    @add(accepted_path(result), File { size, charge: size })
  } else {
    expect result.exit_code == 77 and result.stdout == bounced.stdout
    expect not fits(usage_of(messages().map(each => Size(each))), size)
  }
}

// Takes away one name of a file, as mailquota does.
fn Model.delete(edit self, path: Str) {
  file = @paths.swap_remove(path) else panic("a path that was picked is there")

  // With no birth times, an edited file can't be told from a new one.
  is_known = @keeps_births or not @files[file].was_edited
  if not @is_there(file) and is_known { @files[file].charge = none }
}

// It's judged as if the old one had been deleted, if that would give back just its size.
fn Model.has_room_to_replace(self, path: Str, size: Size) -> Bool {
  replaced = @files[@paths.get(path) else panic("a path that was picked is there")]
  var without = copy self
  without.delete(path)
  if without.charged().bytes + replaced.size != @charged().bytes { return fits(@charged(), size) }
  size <= replaced.size or fits(without.charged(), size)
}

fn Model.replace(edit self, path: Str, size: Size, to: Str) {
  if not @has_room_to_replace(path, size) { @recount() }
  has_room = @has_room_to_replace(path, size)
  text = "{@files.size}".pad_start(size, 'x')  // No other file has this, so it's no repeat.
  expect run_command("save box {to} --replace {path}", input: text).exit_code
    == if has_room { 0 } else { 77 }
  if has_room {
    @delete(path)
    @add(to, File { size, charge: size })
  }
}

// Sends a message's own bytes to its path, or else those with the last one changed. `replaced` may
// pick an old path that's vacant. No charge changes, as `step` checks.
fn Model.resend(self, path: Str, replaced: u8?, is_altered: Bool) {
  old_path =
    replaced.map(pick => copy (@paths.keys() + ["cur/gone"])[Int(pick) % (@paths.size + 1)])
  if is_altered and old_path == path { return }  // That's an ordinary replacement.

  var text = read_text_at(path)
  if is_altered { text = "{text[..text.size - 1]}!" }
  leaves_two =
    old_path is some(other) and @paths.has(other) and @paths.get(other) != @paths.get(path)
  options = if old_path is some(other) { "--replace {other}" } else { "" }
  before = messages()
  expect run_command("save box {path} {options}", input: text).exit_code
    == if is_altered or leaves_two { 73 } else { 0 }
  expect messages() == before
}

fn read_text_at(path: Str) -> Text {
  var text = ""
  as_other_program(box => { text = box.read_text(path) })
  text
}

fn Model.befall(edit self, path: Str, fate: Fate) {
  file = @paths.get(path) else panic("a path that was picked is there")
  to = if fate is :move(target) | :link(target) | :duplicate(target) {
    target.path_for(path)
  } else {
    ""
  }

  if @paths.has(to) { return }
  match fate {
    :delete => {
      expect run_command("delete box {path}") == CommandResult {}
      @delete(path)
    }
    :remove => {
      as_other_program(box => box.remove(path))
      _ = @paths.swap_remove(path)
    }
    :grow => {
      size = @files[file].size
      as_other_program(box => box.open_to_write(path).write_at(size, "12345"))
      @files[file] = File { ..@files[file], size: size + 5, was_edited: true }
    }
    :move(_) => {
      as_other_program(box => box.rename(path, to))
      _ = @paths.swap_remove(path)
      @paths[to] = file
    }
    :link(_) => {
      as_other_program(box => file_details.make_hard_link_in(box, path, to))
      @paths[to] = file
    }
    :duplicate(_) => {
      as_other_program(box => {
        box.copy_file(path, to)
        file_details.set_metadata(box, to, modified: box.stat(path)?.modified)
      })

      @add(to, File { size: @files[file].size })
    }
  }
}

fn Model.step(edit self, step: Step) {
  match step {
    :deliver(bulk) => @store(bulk.size)
    :save(bulk) => @store(bulk.size, at: ".Sent/cur/saved{@files.size}")
    :replace(pick, bulk, in_place) => if not @paths.is_empty() {
      path = copy @paths.keys()[Int(pick) % @paths.size]
      @replace(path, bulk.size, if in_place { copy path } else { "new/saved{@files.size}" })
    }
    :resend(pick, replaced, is_altered) => if not @paths.is_empty() {
      @resend(@paths.keys()[Int(pick) % @paths.size], replaced, is_altered)
    }
    :plant_draft(bulk) => {
      path = ".Drafts/cur/draft{@files.size}:2,DS"
      plant(path, bulk.size)
      @add(path, File { size: bulk.size })
    }
    :recount => {
      (before, most_reasons) = (@charged(), @most_reasons())
      @recount()
      after = @charged()
      drift = Difference {
        bytes: after.bytes - before.bytes,
        messages: after.messages - before.messages,
      }

      report = run_command("recount box").stdout
      expect report.starts_with("counted: {after}\ndrift: {drift}\n")
        or (after == before and report == "counted: {after}\ndrift: none\n")
      expect report.lines().size - 2 <= most_reasons
    }
    :befall(pick, fate) => if not @paths.is_empty() {
      @befall(@paths.keys()[Int(pick) % @paths.size], fate)
    }
  }

  expect stored() == "{@charged()}"
}

fn Model.play(edit self, steps: [Step], deleted_last: [u8], before_each: fn()) {
  as_other_program(box => box.make_folders(".Trash/cur"))
  expect run_command("recount box").exit_code == 0
  deletions = deleted_last.map(pick => Step.befall(pick, :delete))
  for step in steps + deletions + [Step.deliver(:large), :recount] {
    before_each()
    @step(step)
  }
}

test "whatever becomes of the mail, a deletion gives back just what was charged for it" (
  steps: [Step; 12],
  deleted_last: [u8; 4],
) with scenarios {
  set_time_limit(120s)
  with_mailbox(() => {
    var model = Model {}
    model.play(steps, deleted_last, () => {})
  })
}

test "so it does on a disk that reuses inodes and keeps birth times" (
  steps: [Step; 12],
  deleted_last: [u8; 4],
) with scenarios, Inodes = InodeTable.new(keeps_births: true) {
  set_time_limit(120s)
  with_reusing_disk(() => {
    var model = Model { keeps_births: true }
    model.play(steps, deleted_last, tick)
  })
}
