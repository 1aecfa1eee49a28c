// Takes a census of a mailbox on disk, with inotify to report what changes meanwhile. It holds
// nobody up, and the programs that move messages needn't know about it.
import file_details
import io
import system
import tasks
import unix { Change, FileInfo, Watch, Watcher }
import ./census { Census, Event, Place, Sighting }
import ./mailbox { Mailbox, RecountLock }
import ./maildir
import ./stamp { Stamp }

// The scan has lost track of the mailbox, and has to start again.
pub data Upset {}

pub Upset is Shown {
  fn text(self) -> LogLine { "the folders changed too fast for a recount" }
}

// Events are collected at least once for this many lookups.
const batch_size = 1000

// Each round looks up only what the last one left unknown, so a few are usually enough.
const max_rounds = 1000

// This only ends a wait for an event that will never come, as when the mailbox has been replaced.
const marker_timeout = 1m

// What a watch is on.
type Watched = marker | mail_folder | message_folder(Size)

pub type Scan {
  pub readonly census: Census = Census.new(),
  mailbox: read Mailbox,
  lock: read RecountLock,
  watcher: Watcher,
  watched: Map<Int, Watched> = Map(),
  folders: List<Text> = [],
  unsynced: Set<Size> = Set(),  // These folders have lost a name since we synced them.
}

// Lists every folder. The census is exact only after `catch_up`.
pub fn start(mailbox: Mailbox, lock: RecountLock) -> Scan {
  // No folder is listed until they're all being watched.
  claim before Scan.list(_, _) { Scan.watch_folders returned _ }

  watcher = match Watch.open() {
    :ok(opened) => opened
    :failed(reason) => fail mailbox.top.error("(inotify)", reason)
  }

  var scan = Scan { mailbox, lock, watcher }
  scan.watch_folders()
  for folder in 0..scan.folders.size { scan.list(folder) }
  scan
}

// Each folder is watched before anything in it is looked at, so no change falls in between.
fn Scan.watch_folders(edit self) {
  @watch(mailbox.recount_lock_path, :marker)
  @watch("", :mail_folder)
  subfolders = maildir.subfolders(@mailbox.top)
  for name in subfolders { @watch(name, :mail_folder) }
  @folders = maildir.message_folders(@mailbox.top, subfolders)
  for folder in 0..@folders.size { @watch(@folders[folder], :message_folder(folder)) }

  // Or else a power cut could bring back a folder that we didn't count.
  @mailbox.top.sync()
  for name in subfolders { @mailbox.top.sync(name) }
}

fn Scan.watch(edit self, below: Str, watched: Watched) {
  path = if below.is_empty() {
    @mailbox.path
  } else {
    @mailbox.path.inside(below) else fail @mailbox.top.error(below, :invalid)
  }

  match Watch.add(@watcher, path) {
    :ok(id) => @watched[id] = watched
    :failed(reason) => fail @mailbox.top.error(below, reason)
  }
}

// This reads a piece at a time, and collects the events after each, so that the kernel's queue
// doesn't overflow.
fn Scan.list(edit self, folder: Size) {
  claim before Scan.advance(_, _) { has_waited_after_lookups() }

  opened = @mailbox.top.subfolder(@folders[folder])
  opened.sync()  // Or else a power cut could bring back a message that we didn't count.
  var entries = read_names(opened, from_start: true)
  @advance([])  // If the watch began halfway through a swap, that half would hide a name.
  while not entries.is_empty() {
    names = entries.map(entry => entry.text()).filter(name => maildir.is_message_name(name))
    sightings = look_up(opened, folder, names)
    entries = read_names(opened, from_start: false)
    @advance(sightings)
  }
}

// Linux holds a folder's lock until it has queued every event of a rename or a swap, and this takes
// that lock. So it also waits out any that's under way there.
fn read_names(opened: io.Folder, from_start: Bool) -> List<unix.Entry> {
  match FileInfo.read_names(opened.handle, from_start) {
    :ok(entries) => entries
    :failed(reason) => fail opened.error("", reason)
  }
}

// A lookup can see a change before its events are queued, and the census has to get both at once.
spec fn has_waited_after_lookups() -> Bool {
  after look_up(looked_in, _, _) returned _ {
    any read_names(waited_in, _) returned _ { waited_in.name == looked_in.name }
  }
}

fn look_up(opened: io.Folder, folder: Size, names: [Text]) -> List<Sighting> {
  var sightings = List<Sighting>()
  for name in names {
    var file: Stamp? = none
    if file_details.metadata_in(opened, name) is some(metadata) and metadata.kind is :file {
      file = Stamp.of(metadata) else fail opened.error(name, :too_large)
    }

    sightings.push(Sighting { place: Place { folder, name }, file })
  }

  sightings
}

// Looks up what has changed since it was listed, for as long as that leaves less to look up.
pub fn Scan.get_close(edit self) {
  @advance([])
  loop {
    backlog = @census.unknown.size
    @look_up_unknown()
    if @census.unknown.size >= backlog { break }
  }

  @sync_losses()
}

// Makes the census exact as of some instant during this call. Call it only once.
//
// From here on, a file from outside can replace one that has just moved without our noticing. The
// count is then as if that had happened just after it.
pub fn Scan.catch_up(edit self) {
  claim if succeeds { @census.is_settled() and Scan.advance returned _ }

  @advance([])
  @census.follow_renames()
  for _ in 0..max_rounds {
    @look_up_unknown()
    if @census.is_settled() {
      @sync_losses()
      return
    }

    @advance([])
  }

  fail Upset {}
}

fn Scan.look_up_unknown(edit self) {
  claim before Scan.advance(_, _) { has_waited_after_lookups() }

  for folder, places in @census.unknown.keys().group_by(place => place.folder) {
    opened = @mailbox.top.subfolder(@folders[folder])
    for batch in places.chunks(batch_size) {
      sightings = look_up(opened, folder, batch.map(place => copy place.name))
      _ = read_names(opened, from_start: true)
      @advance(sightings)
    }
  }
}

// Or else a power cut could bring back a message that we didn't count.
fn Scan.sync_losses(edit self) {
  for folder in replace(edit @unsynced, Set()) { @mailbox.top.sync(@folders[folder]) }
}

fn Scan.advance(edit self, sightings: [Sighting]) {
  // The census is given these lookups, with just the events that were collected after them.
  claim Scan.collect_events.calls.size <= 1
  claim if succeeds { Census.advance returned _ }
  claim before Census.advance(_, lookups, events) {
    lookups == sightings and last Scan.collect_events returned collected and events == collected
  }

  // First it waits for the second event of each rename whose first it has seen.
  claim before Scan.collect_events(_) {
    last Census.folders_with_departures returned left
      and read_names.calls.size == left.size
      and every folder in left {
        any io.Folder.subfolder(_, path) returned _ { (old @folders).get(folder) == path }
      }
  }

  for folder in @census.folders_with_departures() {
    _ = read_names(@mailbox.top.subfolder(@folders[folder]), from_start: true)
  }

  events = @collect_events()
  for event in events {
    if event is :removed(place) | :left(place, _) { @unsynced.add(place.folder) }
  }

  @census.advance(sightings, events)
}

// Returns every event up to now. To know when it has them all, it makes one of its own, and reads
// as far as that.
fn Scan.collect_events(self) -> List<Event> {
  // It reads only after making its own event, and never carries on once the kernel has dropped any.
  claim before Scan.read_changes(_) { io.File.write_at returned _ }
  claim if succeeds {
    every Scan.read_changes(_) returned changes {
      every change in changes { change.kind is not :events_lost | :watch_ended }
    }
  }

  // It has read as far as a write to the marker.
  claim if succeeds {
    any Scan.read_changes(_) returned changes {
      any change in changes {
        change.kind is :written and @watched.get(change.id) == :marker
      }
    }
  }

  @lock.file.write_at(0, "\n")
  var events = List<Event>(), has_seen_marker = false
  while not has_seen_marker {
    for change in @read_changes() {
      if change.kind is :events_lost | :watch_ended { fail Upset {} }
      match @watched.get(change.id) else panic("a change is to something that we watch") {
        :marker => if change.kind is :written { has_seen_marker = true }
        :mail_folder => if changes_layout(change) { fail Upset {} }
        :message_folder(folder) => if event_of(folder, change) is some(event) { events.push(event) }
      }
    }
  }

  events
}

fn Scan.read_changes(self) -> List<Change> {
  match tasks.limit_waits(marker_timeout, () => Watch.read(@watcher)) {
    :ok(changes) => changes
    :failed(reason) => fail @mailbox.top.error("(inotify)", reason)
    :timed_out | :canceled | :malformed => fail Upset {}
  }
}

fn changes_layout(change: Change) -> Bool {
  name = system.decode_file_name(change.name)
  change.is_folder
    and change.kind is :created | :removed | :moved_away | :moved_here
    and (maildir.is_mail_folder_name(name) or maildir.is_message_folder_name(name))
}

fn event_of(folder: Size, change: Change) -> Event? {
  place = Place { folder, name: system.decode_file_name(change.name) }
  if not maildir.is_message_name(place.name) { return none }
  match change.kind {
    :created | :written => :written(place)
    :removed => :removed(place)
    :moved_away => :left(place, change.move_id)
    :moved_here => :arrived(place, change.move_id)
    :closed_after_write | :metadata_changed | :watch_ended | :events_lost | :unreadable => none
  }
}
