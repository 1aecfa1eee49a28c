// Works out which messages a mailbox holds at one instant, from listings and lookups that were made
// while it kept changing, and the kernel's ordered record of those changes.
//
// A listing alone would miss a message that moves to a folder that has already been listed, and see
// one twice that moves the other way.
import ./maildir
import ./stamp { FileId, Stamp }
import ./usage { Usage }

// A name in one of the mailbox's folders, which are numbered.
pub data Place { folder: Size, name: Text }

// What a lookup found. `file` is none if that's no regular file. A lookup that finds nothing isn't
// a sighting: an event will say where the file went.
pub data Sighting { place: Place, file: Stamp? }

// A rename is two events with the same `move_id`. One into or out of the mailbox has only one.
pub type Event =
  | written(Place)
  | removed(Place)
  | left(Place, move_id: Int)
  | arrived(Place, move_id: Int)

fn Event.place(self) -> read Place {
  match self {
    :written(place) | :removed(place) | :left(place, _) | :arrived(place, _) => place
  }
}

// A file that has left a folder, and hasn't yet been seen to arrive.
data Departure { folder: Size, file: Stamp? }

// `unknown` has the names that events have brought, and that still have to be looked up.
pub type Census {
  known: Map<Place, Stamp> = Map(),
  pub readonly unknown: Set<Place> = Set(),
  departures: Map<Int, Departure> = Map(),
}

pub fn Census.new() -> Census { Census {} }

// Returns the folders that a file has left for somewhere that isn't known yet. Any rename that's
// under way in these has to finish before the events for the next `advance` are collected.
pub fn Census.folders_with_departures(self) -> Set<Size> {
  Set.of(@departures.map((_, departure) => departure.folder))
}

// Takes in the lookups that were made since the last call, and then all the events up to now.
pub fn Census.advance(edit self, sightings: [Sighting], events: [Event]) {
  // A lookup may have come before or after an event at the same place, so it can't be used.
  touched = Set.of(events.map(event => copy event.place()))
  for sighting in sightings {
    if touched.has(sighting.place) { continue }
    @forget(sighting.place)
    if sighting.file is some(file) { @known[sighting.place] = file }
  }

  overdue = @departures.keys()
  for event in events { @follow(event) }
  for move_id in overdue { _ = @departures.swap_remove(move_id) }  // These have left the mailbox.
}

fn Census.follow(edit self, event: Event) {
  match event {
    :written(place) => @put(place, none)
    :removed(place) => @forget(place)
    :left(place, move_id) => {
      @departures[move_id] = Departure { folder: place.folder, file: @known.get(place) }
      @forget(place)
    }
    :arrived(place, move_id) => {
      departure = @departures.swap_remove(move_id)
      @put(place, departure?.file)
    }
  }
}

fn Census.put(edit self, place: Place, file: Stamp?) {
  @forget(place)
  if file is some(seen) { @known[place] = seen } else { @unknown.add(place) }
}

fn Census.forget(edit self, place: Place) {
  _ = @known.swap_remove(place)
  _ = @unknown.swap_remove(place)
}

// If this is true once every folder's names have been looked up, the census is exact as of the last
// event.
pub fn Census.is_settled(self) -> Bool { @unknown.is_empty() and @departures.is_empty() }

// A file with two names is one message, since some programs move one by linking and then unlinking.
pub fn Census.files(self) -> Map<FileId, Stamp> {
  // It has every file that's known at some place, under its own ID, and no other.
  claim every _, file in @known { result.has(file.id) }
  claim every id, file in result {
    file.id == id and any _, seen in @known { seen == file }
  }

  var files = Map<FileId, Stamp>()
  for _, file in @known { files[file.id] = file }
  files
}

pub data Message { name: Text, size: Size }

// Returns the same files by name, for explaining a drift.
pub fn Census.messages(self) -> Map<FileId, Message> {
  claim every _, file in @known { result.has(file.id) }
  claim every id, message in result {
    any place, file in @known {
      file.id == id
        and file.size == message.size
        and message.name == maildir.unique_name(place.name)
    }
  }

  var messages = Map<FileId, Message>()
  for place, file in @known {
    messages[file.id] = Message { name: maildir.unique_name(place.name), size: file.size }
  }

  messages
}

// Returns none if the total is too large to be a Size, as only sparse files can make it.
pub fn total(files: Map<FileId, Stamp>) -> Usage? {
  claim if result is some(usage) {
    usage.messages == files.size and usage.bytes == files.values().sum(file => file.size)
  }

  claim if files.values().sum(file => file.size) <= 1 << 56 { result is not none }

  var usage = Usage {}
  for _, file in files { usage = try usage.plus(file.size) }
  usage
}
