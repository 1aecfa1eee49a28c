// Works out which messages a mailbox holds at one instant, from listings and lookups that were made
// while it kept changing, and the kernel's ordered record of those changes.
//
// A listing alone would miss a message that moves to a folder that has already been listed, and see
// one twice that moves the other way.
import ./folders { Folders, arrives, happened, is_history, leads_to, looked_at, mail_of, touches }
import ./maildir
import ./stamp { FileId, Likeness, Stamp }
import ./usage { Usage }

// A name in one of the mailbox's folders, which are numbered.
pub data Place { folder: Size, name: Text }

// What a lookup found. `file` is none if there's nothing there, or no regular file.
pub data Sighting { place: Place, file: Stamp? }

// A rename is two events with the same `move_id`. One into or out of the mailbox has only one. A
// swap looks just like a rename over a file, and then a rename back.
pub type Event =
  | written(Place)
  | removed(Place)
  | left(Place, move_id: Int)
  | arrived(Place, move_id: Int)

pub fn Event.place(self) -> read Place {
  match self {
    :written(place) | :removed(place) | :left(place, _) | :arrived(place, _) => place
  }
}

// A file that has left a folder, and hasn't yet been seen to arrive.
data Departure { folder: Size, file: Stamp? }

// `unknown` has the names that events have brought, and that still have to be looked up. Until it
// `follows_renames`, that's every name that a file arrives at.
pub type Census {
  known: Map<Place, Stamp> = Map(),
  pub readonly unknown: Set<Place> = Set(),
  departures: Map<Int, Departure> = Map(),
  follows_renames: Bool = false,
}
  claim every method except [follow_renames] { @follows_renames == old @follows_renames }

// Whatever it takes to be at a place, or on its way between two, really is. If it follows renames,
// it's also right about which places are vacant.
pub spec fn Census.is_true_of(self, real: Folders) -> Bool {
  (every place, file in @known { real.holds(place, file) })
    and (every place in real.swapping { @unknown.has(place) })
    and (if @follows_renames {
      every place: Place { @covers(real, place) }
    })
    and every move_id, departure in @departures {
      departure.file is none or real.moving.get(move_id) == some(mail_of(departure.file))
    }
}

// If there's a file at this place, it knows that, or else that it has to look.
pub spec fn Census.covers(self, real: Folders, place: Place) -> Bool {
  if not real.is_vacant(place) { @known.has(place) or @unknown.has(place) }
}

pub fn Census.new() -> Census {
  claim every real: Folders {
    if real.swapping.is_empty() { result.is_true_of(real) }
  }

  Census {}
}

// From now on a known file goes with its rename, so that a census can settle while files keep
// moving. Look up every folder's names first, or a swap couldn't be told from a move.
pub fn Census.follow_renames(edit self) {
  claim every real: Folders {
    if (old self).is_true_of(real) and every place: Place { (old self).covers(real, place) } {
      @is_true_of(real)
    }
  }

  @follows_renames = true
}

// Returns the folders that a file has left for somewhere that isn't known yet. Any rename that's
// under way in these has to finish before the events for the next `advance` are collected.
pub fn Census.folders_with_departures(self) -> Set<Size> {
  claim every _, departure in @departures { result.has(departure.folder) }

  Set.of(@departures.map((_, departure) => departure.folder))
}

// Takes in the lookups that were made since the last call, and then all the events up to now. Those
// have to include every event of each change that a lookup could have seen.
pub fn Census.advance(edit self, sightings: [Sighting], events: [Event]) {
  // However files move between the lookups, none is taken to be where it isn't. None is missed at a
  // place that was covered before, that was looked up, or that an event is about.
  claim every history: List<Folders> {
    if happened(history, sightings, events, @follows_renames)
        and (old self).is_true_of(history[0]) {
      @is_true_of(history[events.size]) and every place: Place {
        if (old self).covers(history[0], place)
            or looked_at(sightings, place)
            or touches(events, place) {
          @covers(history[events.size], place)
        }
      }
    }
  }

  // It isn't settled while a file that has just left one folder may yet arrive in another.
  claim every at, event in events {
    if event is :left(_, id) and not (old @departures).has(id) and not arrives(events[at..], id) {
      not @is_settled()
    }
  }

  // A lookup may have come before or after an event at the same place, so it can't be used.
  touched = Set.of(events.map(event => copy event.place()))
  prove every place: Place { touched.has(place) == touches(events, place) }
  for done, sighting in sightings {
    invariant every history: List<Folders> {
      if happened(history, sightings, events, @follows_renames)
          and (old self).is_true_of(history[0]) {
        @is_true_of(history[0]) and every place: Place {
          if (old self).covers(history[0], place) or looked_at(sightings[..done], place) {
            @covers(history[0], place) or touches(events, place)
          }
        }
      }
    }

    if touched.has(sighting.place) { continue }
    prove every history: List<Folders> {
      if happened(history, sightings, events, @follows_renames) {
        history[0].holds(sighting.place, sighting.file)
      }
    } by {
      folders.stays_without_event(history, events, sighting.place)
    }

    @forget(sighting.place)
    if sighting.file is some(file) { @known[sighting.place] = file }
  }

  overdue = @departures.keys()
  @follow_all(events)
  spec followed = @departures
  for move_id in overdue {
    invariant every id, _ in followed { overdue.has(id) or @departures.has(id) }

    _ = @departures.swap_remove(move_id)  // This one has left the mailbox.
  }
}

fn Census.follow_all(edit self, events: [Event]) {
  claim every history: List<Folders> {
    if is_history(history, events, @follows_renames) and (old self).is_true_of(history[0]) {
      @is_true_of(history[events.size]) and every place: Place {
        if (old self).covers(history[0], place) or touches(events, place) {
          @covers(history[events.size], place)
        }
      }
    }
  }

  claim every at, event in events {
    if event is :left(_, move_id) and not arrives(events[at..], move_id) {
      @departures.has(move_id)
    }
  }

  for done, event in events {
    invariant every history: List<Folders> {
      if is_history(history, events, @follows_renames) and (old self).is_true_of(history[0]) {
        @is_true_of(history[done]) and every place: Place {
          if (old self).covers(history[0], place) or touches(events[..done], place) {
            @covers(history[done], place)
          }
        }
      }
    }

    @follow(event)
  }
}

fn Census.follow(edit self, event: Event) {
  claim every was: Folders, now: Folders {
    if leads_to(was, event, now, @follows_renames) and (old self).is_true_of(was) {
      @is_true_of(now) and every place: Place {
        if place == event.place() or (old self).covers(was, place) { @covers(now, place) }
      }
    }
  }

  // A known file goes with its rename, so one that keeps moving needn't be caught by a lookup.
  claim if event is :left(place, move_id) {
    @departures.get(move_id) == Departure { folder: place.folder, file: (old @known).get(place) }
  }

  claim if @follows_renames
      and event is :arrived(place, move_id)
      and (old self).is_vacant(place)
      and (old @departures).get(move_id)?.file is some(file) {
    @known.get(place) == file and not @unknown.has(place) and not @departures.has(move_id)
  }

  match event {
    :written(place) => @put(place, none)
    :removed(place) => @forget(place)
    :left(place, move_id) => {
      // An unknown place stays so, since a swap may have left a file there.
      @departures[move_id] = Departure { folder: place.folder, file: @known.swap_remove(place) }
    }
    :arrived(place, move_id) => {
      departure = @departures.swap_remove(move_id)
      @put(place, if @follows_renames and @is_vacant(place) { departure?.file } else { none })
    }
  }
}

fn Census.is_vacant(self, place: Place) -> Bool {
  not @known.has(place) and not @unknown.has(place)
}

fn Census.put(edit self, place: Place, file: Stamp?) {
  @forget(place)
  if file is some(seen) { @known[place] = seen } else { @unknown.add(place) }
}

fn Census.forget(edit self, place: Place) {
  _ = @known.swap_remove(place)
  _ = @unknown.swap_remove(place)
}

// If this is true once every folder's names have been looked up, the census is exact as of the last
// event.
pub fn Census.is_settled(self) -> Bool { @unknown.is_empty() and @departures.is_empty() }

// A file with two names is one message, since some programs move one by linking and then unlinking.
pub fn Census.files(self) -> Map<FileId, Stamp> {
  // It has every file that's known at some place, under its own ID, and no other.
  claim every _, file in @known { result.has(file.id) }
  claim every id, file in result {
    file.id == id and any _, seen in @known { seen == file }
  }

  // So once the census has settled, it has each message that's really there, once and at its size.
  claim every real: Folders {
    if @is_settled() and @is_true_of(real) and every place: Place { @covers(real, place) } {
      (every _, mail in real.files { result.has(mail.id) }) and every id, file in result {
        any _, mail in real.files { mail.id == id and mail.size == file.size }
      }
    }
  }

  var files = Map<FileId, Stamp>()
  for _, file in @known { files[file.id] = file }
  files
}

// An earlier version's inventory has no likenesses.
pub data Message { name: Text, size: Size, likeness: Likeness? = none }

// Returns the same files by name, for explaining a drift.
pub fn Census.messages(self) -> Map<FileId, Message> {
  claim every _, file in @known { result.has(file.id) }
  claim every id, message in result {
    any place, file in @known {
      file.id == id
        and file.size == message.size
        and message.name == maildir.unique_name(place.name)
    }
  }

  var messages = Map<FileId, Message>()
  for place, file in @known {
    name = maildir.unique_name(place.name)
    messages[file.id] = Message { name, size: file.size, likeness: file.likeness() }
  }

  messages
}

// Returns none if the total is too large to be a Size, as only sparse files can make it.
pub fn total(files: Map<FileId, Stamp>) -> Usage? {
  claim if result is some(usage) {
    usage.messages == files.size and usage.bytes == files.values().sum(file => file.size)
  }

  claim if files.values().sum(file => file.size) <= 1 << 56 { result is not none }

  var usage = Usage {}
  for _, file in files { usage = try usage.plus(file.size) }
  usage
}
