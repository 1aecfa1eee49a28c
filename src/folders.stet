// What really happens in the folders during a scan, as the census's claims take it to be. Only
// proofs use this. It's all that they assume of the kernel, so keep it apart from the census.
import ./census { Event, Place, Sighting }
import ./stamp { FileId, Stamp }

// What a move leaves as it was. It does change a file's times.
pub data Mail { id: FileId, size: Size }

pub spec fn mail_of(file: Stamp?) -> Mail? {
  if file is some(stamp) { Mail { id: stamp.id, size: stamp.size } } else { none }
}

// The mailbox at one instant. `moving` has what each rename has taken from a folder, and not yet
// put in one.
//
// A swap is reported as two renames: the first onto a place that has a file, and the second of that
// file away from there. In between, the place is `swapping`.
pub data Folders { files: Map<Place, Mail>, moving: Map<Int, Mail?>, swapping: Set<Place> }

// `history` has the mailbox before the first event, and after each one.
pub spec fn is_history(history: [Folders], events: [Event], are_exact: Bool) -> Bool {
  history.size == events.size + 1
    and every at, event in events { leads_to(history[at], event, history[at + 1], are_exact) }
}

// Anything at all may be written, or arrive from outside the mailbox.
//
// Linux drops an event that's just like the last unread one, as when a file from outside replaces
// one that has just arrived. So unless an arrival `is_exact`, it doesn't say what's there now.
pub spec fn leads_to(was: Folders, event: Event, now: Folders, is_exact: Bool) -> Bool {
  match event {
    :written(place) => differs_only_at(was, now, place) and identical(now.moving, was.moving)
    :removed(place) => differs_only_at(was, now, place)
      and now.is_vacant(place)
      and identical(now.moving, was.moving)
    :left(place, move_id) => differs_only_at(was, now, place)
      and keeps_other_moves(was, now, move_id)
      and if not was.swapping.has(place) {
        now.is_vacant(place) and now.moving.get(move_id) == some(was.files.get(place))
      }
    :arrived(place, move_id) => differs_only_at(was, now, place)
      and (if is_exact and was.moving.get(move_id) is some(moved) { now.files.get(place) == moved })
      and (if is_exact and was.is_vacant(place) { not now.swapping.has(place) })
      and keeps_other_moves(was, now, move_id)
      and not now.moving.has(move_id)
  }
}

pub spec fn Folders.is_vacant(self, place: Place) -> Bool {
  not @files.has(place) and not @swapping.has(place)
}

// Returns true if this is what's at the place, and no swap there is only half reported.
pub spec fn Folders.holds(self, place: Place, file: Stamp?) -> Bool {
  @files.get(place) == mail_of(file) and not @swapping.has(place)
}

spec fn is_same_at(was: Folders, now: Folders, place: Place) -> Bool {
  now.files.get(place) == was.files.get(place)
    and now.swapping.has(place) == was.swapping.has(place)
}

spec fn differs_only_at(was: Folders, now: Folders, place: Place) -> Bool {
  every other: Place { other == place or is_same_at(was, now, other) }
}

spec fn keeps_other_moves(was: Folders, now: Folders, move_id: Int) -> Bool {
  every other: Int {
    other == move_id or now.moving.get(other) == was.moving.get(other)
  }
}

// Also, each lookup found what was there at some instant of that history, though nobody knows
// which.
pub spec fn happened(
  history: [Folders],
  sightings: [Sighting],
  events: [Event],
  are_exact: Bool,
) -> Bool {
  is_history(history, events, are_exact) and every sighting in sightings {
    any instant in history { instant.holds(sighting.place, sighting.file) }
  }
}

pub spec fn touches(events: [Event], place: Place) -> Bool {
  any event in events { event.place() == place }
}

pub spec fn arrives(events: [Event], move_id: Int) -> Bool {
  any event in events { event is :arrived(_, id) and id == move_id }
}

pub spec fn looked_at(sightings: [Sighting], place: Place) -> Bool {
  any sighting in sightings { sighting.place == place }
}

// A lookup at a place with no event holds for the whole history.
pub proof fn stays_without_event(history: [Folders], events: [Event], place: Place) {
  require is_history(history, events, false), not touches(events, place)
  claim every at in 0..history.size { is_same_at(history[0], history[at], place) }
}
