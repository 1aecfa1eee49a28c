import ./usage { Usage }

// There are only six places, so that steps often meet at one.
type Folder = Int where 0 <= it <= 2
data Spot { folder: Folder, is_second: Bool }

fn Spot.place(self) -> Place {
  Place { folder: @folder, name: if @is_second { "b" } else { "a" } }
}

// If this isn't 0, the events are collected during a swap, before so many of them are queued.
type LateEvents = Int where 0 <= it <= 3

type Step =
  | create(Spot)
  | remove(Spot)
  | link(Spot, Spot)
  | move(Spot, Spot)
  | move_out(Spot)
  | move_in(Spot)
  | swap(Spot, Spot, late_events: LateEvents)
  | swap_in(Spot, late_events: LateEvents)
  | list(Folder)
  | look_up(Spot)
  | collect(splits_a_rename: Bool)

// A model of the disk and the kernel's queue, beside the census that follows them.
type World {
  disk: Map<Place, Stamp> = Map(),
  queue: List<Event> = [],
  next_id: Size = 1,
  census: Census = Census.new(),
  sightings: List<Sighting> = [],
  collections: Int = 0,
}

fn World.step(edit self, step: Step) {
  @next_id += 1
  match step {
    :create(at) => @add(at, @new_file())
    :link(from, to) => if @disk.get(from.place()) is some(file) { @add(to, file) }
    :remove(at) => if @disk.swap_remove(at.place()) is not none {
      @queue.push(:removed(at.place()))
    }
    :move(from, to) => if @disk.swap_remove(from.place()) is some(file) {
      @disk[to.place()] = file
      @queue.push(:left(from.place(), @next_id))
      @queue.push(:arrived(to.place(), @next_id))
    }
    :move_out(from) => if @disk.swap_remove(from.place()) is not none {
      @queue.push(:left(from.place(), @next_id))
    }
    :move_in(at) => {
      @disk[at.place()] = @new_file()

      // The kernel merges this with an arrival just before it. A census that follows renames takes
      // it that there are no more of those.
      is_merged = @queue.last() is some(:arrived(place, _)) and place == at.place()
      if not is_merged or @census.follows_renames { @queue.push(:arrived(at.place(), @next_id)) }
    }
    :swap(from, to, late_events) => if from != to
        and @disk.get(from.place()) is some(first)
        and @disk.get(to.place()) is some(second) {
      @disk[from.place()] = second
      @disk[to.place()] = first
      @queue.extend([
        :left(from.place(), @next_id),
        :arrived(to.place(), @next_id),
        :left(to.place(), -@next_id),
        :arrived(from.place(), -@next_id),
      ])

      if late_events > 0 { @collect(late_events) }
    }
    :swap_in(at, late_events) => if @disk.has(at.place()) {
      @disk[at.place()] = @new_file()
      @queue.extend([:arrived(at.place(), @next_id), :left(at.place(), -@next_id)])
      if late_events > 0 { @collect(1) }
    }
    :list(folder) => for place in @disk.keys() {
      if place.folder == folder { @look_up(place) }
    }
    :look_up(at) => @look_up(at.place())
    :collect(splits_a_rename) => {
      is_split = splits_a_rename
        and @queue.last_items(2) is [:left(_, left_id), :arrived(_, arrived_id)]
        and left_id == arrived_id
      @collect(if is_split { 1 } else { 0 })
    }
  }
}

fn World.collect(edit self, late_events: Int) {
  late = @queue.split_off(@queue.size - late_events)
  @census.advance(@sightings, @queue)
  @collections += 1
  @sightings = []
  @queue = late
}

fn World.new_file(self) -> Stamp {
  (id, time) = (FileId { device: 1, inode: @next_id }, Moment.epoch())
  Stamp { id, size: @next_id, modified: time, changed: time }
}

fn World.add(edit self, at: Spot, file: Stamp) {
  if @disk.has(at.place()) { return }
  @disk[at.place()] = file
  @queue.push(:written(at.place()))
}

fn World.look_up(edit self, place: Place) {
  @sightings.push(Sighting { place, file: @disk.get(place) })
}

fn World.look_up_unknown(edit self) {
  for place in @census.unknown.keys() { @look_up(place) }
}

fn World.expect_exact(self) {
  files = Set.of(@disk.values())
  expect total(@census.files())
    == Usage { bytes: files.keys().sum(file => file.size), messages: files.size }
}

fn world_with(spots: [Spot]) -> World {
  var world = World {}
  for spot in spots { world.step(:create(spot)) }
  world.queue = []  // These were there before the watch began.
  world
}

test "whatever happens during a scan, a settled census is exact" (
  at_first: List<Spot>,
  phases: [List<Step>; 4],
) {
  var world = world_with(at_first)
  for folder in 0..3 {
    for step in phases[folder] { world.step(step) }
    world.step(:list(folder))
  }

  world.step(:collect(false))
  world.census.follow_renames()
  for step in phases[3] {
    world.look_up_unknown()
    collections = world.collections
    world.step(step)
    if world.collections > collections and world.census.is_settled() { world.expect_exact() }
  }

  for _ in 0..2 {
    world.look_up_unknown()
    world.step(:collect(false))
  }

  expect world.census.is_settled()
  world.expect_exact()
}

test "a message that moves between any two listings is counted once" {
  from = Spot { folder: each(0..3), is_second: false }
  to = Spot { folder: each(0..3), is_second: true }
  moves_before = each(0..3)
  var world = world_with([from])
  for folder in 0..3 {
    if folder == moves_before { world.step(:move(from, to)) }
    world.step(:list(folder))
    world.look_up_unknown()
    world.step(:collect(false))
  }

  world.look_up_unknown()
  world.step(:collect(false))
  expect world.census.is_settled() and world.census.messages().size == 1
}

test "a message that never stops moving doesn't keep a census from settling" {
  (here, there) = (Spot { folder: 0, is_second: false }, Spot { folder: 1, is_second: false })
  var world = world_with([here])
  for step in [Step.list(0), :list(1), :collect(false)] { world.step(step) }
  world.census.follow_renames()
  for step in [Step.move(here, there), :move(there, here), :collect(false)] { world.step(step) }
  expect world.census.is_settled()
  world.expect_exact()
}

test "a message that's moved and then replaced has its new size, though that had no event" {
  (here, there) = (Spot { folder: 0, is_second: false }, Spot { folder: 1, is_second: false })
  var world = world_with([here])
  for step in [Step.list(0), :list(1), :collect(false)] { world.step(step) }
  for step in [Step.move(here, there), :move_in(there), :collect(false)] { world.step(step) }
  world.look_up_unknown()
  world.step(:collect(false))
  expect world.census.is_settled()
  world.expect_exact()
}
