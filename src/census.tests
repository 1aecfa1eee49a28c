import ./usage { Usage }

// There are only six places, so that steps often meet at one.
type Folder = Int where 0 <= it <= 2
data Spot { folder: Folder, is_second: Bool }

fn Spot.place(self) -> Place {
  Place { folder: @folder, name: if @is_second { "b" } else { "a" } }
}

type Step =
  | create(Spot)
  | remove(Spot)
  | link(Spot, Spot)
  | move(Spot, Spot)
  | move_out(Spot)
  | list(Folder)
  | look_up(Spot)
  | collect(splits_a_rename: Bool)

// A model of the disk and the kernel's queue, beside the census that follows them.
type World {
  disk: Map<Place, Stamp> = Map(),
  queue: List<Event> = [],
  next_id: Size = 1,
  census: Census = Census.new(),
  sightings: List<Sighting> = [],
}

fn World.step(edit self, step: Step) {
  @next_id += 1
  match step {
    :create(at) => {
      (id, time) = (FileId { device: 1, inode: @next_id }, Moment.epoch())
      @add(at, Stamp { id, size: @next_id, modified: time, changed: time })
    }
    :link(from, to) => if @disk.get(from.place()) is some(file) { @add(to, file) }
    :remove(at) => if @disk.swap_remove(at.place()) is not none {
      @queue.push(:removed(at.place()))
    }
    :move(from, to) => if @disk.swap_remove(from.place()) is some(file) {
      @disk[to.place()] = file
      @queue.push(:left(from.place(), @next_id))
      @queue.push(:arrived(to.place(), @next_id))
    }
    :move_out(from) => if @disk.swap_remove(from.place()) is not none {
      @queue.push(:left(from.place(), @next_id))
    }
    :list(folder) => for place in @disk.keys() {
      if place.folder == folder { @look_up(place) }
    }
    :look_up(at) => @look_up(at.place())
    :collect(splits_a_rename) => {
      is_split = splits_a_rename and @queue.size >= 2 and @queue.last() is some(:arrived(_, _))
      late = @queue.split_off(if is_split { @queue.size - 1 } else { @queue.size })
      @census.advance(@sightings, @queue)
      @sightings = []
      @queue = late
    }
  }
}

fn World.add(edit self, at: Spot, file: Stamp) {
  if @disk.has(at.place()) { return }
  @disk[at.place()] = file
  @queue.push(:written(at.place()))
}

fn World.look_up(edit self, place: Place) {
  if @disk.get(place) is some(file) { @sightings.push(Sighting { place, file }) }
}

fn World.look_up_unknown(edit self) {
  for place in @census.unknown.keys() { @look_up(place) }
}

fn World.expect_exact(self) {
  files = Set.of(@disk.values())
  expect total(@census.files())
    == Usage { bytes: files.keys().sum(file => file.size), messages: files.size }
}

fn world_with(spots: [Spot]) -> World {
  var world = World {}
  for spot in spots { world.step(:create(spot)) }
  world.queue = []  // These were there before the watch began.
  world
}

test "whatever happens during a scan, a settled census is exact" (
  at_first: List<Spot>,
  phases: [List<Step>; 4],
) {
  var world = world_with(at_first)
  for folder in 0..3 {
    for step in phases[folder] { world.step(step) }
    world.step(:list(folder))
  }

  for step in phases[3] {
    world.look_up_unknown()
    world.step(step)
    if step is :collect(_) and world.census.is_settled() { world.expect_exact() }
  }

  for _ in 0..2 {
    world.look_up_unknown()
    world.step(:collect(false))
  }

  expect world.census.is_settled()
  world.expect_exact()
}

test "a message that moves between any two listings is counted once" {
  from = Spot { folder: each(0..3), is_second: false }
  to = Spot { folder: each(0..3), is_second: true }
  moves_before = each(0..3)
  var world = world_with([from])
  for folder in 0..3 {
    if folder == moves_before { world.step(:move(from, to)) }
    world.step(:list(folder))
    world.look_up_unknown()
    world.step(:collect(false))
  }

  world.look_up_unknown()
  world.step(:collect(false))
  expect world.census.is_settled() and world.census.messages().size == 1
}

test "a message that never stops moving doesn't keep a census from settling" {
  (here, there) = (Spot { folder: 0, is_second: false }, Spot { folder: 1, is_second: false })
  var world = world_with([here])
  for step in [Step.list(0), :list(1), :collect(false)] { world.step(step) }
  for step in [Step.move(here, there), :move(there, here), :collect(false)] { world.step(step) }
  expect world.census.is_settled()
  world.expect_exact()
}
