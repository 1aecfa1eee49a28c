import ./usage { Usage }

test "a reservation is charged at once, and stored when it's confirmed" {
  var tally = Tally.new(Usage { bytes: 100, messages: 2 })
  expect tally.apply(Entry { action: :reserve, name: "a", size: 30 })
  expect tally.stored == Usage { bytes: 100, messages: 2 }
  expect tally.charged == Usage { bytes: 130, messages: 3 }

  expect tally.apply(Entry { action: :confirm, name: "a", size: 30 })
  expect tally.stored == Usage { bytes: 130, messages: 3 } and tally.charged == tally.stored
}

test "a release and a credit give room back" {
  var tally = Tally.new(Usage { bytes: 100, messages: 2 })
  expect tally.apply(Entry { action: :reserve, name: "a", size: 30 })
  expect tally.apply(Entry { action: :release, name: "a", size: 30 })
  expect tally.apply(Entry { action: :credit, name: "b", size: 40 })
  expect tally.charged == Usage { bytes: 60, messages: 1 }
}

test "an entry that can't follow the earlier ones is refused" {
  var tally = Tally.new(Usage { bytes: 100, messages: 1 })
  expect tally.apply(Entry { action: :reserve, name: "a", size: 30 })
  (action, name, size) = each(
    (Action.reserve, "a", 30),
    (Action.reserve, "b", 1 << 56),
    (Action.confirm, "a", 31),
    (Action.confirm, "b", 30),
    (Action.release, "b", 30),
    (Action.credit, "b", 101),
  )
  expect not tally.apply(Entry { action, name, size })
}

test "a replacement holds only what it adds, and frees nothing before its credit" {
  var tally = Tally.new(Usage { bytes: 100, messages: 2 })
  (size, held) = each((50, 10), (40, 0), (5, 0))
  expect tally.apply(Entry { action: :reserve, name: "a", size, freed: 40 })
  expect tally.charged == Usage { bytes: 100 + held, messages: 2 }

  (action, after) = each(
    (Action.confirm, Usage { bytes: 100 + size, messages: 3 }),
    (Action.release, Usage { bytes: 100, messages: 2 }),
  )
  expect tally.apply(Entry { action, name: "a", size })
  expect tally.stored == after and tally.charged == after
}
