import ./tally { Entry, Tally }
import ./usage { Usage }

// 60 bytes are stored, and 30 more are reserved.
fn busy_tally() -> Tally {
  var tally = Tally.new(Usage { bytes: 60, messages: 1 })
  expect tally.apply(Entry { action: :reserve, name: "a", size: 30 })
  tally
}

test "the byte limit can be reached exactly" {
  limits = Usage { bytes: 100, messages: 9 }
  expect decide(busy_tally(), each(Standing.all), limits, 10) == :accept
  expect decide(busy_tally(), :verified, limits, 11) == :wait_for_others
  expect decide(busy_tally(), :verified, limits, 40) == :wait_for_others
  expect decide(busy_tally(), :verified, limits, 41) == :over_quota
}

test "the message limit stops even an empty message" {
  expect decide(busy_tally(), :verified, Usage { bytes: 100, messages: 3 }, 0) == :accept
  expect decide(busy_tally(), :verified, Usage { bytes: 100, messages: 2 }, 0) == :wait_for_others
  expect decide(busy_tally(), :verified, Usage { bytes: 100, messages: 1 }, 0) == :over_quota
}

test "doubt leads to a recount, and never to a bounce" {
  limits = Usage { bytes: 100, messages: 9 }
  expect decide(busy_tally(), :unverified, limits, 11) == :wait_for_others
  expect decide(busy_tally(), :doubtful, limits, 11) == :recount
  expect decide(busy_tally(), each(Standing.unverified, Standing.doubtful), limits, 1 << 56)
    == :recount
}
