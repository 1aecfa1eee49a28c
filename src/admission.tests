import ./tally { Entry, Tally }
import ./usage { Need, Usage }

// 60 bytes are stored, and 30 more are reserved.
fn busy_tally() -> Tally {
  var tally = Tally.new(Usage { bytes: 60, messages: 1 })
  expect tally.apply(Entry { action: :reserve, name: "a", size: 30 })
  tally
}

test "the byte limit can be reached exactly" {
  limits = Usage { bytes: 100, messages: 9 }
  expect decide(busy_tally(), each(Standing.all), limits, Need { size: 10 }) == :accept
  expect decide(busy_tally(), :verified, limits, Need { size: 11 }) == :wait_for_others
  expect decide(busy_tally(), :verified, limits, Need { size: 40 }) == :wait_for_others
  expect decide(busy_tally(), :verified, limits, Need { size: 41 }) == :over_quota
}

test "the message limit stops even an empty message" {
  expect decide(busy_tally(), :verified, Usage { bytes: 100, messages: 3 }, Need { size: 0 })
    == :accept
  expect decide(busy_tally(), :verified, Usage { bytes: 100, messages: 2 }, Need { size: 0 })
    == :wait_for_others
  expect decide(busy_tally(), :verified, Usage { bytes: 100, messages: 1 }, Need { size: 0 })
    == :over_quota
}

test "doubt leads to a recount, and never to a bounce" {
  limits = Usage { bytes: 100, messages: 9 }
  expect decide(busy_tally(), :unverified, limits, Need { size: 11 }) == :wait_for_others
  expect decide(busy_tally(), :doubtful, limits, Need { size: 11 }) == :recount
  expect decide(busy_tally(), each(Standing.unverified, Standing.doubtful), limits, Need {
    size: 1 << 56,
  }) == :recount
}

test "a replacement is judged as if what it frees had been deleted" {
  limits = Usage { bytes: 100, messages: 2 }
  expect decide(busy_tally(), :verified, limits, Need { size: 70, freed: 60 }) == :accept
  expect decide(busy_tally(), :verified, limits, Need { size: 71, freed: 60 }) == :wait_for_others
  expect decide(busy_tally(), :verified, limits, Need { size: 101, freed: 60 }) == :over_quota
}

test "over a limit, only a replacement that's no larger is accepted" {
  limits = each(Usage { bytes: 10, messages: 9 }, Usage { bytes: 999, messages: 0 })
  expect decide(busy_tally(), each(Standing.all), limits, Need { size: 60, freed: 60 }) == :accept
  expect decide(busy_tally(), :verified, limits, Need { size: 61, freed: 60 }) == :over_quota
}
