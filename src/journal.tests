import ./stamp { Stamp }
import ./tally { Action, Entry }
import ./usage { Usage }

const baseline = Baseline {
  counted: Usage { bytes: 100, messages: 2 },
  id: "1f",
  fingerprint: "2e",
}

// Returns the file that these entries make, leaving out those that the tally refuses.
fn file_of(entries: [Entry]) -> (Journal, Text) {
  var (journal, contents) = start(baseline)
  for entry in entries {
    if journal.add(entry) is some(line) { contents += line }
  }

  (journal, contents)
}

fn sample() -> Text {
  file_of([
    Entry { action: :reserve, name: "a", size: 30 },
    Entry { action: :reserve, name: "b c", size: 7 },
    Entry { action: :confirm, name: "a", size: 30 },
  ]).1
}

table Name | text: Str {
  plain    | "a"
  empty    | ""
  awkward  | "x y\n%é"
}

test "what's written reads back the same" (steps: List<(Action, Name, Bool, Stamp?, Size?)>) {
  (written, contents) = file_of(steps.map(((action, name, is_large, stamp, freed)) => {
    Entry { action, name: name.text, size: if is_large { 60 } else { 0 }, stamp, freed }
  }))

  expect parse(contents) == :sound(written)
}

test "an open reservation keeps the stamp that it was made with" (first: Stamp, second: Stamp) {
  again = Entry { action: :reserve, name: "a", size: 30, stamp: second }
  (journal, _) = file_of([
    Entry { action: :reserve, name: "a", size: 30, stamp: first },
    Entry { action: :release, name: "a", size: 30 },
    again,
    Entry { action: :reserve, name: "b", size: 7, stamp: first },
    Entry { action: :confirm, name: "b", size: 7, stamp: first },
  ])

  expect journal.reservations() == [again]
}

test "a change to any byte is noticed" {
  var contents = sample().into_bytes()
  contents[each(0..contents.size)] ^= each(u8(1), u8(0x20), u8(0x80))
  expect parse(contents) is :damaged(_, _)
}

test "a torn last line is damage, and the lines above it are still read" {
  contents = sample()
  expect parse(contents[..contents.size - each(1, 5)]) is :damaged(4, some(readable))
    and readable.tally.reserved.size == 2
}

test "a line that's lost from the middle is noticed" {
  contents = sample()
  lines = contents.lines()
  expect parse("{lines[0]}\n{lines[1]}\n{lines[3]}\n") is :damaged(3, _)
}

test "other bytes are never taken for a tally" (contents: List<u8>) {
  expect parse(contents) is :missing | :damaged(1, none)
}
