// Text files in which each line begins with a checksum of itself and of all the lines above it, so
// that a torn, changed, repeated or missing line is noticed.
import crc

// Where a file has got to, which the next line's checksum builds on.
pub type Chain { checksum: u32 = 0 }

pub fn Chain.new() -> Chain { Chain {} }

// Returns `content`, which has no line break, as the file's next line.
pub fn Chain.line(edit self, content: Str) -> Text {
  @checksum = crc.crc32(@checksum, content)
  "{@checksum.hex(8)} {content}\n"
}

// Passes each line's content to `accept`, until a line is damaged or `accept` returns false.
// Returns that line's number, or none if the whole file was good.
pub fn Chain.read(edit self, contents: [u8], accept: fn(Str) -> Bool) -> Int? {
  var rest = contents, line_number = 1
  while not rest.is_empty() {
    (line, some(below)) = rest.cut('\n') else return line_number
    content = @verify(line) else return line_number
    if not accept(content) { return line_number }
    rest = below
    line_number += 1
  }

  none
}

fn Chain.verify(edit self, line: [u8]) -> Str? {
  (written, content) = (try line.utf8()).cut(' ')
  @checksum = crc.crc32(@checksum, try content)
  if written == @checksum.hex(8) { content } else { none }
}

// A reader that has got as far as the writer is given the next line's content, and keeps up with
// it. This is only here to be proved.
pub fn line_reads_back(chain: Chain, content: Str) -> Bool {
  claim if not content.has('\n') { result }

  var writer = chain, reader = chain
  (line, some(below)) = writer.line(content).cut('\n') else return false
  reader.verify(line) == content and below.is_empty() and reader == writer
}

const plain_in_names = ascii_set_where(c => c is '!'..='~' and c != '%')

// Makes a file's name into one word that's safe to put on a line.
pub fn escape(name: Str) -> Text {
  claim unescape(result) == name
  claim is_word(result)

  name.percent_encode(plain_in_names)
}

pub spec fn is_word(text: [u8]) -> Bool { not text.has(' ') and not text.has('\n') }

pub fn unescape(word: Str) -> Text? { word.percent_decode() }

pub fn parse_size(word: Str) -> Size? { Size.of(try word.parse_digits(10)) }

expect escape("1.a b\n%,S=5") == "1.a%20b%0A%25,S=5"
test "any name reads back" (name: Text) { expect unescape(escape(name)) == name }
