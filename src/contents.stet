// Compares two files, a piece at a time.
import io

const piece_size = 1 << 16

pub fn are_equal(one: io.File, other: io.File) -> Bool {
  // It says just whether they hold the same bytes, provided that neither changes meanwhile.
  claim never uses files except [files.read]
  claim every first: List<u8>, second: List<u8> {
    if succeeds and io.holds(one.name, first) and io.holds(other.name, second) {
      result == (first == second)
    }
  }

  size = one.size()
  if other.size() != size { return false }

  var at = 0
  while at < size {
    invariant 0 <= at <= size
    invariant every first: List<u8>, second: List<u8> {
      if io.holds(one.name, first) and io.holds(other.name, second) {
        first.size == size and second.size == size and first[..at] == second[..at]
      }
    }

    length = min(piece_size, size - at)
    piece = one.read_exact(at, length) else return false
    other_piece = other.read_exact(at, length) else return false
    if piece != other_piece { return false }
    at += length
  }

  true
}
