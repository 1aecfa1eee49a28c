// Compares two files, a piece at a time.
import io

const piece_size = 1 << 16

pub fn are_equal(one: io.File, other: io.File) -> Bool {
  size = one.size()
  if other.size() != size { return false }

  var at = 0
  while at < size {
    length = min(piece_size, size - at)
    piece = one.read_exact(at, length) else return false
    other_piece = other.read_exact(at, length) else return false
    if piece != other_piece { return false }
    at += length
  }

  true
}
