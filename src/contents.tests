import system { FakeDisk }

with Fs, Disk, FileInfo, FileControl = FakeDisk.new()

fn compare(one: [u8], other: [u8]) -> Bool {
  io.save("one", one)
  io.save("other", other)
  are_equal(io.open("one"), io.open("other"))
}

test "a difference of one byte is found in any piece, as is one of length" {
  size = each(1, piece_size, piece_size + 1, 3 * piece_size)
  bytes = List.filled_by(size, at => u8(at % 251))
  expect compare(bytes, bytes) and compare([], [])
  expect not compare(bytes, bytes[..size - 1]) and not compare(bytes[..size - 1], bytes)

  var changed = copy bytes
  changed[each(0, size / 3, size / 2, size - 1)] = 255
  expect not compare(bytes, changed)
}
