fn header_for(bytes: [u8], count: frame.PieceCount) -> Header {
  Header { name: Name { id: 1, checksum: frame.checksum(bytes) }, size: bytes.size, count }
}

test "a frame is whole only at its last piece, in a slot that's used again and again" {
  var slot = Slot(capacity: 200)
  for count in [200, 1, 63, 64, 65, 129] {
    bytes = List.filled_by(200, i => u8.wrap(i * count))
    header = header_for(bytes, count)
    slot.begin(header)
    for index in reverse 0..count {
      expect not slot.is_whole() and not slot.has(index) and slot.missing_count == index + 1
      expect slot.add(header.piece(bytes, index))
      expect not slot.add(header.piece(bytes, index))
    }

    expect slot.is_whole() and slot.frame() == bytes
  }
}

test "a frame with a wrong piece isn't whole, though nothing is missing" {
  header = header_for("abcd", 2)
  var slot = Slot(capacity: 4)
  slot.begin(header)
  expect slot.add(header.piece("abcd", 0)) and slot.add(header.piece("abcX", 1))
  expect slot.missing_count == 0 and not slot.is_whole()
}

test "the first copy of a piece is the one that's kept" {
  header = header_for("ab", 1)
  var slot = Slot(capacity: 2)
  slot.begin(header)
  expect slot.add(header.piece("ab", 0)) and not slot.add(header.piece("XX", 0))
  expect slot.frame() == "ab".bytes
}
