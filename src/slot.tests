fn header_for(bytes: [u8], count: frame.PieceCount) -> Header {
  Header { name: Name { id: 1, checksum: frame.checksum(bytes) }, size: bytes.size, count }
}

test "a frame is whole only at its last piece, in a slot that's used again and again" {
  var slots = Slots(count: 1, capacity: 200)
  for count in [200, 1, 63, 64, 65, 129] {
    bytes = List.filled_by(200, i => u8.wrap(i * count))
    header = header_for(bytes, count)
    slots.begin(0, header)
    for index in reverse 0..count {
      slot = slots.get(0)
      expect not slot.is_whole() and not slot.has(index) and slot.missing_count == index + 1
      expect slots.add(0, header.piece(bytes, index))
      expect not slots.add(0, header.piece(bytes, index))
    }

    expect slots.get(0).is_whole() and slots.get(0).frame() == bytes
  }
}

test "a frame with a wrong piece isn't whole, though nothing is missing" {
  header = header_for("abcd", 2)
  var slots = Slots(count: 1, capacity: 4)
  slots.begin(0, header)
  expect slots.add(0, header.piece("abcd", 0)) and slots.add(0, header.piece("abcX", 1))
  expect slots.get(0).missing_count == 0 and not slots.get(0).is_whole()
}

test "the first copy of a piece is the one that's kept" {
  header = header_for("ab", 1)
  var slots = Slots(count: 1, capacity: 2)
  slots.begin(0, header)
  expect slots.add(0, header.piece("ab", 0)) and not slots.add(0, header.piece("XX", 0))
  expect slots.get(0).frame() == "ab".bytes
}

test "a slot that's filled to its end leaves its neighbors alone" {
  frames = List.filled_by(3, number => List.filled(130, u8(number + 1)))
  var slots = Slots(count: 3, capacity: 130)
  for number in [0, 2, 1] {
    order = List.filled_by(260, i => i * 7 % 130)
    expect reassembles(edit slots, number, frames[number], header_for(frames[number], 130), order)
  }

  slots.begin(1, header_for(frames[1], 130))
  for number in [0, 2] {
    slot = slots.get(number)
    expect slot.frame() == frames[number] and List.filled_by(130, i => slot.has(i)).all(has => has)
  }
}
