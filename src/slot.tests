fn header_for(bytes: [u8], count: frame.PieceCount) -> Header {
  Header { name: Name { id: 1, checksum: frame.checksum(bytes) }, size: bytes.size, count }
}

test "a frame is whole only at its last piece, in a slot that's used again and again" {
  var slots = Slots(count: 1, capacity: 200)
  for count in [200, 1, 63, 64, 65, 129] {
    bytes = List.filled_by(200, i => u8.wrap(i * count))
    header = header_for(bytes, count)
    slots.begin(0, header)
    for index in reverse 0..count {
      slot = slots.get(0)
      expect not slot.is_whole() and not slot.has(index) and slot.missing_count == index + 1
      expect slots.add(0, header.piece(bytes, index))
      expect not slots.add(0, header.piece(bytes, index))
    }

    expect slots.get(0).is_whole() and slots.get(0).frame() == bytes
  }
}

test "a frame with a wrong piece isn't whole, though nothing is missing" {
  header = header_for("abcd", 2)
  var slots = Slots(count: 1, capacity: 4)
  slots.begin(0, header)
  expect slots.add(0, header.piece("abcd", 0)) and slots.add(0, header.piece("abcX", 1))
  expect slots.get(0).missing_count == 0 and not slots.get(0).is_whole()
}

test "the first copy of a piece is the one that's kept" {
  header = header_for("ab", 1)
  var slots = Slots(count: 1, capacity: 2)
  slots.begin(0, header)
  expect slots.add(0, header.piece("ab", 0)) and not slots.add(0, header.piece("XX", 0))
  expect slots.get(0).frame() == "ab".bytes
}

test "a slot that's filled to its end leaves its neighbors alone" {
  frames = List.filled_by(3, number => List.filled(130, u8(number + 1)))
  var slots = Slots(count: 3, capacity: 130)
  for number in [0, 2, 1] {
    order = List.filled_by(260, i => i * 7 % 130)
    expect reassembles(edit slots, number, frames[number], header_for(frames[number], 130), order)
  }

  slots.begin(1, header_for(frames[1], 130))
  for number in [0, 2] {
    slot = slots.get(number)
    expect slot.frame() == frames[number] and List.filled_by(130, i => slot.has(i)).all(has => has)
  }
}

type Runs = List<u8> where it.size <= 8

// The slot's neighbor has every piece, and the slot itself last held a longer frame.
test "runs of any length are found, wherever they cross a word's edge" (lengths: Runs) {
  var pattern = List<Bool>(), expected = List<(Size, Size)>()
  for at, length in lengths + [0] {
    if at % 2 == 1 { expected.push((pattern.size, pattern.size + length + 1)) }
    pattern.grow_by(1 + Int(length), at % 2 == 0)
  }

  bytes = List.filled(pattern.size + 100, u8(0))
  longer = Header { name: Name { id: 0, checksum: 0 }, size: bytes.size, count: bytes.size }
  var slots = Slots(2, bytes.size)
  for number in 0..2 {
    slots.begin(number, longer)
    for index in 0..bytes.size { _ = slots.add(number, longer.piece(bytes, index)) }
  }

  header = Header { ..longer, size: pattern.size, count: pattern.size }
  slots.begin(1, header)
  for index, is_here in pattern {
    if is_here { _ = slots.add(1, header.piece(bytes[..pattern.size], index)) }
  }

  expect slots.get(1).gaps() == expected
}
