// The pattern has an x for each piece that has come.
fn missing_from(pattern: Str) -> Text {
  header = Header { name: Name { id: 0, checksum: 0 }, size: pattern.size, count: pattern.size }
  var slots = slot.Slots(1, pattern.size)
  slots.begin(0, header)
  for index, mark in pattern.bytes {
    if mark == 'x' { _ = slots.add(0, header.piece(pattern, index)) }
  }

  missing_pieces(slots.get(0))
}

test "missing pieces are listed in runs" {
  expect missing_from("x.xx..xxx") == "3 of 9 pieces: 2, 5-6"
  expect missing_from("...x.") == "4 of 5 pieces: 1-3, 5"
  expect missing_from("x" + ".".repeat(129)) == "129 of 130 pieces: 2-130"
}

type Runs = List<u8> where it.size <= 8

// The slot's neighbor has every piece, and the slot itself last held a longer frame.
test "runs of any length are found, wherever they cross a word's edge" (lengths: Runs) {
  var pattern = List<Bool>(), expected = List<(Size, Size)>()
  for at, length in lengths + [0] {
    if at % 2 == 1 { expected.push((pattern.size, pattern.size + length + 1)) }
    pattern.grow_by(1 + Int(length), at % 2 == 0)
  }

  bytes = List.filled(pattern.size + 100, u8(0))
  longer = Header { name: Name { id: 0, checksum: 0 }, size: bytes.size, count: bytes.size }
  var slots = slot.Slots(2, bytes.size)
  for number in 0..2 {
    slots.begin(number, longer)
    for index in 0..bytes.size { _ = slots.add(number, longer.piece(bytes, index)) }
  }

  header = Header { ..longer, size: pattern.size, count: pattern.size }
  slots.begin(1, header)
  for index, is_here in pattern {
    if is_here { _ = slots.add(1, header.piece(bytes[..pattern.size], index)) }
  }

  expect gaps(slots.get(1)) == expected
}
