// The pattern has an x for each piece that has come.
fn missing_from(pattern: Str) -> Text {
  header = Header { name: Name { id: 0, checksum: 0 }, size: pattern.size, count: pattern.size }
  var slots = slot.Slots(1, pattern.size)
  slots.begin(0, header)
  for index, mark in pattern.bytes {
    if mark == 'x' { _ = slots.add(0, header.piece(pattern, index)) }
  }

  missing_pieces(slots.get(0))
}

test "missing pieces are listed in runs" {
  expect missing_from("x.xx..xxx") == "3 of 9 pieces: 2, 5-6"
  expect missing_from("...x.") == "4 of 5 pieces: 1-3, 5"
  expect missing_from("x" + ".".repeat(129)) == "129 of 130 pieces: 2-130"
}
