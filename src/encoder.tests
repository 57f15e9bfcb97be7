import codec

fn lines_of(bytes: [u8], length: line.Length) -> List<List<u8>> {
  var lines = List<List<u8>>()
  encode(bytes, 0, length, text => lines.push(copy text))
  lines
}

fn check_lines(bytes: [u8], length: line.Length) {
  lines = lines_of(bytes, length)
  var joined = List<u8>()
  for index, text in lines {
    expect text.size <= length and text.find('\n') == text.size - 1
    record = codec.from_base64(text) else panic("a line isn't base64")
    piece = line.unpack(record) else panic("a line was refused")
    expect piece.index == index and piece.header.count == lines.size
    joined.extend(piece.bytes)
  }

  expect joined == bytes
}

test "the lines fit, and their pieces make up the frame" (bytes: List<u8>, length: line.Length) {
  check_lines(bytes, length)
}

test "so do those of every small size, at every short length" {
  bytes = List.filled_by(60, i => u8.wrap(i * 37))
  for length in line.min_length..50 {
    for size in 0..=bytes.size { check_lines(bytes[..size], length) }
  }
}

test "a line of 80 carries 42 bytes, and the shortest carries one" {
  expect lines_of(List.filled(42, u8(1)), 80).map(text => text.size) == [80]
  expect lines_of(List.filled(43, u8(1)), 80).size == 2
  expect lines_of("ab", 25).map(text => text.size) == [25, 25]
}

test "a frame that needs too many pieces is refused" {
  expect lines_of(List.filled(65_536, u8(0)), 25) fails TooLarge { max_size: 65_535 }
}
