import codec
import ./helpers { lines_of }

fn check_lines(bytes: [u8], length: line.Length) {
  lines = lines_of(bytes, 0, length)
  var joined = List<u8>()
  for index, text in lines {
    expect text.size <= length and text.find('\n') == text.size - 1
    record = codec.from_base64(text) else panic("a line isn't base64")
    piece = line.unpack(record) else panic("a line was refused")
    expect piece.index == index and piece.header.count == lines.size
    joined.extend(piece.bytes)
  }

  expect joined == bytes
  expect lines.flatten().size <= max_text_size(bytes.size, Layout(length))
}

test "the lines fit, and their pieces make up the frame" (bytes: List<u8>, length: line.Length) {
  check_lines(bytes, length)
}

test "so do those of every small size, at every short length" {
  bytes = List.filled_by(60, i => u8.wrap(i * 37))
  for length in line.min_length..56 {
    for size in 0..=bytes.size { check_lines(bytes[..size], length) }
  }
}

test "a line of 80 carries 38 bytes, and the shortest carries one" {
  expect lines_of(List.filled(38, u8(1)), length: 80).map(text => text.size) == [80]
  expect lines_of(List.filled(39, u8(1)), length: 80).size == 2
  expect lines_of("ab", length: 31).map(text => text.size) == [31, 31]
}

test "a frame that needs too many pieces is refused" {
  expect lines_of(List.filled(65_536, u8(0)), length: 31) fails TooLarge { max_size: 65_535 }
}

// The plain version, which writes each line by itself.
fn plain_lines_of(bytes: [u8], length: line.Length) -> List<List<u8>> {
  count = max(bytes.size.ceil_div(line.max_record_size(length) - line.overhead), 1)
  header = Header { name: Name { id: 0, checksum: frame.checksum(bytes) }, size: bytes.size, count }
  List.filled_by(count, index => {
    piece = header.piece(bytes, index)
    var record = List.filled(line.overhead + piece.bytes.size, u8(0))
    var text = List.filled(line.length_for(piece.bytes.size), u8(0))
    line.write(piece, edit record, edit text)
    text
  })
}

type ShortLength = Int where line.min_length <= it <= 200

test "the batches give the plain version's lines" (bytes: List<u8>, length: ShortLength) {
  expect lines_of(bytes, 0, length) == plain_lines_of(bytes, length)
}

test "so do several batches, whose cells are used again for shorter and longer records" {
  bytes = List.filled_by(each(9001, 9030), i => u8.wrap(i * 167) | 0xc3)
  length = each(39, 77, 78, 79, 80, 81, 120, 5500, line.max_length)
  expect lines_of(bytes, 0, length) == plain_lines_of(bytes, length)
}

test "a prefix takes its room from the limit" (bytes: List<u8>, room: ShortLength, size: u8) {
  prefix = List.filled(Int(size), u8('@'))
  layout = Layout(room + prefix.size, prefix)
  var text = List<u8>()
  encode(bytes, 0, layout, part => text.extend(part))
  expect text == plain_lines_of(bytes, room).flat_map(rest => prefix + rest)
  expect text.size <= max_text_size(bytes.size, layout)
}
