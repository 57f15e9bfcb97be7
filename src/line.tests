import codec
import ./helpers { with_crc }

fn sample_header(size: frame.FrameSize, count: frame.PieceCount) -> Header {
  Header { name: Name { id: 0x0102, checksum: 0xdead_beef_0bad_cafe }, size, count }
}

// The piece's line, without its line feed.
fn text_of(piece: Piece) -> List<u8> {
  var scratch = List.filled(overhead + piece.bytes.size, u8(0))
  var out = List.filled(length_for(piece.bytes.size), u8(0))
  write(piece, edit scratch, edit out)
  expect out.pop() == '\n'
  out
}

fn is_accepted(text: [u8]) -> Bool {
  var record = [u8(0); 64]
  base64.decode(text, edit record) is some(size) and unpack(record[..size]) is not none
}

test "a line matches one that was made by another program" {
  expect text_of(sample_header(10, 4).piece("0123456789", 1))
    == "AAAKAQIAAQAE3q2+7wutyv4yMzTkwDyM".bytes
}

test "reading undoes writing" (name: Name, bytes: List<u8>, cut: u16, position: u16) {
  header = Header { name, size: bytes.size, count: 1 + Int(cut) % max(bytes.size, 1) }
  piece = header.piece(bytes, Int(position) % header.count)
  record = try codec.from_base64(text_of(piece))
  expect unpack(record) == piece
}

test "the last piece of the largest frame is read back, and its line starts with a letter" {
  header = sample_header(frame.max_size, frame.max_pieces)
  bytes = List.filled(129, u8(255))
  piece = Piece { header, index: frame.max_pieces - 1, bytes }
  text = text_of(piece)
  record = try codec.from_base64(text)
  expect unpack(record) == piece
  expect text[0].is_letter()
}

test "a line is refused if any one character is changed, dropped or doubled, or if it's cut short" {
  size = each(1, 2, 3)  // Each ends at another place in a group of base64.
  text = text_of(sample_header(size, 1).piece("abc".bytes[..size], 0))
  expect is_accepted(text)
  for at, original in text {
    for byte in 0..256 {
      expect is_accepted(concat([text[..at], [u8(byte)], text[at + 1..]])) == (byte == original)
    }

    expect not is_accepted(concat([text[..at], text[at + 1..]]))
    expect not is_accepted(concat([text[..at + 1], text[at..]]))
    expect not is_accepted(text[..at])
  }
}

test "fields that disagree are refused, though the CRC is right" {
  sum = "00".repeat(8)
  expect is_accepted(with_crc("000004 0000 0001 0002 {sum} aabb"))
  expect not is_accepted(with_crc("000004 0000 0002 0002 {sum} aabb"))    // The index is too high.
  expect not is_accepted(with_crc("000004 0000 0000 0000 {sum} aabb"))    // There are no pieces.
  expect not is_accepted(with_crc("000004 0000 0000 0005 {sum}"))         // There are too many.
  expect not is_accepted(with_crc("000004 0000 0001 0002 {sum} aa"))      // The piece is short.
  expect not is_accepted(with_crc("000004 0000 0001 0002 {sum} aabbcc"))  // The piece is long.
  expect not is_accepted(with_crc("000000 0000 0000 0001 {sum[2..]}"))    // The header is short.
}
