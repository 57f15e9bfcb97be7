// A line's round trip. It's a function and not a lemma, because the calls edit their arguments.

part of line

// Every piece's line, less its line feed, is read back as that piece.
pub fn reads_back(piece: Piece) -> Bool {
  claim result

  size = overhead + piece.bytes.size
  var written = List.filled(size, u8(0)), text = List.filled(length_for(piece.bytes.size), u8(0))
  write(piece, edit written, edit text)
  proof codec.base64_round_trip(written[..size], base64.unpadded)

  var record = List.filled(size, u8(0))
  base64.decode(text[..text.size - 1], edit record) == size and unpack(record) == piece
}

pub proof fn record_is_read_back(record: [u8], piece: Piece) {
  require is_record_of(record, piece)
  claim piece_in(codec.base64_encoded(record, base64.unpadded)) == piece

  codec.base64_round_trip(record, base64.unpadded)
}
