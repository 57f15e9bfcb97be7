// A line is the base64 of one record, whose numbers are big-endian:
//
//   3 bytes   the frame's size
//   2 bytes   the frame's id
//   2 bytes   the piece's index, from 0
//   2 bytes   how many pieces the frame has
//   8 bytes   the frame's checksum, which is its XXH64 with seed 0
//   the rest  the piece's bytes
//   4 bytes   the CRC-32C of all the above, with every bit inverted
//
// The size comes first because its limit makes every line start with a letter. A chat relay would
// take a line that starts with a slash for a command.
//
// The CRC is inverted because an older format's wasn't. So a line of either never passes for one of
// the other.

part proofs/line

import codec
import crc
import ./base64
import ./frame { Fields, Header, Name, Piece }

const header_size = 17
pub const crc_size = 4

// The bytes of a record that aren't the piece's.
pub const overhead = header_size + crc_size

// A line's length counts its line feed. The shortest has room for one byte of a piece.
pub const min_length = 31
pub const max_length = 65_536
pub type Length = Int where min_length <= it <= max_length

// A serial console may end its lines with CR, LF or both.
pub const endings = ascii_set("\r\n")

// The size of the largest record that fits in a line of this length.
pub fn max_record_size(length: Length) -> Size { (length - 1) * 3 / 4 }

// The length of the line for a piece of this size.
pub fn length_for(piece_size: frame.FrameSize) -> Int {
  base64.text_size(overhead + piece_size) + 1
}

// Whether a record ends with the inverted CRC of the rest of it.
pub spec fn has_right_crc(record: [u8]) -> Bool {
  record.size >= crc_size
    and big_endian(record[record.size - crc_size..])
      == ~crc.crc32c_of(0, record[..record.size - crc_size])
}

// The layout that's described at the top of this file.
pub spec fn is_record_of(record: [u8], piece: Piece) -> Bool {
  has_header(record, piece.header) and has_piece(record, piece) and has_right_crc(record)
}

pub spec fn has_header(record: [u8], header: Header) -> Bool {
  record.size >= overhead
    and big_endian(record[0..3]) == header.size
    and big_endian(record[3..5]) == header.name.id
    and big_endian(record[7..9]) == header.count
    and big_endian(record[9..17]) == header.name.checksum
}

pub spec fn has_piece(record: [u8], piece: Piece) -> Bool {
  record.size == overhead + piece.bytes.size
    and big_endian(record[5..7]) == piece.index
    and record[header_size..record.size - crc_size] == piece.bytes
}

// The piece that a record carries. It's none if the CRC is wrong, or if the fields disagree.
pub spec fn piece_of(record: [u8]) -> Piece? {
  opaque

  claim if result is some(piece) { is_record_of(record, piece) }

  if record.size < overhead or not has_right_crc(record) { return none }
  name = Name { id: u16(big_endian(record[3..5])), checksum: u64(big_endian(record[9..17])) }
  (size, index, count) =
    (big_endian(record[0..3]), big_endian(record[5..7]), big_endian(record[7..9]))
  if size > frame.max_size or index >= count or count > max(size, 1) { return none }
  header = Header { name, size, count }
  bytes = record[header_size..record.size - crc_size]
  if bytes.size != header.start(index + 1) - header.start(index) { return none }
  Piece { header, index, bytes }
}

// The piece that a line carries, without its ending.
pub spec fn piece_in(text: [u8]) -> Piece? {
  piece_of(try codec.base64_decoded_strict(text, base64.unpadded))
}

// Fills `out` with the piece's line, and its line feed. The encoder takes the same steps, but for a
// batch of lines at a time.
pub fn write(piece: Piece, edit scratch: [u8], edit out: [u8]) {
  require overhead + piece.bytes.size <= scratch.size, out.size == length_for(piece.bytes.size)
  claim is_record_of(scratch[..overhead + piece.bytes.size], piece)
  claim out
    == codec.base64_encoded(scratch[..overhead + piece.bytes.size], base64.unpadded) + ['\n']

  size = overhead + piece.bytes.size
  pack_header(piece.header, edit scratch[..size])
  pack_piece(piece.index, piece.bytes, edit scratch[..size])
  seal(edit scratch[..size])
  base64.encode(scratch[..size], edit out[..out.size - 1])
  out[out.size - 1] = '\n'
}

// Fills in what all of a frame's records have in common.
pub inline fn pack_header(header: Header, edit record: [u8]) {
  require record.size >= overhead
  claim has_header(record, header)

  record[0] = u8(header.size / 65_536)
  record.store_be16(1, u16(header.size % 65_536))
  record.store_be16(3, header.name.id)
  record.store_be16(7, u16(header.count))
  record.store_be64(9, header.name.checksum)
}

// Fills in the rest, apart from the CRC.
pub inline fn pack_piece(index: Int, bytes: [u8], edit record: [u8]) {
  require 0 <= index < frame.max_pieces, record.size == overhead + bytes.size

  record.store_be16(5, u16(index))
  frame.copy_piece(bytes, edit record[header_size..record.size - crc_size])
}

// Ends a record with the inverted CRC of the rest of it.
pub inline fn seal(edit record: [u8]) {
  require record.size >= crc_size
  claim has_right_crc(record)
  claim record[..record.size - crc_size] == (old record)[..record.size - crc_size]

  end = record.size - crc_size
  record.store_be32(end, ~crc.crc32c(0, record[..end]))
}

// Reads the record that a line's base64 decodes to. Returns none if it's damaged, or isn't one of
// ours.
pub fn unpack(record: [u8]) -> Piece? {
  claim result == piece_of(record)

  if passes_crc(record) { (try fields_of(record)).piece() } else { none }
}

pub inline fn passes_crc(record: [u8]) -> Bool {
  claim result == has_right_crc(record)

  end = record.size - crc_size
  end >= 0 and record.load_be32(end) == ~crc.crc32c(0, record[..end])
}

// Returns none if the record is too short. This doesn't check its CRC.
pub inline fn fields_of(record: [u8]) -> Fields? {
  claim (result is none) == (record.size < overhead)
  claim if result is some(fields) {
    big_endian(record[0..3]) == fields.size
      and big_endian(record[3..5]) == fields.name.id
      and big_endian(record[5..7]) == fields.index
      and big_endian(record[7..9]) == fields.count
      and big_endian(record[9..17]) == fields.name.checksum
      and record[header_size..record.size - crc_size] == fields.bytes
  }

  claim if result is some(fields) and has_right_crc(record) { fields.piece() == piece_of(record) }

  if record.size < overhead { return none }
  front = record.load_be64(0)
  middle = record.load_be32(5)
  Fields {
    name: Name { id: u16.wrap(front >> 24), checksum: record.load_be64(9) },
    size: Int(front >> 40),
    count: Int(middle & 0xffff),
    index: Int(middle >> 16),
    bytes: record[header_size..record.size - crc_size],
  }
}
