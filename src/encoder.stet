// Turns a frame into lines.

must only panic explicitly

import ./frame { Header, Name }
import ./line

pub type TooLarge { pub max_size: Int }

// The most bytes of a frame that one line can carry.
fn max_piece_size(length: line.Length) -> Int { line.max_record_size(length) - line.overhead }

pub fn max_frame_size(length: line.Length) -> frame.FrameSize {
  min(frame.max_size, frame.max_pieces * max_piece_size(length))
}

// Passes each of the frame's lines to `emit`, in order and with its line feed. It makes as few
// lines as the length allows.
pub fn encode<E>(bytes: [u8], id: u16, length: line.Length, emit: fn([u8]) fails E) {
  // Every line fits, header and line feed included.
  claim before send(text, _) { text.size <= length }

  if bytes.size > max_frame_size(length) { fail TooLarge { max_size: max_frame_size(length) } }

  header = Header {
    name: Name { id, checksum: frame.checksum(bytes) },
    size: bytes.size,
    count: max(bytes.size.ceil_div(max_piece_size(length)), 1),
  }

  var record = List.filled(line.max_record_size(length), u8(0)), text = List.filled(length, u8(0))
  for index in 0..header.count {
    piece = header.piece(bytes, index)
    size = line.length_for(piece.bytes.size)
    line.write(piece, edit record, edit text[..size])
    send(text[..size], emit)
  }
}

// Lines go out only through here, so that a claim can name the call.
fn send<E>(text: [u8], emit: fn([u8]) fails E) { emit(text) }
