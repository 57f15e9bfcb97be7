// Turns a frame into lines.

must only panic explicitly

import ./base64
import ./frame { Header, Name }
import ./line

// Lines are made a batch at a time, of about this many bytes, which stay in the nearest cache.
const batch_bytes = 4096

pub type TooLarge { pub max_size: Int }

// The most bytes of a frame that one line can carry.
fn max_piece_size(length: line.Length) -> Int { line.max_record_size(length) - line.overhead }

pub fn max_frame_size(length: line.Length) -> frame.FrameSize {
  min(frame.max_size, frame.max_pieces * max_piece_size(length))
}

// The most text that the lines of a frame of this size can come to.
pub fn max_text_size(size: frame.FrameSize, length: line.Length) -> Int {
  count = piece_count(size, length)
  count * line.length_for(size.ceil_div(count))
}

fn piece_count(size: frame.FrameSize, length: line.Length) -> Int {
  max(size.ceil_div(max_piece_size(length)), 1)
}

// Passes each of the frame's lines to `emit`, in order and with its line feed. It makes as few
// lines as the length allows.
pub simd fn encode<E>(bytes: [u8], id: u16, length: line.Length, emit: fn([u8]) fails E) {
  // Every line fits, header and line feed included.
  claim before send(text, _) { text.size <= length }

  if bytes.size > max_frame_size(length) { fail TooLarge { max_size: max_frame_size(length) } }

  header = Header {
    name: Name { id, checksum: frame.checksum(bytes) },
    size: bytes.size,
    count: piece_count(bytes.size, length),
  }

  // Each record has a cell of its own, in whole groups of base64, and ends with at least one 0. So
  // a cell's text starts with the record's, and has room for the line feed.
  longest = line.overhead + header.size.ceil_div(header.count)
  prove longest <= line.max_record_size(length)
  cell_size = (longest + 1).round_up(3)
  text_size = cell_size / 3 * 4
  batch_size = min(batch_bytes.ceil_div(cell_size), header.count)
  var cells = List.filled(batch_size * cell_size, u8(0))
  var text = List.filled(batch_size * text_size, u8(0))
  var sizes = List.filled(batch_size, u16(line.overhead))

  step = header.step()
  var start = 0
  for i in 0..batch_size { line.pack_header(header, edit cells.chunk(i, cell_size)) }
  for first in 0..header.count by batch_size {
    invariant start == header.start(first)

    count = min(batch_size, header.count - first)
    for i in 0..count {
      invariant start == header.start(first + i)
      invariant every size in sizes { line.overhead <= size <= longest }

      proof frame.step_is_exact(header, first + i + 1)
      proof frame.pieces_are_even(header, first + i)
      end = ((first + i + 1) * step) >> 32
      size = line.overhead + end - start
      edit cell = cells.chunk(i, cell_size)
      cell.store_le32(cell_size - 4, 0)
      line.pack_piece(first + i, bytes[start..end], edit cell[..size])
      sizes[i] = u16(size)
      start = end
    }

    // A CRC would stall on bytes that had only just been stored, so this is a pass of its own.
    for i in 0..count { line.seal(edit cells.chunk(i, cell_size)[..sizes[i]]) }
    base64.encode(cells[..count * cell_size], edit text[..count * text_size])
    for i in 0..count { text[i * text_size + base64.text_size(sizes[i])] = '\n' }
    for i in 0..count {
      send(text.chunk(i, text_size)[..base64.text_size(sizes[i]) + 1], emit)
    }
  }
}

// Lines go out only through here, so that a claim can name the call.
fn send<E>(text: [u8], emit: fn([u8]) fails E) { emit(text) }
