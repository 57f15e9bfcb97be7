// Turns a frame into lines.

must only panic explicitly

part proofs/encoder

import codec
import ./base64
import ./channel
import ./frame { Header, Name, Piece }
import ./layout { Layout }
import ./line

// Lines are made a batch at a time, of about this many bytes, which stay in the nearest cache.
const batch_bytes = 4096

pub type TooLarge { pub max_size: Int }

// The most bytes of a frame that one line can carry.
fn max_piece_size(length: line.Length) -> Int { line.max_record_size(length) - line.overhead }

pub fn max_frame_size(length: line.Length) -> frame.FrameSize {
  min(frame.max_size, frame.max_pieces * max_piece_size(length))
}

// The most text that the lines of a frame of this size can come to.
pub fn max_text_size(size: frame.FrameSize, layout: Layout) -> Int {
  count = piece_count(size, layout.room())
  count * (layout.prefix.size + line.length_for(size.ceil_div(count)))
}

pub fn piece_count(size: frame.FrameSize, length: line.Length) -> Int {
  max(size.ceil_div(max_piece_size(length)), 1)
}

// What a frame's lines say of it. It's none if the frame is over the limits.
pub spec fn header_for(bytes: [u8], id: u16, length: line.Length) -> Header? {
  count = max(bytes.size.ceil_div((length - 1) * 3 / 4 - line.overhead), 1)
  if bytes.size > frame.max_size or count > frame.max_pieces { return none }
  Header { name: Name { id, checksum: frame.checksum(bytes) }, size: bytes.size, count }
}

// Passes each of the frame's lines to `emit`, in order and with its prefix and its line feed. It
// makes as few lines as the layout allows.
pub simd fn encode<E>(bytes: [u8], id: u16, layout: Layout, emit: fn([u8]) fails E) {
  // Every line has the prefix, and fits with that, its header and its line feed included.
  claim before Layout.write(used, text, _) {
    used == layout and layout.prefix.size + text.size <= layout.length
  }

  // The lines carry the frame's pieces, each once and in order, as the decoder will read them.
  claim before Layout.write(_, text, _) {
    header_for(bytes, id, layout.room()) is some(header)
      and Layout.write.calls.size < header.count
      and channel.is_line_of(text, header.piece(bytes, Layout.write.calls.size))
  }

  claim if succeeds {
    header_for(bytes, id, layout.room()) is some(header) and Layout.write.calls.size == header.count
  }

  claim (fails TooLarge) == (header_for(bytes, id, layout.room()) is none)

  length = layout.room()
  if bytes.size > max_frame_size(length) { fail TooLarge { max_size: max_frame_size(length) } }

  header = Header {
    name: Name { id, checksum: frame.checksum(bytes) },
    size: bytes.size,
    count: piece_count(bytes.size, length),
  }

  // Each record has a cell of its own, in whole groups of base64, and ends with at least one 0. So
  // a cell's text starts with the record's, and has room for the line feed.
  longest = line.overhead + header.size.ceil_div(header.count)
  prove longest <= line.max_record_size(length)
  cell_size = (longest + 1).round_up(3)
  text_size = cell_size / 3 * 4
  batch_size = min(batch_bytes.ceil_div(cell_size), header.count)
  var cells = List.filled(batch_size * cell_size, u8(0))
  var text = List.filled(batch_size * text_size, u8(0))
  var sizes = List.filled(batch_size, u16(line.overhead))

  step = header.step()
  var start = 0
  prove header_for(bytes, id, layout.room()) == header
  for i in 0..batch_size {
    invariant every done in 0..i { has_header(cell_at(cells, done, cell_size), header) }

    spec before = cells
    line.pack_header(header, edit cells.chunk(i, cell_size))
    proof other_cells_stay(before, cells, i, cell_size, batch_size)
  }

  for first in 0..header.count by batch_size {
    invariant start == header.start(first) and Layout.write.calls.size == first
    invariant have_header(cells, cell_size, batch_size, header)

    count = min(batch_size, header.count - first)
    for i in 0..count {
      invariant start == header.start(first + i)
      invariant every size in sizes { line.overhead <= size <= longest }
      invariant have_header(cells, cell_size, batch_size, header)
      invariant every done in 0..i {
        is_packed(cell_at(cells, done, cell_size), sizes[done], header.piece(bytes, first + done))
      }

      proof frame.step_is_exact(header, first + i + 1)
      proof frame.pieces_are_even(header, first + i)
      end = ((first + i + 1) * step) >> 32
      spec before = cells
      prove has_header(cell_at(cells, i, cell_size), header)
      prove cell_at(cells, i, cell_size) == cells.chunk(i, cell_size)
      pack(
        first + i,
        bytes[start..end],
        edit cells.chunk(i, cell_size),
        proof_only(header.piece(bytes, first + i)),
      )
      proof other_cells_stay(before, cells, i, cell_size, batch_size)
      sizes[i] = u16(line.overhead + end - start)
      start = end
    }

    // A CRC would stall on bytes that had only just been stored, so this is a pass of its own.
    for i in 0..count {
      invariant have_header(cells, cell_size, batch_size, header)
      invariant every at in 0..count {
        is_packed(cell_at(cells, at, cell_size), sizes[at], header.piece(bytes, first + at))
      }

      invariant every done in 0..i { is_sealed(cell_at(cells, done, cell_size), sizes[done]) }

      spec before = cells
      seal(edit cells.chunk(i, cell_size), sizes[i], proof_only(header.piece(bytes, first + i)))
      proof other_cells_stay(before, cells, i, cell_size, batch_size)
    }

    base64.encode(cells[..count * cell_size], edit text[..count * text_size])
    prove every i in 0..count {
      starts_with_text_of(cell_at(text, i, text_size), cell_at(cells, i, cell_size), sizes[i])
    } by {
      cell_keeps_its_text(
        cells,
        text,
        count,
        i,
        cell_size,
        sizes[i],
        header.piece(bytes, first + i),
      )
    }

    for i in 0..count {
      invariant every at in 0..count {
        starts_with_text_of(cell_at(text, at, text_size), cell_at(cells, at, cell_size), sizes[at])
      }

      invariant every done in 0..i {
        cell_at(text, done, text_size)[base64.text_size(sizes[done])] == '\n'
      }

      spec before = text
      text[i * text_size + base64.text_size(sizes[i])] = '\n'
      proof other_cells_stay(before, text, i, text_size, batch_size)
    }

    for i in 0..count {
      invariant Layout.write.calls.size == first + i

      proof cell_makes_a_line(
        cell_at(text, i, text_size),
        cell_at(cells, i, cell_size),
        sizes[i],
        header.piece(bytes, first + i),
      )
      layout.write(text.chunk(i, text_size)[..base64.text_size(sizes[i]) + 1], emit)
    }
  }
}

// Puts a piece in a cell that has its frame's header, and up to four bytes to spare.
inline fn pack(index: Int, bytes: [u8], edit cell: [u8], piece: ProofOnly<Piece>) {
  require 0 <= index < frame.max_pieces, 0 < cell.size - line.overhead - bytes.size <= 4
  proved require index == piece.index, bytes == piece.bytes, has_header(cell, piece.header)
  claim has_header(cell, piece.header) and is_packed(cell, line.overhead + bytes.size, piece)

  cell.store_le32(cell.size - 4, 0)
  line.pack_piece(index, bytes, edit cell[..line.overhead + bytes.size])
}

inline fn seal(edit cell: [u8], size: Size, piece: ProofOnly<Piece>) {
  require line.overhead <= size <= cell.size
  proved require has_header(cell, piece.header), is_packed(cell, size, piece)
  claim has_header(cell, piece.header) and is_packed(cell, size, piece) and is_sealed(cell, size)

  line.seal(edit cell[..size])
}
