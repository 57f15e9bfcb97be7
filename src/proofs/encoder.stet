// What each of the encoder's passes leaves in a cell, and why that makes the piece's line.

part of encoder

spec fn cell_at(cells: [u8], i: Int, size: Int) -> [u8] {
  if 0 <= i * size <= i * size + size <= cells.size { cells[i * size..i * size + size] } else { [] }
}

spec fn has_header(cell: [u8], header: Header) -> Bool {
  opaque

  line.has_header(cell, header)
}

spec fn have_header(cells: [u8], cell_size: Int, count: Int, header: Header) -> Bool {
  every i in 0..count { has_header(cell_at(cells, i, cell_size), header) }
}

spec fn is_packed(cell: [u8], size: Int, piece: Piece) -> Bool {
  opaque

  0 <= size < cell.size and line.has_piece(cell[..size], piece) and cell[size] == 0
}

spec fn is_sealed(cell: [u8], size: Int) -> Bool {
  opaque

  0 <= size <= cell.size and line.has_right_crc(cell[..size])
}

spec fn starts_with_text_of(text: [u8], cell: [u8], size: Size) -> Bool {
  size <= cell.size
    and base64.text_size(size) < text.size
    and text[..base64.text_size(size)] == codec.base64_encoded(cell[..size], base64.unpadded)
}

proof fn other_cells_stay(before: [u8], after: [u8], i: Int, size: Int, count: Int) {
  require 0 <= i < count, size > 0, before.size == after.size == count * size
  require every at in 0..after.size { i * size <= at < i * size + size or after[at] == before[at] }
  claim 0 <= i * size <= i * size + size <= after.size
  claim every other in 0..count {
    other == i or cell_at(after, other, size) == cell_at(before, other, size)
  }
}

proof fn cell_keeps_its_text(
  cells: [u8],
  text: [u8],
  count: Int,
  i: Int,
  cell_size: Int,
  size: Size,
  piece: Piece,
) {
  spec text_size = cell_size / 3 * 4

  require 0 <= i < count,
    cell_size > 0,
    cell_size % 3 == 0,
    count * cell_size <= cells.size,
    count * text_size <= text.size
  require text[..count * text_size]
    == codec.base64_encoded(cells[..count * cell_size], base64.unpadded)
  require is_packed(cell_at(cells, i, cell_size), size, piece)

  claim starts_with_text_of(cell_at(text, i, text_size), cell_at(cells, i, cell_size), size)

  group = i * (cell_size / 3)
  base64.part_keeps_its_text(cells[..count * cell_size], group, size)
}

proof fn cell_makes_a_line(text: [u8], cell: [u8], size: Size, piece: Piece) {
  require has_header(cell, piece.header), is_packed(cell, size, piece), is_sealed(cell, size)
  require starts_with_text_of(text, cell, size), text[base64.text_size(size)] == '\n'
  require base64.text_size(size) < line.max_length
  claim channel.is_line_of(text[..base64.text_size(size) + 1], piece)

  channel.record_makes_a_line(cell[..size], piece, text[..base64.text_size(size) + 1])
}
