// What a frame is called, and how it's cut into pieces.

import xxh

// These limits come from the widths of a line's fields.
pub const max_size = 8 * 1024 * 1024
pub const max_pieces = 65_535
pub const id_count = 65_536

pub type FrameSize = Int where 0 <= it <= max_size
pub type PieceCount = Int where 1 <= it <= max_pieces

// The checksum is part of a frame's name, so two senders who use the same id don't mix their
// frames. Most do use the same one, so it has to be wide enough to tell frames apart by itself.
pub data Name { id: u16, checksum: u64 }

// What every line of a frame says about it. Only an empty frame has an empty piece.
pub data Header { name: Name, size: FrameSize, count: PieceCount } where count <= max(size, 1)

pub data Piece { header: Header, index: Int, bytes: [u8] }
  where 0 <= index < header.count, bytes.size == header.start(index + 1) - header.start(index)

// What a line says. Anyone can make a CRC match, so these may not agree with each other.
pub data Fields { name: Name, size: Size, count: Size, index: Size, bytes: [u8] }

pub fn Fields.piece(self) -> Piece? {
  if @size > max_size or @count > max_pieces or @index >= @count or @count > max(@size, 1) {
    return none
  }

  header = Header { name: @name, size: @size, count: @count }
  if @bytes.size != header.start(@index + 1) - header.start(@index) { return none }
  Piece { header, index: @index, bytes: @bytes }
}

pub inline fn Fields.has_header(self, header: Header) -> Bool {
  @name == header.name and @size == header.size and @count == header.count
}

// This isn't a CRC, because many frames end with a CRC of their own. All such frames of one size
// have the same CRC as a whole, so they'd be taken for duplicates of each other.
pub fn checksum(bytes: [u8]) -> u64 {
  claim result == checksum_of(bytes)

  xxh.xxh64(bytes)
}

// The same for claims. It's opaque so that the prover doesn't search inside the hash.
pub spec fn checksum_of(bytes: [u8]) -> u64 {
  opaque

  xxh.xxh64_spec(bytes, 0)
}

pub fn Name.text(self) -> Text { "{@id.zero_pad(5)}-{@checksum.hex(16)}" }

// Where a piece starts in its frame. The pieces are as even as they can be, so any one of them can
// be put in its place without seeing another.
pub fn Header.start(self, index: Int) -> Int {
  require 0 <= index <= @count
  claim 0 <= result <= @size

  index * @size / @count
}

// A piece's average size, in units of 2^-32 and rounded up. That's close enough that a multiple of
// it, rounded down, is exactly where a piece starts, and it takes no division.
pub fn Header.step(self) -> Size { (@size * (1 << 32)).ceil_div(@count) }

pub proof fn step_is_exact(header: Header, index: Int) {
  require 0 <= index <= header.count
  claim (index * header.step()) >> 32 == header.start(index)

  // Rounding up adds less than 1 / count to a multiple, which never carries it to the next byte.
  spec step = header.step()
  spec start = index * header.size / header.count
  spec excess = step * header.count - header.size * (1 << 32)
  prove 0 <= excess < header.count

  // A multiple's excess is less than a whole unit.
  prove 0 <= index * excess < 1 << 32

  // The start is rounded down.
  prove start * header.count <= index * header.size < (start + 1) * header.count

  // A multiple is the exact position and that excess.
  prove index * step * header.count == index * header.size * (1 << 32) + index * excess

  // So it's at the start or after, and short of the next byte.
  prove start * (1 << 32) * header.count <= index * step * header.count
  prove index * step * header.count < (start + 1) * (1 << 32) * header.count

  // The count cancels out.
  prove start * (1 << 32) <= index * step < (start + 1) * (1 << 32)
}

pub proof fn pieces_are_even(header: Header, index: Int) {
  require 0 <= index < header.count
  claim 0 <= header.start(index + 1) - header.start(index) <= header.size.ceil_div(header.count)
  claim header.start(index + 1) - header.start(index) >= header.size.ceil_div(header.count) - 1
}

pub fn Header.piece(self, frame: [u8], index: Int) -> Piece {
  require frame.size == @size, 0 <= index < @count
  from frame

  Piece { header: self, index, bytes: frame[@start(index)..@start(index + 1)] }
}

// Most pieces are short, and for them two overlapping moves of a fixed size are quicker than a
// call.
pub inline fn copy_piece(from: [u8], edit to: [u8]) {
  require to.size == from.size
  claim to == from

  if 32 <= from.size <= 64 {
    to[..32].copy_from(from[..32])
    to[to.size - 32..].copy_from(from[from.size - 32..])
  } else {
    to.copy_from(from)
  }
}

test "a piece of any size is copied" {
  from = List.filled_by(each(0..100), i => u8(i + 1))
  var to = List.filled(from.size, u8(0))
  copy_piece(from, edit to)
  expect to == from
}

test "a frame's pieces are even, and cover it in order" {
  header = Header { name: Name { id: 0, checksum: 0 }, size: 10, count: 4 }
  for index, expected in ["01", "234", "56", "789"] {
    expect header.piece("0123456789", index).bytes == expected.bytes
  }
}

test "a multiple of the step is where a piece starts" {
  size = each(65_535, 65_536, 131_069, max_size - 1, max_size)
  header = Header { name: Name { id: 0, checksum: 0 }, size, count: each(1, 3, 65_534, max_pieces) }
  for index in [0, 1, header.count / 2, header.count - 1, header.count] {
    expect (index * header.step()) >> 32 == header.start(index)
  }
}

expect Name { id: 7, checksum: checksum("") }.text() == "00007-ef46db3751d8e999"
expect Name { id: 65_535, checksum: 0xab }.text() == "65535-00000000000000ab"
