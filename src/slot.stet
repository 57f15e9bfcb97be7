// The fixed space in which one frame at a time is put together.

part proofs/slot

import ./frame { Header, Name, Piece }

pub type Capacity = Int where 1 <= it <= frame.max_size

pub type Slot {
  pub readonly header: Header,
  pub readonly missing_count: Size,
  pub last_used: Size = 0,  // The assembler keeps this, to choose which frame to give up.
  bytes: List<u8>,
  present: List<u64>,  // One bit for each piece.
}
  claim @header.size <= @bytes.size, 1 <= @bytes.size
  claim @present.size * 64 >= min(@bytes.size, frame.max_pieces)
  claim @missing_count == clear_bit_count(@present, @header.count)

spec fn is_set(words: [u64], index: Int) -> Bool {
  0 <= index < words.size * 64 and words[index / 64] & (u64(1) << (index % 64)) != 0
}

spec fn clear_bit_count(words: [u64], count: Int) -> Int {
  range_list(0, count).count(index => not is_set(words, index))
}

// Takes all the memory that the slot will ever need. It starts out waiting for an empty frame.
pub fn Slot.new(capacity: Capacity) -> Slot {
  Slot {
    header: Header { name: Name { id: 0, checksum: 0 }, size: 0, count: 1 },
    missing_count: 1,
    bytes: List.filled(capacity, u8(0)),
    present: List.filled(words_for(min(capacity, frame.max_pieces)), u64(0)),
  }
}

pub fn Slot.capacity(self) -> Size { @bytes.size }

// Drops whatever the slot held, and starts on another frame.
pub fn Slot.begin(edit self, header: Header) {
  require header.size <= @capacity()
  claim @header == header and every index in 0..header.count { not @has(index) }
  claim @capacity() == old @capacity()

  @header = header
  @missing_count = header.count
  @present[..words_for(header.count)].fill(0)
}

pub fn Slot.has(self, index: Int) -> Bool {
  require 0 <= index < @header.count

  @present[index / 64] & bit_for(index) != 0
}

// Returns false, and changes nothing, if the slot already has that piece.
pub fn Slot.add(edit self, piece: Piece) -> Bool {
  require piece.header == @header
  claim @header == old @header and @capacity() == old @capacity()
  claim every index in 0..@header.count {
    @has(index) == ((old self).has(index) or index == piece.index)
  }

  if @has(piece.index) { return false }
  start = @header.start(piece.index)
  @bytes[start..start + piece.bytes.size].copy_from(piece.bytes)
  @present[piece.index / 64] |= bit_for(piece.index)
  proof one_bit_is_set(old @present, @present, piece.index, @header.count)
  @missing_count -= 1
  true
}

// Whether every piece is here, and together they match the frame's checksum.
pub fn Slot.is_whole(self) -> Bool {
  claim result
    == ((every index in 0..@header.count { @has(index) })
      and frame.checksum(@bytes[..@header.size]) == @header.name.checksum)

  @missing_count == 0 and frame.checksum(@bytes[..@header.size]) == @header.name.checksum
}

pub fn Slot.frame(self) -> [u8] {
  require @missing_count == 0

  @bytes[..@header.size]
}

fn words_for(count: frame.PieceCount) -> Size { (count + 63) / 64 }
fn bit_for(index: Size) -> u64 { u64(1) << (index % 64) }
