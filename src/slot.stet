// The fixed space in which frames are put together, one at a time in each slot.

part proofs/slot, proofs/slot_contents

import masks
import ./frame { Fields, Header, Name, Piece }

pub type Capacity = Int where 1 <= it <= frame.max_size

// Each frame of one run of the encoder has an id of its own, so this many slots can hold them all.
pub const max_open = frame.id_count

// The pool keeps one slot spare.
const max_count = max_open + 1
pub type Count = Int where 1 <= it <= max_count

data State { header: Header, step: Size, missing_count: Size, last_used: Size }

// What a slot holds, for claims: its frame, and each of that frame's pieces that it has.
pub spec data Contents { header: Header, pieces: List<Piece?> }

pub spec fn Contents.empty(header: Header) -> Contents {
  claim result.header == header and result.pieces.size == header.count
  claim every piece in result.pieces { piece is none }

  Contents { header, pieces: range_list(0, header.count).map(_ => no_piece()) }
}

// The first copy of a piece is the one that's kept.
pub spec fn Contents.adding(self, piece: Piece) -> Contents {
  claim result.missing_count() == @missing_count() - Int(@pieces.get(piece.index) is some(none))

  if @pieces.get(piece.index) is not some(none) { return self }
  Contents { ..self, pieces: @pieces.with_item_at(piece.index, some(piece)) }
}

pub spec fn Contents.missing_count(self) -> Int { @pieces.count(piece => piece is none) }

pub spec fn Contents.is_complete(self) -> Bool {
  every piece in @pieces { piece is not none }
}

// The slots are numbered from 0. They share two long lists of zeros, whose pages the system only
// supplies once they're written to.
pub type Slots {
  pub readonly count: Count,
  pub readonly capacity: Capacity,
  states: List<State>,
  bytes: List<u8>,

  // One bit for each piece. Every slot's first word comes first, then every slot's second, and so
  // on, which keeps the words that are in use close together.
  present: List<u64>,
  pub readonly contents: ProofOnly<List<Contents>>,
}
  claim @states.size == @count and @bytes.size == @count * @capacity
  claim @present.size == @count * words_for(min(@capacity, frame.max_pieces))
  claim @contents.size == @count
  claim every number, state in @states {
    state.header == @contents[number].header
      and state.header.size <= @capacity
      and state.step == state.header.step()
      and state.missing_count == @contents[number].missing_count()
  }
  claim every contents in @contents { is_in_order(contents) }
  // The shared lists have each slot's pieces, in their places.
  claim are_marked(@contents, @present) and are_stored(@contents, @bytes, @capacity)

spec fn is_set(words: [u64], stride: Int, number: Int, index: Int) -> Bool {
  0 <= index
    and words.get(index / 64 * stride + number) is some(word)
    and word & (u64(1) << (index % 64)) != 0
}

// One of the slots, to look at.
pub type Slot {
  pub readonly header: Header,
  pub readonly missing_count: Size,
  pub readonly last_used: Size,
  slots: read Slots,
  number: Size,
}
  claim @number < @slots.count
  claim @header == @slots.states[@number].header
  claim @missing_count == @slots.states[@number].missing_count

// Takes all the memory that the slots will ever need. Each starts out waiting for an empty frame.
pub fn Slots.new(count: Count, capacity: Capacity) -> Slots {
  header = Header { name: Name { id: 0, checksum: 0 }, size: 0, count: 1 }
  Slots {
    count,
    capacity,
    states: List.filled(count, State { header, step: 0, missing_count: 1, last_used: 0 }),
    bytes: List.filled(count * capacity, u8(0)),
    present: List.filled(count * words_for(min(capacity, frame.max_pieces)), u64(0)),
    contents: proof_only(range_list(0, count).map(_ => Contents.empty(header))),
  }
}

pub spec fn Slots.header(self, number: Int) -> Header {
  require 0 <= number < @count

  @contents[number].header
}

pub spec fn Slot.contents(self) -> Contents { @slots.contents[@number] }

pub inline fn Slots.get(self, number: Size) -> Slot {
  require number < @count
  claim (result.missing_count == 0) == @contents[number].is_complete()

  State { header, missing_count, last_used, .. } = @states[number]
  Slot { header, missing_count, last_used, slots: self, number }
}

// Drops whatever the slot held, and starts on another frame.
pub fn Slots.begin(edit self, number: Size, header: Header) {
  require number < @count, header.size <= @capacity
  claim @get(number).header == header
    and every index in 0..header.count { not @get(number).has(index) }
  claim @contents == (old @contents).with_item_at(number, Contents.empty(header))

  @contents = proof_only(@contents.with_item_at(number, Contents.empty(header)))
  @states[number].header = header
  @states[number].step = header.step()
  @states[number].missing_count = header.count
  clear_bits(edit @present, @count, number, header.count)
  proof marks_follow(old @contents, old @present, @present, number, Contents.empty(header))
  proof emptying_needs_no_bytes(old @contents, @bytes, @capacity, number, header)
}

fn clear_bits(edit words: [u64], stride: Count, number: Size, count: frame.PieceCount) {
  require number < stride, words_for(count) * stride <= words.size
  claim every index in 0..count { not is_set(words, stride, number, index) }
  claim differ_only_in(old words, words, stride, number)

  for row in 0..words_for(count) { words[row * stride + number] = 0 }
}

// The time is the pool's count of pieces so far, by which it chooses the frame to give up.
pub inline fn Slots.mark_used(edit self, number: Size, time: Size) {
  require number < @count
  claim @contents == old @contents

  @states[number].last_used = time
}

// Returns false, and changes nothing, if the slot already has that piece.
pub inline fn Slots.add(edit self, number: Size, piece: Piece) -> Bool {
  require number < @count, piece.header == @states[number].header
  claim @get(number).header == piece.header
  claim every index in 0..piece.header.count {
    @get(number).has(index) == ((old self).get(number).has(index) or index == piece.index)
  }

  claim result == ((old @contents)[number].pieces[piece.index] is none)
  claim @contents == (old @contents).with_item_at(number, (old @contents)[number].adding(piece))

  @put(number, piece.index, piece.header.start(piece.index), piece.bytes, proof_only(piece))
}

// Does what `add` would, if the fields are a piece of the slot's frame, and it's missing more than
// one. Otherwise it changes nothing, and returns false.
pub inline fn Slots.add_middle(edit self, number: Size, fields: Fields) -> Bool {
  require number < @count, fields.has_header(@states[number].header)
  claim result == (fields.piece() is not none and old @states[number].missing_count > 1)
  claim result or identical(self, old self)
  claim if result and fields.piece() is some(piece) {
    @contents == (old @contents).with_item_at(number, (old @contents)[number].adding(piece))
      and not @contents[number].is_complete()
  }

  State { missing_count, step, .. } = @states[number]
  if missing_count <= 1 or fields.index >= fields.count { return false }
  proof frame.step_is_exact(@states[number].header, fields.index)
  scaled = fields.index * step
  start = scaled >> 32
  if fields.bytes.size != ((scaled + step) >> 32) - start { return false }
  spec piece = Piece { header: @states[number].header, index: fields.index, bytes: fields.bytes }
  _ = @put(number, fields.index, start, fields.bytes, proof_only(piece))
  true
}

inline fn Slots.put(
  edit self,
  number: Size,
  index: Size,
  start: Size,
  bytes: [u8],
  piece: ProofOnly<Piece>,
) -> Bool {
  proved require number < @count, piece.header == @states[number].header
  proved require index == piece.index, start == piece.header.start(index), bytes == piece.bytes
  claim @contents == (old @contents).with_item_at(number, (old @contents)[number].adding(piece))
  claim result == ((old @contents)[number].pieces[index] is none)
  claim @states[number].missing_count == (old @states)[number].missing_count - Int(result)

  edit word = @present[index / 64 * @count + number]
  if word & bit_for(index) != 0 { return false }
  prove @contents[number].pieces[index] is none
  word |= bit_for(index)
  proof one_bit_is_set(old @present, @present, @count, number, index, @states[number].header.count)
  @states[number].missing_count -= 1
  at = number * @capacity + start
  frame.copy_piece(bytes, edit @bytes[at..at + bytes.size])
  @contents = proof_only(@contents.with_item_at(number, @contents[number].adding(piece)))
  proof marks_follow(old @contents, old @present, @present, number, @contents[number])
  proof bytes_follow(old @contents, old @bytes, @bytes, @capacity, number, piece)
  true
}

pub fn Slot.has(self, index: Int) -> Bool {
  require 0 <= index < @header.count
  claim result == (@contents().pieces[index] is not none)

  @word_for(index) & bit_for(index) != 0
}

// Where each run of missing pieces starts and ends.
pub fn Slot.gaps(self) -> List<(Size, Size)> {
  // They cover just the pieces that are missing.
  claim every index in 0..@header.count {
    @has(index) == every gap in result { index < gap.0 or gap.1 <= index }
  }

  // None is empty, and no two could be joined.
  claim every gap in result { gap.0 < gap.1 <= @header.count }
  claim every i in 1..result.size { result[i - 1].1 < result[i].0 }

  var found = List<(Size, Size)>(), at: Size = 0
  while at < @header.count {
    invariant at <= @header.count and every gap in found { gap.1 <= at }

    end = @run_end(at)
    if not @has(at) { found.push((at, end)) }
    at = end
  }

  found
}

// Where the run of pieces from `first` ends, which are all here or all missing. It passes over 64
// at a time, since one short line can start a frame that's missing tens of thousands.
fn Slot.run_end(self, first: Size) -> Size {
  require first < @header.count
  claim first < result <= @header.count
  claim every index in first..result { @has(index) == @has(first) }
  claim result == @header.count or @has(result) != @has(first)

  flip = if @has(first) { u64.max_value() } else { 0 }
  var at = first
  while at < @header.count {
    invariant first <= at
      and every index in first..min(at, @header.count) { @has(index) == @has(first) }

    others = (@word_for(at) ^ flip) >> (at % 64)
    proof run_in_word(@word_for(at), @has(first), at % 64)
    if others != 0 { return min(at + masks.first_set_bit(others), @header.count) }
    at = (at / 64 + 1) * 64
  }

  @header.count
}

inline fn Slot.word_for(self, index: Size) -> u64 {
  @slots.present[index / 64 * @slots.count + @number]
}

// Whether every piece is here, and together they match the frame's checksum.
pub fn Slot.is_whole(self) -> Bool {
  claim result
    == ((every index in 0..@header.count { @has(index) })
      and frame.checksum(@frame()) == @header.name.checksum)

  @missing_count == 0 and frame.checksum(@frame()) == @header.name.checksum
}

pub fn Slot.frame(self) -> [u8] {
  require @missing_count == 0
  claim result.size == @header.size
  claim every index in 0..@header.count {
    @contents().pieces[index] == @header.piece(result, index)
  }

  @slots.bytes.chunk(@number, @slots.capacity)[..@header.size]
}

fn words_for(count: frame.PieceCount) -> Size { (count + 63) / 64 }
fn bit_for(index: Size) -> u64 { u64(1) << (index % 64) }
