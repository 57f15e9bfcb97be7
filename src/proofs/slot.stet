// A frame's round trip through a slot. It's a function and not a lemma, because the calls edit the
// slot.

part of slot

// Whatever the slot held before, a frame's pieces in any order, with any duplicates, make the
// frame.
pub fn reassembles(
  edit slots: Slots,
  number: Size,
  original: [u8],
  header: Header,
  order: [Int],
) -> Bool {
  require number < slots.count, header.size == original.size <= slots.capacity
  require header.name.checksum == frame.checksum(original)
  require every index in order { 0 <= index < header.count }
  require every index in 0..header.count { order.has(index) }
  claim result

  slots.begin(number, header)
  for done, index in order {
    invariant number < slots.count and slots.capacity == old slots.capacity
    invariant slots.states[number].header == header and slots.agrees_with(number, original)
    invariant every earlier in 0..done {
      is_set(slots.present, slots.count, number, order[earlier])
    }

    _ = slots.add(number, header.piece(original, index))
  }

  prove every index in 0..header.count { is_set(slots.present, slots.count, number, index) }
  proof pieces_cover(header, slots.bytes, number * slots.capacity, original, header.count)
  slots.get(number).is_whole() and slots.get(number).frame() == original
}

spec fn start(header: Header, index: Int) -> Int { index * header.size / header.count }

// Whether the frame that's at `base` in `a` has the same bytes as `b` in one of their pieces.
spec fn share_piece(header: Header, a: [u8], base: Int, b: [u8], index: Int) -> Bool {
  every at in start(header, index)..start(header, index + 1) { a.get(base + at) == b.get(at) }
}

spec fn Slots.agrees_with(self, number: Int, original: [u8]) -> Bool {
  require 0 <= number < @states.size

  every index in 0..@states[number].header.count {
    if is_set(@present, @count, number, index) {
      share_piece(@states[number].header, @bytes, number * @capacity, original, index)
    }
  }
}

proof fn pieces_cover(header: Header, a: [u8], base: Int, b: [u8], count: Int) {
  require 0 <= count <= header.count
  require every index in 0..count { share_piece(header, a, base, b, index) }
  claim every at in 0..start(header, count) { a.get(base + at) == b.get(at) }

  if count > 0 { pieces_cover(header, a, base, b, count - 1) }
}

// Whether all the words that differ are one slot's.
spec fn differ_only_in(before: [u64], after: [u64], stride: Int, number: Int) -> Bool {
  stride > 0
    and before.size == after.size
    and every at in 0..before.size { before[at] == after[at] or at % stride == number }
}

proof fn word_is_there(index: Int, stride: Int, number: Int, rows: Int) {
  require 0 <= index < rows * 64, 0 <= number < stride
  claim 0 <= index / 64 * stride + number < stride * rows
}

proof fn others_are_unchanged(
  before: [u64],
  after: [u64],
  stride: Int,
  number: Int,
  states: [State],
) {
  require differ_only_in(before, after, stride, number), states.size == stride
  claim every other, state in states {
    other == number
      or clear_bit_count(after, stride, other, state.header.count)
        == clear_bit_count(before, stride, other, state.header.count)
  } by {
    if other != number {
      count_stays(before, after, stride, number, other, state.header.count)
    }
  }
}

proof fn count_stays(
  before: [u64],
  after: [u64],
  stride: Int,
  number: Int,
  other: Int,
  count: Int,
) {
  require differ_only_in(before, after, stride, number),
    0 <= other < stride,
    other != number,
    0 <= count
  claim clear_bit_count(after, stride, other, count)
    == clear_bit_count(before, stride, other, count)

  if count > 0 {
    count_stays(before, after, stride, number, other, count - 1)
    prove is_set(after, stride, other, count - 1) == is_set(before, stride, other, count - 1)
  }
}

proof fn one_bit_is_set(
  before: [u64],
  after: [u64],
  stride: Int,
  number: Int,
  index: Int,
  count: Int,
) {
  require 0 <= index < count, 0 <= number < stride, index / 64 * stride + number < before.size
  require not is_set(before, stride, number, index)
  require after == before.with_item_at(
    index / 64 * stride + number,
    before[index / 64 * stride + number] | (u64(1) << (index % 64)),
  )
  claim differ_only_in(before, after, stride, number)
  claim every other in 0..count {
    is_set(after, stride, number, other)
      == (is_set(before, stride, number, other) or other == index)
  }

  claim clear_bit_count(after, stride, number, count)
    == clear_bit_count(before, stride, number, count) - 1

  count_falls(before, after, stride, number, index, count)
}

proof fn count_falls(
  before: [u64],
  after: [u64],
  stride: Int,
  number: Int,
  index: Int,
  count: Int,
) {
  require 0 <= index, 0 <= count, not is_set(before, stride, number, index)
  require every other in 0..count {
    is_set(after, stride, number, other)
      == (is_set(before, stride, number, other) or other == index)
  }

  claim clear_bit_count(after, stride, number, count)
    == clear_bit_count(before, stride, number, count) - Int(index < count)

  if count > 0 { count_falls(before, after, stride, number, index, count - 1) }
}

proof fn run_in_word(word: u64, is_here: Bool, from: Int) {
  require 0 <= from < 64
  claim every k in 0..64 {
    has_bit((word ^ if is_here { u64.max_value() } else { 0 }) >> from, k)
      == (from + k < 64 and (word & (u64(1) << ((from + k) % 64)) != 0) != is_here)
  }
}
