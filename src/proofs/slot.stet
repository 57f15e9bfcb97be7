// A frame's round trip through a slot. It's a function and not a lemma, because the calls edit the
// slot.

part of slot

// Whatever the slot held before, a frame's pieces in any order, with any duplicates, make the
// frame.
pub fn reassembles(edit slot: Slot, original: [u8], header: Header, order: [Int]) -> Bool {
  require header.size == original.size <= slot.capacity()
  require header.name.checksum == frame.checksum(original)
  require every index in order { 0 <= index < header.count }
  require every index in 0..header.count { order.has(index) }
  claim result

  slot.begin(header)
  for done, index in order {
    invariant slot.header == header and slot.agrees_with(original)
    invariant every earlier in 0..done { slot.has(order[earlier]) }

    _ = slot.add(header.piece(original, index))
  }

  prove every index in 0..header.count { slot.has(index) }
  proof pieces_cover(header, slot.bytes, original, header.count)
  slot.is_whole() and slot.frame() == original
}

spec fn start(header: Header, index: Int) -> Int { index * header.size / header.count }

// Whether two frames have the same bytes in one of their pieces.
spec fn share_piece(header: Header, a: [u8], b: [u8], index: Int) -> Bool {
  every at in start(header, index)..start(header, index + 1) { a.get(at) == b.get(at) }
}

spec fn Slot.agrees_with(self, original: [u8]) -> Bool {
  every index in 0..@header.count {
    if is_set(@present, index) { share_piece(@header, @bytes, original, index) }
  }
}

proof fn pieces_cover(header: Header, a: [u8], b: [u8], count: Int) {
  require 0 <= count <= header.count, every index in 0..count { share_piece(header, a, b, index) }
  claim every at in 0..start(header, count) { a.get(at) == b.get(at) }

  if count > 0 { pieces_cover(header, a, b, count - 1) }
}

proof fn one_bit_is_set(before: [u64], after: [u64], index: Int, count: Int) {
  require 0 <= index < count <= before.size * 64, not is_set(before, index)
  require after == before.with_item_at(index / 64, before[index / 64] | (u64(1) << (index % 64)))
  claim every other in 0..count {
    is_set(after, other) == (is_set(before, other) or other == index)
  }

  claim clear_bit_count(after, count) == clear_bit_count(before, count) - 1

  count_falls(before, after, index, count)
}

proof fn count_falls(before: [u64], after: [u64], index: Int, count: Int) {
  require 0 <= index, 0 <= count, not is_set(before, index)
  require every other in 0..count {
    is_set(after, other) == (is_set(before, other) or other == index)
  }

  claim clear_bit_count(after, count) == clear_bit_count(before, count) - Int(index < count)

  if count > 0 { count_falls(before, after, index, count - 1) }
}
