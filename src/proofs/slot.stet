// A frame's round trip through a slot. It's a function and not a lemma, because the calls edit the
// slot.

part of slot

// Whatever the slot held before, a frame's pieces in any order, with any duplicates, make the
// frame.
pub fn reassembles(
  edit slots: Slots,
  number: Size,
  original: [u8],
  header: Header,
  order: [Int],
) -> Bool {
  require number < slots.count, header.size == original.size <= slots.capacity
  require header.name.checksum == frame.checksum(original)
  require every index in order { 0 <= index < header.count }
  require every index in 0..header.count { order.has(index) }
  claim result

  slots.begin(number, header)
  for done, index in order {
    invariant slots.contents[number].header == header
    invariant every held in slots.contents[number].pieces {
      if held is some(piece) { piece == header.piece(original, piece.index) }
    }

    invariant every earlier in 0..done { slots.contents[number].pieces[order[earlier]] is not none }

    _ = slots.add(number, header.piece(original, index))
  }

  prove every index in 0..header.count { slots.contents[number].pieces[index] is not none }
  slot = slots.get(number)
  proof pieces_make_one_frame(header, slot.frame(), original)
  slot.is_whole() and slot.frame() == original
}

spec fn start(header: Header, index: Int) -> Int { index * header.size / header.count }

pub proof fn pieces_make_one_frame(header: Header, a: [u8], b: [u8]) {
  require a.size == b.size == header.size
  require every index in 0..header.count { header.piece(a, index) == header.piece(b, index) }
  claim a == b

  prove every index in 0..header.count + 1 {
    a[..start(header, index)] == b[..start(header, index)]
  } by {
    if index > 0 {
      prove header.piece(a, index - 1) == header.piece(b, index - 1)
    }
  }
}

// Whether all the words that differ are one slot's.
spec fn differ_only_in(before: [u64], after: [u64], stride: Int, number: Int) -> Bool {
  stride > 0
    and before.size == after.size
    and every at in 0..before.size { before[at] == after[at] or at % stride == number }
}

proof fn one_bit_is_set(
  before: [u64],
  after: [u64],
  stride: Int,
  number: Int,
  index: Int,
  count: Int,
) {
  require 0 <= index < count, 0 <= number < stride, index / 64 * stride + number < before.size
  require not is_set(before, stride, number, index)
  require after == before.with_item_at(
    index / 64 * stride + number,
    before[index / 64 * stride + number] | (u64(1) << (index % 64)),
  )
  claim differ_only_in(before, after, stride, number)
  claim every other in 0..count {
    is_set(after, stride, number, other)
      == (is_set(before, stride, number, other) or other == index)
  }
}

proof fn run_in_word(word: u64, is_here: Bool, from: Int) {
  require 0 <= from < 64
  claim every k in 0..64 {
    has_bit((word ^ if is_here { u64.max_value() } else { 0 }) >> from, k)
      == (from + k < 64 and (word & (u64(1) << ((from + k) % 64)) != 0) != is_here)
  }
}
