// A frame's round trip through a slot. It's a function and not a lemma, because the calls edit the
// slot.

part of slot

// Whatever the slot held before, a frame's pieces in any order, with any duplicates, make the
// frame.
pub fn reassembles(
  edit slots: Slots,
  number: Size,
  original: [u8],
  header: Header,
  order: [Int],
) -> Bool {
  require number < slots.count, header.size == original.size <= slots.capacity
  require header.name.checksum == frame.checksum(original)
  require every index in order { 0 <= index < header.count }
  require every index in 0..header.count { order.has(index) }
  tested claim result

  slots.begin(number, header)
  for index in order { _ = slots.add(number, header.piece(original, index)) }
  slots.get(number).is_whole() and slots.get(number).frame() == original
}
