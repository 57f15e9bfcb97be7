// Why a change to one slot leaves the others' pieces alone, though they all share two lists.

part of slot

spec fn no_piece() -> Piece? { none }

pub spec fn is_in_order(contents: Contents) -> Bool {
  contents.pieces.size == contents.header.count and every index, held in contents.pieces {
    if held is some(piece) { piece.header == contents.header and piece.index == index }
  }
}

spec fn are_marked(slots: [Contents], words: [u64]) -> Bool {
  every number, contents in slots {
    every index, held in contents.pieces {
      is_set(words, slots.size, number, index) == (held is not none)
    }
  }
}

spec fn is_stored(piece: Piece, bytes: [u8], capacity: Int, number: Int) -> Bool {
  opaque

  piece.header.size <= capacity
    and appears_at(bytes, piece.bytes, number * capacity + start(piece.header, piece.index))
}

spec fn are_stored(slots: [Contents], bytes: [u8], capacity: Int) -> Bool {
  every number, contents in slots {
    every held in contents.pieces {
      if held is some(piece) { is_stored(piece, bytes, capacity, number) }
    }
  }
}

proof fn marks_follow(
  slots: [Contents],
  before: [u64],
  after: [u64],
  number: Int,
  changed: Contents,
) {
  require 0 <= number < slots.size, are_marked(slots, before)
  require differ_only_in(before, after, slots.size, number)
  require every index, held in changed.pieces {
    is_set(after, slots.size, number, index) == (held is not none)
  }

  claim are_marked(slots.with_item_at(number, changed), after)
}

proof fn emptying_needs_no_bytes(
  slots: [Contents],
  bytes: [u8],
  capacity: Int,
  number: Int,
  header: Header,
) {
  require 0 <= number < slots.size, are_stored(slots, bytes, capacity)
  claim are_stored(slots.with_item_at(number, Contents.empty(header)), bytes, capacity)
}

// Whether `after` is `before` with the piece written in its place.
spec fn is_written(before: [u8], after: [u8], capacity: Int, number: Int, piece: Piece) -> Bool {
  at = number * capacity + start(piece.header, piece.index)
  piece.header.size <= capacity
    and after.size == before.size
    and appears_at(after, piece.bytes, at)
    and every k in 0..after.size { at <= k < at + piece.bytes.size or after[k] == before[k] }
}

proof fn bytes_follow(
  slots: [Contents],
  before: [u8],
  after: [u8],
  capacity: Int,
  number: Int,
  piece: Piece,
) {
  require 0 <= number < slots.size, are_stored(slots, before, capacity)
  require is_in_order(slots[number]), slots[number].header == piece.header
  require slots[number].pieces[piece.index] is none,
    is_written(before, after, capacity, number, piece)
  claim are_stored(slots.with_item_at(number, slots[number].adding(piece)), after, capacity)

  prove every other, contents in slots {
    every held in contents.pieces {
      if held is some(kept) { is_stored(kept, after, capacity, other) }
    }
  } by {
    if held is some(kept) {
      piece_stays(before, after, capacity, number, piece, other, kept)
    }
  }
}

proof fn piece_stays(
  before: [u8],
  after: [u8],
  capacity: Int,
  number: Int,
  piece: Piece,
  other: Int,
  kept: Piece,
) {
  require is_written(before, after, capacity, number, piece),
    is_stored(kept, before, capacity, other)
  require other != number or (kept.header == piece.header and kept.index != piece.index)
  claim is_stored(kept, after, capacity, other)

  pieces_are_in_order(piece.header, kept.index + 1, piece.index)
  pieces_are_in_order(piece.header, piece.index + 1, kept.index)
}

proof fn pieces_are_in_order(header: Header, a: Int, b: Int) {
  claim if 0 <= a <= b { start(header, a) <= start(header, b) }
}
