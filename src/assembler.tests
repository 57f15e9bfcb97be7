// A piece of a frame that's cut into single bytes, unless `count` says otherwise.
fn piece_of(bytes: Str, index: Int, id: u16 = 0, count: Int? = none) -> Piece {
  name = Name { id, checksum: frame.checksum(bytes) }
  Header { name, size: bytes.size, count: count else bytes.size }.piece(bytes, index)
}

fn Assembler.releases(edit self, piece: Piece, expected: Str) -> Bool {
  @add(piece) == :released and @closed_slot().frame() == expected.bytes
}

test "a frame is released once, at its last piece" {
  var assembler = Assembler(1, 8)
  expect assembler.add(piece_of("ab", 1)) == :stored
  expect assembler.add(piece_of("ab", 1)) == :ignored
  expect assembler.releases(piece_of("ab", 0), "ab")
  expect assembler.add(piece_of("ab", each(0, 1))) == :ignored
  expect assembler.open_slots().is_empty() and assembler.lost_count() == 0
}

test "frames that share an id, or share their bytes, are kept apart" {
  var assembler = Assembler(3, 8)
  frames = [("ab", u16(0)), ("cd", 0), ("ab", 1)]
  for (bytes, id) in frames { expect assembler.add(piece_of(bytes, 0, id)) == :stored }
  for (bytes, id) in frames { expect assembler.releases(piece_of(bytes, 1, id), bytes) }
}

test "every bit of a checksum counts, for a frame that's unfinished, whole, lost or released" {
  header = piece_of("ab", 0).header
  name = Name { id: 0, checksum: header.name.checksum ^ (u64(1) << each(0..64)) }
  twin = Header { ..header, name }
  var assembler = Assembler(2, 8)
  expect assembler.add(header.piece("ab", 0)) == :stored
  expect assembler.add(twin.piece("ab", 1)) == :stored
  expect assembler.add(twin.piece("ab", 0)) == :mismatched
  expect assembler.add(twin.piece("ab", 0)) == :stored

  // The one's release doesn't make up for the other's loss, close its slot or shut out its lines.
  expect assembler.releases(header.piece("ab", 1), "ab") and assembler.lost_count() == 1
  expect assembler.add(twin.piece("ab", 1)) == :mismatched
  expect assembler.add(twin.piece("ab", 1)) == :stored
}

test "the frame that has waited longest is given up, and sending it again recovers it" {
  var assembler = Assembler(2, 8)
  expect assembler.add(piece_of("ab", 0)) == :stored
  expect assembler.add(piece_of("cd", 0)) == :stored
  expect assembler.add(piece_of("ab", 0)) == :ignored  // Even a duplicate shows signs of life.
  expect assembler.add(piece_of("ef", 0)) == :evicted
  expect assembler.closed_slot().header == piece_of("cd", 0).header and assembler.lost_count() == 1

  expect assembler.releases(piece_of("ab", 1), "ab")
  expect assembler.add(piece_of("cd", 0)) == :stored
  expect assembler.releases(piece_of("cd", 1), "cd") and assembler.lost_count() == 0
}

test "a frame of one piece pushes nothing out" {
  var assembler = Assembler(1, 8)
  expect assembler.add(piece_of("ab", 0)) == :stored
  expect assembler.releases(piece_of("x", 0), "x")
  expect assembler.releases(piece_of("ab", 1), "ab")
}

test "a frame that doesn't match its checksum isn't released, and can be sent again" {
  var assembler = Assembler(1, 8)
  expect assembler.add(Piece { ..piece_of("ab", 0), bytes: "X" }) == :stored
  expect assembler.add(piece_of("ab", 1)) == :mismatched and assembler.lost_count() == 1
  expect assembler.add(piece_of("ab", 1)) == :stored
  expect assembler.releases(piece_of("ab", 0), "ab") and assembler.lost_count() == 0
}

test "a frame that's too large is reported once, and takes no slot" {
  var assembler = Assembler(1, 2)
  expect assembler.add(piece_of("ab", 0)) == :stored
  expect assembler.add(piece_of("abc", 0)) == :too_large(piece_of("abc", 0).header)
  expect assembler.add(piece_of("abc", 1)) == :ignored and assembler.lost_count() == 1
  expect assembler.releases(piece_of("ab", 1), "ab")
}

test "a frame that comes through at another line length is no longer missing pieces" {
  var assembler = Assembler(4, 8)
  expect assembler.add(piece_of("abcd", 0, count: 4)) == :stored
  expect assembler.add(piece_of("abcd", 0, count: 2)) == :stored
  expect assembler.add(piece_of("xy", 0)) == :stored
  expect assembler.add(piece_of("abcd", 1, count: 3)) == :stored
  expect assembler.releases(piece_of("abcd", 1, count: 2), "abcd")
  expect assembler.add(piece_of("abcd", 1, count: 4)) == :ignored
  expect assembler.open_slots().map(slot => slot.header) == [piece_of("xy", 0).header]
}

test "a frame that's given up is wanted whole, until it has a slot or comes through" {
  (first, second) = (piece_of("ab", 0).header.name, piece_of("cd", 0).header.name)
  var assembler = Assembler(1, 8)
  expect assembler.add(piece_of("ab", 0)) == :stored and assembler.wanted_whole().is_empty()
  expect assembler.add(piece_of("cd", 0)) == :evicted and assembler.wanted_whole() == [first]
  expect assembler.add(Piece { ..piece_of("cd", 1), bytes: "X" }) == :mismatched
  expect assembler.wanted_whole() == [first, second]
  expect assembler.add(piece_of("ab", 0)) == :stored and assembler.wanted_whole() == [second]
  expect assembler.releases(piece_of("ab", 1), "ab") and assembler.wanted_whole() == [second]
}

test "a frame isn't wanted whole while another cut of it has a slot" {
  var assembler = Assembler(1, 8)
  expect assembler.add(piece_of("abcd", 0, count: 4)) == :stored
  expect assembler.add(piece_of("abcd", 0, count: 2)) == :evicted
  expect assembler.wanted_whole().is_empty()
}

test "a frame that's too large isn't wanted, but doesn't hide one of its name that fits" {
  fitting = piece_of("ab", 0)
  large = Header { ..fitting.header, size: 3, count: 3 }.piece("abc", 0)
  var assembler = Assembler(1, 2)
  expect assembler.add(large) == :too_large(large.header) and assembler.wanted_whole().is_empty()
  expect assembler.add(fitting) == :stored and assembler.add(piece_of("cd", 0)) == :evicted
  expect assembler.add(large) == :ignored
  expect assembler.wanted_whole() == [fitting.header.name] and assembler.lost_count() == 1
  expect assembler.releases(piece_of("ab", 0, count: 1), "ab") and assembler.lost_count() == 0
}

test "a frame is remembered from the last time that it was lost" {
  is_pushed_out = each(true, false)
  var assembler = Assembler(1, 8)
  for (round, first, end) in [(u16(0), 0, 65_530), (1, 65_530, 65_536)] {
    expect assembler.add(piece_of("ab", 0)) == :stored
    if is_pushed_out {
      expect assembler.add(piece_of("cd", 0, round)) == :evicted
      expect assembler.releases(piece_of("cd", 1, round), "cd")
    } else {
      expect assembler.add(Piece { ..piece_of("ab", 1), bytes: "X" }) == :mismatched
    }

    for id in first..end { expect assembler.releases(piece_of("t", 0, u16(id)), "t") }
  }

  expect assembler.wanted_whole() == [piece_of("ab", 0).header.name]
  expect assembler.releases(piece_of("ab", 0, count: 1), "ab") and assembler.has_released_all()
}

test "frames that keep pushing each other out don't make it forget another" {
  var assembler = Assembler(1, 8)
  expect assembler.releases(piece_of("t", 0), "t") and assembler.add(piece_of("ab", 0)) == :stored
  for _ in 0..70_000 {
    expect assembler.add(piece_of("cd", 0)) == :evicted
    expect assembler.add(piece_of("ab", 0)) == :evicted
  }

  expect assembler.add(piece_of("t", 0)) == :ignored
}

type Few = Int where 0 <= it < 4

// The model keeps each unfinished frame's pieces in a list, with the longest wait first.
test "it matches a simple model" (spare_slots: Few, arrivals: List<(Few, Few)>) {
  frames = ["a", "bc", "def", "ghij"]
  var assembler = Assembler(1 + spare_slots, 4)
  var waiting = List<(Int, Set<Int>)>(), released = Set<Int>(), lost = Set<Int>()
  for (which, position) in arrivals {
    bytes = frames[which]
    index = position % bytes.size
    outcome = assembler.add(piece_of(bytes, index))
    if released.has(which) {
      expect outcome == :ignored
      continue
    }

    var pieces = Set<Int>()
    if waiting.find_where(entry => entry.0 == which) is some(at) { pieces = waiting.remove(at).1 }
    is_new = pieces.add(index)
    if pieces.size < bytes.size { waiting.push((which, pieces)) }

    if pieces.size == bytes.size {
      expect outcome == :released and assembler.closed_slot().frame() == bytes.bytes
      released.add(which)
    } else if waiting.size > 1 + spare_slots {
      oldest = waiting.remove(0).0
      expect outcome == :evicted
      expect assembler.closed_slot().header == piece_of(frames[oldest], 0).header
      lost.add(oldest)
    } else {
      expect outcome == if is_new { :stored } else { :ignored }
    }

    expect assembler.open_slots().size == waiting.size
    expect assembler.lost_count() == lost.difference(released).size
    expect assembler.wanted_whole()
      == lost
        .filter(gone => not released.has(gone) and waiting.all(entry => entry.0 != gone))
        .map(gone => piece_of(frames[gone], 0).header.name)
  }
}
