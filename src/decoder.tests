import crc
import random
import ./encoder

type ShortLength = Int where line.min_length <= it <= 100
type FewFrames = List<List<u8>> where it.size <= 8

fn lines_of(bytes: [u8], id: u16 = 0, length: line.Length = 80) -> List<List<u8>> {
  var lines = List<List<u8>>()
  encoder.encode(bytes, id, length, text => lines.push(copy text))
  lines
}

// Feeds the input in chunks of the given size, and returns the id and bytes of each released frame.
fn Decoder.released_by(edit self, input: [u8], chunk_size: Int = 4096) -> List<(u16, List<u8>)> {
  var frames = List<(u16, List<u8>)>()
  for chunk in input.chunks(chunk_size) {
    var at = 0
    while at < chunk.size {
      (used, outcome) = @feed(chunk[at..])
      at += used
      if outcome == :released {
        closed = @assembler.closed_slot()
        frames.push((closed.header.name.id, copy closed.frame()))
      }
    }
  }

  frames
}

test "lines in any order, with duplicates and damaged copies, give each frame once" (
  frames: FewFrames,
  length: ShortLength,
  chunk_size: u8,
  seed: u32,
) {
  var rng = random.new(seed), sent = List<List<u8>>(), damaged_count = 0
  for id, bytes in frames {
    for text in lines_of(bytes, u16(id), length) {
      for _ in 0..1 + rng.below(3) { sent.push(text) }
      if rng.below(4) == 0 {
        var damaged = copy text
        damaged[rng.below(text.size - 1)] ^= 1
        sent.push(damaged)
        damaged_count += 1
      }
    }
  }

  rng.shuffle(edit sent)
  largest = frames.map(bytes => bytes.size).max() else 0
  var decoder = Decoder(max(frames.size, 1), max(largest, 1))
  released = decoder.released_by(sent.flatten(), 1 + Int(chunk_size))
  expect released.sorted() == List.filled_by(frames.size, id => (u16(id), frames[id]))
  expect decoder.assembler.open_slots().is_empty() and decoder.assembler.lost_count() == 0
  expect decoder.damaged_count == damaged_count
}

test "a frame is held back while any one line is missing" {
  bytes = List.filled_by(200, i => u8(i))
  var lines = lines_of(bytes), decoder = Decoder(1, 200)
  late = lines.remove(each(0..5))
  expect decoder.released_by(concat([lines.flatten(), lines.flatten()])).is_empty()
  expect decoder.released_by(late) == [(0, bytes)]
}

test "any line ending will do, and so will blank lines and spaces around a line" {
  ending = each("\r", "\r\n", "\n\n", " \n\t")
  var decoder = Decoder(1, 8)
  input = lines_of("abc", length: 25).flatten().replace("\n", ending)
  expect decoder.released_by(input, each(1, 4096)) == [(0, copy "abc".bytes)]
  expect decoder.damaged_count == 0
}

test "the longest line is read, and one that's far too long counts as one damaged line" {
  bytes = List.filled(49_134, u8(7))
  longest = lines_of(bytes, length: line.max_length)[0]
  expect longest.size == line.max_length

  var decoder = Decoder(1, bytes.size)
  expect decoder.released_by(concat(["A".repeat(200_000), longest])).is_empty()
  expect decoder.released_by(longest) == [(0, bytes)]
  expect decoder.damaged_count == 1
}

test "noise doesn't disturb a frame" (noise: List<u8>) {
  lines = lines_of("ab", length: 25)
  var decoder = Decoder(1, 2)
  expect decoder.released_by(concat([lines[0], noise, "\n", lines[1]])) == [(0, copy "ab".bytes)]
}

// Such frames all have the same CRC as a whole.
test "two frames with one id, which each end with their own CRC, aren't taken for duplicates" {
  var decoder = Decoder(1, 8)
  for body in ["open", "shut"] {
    sum = each(crc.crc32(0, body), crc.crc32c(0, body))
    bytes = concat([body, sum.le_bytes()])
    expect decoder.released_by(lines_of(bytes).flatten()) == [(0, bytes)]
  }
}
