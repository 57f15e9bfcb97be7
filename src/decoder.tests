import crc
import random
import ./encoder
import ./helpers { lines_of }
import ./layout { Layout }

type ShortLength = Int where line.min_length <= it <= 100
type FewFrames = List<List<u8>> where it.size <= 8

// Feeds the input in chunks of the given size, and returns the id and bytes of each released frame.
fn Decoder.released_by(edit self, input: [u8], chunk_size: Int = 4096) -> List<(u16, List<u8>)> {
  var frames = List<(u16, List<u8>)>()
  for chunk in input.chunks(chunk_size) {
    @feed(chunk, (outcome, closed) => {
      if outcome == :released { frames.push((closed.header.name.id, copy closed.frame())) }
    })
  }

  frames
}

test "lines in any order, with duplicates and damaged copies, give each frame once" (
  frames: FewFrames,
  length: ShortLength,
  chunk_size: u8,
  seed: u32,
) {
  var rng = random.new(seed), sent = List<List<u8>>(), damaged_count = 0
  for id, bytes in frames {
    for text in lines_of(bytes, u16(id), length) {
      for _ in 0..1 + rng.below(3) { sent.push(text) }
      if rng.below(4) == 0 {
        var damaged = copy text
        damaged[rng.below(text.size - 1)] ^= 1
        sent.push(damaged)
        damaged_count += 1
      }
    }
  }

  rng.shuffle(edit sent)
  largest = frames.map(bytes => bytes.size).max() else 0
  var decoder = Decoder(max(frames.size, 1), max(largest, 1))
  released = decoder.released_by(sent.flatten(), 1 + Int(chunk_size))
  expect released.sorted() == List.filled_by(frames.size, id => (u16(id), frames[id]))
  expect decoder.assembler.open_slots().is_empty() and decoder.assembler.lost_count() == 0
  expect decoder.damaged_count == damaged_count
}

test "a frame is held back while any one line is missing" {
  bytes = List.filled_by(200, i => u8(i))
  var lines = lines_of(bytes), decoder = Decoder(1, 200)
  late = lines.remove(each(0..6))
  expect decoder.released_by(concat([lines.flatten(), lines.flatten()])).is_empty()
  expect decoder.released_by(late) == [(0, bytes)]
}

test "any line ending will do, and so will blank lines and spaces around a line" {
  ending = each("\r", "\r\n", "\n\n", " \n\t")
  var decoder = Decoder(1, 8)
  input = lines_of("abc", length: 31).flatten().replace("\n", ending)
  expect decoder.released_by(input, each(1, 4096)) == [(0, copy "abc".bytes)]
  expect decoder.damaged_count == 0
}

test "the longest line is read, and one that's far too long counts as one damaged line" {
  bytes = List.filled(49_130, u8(7))
  longest = lines_of(bytes, length: line.max_length)[0]
  expect longest.size == line.max_length

  var decoder = Decoder(1, bytes.size)
  expect decoder.released_by(concat(["A".repeat(200_000), longest])).is_empty()
  expect decoder.released_by(longest) == [(0, bytes)]
  expect decoder.damaged_count == 1
}

test "noise doesn't disturb a frame" (noise: List<u8>) {
  lines = lines_of("ab", length: 31)
  var decoder = Decoder(1, 2)
  expect decoder.released_by(concat([lines[0], noise, "\n", lines[1]])) == [(0, copy "ab".bytes)]
}

// Such frames all have the same CRC as a whole.
test "two frames with one id, which each end with their own CRC, aren't taken for duplicates" {
  var decoder = Decoder(1, 8)
  for body in ["open", "shut"] {
    sum = each(crc.crc32(0, body), crc.crc32c(0, body))
    bytes = concat([body, sum.le_bytes()])
    expect decoder.released_by(lines_of(bytes).flatten()) == [(0, bytes)]
  }
}

// One frame a second.
const frames_in_a_week = 7 * 24 * 3600

// Each run of `encode` starts at id 0. A frame with an earlier one's name would be dropped as a
// duplicate, or would replace its file.
test "a week of different frames with one id all come through, each under a name of its own" {
  set_time_limit(120s)
  is_text = each(false, true)
  var rng = random.new(1), decoder = Decoder(1, 100), names = Set<Text>()
  for second in 0..frames_in_a_week {
    bytes = if is_text {
      concat(["{second} s: pump 3 at {rng.below(2000)} hPa"])
    } else {
      concat([u32(second).be_bytes(), List.filled_by(rng.below(90), _ => u8(rng.below(256)))])
    }

    encoder.encode(bytes, 0, Layout(80), text => {
      decoder.feed(text, (outcome, closed) => {
        expect outcome == :released and closed.frame() == bytes
        _ = names.add(closed.header.name.text())
      })
    })
  }

  expect names.size == frames_in_a_week
}

// All that a caller can see of some input's effect.
fn effects_of(input: [u8], chunk_size: Int) -> List<Text> {
  var decoder = Decoder(2, 300), seen = List<Text>()
  for chunk in input.chunks(chunk_size) {
    decoder.feed(chunk, (outcome, closed) => {
      seen.push("{outcome}")
      if outcome is :released { seen.push(codec.hex(closed.frame())) }
      if outcome is :evicted { seen.push("{closed.header} {closed.missing_count}") }
    })
  }

  for open in decoder.assembler.open_slots() {
    seen.push("{open.header} {open.missing_count} {open.last_used}")
  }

  seen + ["{decoder.damaged_count} {decoder.assembler.lost_count()}"]
}

// A byte at a time is too little for a batch, so that takes the plain way for every line.
test "batches have the effect of reading each line by itself" (seed: u32, chunk_size: u8) {
  var rng = random.new(seed), input = List<u8>(), lines = List<List<u8>>()
  for id in 0..4 {
    bytes = List.filled_by(rng.below(350), _ => u8(rng.below(256)))
    for _ in 0..1 + rng.below(2) { lines.append(lines_of(bytes, u16(id), 60 + rng.below(120))) }
  }

  for step in 0..100 {
    var text = copy lines[(step / 2 + rng.below(4)) % lines.size]
    at = rng.below(text.size)
    match rng.below(24) {
      0 => text[at] = u8(rng.below(256))
      1 => _ = text.remove(at)
      2 => text.insert(one_of(edit rng, [0, at, text.size - 1]), one_of(edit rng, " \t\r\n=".bytes))
      else => {}
    }

    input.extend(text)
  }

  expected = effects_of(input, 1)
  expect effects_of(input, input.size) == expected
  expect effects_of(input, 128 + Int(chunk_size)) == expected
}

fn one_of<T: Copy>(edit rng: random.Rng, choices: [T]) -> T { choices[rng.below(choices.size)] }

test "a line that has a right CRC and an open frame's header, but doesn't fit it, is damaged" {
  lines = lines_of("abcdefgh", length: 32)
  (index, piece) = each((1, "c"), (1, "cde"), (4, "ij"), (65_535, "ij"))
  var record = (try codec.from_base64(lines[1].trim()))[..17] + piece.bytes
  record.store_be16(5, u16(index))
  record.put_be32(~crc.crc32c(0, record))
  forged = codec.base64(record).trim_end_chars("=")

  var decoder = Decoder(1, 8)
  input = concat([lines[0], "{forged}\n", lines.flatten(), "\n".repeat(200)])
  expect decoder.released_by(input) == [(0, copy "abcdefgh".bytes)] and decoder.damaged_count == 1
}

// The old format's CRC wasn't inverted. These lines are otherwise just like the open frame's own,
// so nothing else can tell that they're old.
test "a line with the old format's CRC is damaged, and changes no slot" (bytes: List<u8>) {
  lines = lines_of(bytes, length: 40)
  var input = copy lines[0]
  for text in lines {
    var record = try codec.from_base64(text.trim())
    record.truncate(record.size - 4)
    record.put_be32(crc.crc32c(0, record))
    input.extend("{codec.base64(record).trim_end_chars("=")}\n")
  }

  var decoder = Decoder(1, max(bytes.size, 1))
  released = decoder.released_by(concat([input, "\n".repeat(200)]), each(1, 4096))
  expect released.size == Int(lines.size == 1) and decoder.damaged_count == lines.size
  expect decoder.assembler.pool.piece_count == 1
}
