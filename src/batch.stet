// Turns a run of lines into checked records. Each step is a short loop over all the lines, in which
// the processor can work on several at once.

import masks
import ./base64 { block_size }
import ./channel { has_no_ending, is_ending }
import ./frame { Piece }
import ./line

const max_count = 64

// A batch's lines come from this much of the input, and it reads up to a block past them.
const window = 5120

pub type Batch {
  pub readonly count: Size = 0,
  bytes: List<u8>,                 // Each record starts at the offset that its line did.
  spans: [(u16, u16); max_count],  // Where each record starts and ends.
  pub readonly readings: ProofOnly<List<Piece?>> = proof_only([]),
} where count <= max_count, bytes.size == window + block_size
  claim every span in @spans { span.0 <= span.1 <= window }
  claim @readings.size == @count
  claim every i, reading in @readings { line.piece_of(@bytes[@spans[i].0..@spans[i].1]) == reading }

pub fn Batch.new() -> Batch {
  Batch { bytes: List.filled(window + block_size, u8(0)), spans: [(0, 0); max_count] }
}

// What a line's base64 decodes to. It's empty if the line has been found to be damaged.
pub inline fn Batch.record(self, i: Size) -> [u8] {
  require i < @count
  claim line.piece_of(result) == @readings[i]

  @bytes[@spans[i].0..@spans[i].1]
}

// Fills the batch from the lines at the start of the input, apart from blank ones, and returns how
// many bytes they took. It leaves a line that's longer than the window, or near the input's end.
pub simd fn Batch.fill(edit self, input: [u8]) -> Size {
  claim never allocates
  claim never frees
  claim never panics
  claim terminates
  claim result <= input.size

  // It takes whole lines, and has a record for each that carries just what that line does.
  claim @readings == channel.readings(input[..result])
    and channel.unended(input[..result]).is_empty()

  var ends = [u16(0); max_count]
  end_count = find_endings(input[..(input.size - block_size).clamp(0, window)], edit ends)

  edit bytes = @bytes[..window + block_size]
  var start: Size = 0, count: Size = 0
  spec var records = List<List<u8>>()
  for done, end in ends[..end_count] {
    invariant start == line_start(ends, done) and count <= done and records.size == count
    invariant channel.unended(input[..start]).is_empty()
    invariant channel.readings(input[..start]) == records.map(record => line.piece_of(record))
    invariant every span in @spans { span.0 <= span.1 <= window }
    invariant every i in 0..count {
      @spans[i].1 <= start and bytes[@spans[i].0..@spans[i].1] == records[i]
    }

    proof channel.one_line_ends(input, start, end)
    size = end - start
    if size > 0 {
      if base64.decode_in_blocks(input[start..], size, edit bytes[start..]) {
        prove input[start..][..size] == input[start..end]
        prove channel.reading(input[start..end])
          == [line.piece_of(bytes[start..start + size * 3 / 4])]
        @spans[count] = (u16(start), u16(start + size * 3 / 4))
        spec records = records + [bytes[start..start + size * 3 / 4]]
        count += 1
      } else if decode_unusual(input[start..end], edit bytes[start..end]) is some(record_size) {
        prove channel.reading(input[start..end])
          == [line.piece_of(bytes[start..start + record_size])]
        @spans[count] = (u16(start), u16(start + record_size))
        spec records = records + [bytes[start..start + record_size]]
        count += 1
      }
    }

    start = end + 1
  }

  @count = count
  @readings = proof_only(records.map(record => line.piece_of(record)))
  start
}

// For a line that has spaces around it, or is damaged. Returns none if it's blank.
fn decode_unusual(text: [u8], edit record: [u8]) -> Size? {
  proved require record.size == text.size <= window
  claim if result is some(size) {
    size <= text.size and channel.reading(text) == [line.piece_of(record[..size])]
  } else {
    channel.reading(text).is_empty()
  }

  if text.trim().is_empty() { none } else { Size(base64.decode(text.trim(), edit record) else 0) }
}

spec fn line_start(ends: [u16; max_count], i: Int) -> Int {
  if 0 < i <= max_count { ends[i - 1] + 1 } else { 0 }
}

spec fn are_first_endings(text: [u8], ends: [u16; max_count], count: Int) -> Bool {
  count <= max_count and every i in 0..count {
    line_start(ends, i) <= ends[i] < text.size
      and is_ending(text[ends[i]])
      and every k in line_start(ends, i)..ends[i] { not is_ending(text[k]) }
  }
}

// Notes where the first lines end, and returns how many. It ignores a last part of under 64 bytes.
inline fn find_endings(text: [u8], edit ends: [u16; max_count]) -> Size {
  require text.size <= window
  claim are_first_endings(text, ends, result)

  var count: Size = 0, at: Size = 0
  while at + 64 <= text.size and count < max_count {
    invariant are_first_endings(text, ends, count) and line_start(ends, count) <= at <= text.size
    invariant count == max_count
      or every k in line_start(ends, count)..at { not is_ending(text[k]) }

    block = text[at..at + 64]
    var found = masks.bitmask_x64(k => (block[k] == '\n') | (block[k] == '\r'))

    // Whether a block has one ending or none is hard to predict, so the first takes no branch.
    ends[count] = u16(at + masks.first_set_bit(found))
    count += Int(found != 0)
    found = masks.clear_first_set_bit(found)
    while found != 0 and count < max_count {
      invariant are_first_endings(text, ends, count) and line_start(ends, count) <= at + 64
      invariant every k in line_start(ends, count)..at { not is_ending(text[k]) }
      invariant every k in at..at + 64 {
        has_bit(found, k - at) == (k >= line_start(ends, count) and is_ending(text[k]))
      }

      ends[count] = u16(at + masks.first_set_bit(found))
      count += 1
      found = masks.clear_first_set_bit(found)
    }

    at += 64
  }

  count
}

pub spec fn Batch.is_checked(self) -> Bool {
  every i in 0..@count { @record(i).is_empty() or line.has_right_crc(@record(i)) }
}

// Empties each record whose CRC is wrong.
pub fn Batch.check(edit self) {
  claim never allocates
  claim never frees
  claim never panics
  claim terminates
  claim @is_checked() and @readings == old @readings

  for edit span in @spans[..@count] {
    if not line.passes_crc(@bytes[span.0..span.1]) { span.1 = span.0 }
  }
}
