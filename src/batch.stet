// Turns a run of ordinary lines into records, with vector instructions. An ordinary line has
// nothing but base64, exactly as the encoder writes it. The decoder reads any other by itself.

import masks
import ./base64 { block_size }

const max_count = 64
const space = 8192

pub type Batch {
  pub readonly count: Size = 0,
  bytes: List<u8>,
  spans: [(u16, u16); max_count],  // Where each record starts and ends.
} where count <= max_count, bytes.size == space

pub fn Batch.new() -> Batch {
  Batch { bytes: List.filled(space, u8(0)), spans: [(0, 0); max_count] }
}

pub inline fn Batch.record(self, i: Size) -> [u8] {
  require i < @count

  @bytes[@spans[i].0..@spans[i].1]
}

// Fills the batch from the lines at the start of the input, and returns how many bytes they took.
// It skips empty lines. It stops at a line that isn't ordinary, doesn't fit, or is near the end.
pub simd fn Batch.fill(edit self, input: [u8]) -> Size {
  edit bytes = @bytes[..space]
  var line_start: Size = 0, at: Size = 0, record_start: Size = 0, to: Size = 0, count: Size = 0
  while at + block_size <= input.size and to + block_size <= space and count < max_count {
    text = input[at..at + block_size]
    endings = masks.bitmask_x32(k => text[k] <= '\r')
    others = base64.decode_block(text, edit bytes[to..to + block_size])
    to += block_size / 4 * 3
    if others == 0 {
      at += block_size
      continue
    }

    // `others` takes longer to work out, so the next line's start doesn't wait for it.
    end = at + endings.trailing_zeros()
    if end != at + others.trailing_zeros() or input[end] is not '\n' | '\r' { break }
    if end > line_start {
      if not base64.ends_exactly(input[line_start..end]) { break }
      @spans[count] = (u16(record_start), u16(record_start + (end - line_start) * 3 / 4))
      count += 1
    }

    (line_start, at, record_start) = (end + 1, end + 1, to)
  }

  @count = count
  line_start
}
