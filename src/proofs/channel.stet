// How the meaning of a text follows from that of its parts.

part of channel

// It doesn't matter where a text is cut, so long as the line that's under way is carried over.
pub proof fn cuts_are_harmless(a: [u8], b: [u8]) {
  claim readings(a + b) == readings(a) + readings(unended(a) + b)
  claim unended(a + b) == unended(unended(a) + b)
  decreases b.size

  if b.is_empty() { no_line_ends([], unended(a)) } else { cuts_are_harmless(a, b[..b.size - 1]) }
}

pub proof fn no_line_ends(before: [u8], run: [u8]) {
  require has_no_ending(run)
  claim readings(before + run) == readings(before)
  claim unended(before + run) == unended(before) + run
  decreases run.size

  if not run.is_empty() { no_line_ends(before, run[..run.size - 1]) }
}

pub proof fn one_line_ends(text: [u8], start: Int, end: Int) {
  require 0 <= start <= end < text.size, has_no_ending(text[start..end]), is_ending(text[end])
  claim readings(text[..end + 1])
    == readings(text[..start]) + reading(unended(text[..start]) + text[start..end])
  claim unended(text[..end + 1]).is_empty()

  no_line_ends(text[..start], text[start..end])
}

// One more part of an input has been read, after the line that was under way at its start.
pub proof fn reading_goes_on(carried: [u8], input: [u8], from: Int, to: Int) {
  require 0 <= from <= to <= input.size

  spec done = carried + input[..from]
  spec part = unended(done) + input[from..][..to - from]
  claim readings(carried + input[..to]) == readings(done) + readings(part)
  claim unended(carried + input[..to]) == unended(part)
  claim readings(carried + input[..to]).is_prefix_of(readings(carried + input))

  cuts_are_harmless(done, input[from..][..to - from])
  cuts_are_harmless(carried + input[..to], input[to..])
}

pub proof fn pieces_join(a: [Piece?], b: [Piece?]) {
  claim pieces(a + b) == pieces(a) + pieces(b)
  decreases b.size

  if not b.is_empty() { pieces_join(a, b[..b.size - 1]) }
}

pub proof fn record_makes_a_line(record: [u8], piece: Piece, text: [u8]) {
  require line.is_record_of(record, piece), text.size <= line.max_length
  require text == codec.base64_encoded(record, base64.unpadded) + ['\n']
  claim is_line_of(text, piece)

  line.record_is_read_back(record, piece)  // This leaves just the line's ending to deal with.
  base64.has_no_spaces(record)
  no_line_ends([], text[..text.size - 1])
}

// A line of the old format ends with a CRC that isn't inverted. Whatever else it says, it's read as
// damaged, so it never changes a slot.
pub proof fn old_lines_are_damaged(text: [u8], fields: [u8]) {
  require codec.base64_decoded_strict(text.trim(), base64.unpadded)
    == fields + big_endian_bytes(crc.crc32c_of(0, fields), 4)
  claim reading(text) == [none]
}

// Whole lines, in any order and with any repeats, are read as the pieces that they carry.
pub proof fn lines_are_read_back(lines: [List<u8>], carried: [Piece]) {
  require lines.size == carried.size, every i in 0..lines.size { is_line_of(lines[i], carried[i]) }

  spec text = lines.flat_map(each_line => each_line)
  claim pieces(readings(text)) == carried and unended(text).is_empty()

  decreases lines.size

  if lines.last() is some(last) {
    earlier = lines[..lines.size - 1].flat_map(each_line => each_line)
    lines_are_read_back(lines[..lines.size - 1], carried[..lines.size - 1])
    cuts_are_harmless(earlier, last)
  }
}
