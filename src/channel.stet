// What the text on the channel means, a byte at a time. This is only for claims: the decoder is
// proved to read this, and the encoder to write it.

part proofs/channel, proofs/addressed

import codec
import crc
import ./base64
import ./frame { Piece }
import ./line

// A serial console may end its lines with CR, LF or both.
pub spec fn is_ending(byte: u8) -> Bool { byte == '\n' or byte == '\r' }

pub spec fn has_no_ending(text: [u8]) -> Bool {
  every byte in text { not is_ending(byte) }
}

// What comes after the last line's ending.
pub spec fn unended(text: [u8]) -> [u8] {
  claim has_no_ending(result)

  last = text.last() else return []
  if is_ending(last) { [] } else { unended(text[..text.size - 1]) + [last] }
}

pub spec fn stands_at(text: [u8], prefix: [u8], at: Int) -> Bool {
  0 <= at <= text.size - prefix.size and text[at..at + prefix.size] == prefix
}

pub spec fn has_prefix(text: [u8], prefix: [u8]) -> Bool {
  any at in 0..text.size + 1 { stands_at(text, prefix, at) }
}

// What's read of a text, given a prefix: each byte that has the prefix before it in its line.
pub spec fn addressed(text: [u8], prefix: [u8]) -> [u8] {
  last = text.last() else return []
  before = text[..text.size - 1]
  addressed(before, prefix) + if has_prefix(unended(before), prefix) { [last] } else { [] }
}

// The piece that each ended line carries, or none if it's damaged. Blank lines are left out.
pub spec fn readings(text: [u8]) -> [Piece?] {
  last = text.last() else return []
  before = text[..text.size - 1]
  if is_ending(last) { readings(before) + reading(unended(before)) } else { readings(before) }
}

// The same for one line, without its ending.
pub spec fn reading(text: [u8]) -> [Piece?] {
  if text.size > line.max_length { return [none] }
  if text.trim().is_empty() { [] } else { [line.piece_in(text.trim())] }
}

// Whether the text is one whole line, which carries this piece.
pub spec fn is_line_of(text: [u8], piece: Piece) -> Bool {
  opaque

  text.last() == '\n' and has_no_ending(text[..text.size - 1]) and readings(text) == [some(piece)]
}

// The pieces of the lines that aren't damaged.
pub spec fn pieces(lines: [Piece?]) -> [Piece] {
  last = lines.last() else return []
  before = pieces(lines[..lines.size - 1])
  if last is some(piece) { before + [piece] } else { before }
}
