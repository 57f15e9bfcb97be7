// The text that lines are written in: standard base64 (RFC 4648), without padding.

part proofs/base64, proofs/base64_blocks

import codec
import masks

// As an array of 64 bytes, this can be read by vector shuffles.
const alphabet: [u8; 64] = make_alphabet()

fn make_alphabet() -> [u8; 64] {
  var letters = [u8(0); 64]
  letters.copy_from("ABCDEFGHIJKLMNOPQRSTUVWXYZabcdefghijklmnopqrstuvwxyz0123456789+/")
  letters
}

pub const unpadded = codec.Base64Options { url: false, padded: false }

// How many characters it takes to write this many bytes.
pub fn text_size(size: Size) -> Int { (size * 4 + 2) / 3 }

// Fills `out` with the text for the bytes, one byte at a time. This is the version to review.
pub fn encode_plainly(bytes: [u8], edit out: [u8]) {
  require out.size == text_size(bytes.size)
  claim out == codec.base64_encoded(bytes, unpadded)

  var spare: u8 = 0  // The low bits of the last byte, which no character has taken yet.
  for at, byte in bytes {
    invariant every k in 0..at * 4 / 3 { out[k] == alphabet[six_bits(bytes, k)] }
    invariant if at % 3 == 1 { spare == bytes[at - 1] % 4 * 16 }
    invariant if at % 3 == 2 { spare == bytes[at - 1] % 16 * 4 }

    first = at / 3 * 4
    match at % 3 {
      0 => {
        out[first] = alphabet[byte / 4]
        spare = byte % 4 * 16
      }
      1 => {
        out[first + 1] = alphabet[spare + byte / 16]
        spare = byte % 16 * 4
      }
      else => {
        out[first + 2] = alphabet[spare + byte / 64]
        out[first + 3] = alphabet[byte % 64]
      }
    }
  }

  if bytes.size % 3 != 0 { out[out.size - 1] = alphabet[spare] }
  proof is_standard(bytes, out)
}

// Writes the same text in groups of three bytes, which share no state, and 16 groups at a time.
pub simd fn encode(bytes: [u8], edit out: [u8]) {
  require out.size == text_size(bytes.size)
  claim same as encode_plainly

  blocks = max(bytes.size - 16, 0) / 48
  for block in 0..blocks {
    invariant out == encode_plainly.after(48 * block).out

    spec before = out
    encode_block(bytes[48 * block..48 * block + 64], edit out[64 * block..64 * block + 64])
    prove every k in 64 * block..64 * block + 64 { out[k] == alphabet[six_bits(bytes, k)] } by {
      block_is_in_step(bytes, block, k - 64 * block)
    }

    prove every group in 16 * block..16 * block + 17 {
      encode_plainly.after(3 * group).out == out[..4 * group] + before[4 * group..]
    }
  }

  groups = bytes.size / 3
  for group in 16 * blocks..groups {
    invariant out == encode_plainly.after(3 * group).out

    (a, b, c) = (bytes[3 * group], bytes[3 * group + 1], bytes[3 * group + 2])
    out[4 * group] = alphabet[a / 4]
    out[4 * group + 1] = alphabet[a % 4 * 16 + b / 16]
    out[4 * group + 2] = alphabet[b % 16 * 4 + c / 64]
    out[4 * group + 3] = alphabet[c % 64]
  }

  encode_plainly(bytes[3 * groups..], edit out[4 * groups..])
}

// Writes the text for the first 48 of the bytes.
inline fn encode_block(bytes: [u8], edit out: [u8]) {
  require bytes.size == 64, out.size == 64
  claim every k in 0..64 { out[k] == alphabet[six_bits(bytes, k)] }

  var row = [u8(0); 64], spread = [u8(0); 64], groups = [u32(0); 16], sixes = [u8(0); 64]
  for k in 0..64 { row[k] = bytes[k] }
  for k in 0..64 { spread[k] = row[k / 4 * 3 + 2 - k % 4 % 3] }
  for k in 0..16 { groups[k] = spread.load_le32(4 * k) }
  for k in 0..16 {
    g = groups[k]
    groups[k] = ((g >> 18) & 0x3f)
      | ((g >> 4) & 0x3f00)
      | ((g <<% 10) & 0x3f_0000)
      | ((g <<% 24) & 0x3f00_0000)
  }

  for k in 0..16 { sixes.store_le32(4 * k, groups[k]) }
  for k in 0..64 { row[k] = alphabet[sixes[k] & 63] }
  for k in 0..64 { out[k] = row[k] }
}

// Decodes into the start of `out`, and returns how many bytes that took. Returns none if they don't
// fit, or if the text isn't exactly what `encode` would write.
pub fn decode(text: [u8], edit out: [u8]) -> Int? {
  codec.from_base64_exact_into(text, unpadded, edit out)
}

pub const block_size = 64

// A byte is outside the alphabet if its two halves' entries in these tables share a bit. This way
// of decoding is Muła and Lemire's.
const gaps_by_low_half: [u8; 16] = [21, 17, 17, 17, 17, 17, 17, 17, 17, 17, 19, 26, 27, 27, 27, 26]
const gaps_by_high_half: [u8; 16] = [16, 16, 1, 2, 4, 8, 4, 8, 16, 16, 16, 16, 16, 16, 16, 16]

// What to add to a character for its six bits, by its high half. The slash takes the place at 1.
const offsets: [u8; 16] = [0, 16, 19, 4, 191, 191, 185, 185, 0, 0, 0, 0, 0, 0, 0, 0]

inline fn value_of(character: u8) -> u8 {
  (character +% offsets[((character >> 4) -% u8(character == '/')) & 15]) & 63
}

// Decodes 64 characters into the first 48 bytes of `out`, and spoils the rest. Returns a bit for
// each character that's outside the alphabet. The bits that the others stand for are right.
inline fn decode_block(text: [u8], edit out: [u8]) -> u64 {
  require text.size == block_size, out.size == block_size
  claim every k in 0..64 { has_bit(result, k) == not is_in_alphabet(text[k]) }
  claim every at in 0..48 { out[at] == eight_bits(text, at) }

  var row = [u8(0); 64], gaps = [u8(0); 64], values = [u8(0); 64]
  for k in 0..64 { row[k] = text[k] }
  for k in 0..64 {
    gaps[k] = gaps_by_low_half[row[k] & 15] & gaps_by_high_half[row[k] >> 4]
  }

  for k in 0..64 { values[k] = value_of(row[k]) }

  var pairs = [i16(0); 32], groups = [u32(0); 16], packed = [u8(0); 64]
  for k in 0..32 {
    pairs[k] = i16.wrap(i32(values[2 * k]) * 64 + i32(values[2 * k + 1]))
  }

  for k in 0..16 {
    groups[k] = u32.wrap(i32(pairs[2 * k]) * 4096 + i32(pairs[2 * k + 1]))
  }

  for k in 0..16 { row.store_le32(4 * k, groups[k]) }
  for k in 0..64 { packed[k] = row[(k / 3 * 4 + 2 - k % 3) % 64] }
  for k in 0..64 { out[k] = packed[k] }
  prove every k in 0..64 { (gaps[k] == 0) == is_in_alphabet(text[k]) } by {
    gaps_are_right(text[k])
  }

  masks.bitmask_x64(k => gaps[k] != 0)
}

// For each character, bit n says whether a text can end with it when its size is n modulo 4.
const endings: [u8; 256] = make_endings()

fn make_endings() -> [u8; 256] {
  var table = [u8(0); 256]
  for value, character in alphabet {
    table[character] = 1 + 4 * u8(value % 16 == 0) + 8 * u8(value % 4 == 0)
  }

  table
}

// Whether some characters of the alphabet end as `encode` would end them, with no stray bits.
inline fn ends_exactly(text: [u8]) -> Bool {
  require text.size > 0
  claim if is_in_alphabet(text[text.size - 1]) { result == has_exact_end(text) }

  (endings[text[text.size - 1]] >> (text.size % 4)) & 1 == 1
}

// Decodes the first `size` characters of the text, which is read and written in whole blocks.
// Returns false if they aren't exactly what `encode` would write.
pub inline fn decode_in_blocks(text: [u8], size: Size, edit out: [u8]) -> Bool {
  require size > 0, size + block_size <= text.size, size + block_size <= out.size
  claim codec.base64_decoded_strict(text[..size], unpadded)
    == if result { some(out[..size * 3 / 4]) } else { none }
  claim if result { text[..size].trim() == text[..size] }

  proof only_exact_text_is_read(text[..size])
  var at: Size = 0, to: Size = 0
  loop {
    // The blocks so far are all in the alphabet.
    invariant every k in 0..at { is_in_alphabet(text[k]) }

    // They have been decoded.
    invariant every k in 0..to { out[k] == eight_bits(text, k) }

    others = decode_block(text[at..at + block_size], edit out[to..to + block_size])
    prove every k in 0..to + 48 { out[k] == eight_bits(text, k) } by {
      if k >= to { text_block_is_in_step(text, at, k - to) }
    }

    if at + block_size >= size {
      proof exact_text_is_read(text, size, out[..size * 3 / 4])
      return at + masks.first_set_bit(others) >= size and ends_exactly(text[..size])
    }

    if others != 0 { return false }
    at += block_size
    to += block_size / 4 * 3
  }
}
