// The text that lines are written in: standard base64 (RFC 4648), without padding.

part proofs/base64

import codec

// As an array of 64 bytes, this can be read by vector shuffles.
const alphabet: [u8; 64] = make_alphabet()

fn make_alphabet() -> [u8; 64] {
  var letters = [u8(0); 64]
  letters.copy_from("ABCDEFGHIJKLMNOPQRSTUVWXYZabcdefghijklmnopqrstuvwxyz0123456789+/")
  letters
}

pub const unpadded = codec.Base64Options { url: false, padded: false }

// How many characters it takes to write this many bytes.
pub fn text_size(size: Size) -> Int { (size * 4 + 2) / 3 }

// Fills `out` with the text for the bytes, one byte at a time. This is the version to review.
pub fn encode_plainly(bytes: [u8], edit out: [u8]) {
  require out.size == text_size(bytes.size)
  claim out == codec.base64_encoded(bytes, unpadded)

  var spare: u8 = 0  // The low bits of the last byte, which no character has taken yet.
  for at, byte in bytes {
    invariant every k in 0..at * 4 / 3 { out[k] == alphabet[six_bits(bytes, k)] }
    invariant if at % 3 == 1 { spare == bytes[at - 1] % 4 * 16 }
    invariant if at % 3 == 2 { spare == bytes[at - 1] % 16 * 4 }

    first = at / 3 * 4
    match at % 3 {
      0 => {
        out[first] = alphabet[byte / 4]
        spare = byte % 4 * 16
      }
      1 => {
        out[first + 1] = alphabet[spare + byte / 16]
        spare = byte % 16 * 4
      }
      else => {
        out[first + 2] = alphabet[spare + byte / 64]
        out[first + 3] = alphabet[byte % 64]
      }
    }
  }

  if bytes.size % 3 != 0 { out[out.size - 1] = alphabet[spare] }
  proof is_standard(bytes, out)
}

// Writes the same text in groups of three bytes. They share no state, so they're vectorized.
pub simd fn encode(bytes: [u8], edit out: [u8]) {
  require out.size == text_size(bytes.size)
  claim same as encode_plainly

  groups = bytes.size / 3
  for group in 0..groups {
    invariant out == encode_plainly.after(3 * group).out

    (a, b, c) = (bytes[3 * group], bytes[3 * group + 1], bytes[3 * group + 2])
    out[4 * group] = alphabet[a / 4]
    out[4 * group + 1] = alphabet[a % 4 * 16 + b / 16]
    out[4 * group + 2] = alphabet[b % 16 * 4 + c / 64]
    out[4 * group + 3] = alphabet[c % 64]
  }

  encode_plainly(bytes[3 * groups..], edit out[4 * groups..])
}

// Decodes into the start of `out`, and returns how many bytes that took. Returns none if they don't
// fit, or if the text isn't exactly what `encode` would write.
pub fn decode(text: [u8], edit out: [u8]) -> Int? {
  codec.from_base64_exact_into(text, unpadded, edit out)
}
