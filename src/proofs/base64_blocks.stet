// Why decoding in blocks accepts just what the standard library does, and gives the same bytes.

part of base64

spec fn is_in_alphabet(character: u8) -> Bool { alphabet[value_of(character)] == character }

// The byte at this position of what the text stands for.
spec fn eight_bits(text: [u8], at: Int) -> Int {
  first = at / 3 * 4 + at % 3
  (a, b) = (Int(value_of(text.get(first) else 0)), Int(value_of(text.get(first + 1) else 0)))
  match at % 3 {
    0 => a * 4 + b / 16
    1 => a % 16 * 16 + b / 4
    else => a % 4 * 64 + b
  }
}

// Whether the last character has no bits left over.
spec fn has_exact_end(text: [u8]) -> Bool {
  match text.size % 4 {
    0 => true
    1 => false
    2 => value_of(text[text.size - 1]) % 16 == 0
    else => value_of(text[text.size - 1]) % 4 == 0
  }
}

spec fn is_exact(text: [u8]) -> Bool {
  (every k in 0..text.size { is_in_alphabet(text[k]) }) and has_exact_end(text)
}

proof fn value_undoes_alphabet(value: Int) {
  require 0 <= value < 64
  claim value_of(alphabet[value]) == value
}

proof fn gaps_are_right(character: u8) {
  claim (gaps_by_low_half[character & 15] & gaps_by_high_half[character >> 4] == 0)
    == is_in_alphabet(character)
}

proof fn text_block_is_in_step(text: [u8], at: Int, k: Int) {
  require 0 <= at, at % 64 == 0, at + 64 <= text.size, 0 <= k < 48
  claim eight_bits(text[at..at + 64], k) == eight_bits(text, at / 4 * 3 + k)
}

proof fn standard_spells(bytes: [u8]) {
  claim spells(codec.base64_encoded(bytes, unpadded), bytes)

  is_standard(bytes, range_list(0, (bytes.size * 4 + 2) / 3).map(k => alphabet[six_bits(bytes, k)]))
}

proof fn only_exact_text_is_read(text: [u8]) {
  claim codec.base64_decoded_strict(text, unpadded) is none or is_exact(text)

  if codec.base64_decoded_strict(text, unpadded) is some(bytes) {
    codec.base64_strict_is_unique(text, unpadded)
    standard_spells(bytes)
    prove every k in 0..text.size { value_of(text[k]) == six_bits(bytes, k) } by {
      value_undoes_alphabet(six_bits(bytes, k))
    }
  }
}

proof fn exact_text_is_read(text: [u8], size: Int, bytes: [u8]) {
  require 0 <= size <= text.size, bytes.size == size * 3 / 4
  require every at in 0..bytes.size { bytes[at] == eight_bits(text, at) }
  claim if is_exact(text[..size]) {
    codec.base64_decoded_strict(text[..size], unpadded) == some(bytes)
  }

  if is_exact(text[..size]) {
    prove every k in 0..size { six_bits(bytes, k) == value_of(text[k]) } by {
      bits_come_back(text, size, bytes, k)
    }

    is_standard(bytes, text[..size])
    codec.base64_round_trip(bytes, unpadded)
  }
}

proof fn bits_come_back(text: [u8], size: Int, bytes: [u8], k: Int) {
  require 0 <= k < size <= text.size, bytes.size == size * 3 / 4, has_exact_end(text[..size])
  require every at in 0..bytes.size { bytes[at] == eight_bits(text, at) }
  claim six_bits(bytes, k) == value_of(text[k])
}

pub proof fn has_no_spaces(bytes: [u8]) {
  spec text = codec.base64_encoded(bytes, unpadded)
  claim (every byte in text { byte > ' ' }) and text.trim() == text

  codec.base64_round_trip(bytes, unpadded)
}

// If some bytes start at a group's edge and are followed by a 0, their text is part of the whole's.
pub proof fn part_keeps_its_text(whole: [u8], group: Int, size: Size) {
  require 0 <= group, 3 * group + size < whole.size, whole[3 * group + size] == 0
  claim codec.base64_encoded(whole, unpadded)[4 * group..4 * group + text_size(size)]
    == codec.base64_encoded(whole[3 * group..3 * group + size], unpadded)

  standard_spells(whole)
}
