// Why the plain encoder writes what the standard library calls base64, and so can read back.

part of base64

// The bits that character k stands for. Any that are past the end of the bytes are 0.
spec fn six_bits(bytes: [u8], k: Int) -> Int {
  claim 0 <= result < 64

  at = k / 4 * 3
  (a, b, c) =
    (Int(bytes.get(at) else 0), Int(bytes.get(at + 1) else 0), Int(bytes.get(at + 2) else 0))
  match k % 4 {
    0 => a / 4
    1 => a % 4 * 16 + b / 16
    2 => b % 16 * 4 + c / 64
    else => c % 64
  }
}

spec fn spells(text: [u8], bytes: [u8]) -> Bool {
  text.size == (bytes.size * 4 + 2) / 3
    and every k in 0..text.size { text[k] == alphabet[six_bits(bytes, k)] }
}

proof fn is_standard(bytes: [u8], text: [u8]) {
  require spells(text, bytes)
  claim text == codec.base64_encoded(bytes, unpadded)
  decreases bytes.size

  if bytes.size <= 3 {
    group_is_standard(bytes, text)
  } else {
    // The spelling comes apart after the first group.
    spelling_splits(bytes, text)
    standard_splits(bytes)  // So does the standard's text.

    // The first group is checked directly, and the rest by induction.
    group_is_standard(bytes[..3], text[..4])
    is_standard(bytes[3..], text[4..])
  }
}

proof fn group_is_standard(bytes: [u8], text: [u8]) {
  require bytes.size <= 3, spells(text, bytes)
  claim text == codec.base64_encoded(bytes, unpadded)

  standard = codec.base64_encoded(bytes, unpadded)
  prove if bytes.size >= 1 { standard[0] == alphabet[six_bits(bytes, 0)] } by { cases bytes.size }
  prove if bytes.size >= 1 { standard[1] == alphabet[six_bits(bytes, 1)] } by { cases bytes.size }
  prove if bytes.size >= 2 { standard[2] == alphabet[six_bits(bytes, 2)] } by { cases bytes.size }
  prove if bytes.size >= 3 { standard[3] == alphabet[six_bits(bytes, 3)] }
}

proof fn spelling_splits(bytes: [u8], text: [u8]) {
  require bytes.size >= 3, spells(text, bytes)
  claim spells(text[..4], bytes[..3]) and spells(text[4..], bytes[3..])
}

proof fn standard_splits(bytes: [u8]) {
  require bytes.size >= 3
  claim codec.base64_encoded(bytes, unpadded)
    == codec.base64_encoded(bytes[..3], unpadded) + codec.base64_encoded(bytes[3..], unpadded)
}

proof fn block_is_in_step(bytes: [u8], block: Int, k: Int) {
  require 0 <= block, 48 * block + 64 <= bytes.size, 0 <= k < 64
  claim six_bits(bytes[48 * block..48 * block + 64], k) == six_bits(bytes, 64 * block + k)
}
