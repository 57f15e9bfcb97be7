fn encoded(bytes: [u8]) -> List<u8> {
  var out = List.filled(text_size(bytes.size), u8(0))
  encode(bytes, edit out)
  out
}

test "the examples of RFC 4648" {
  for size, text in ["", "Zg", "Zm8", "Zm9v", "Zm9vYg", "Zm9vYmE", "Zm9vYmFy"] {
    expect encoded("foobar".bytes[..size]) == text.bytes
  }
}

test "every length and every byte is encoded as the standard library does it" {
  bytes = List.filled_by(300, i => u8.wrap(i * 167))
  for size in 0..=bytes.size {
    expect encoded(bytes[..size]) == codec.base64_with(bytes[..size], unpadded).bytes
  }
}

test "decoding undoes encoding" (bytes: List<u8>) {
  var out = List.filled(bytes.size, u8(0))
  expect decode(encoded(bytes), edit out) == bytes.size
  expect out == bytes
}

test "text that the encoder wouldn't write is refused" {
  var out = [u8(0); 4]
  expect decode(each("Z", "Zh", "Zg==", "Z g", "Zm9vYmFy"), edit out) is none
}
