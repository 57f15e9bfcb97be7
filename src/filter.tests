import random

fn kept_of(input: [u8], prefix: Str, chunk_size: Int) -> List<u8> {
  var filter = Filter(copy prefix.bytes), kept = List<u8>()
  for chunk in input.chunks(chunk_size) {
    var text = copy chunk
    size = filter.keep(edit text)
    kept.extend(text[..size])
  }

  kept
}

test "it keeps what follows the first place where the prefix stands in each line" {
  (input, prefix, expected) = each(
    ("[12:00] <bob> @box7 one\r\n@box7  two \n@box7 three", "@box7 ", "one\r two \nthree"),
    ("@box7 @box7 one\n@box7 \n", "@box7 ", "@box7 one\n\n"),
    ("@BOX7 one\n@box7two\n@box7\n three\n@box\r7 four\n", "@box7 ", ""),
    ("@@box@box7 one\n", "@box7 ", "one\n"),
    ("AAAAAr\nA\nAr\n", "AA", "AAAr\n"),
    ("abababac!\naabaabaaab!\n", "ababac", "!\n"),
    ("one\r\n\ntwo", "", "one\r\n\ntwo"),
  )

  expect kept_of(input, prefix, each(1, 2, 5, 4096)) == expected.bytes
}

// The plain version, which searches each whole line.
fn plain_kept_of(input: [u8], prefix: Str) -> List<u8> {
  var kept = List<u8>(), start = 0
  for at, byte in input {
    if byte is '\r' | '\n' or at == input.size - 1 {
      if input[start..at + 1].cut_bytes(prefix).1 is some(rest) { kept.extend(rest) }
      start = at + 1
    }
  }

  kept
}

// With two letters, most places start a match, and most prefixes overlap themselves.
test "it matches the plain version for every short prefix, wherever the input is cut" (
  seed: u32,
  chunk_size: u8,
) {
  var rng = random.new(seed)
  input = List.filled_by(500, _ => if rng.below(30) == 0 {
    "\r\n"[rng.below(2)]
  } else {
    "ab"[rng.below(2)]
  })

  for number in 2..256 {
    prefix = number.to_radix(2, 1)[1..].replace("0", "a").replace("1", "b")
    expect kept_of(input, prefix, 1 + Int(chunk_size)) == plain_kept_of(input, prefix)
  }
}
