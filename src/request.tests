import ./helpers { with_crc }

const valve = Name { id: 5, checksum: frame.checksum("closed") }

test "requests match those that were made by another program" {
  note = Name { id: 7, checksum: 0x6e38_b4bc_04f1_d21e }
  ends: List<Run> = [Run { first: 0, last: 0 }, Run { first: 2, last: 2 }]
  for (request, text) in [
    (Request.whole(Name { ..note, id: 3 }), "rAADAABuOLS8BPHSHj+wo9g"),
    (
      Request { name: valve, count: 6, runs: [Run { first: 1, last: 2 }] },
      "rAAFAAYqzeQKqSABbwABAAK8evKD",
    ),
    (Request { name: note, count: 3, runs: ends }, "rAAHAANuOLS8BPHSHgAAAAAAAgACmVtweA"),
  ] {
    expect request.line() == "{text}\n".bytes and read(text) == request
  }
}

test "the most runs that fit a line are read back, and one more doesn't fit" (
  name: Name,
  length: line.Length,
) {
  runs =
    List.filled_by(max_runs(length) + 1, at => Run { first: u16(5 * at), last: u16(5 * at + 3) })
  request = Request { name, count: 65_535, runs: runs[1..] }
  expect request.line().size <= length < Request { ..request, runs }.line().size
  expect read(request.line().trim_end()) == request
}

test "a request is refused if any one character is changed, dropped or doubled" {
  text = "rAAFAAYqzeQKqSABbwABAAK8evKD".bytes
  for at, original in text {
    for byte in 0..256 {
      expect (read(concat([text[..at], [u8(byte)], text[at + 1..]])) is none) == (byte != original)
    }

    expect read(concat([text[..at], text[at + 1..]])) is none
    expect read(concat([text[..at + 1], text[at..]])) is none
    expect read(text[..at]) is none
  }
}

test "fields that disagree are refused, though the CRC is right" {
  sum = "00".repeat(8)
  expect read(with_crc("ac 0000 0000 {sum}")) is not none
  expect read(with_crc("ac 0000 ffff {sum} 0000 fffe")) is not none
  expect read(with_crc("ac 0000 0003 {sum} 0000 0000 0001 0002")) is not none  // Runs may touch.
  expect read(with_crc("ad 0000 0000 {sum}")) is none  // It's another kind.
  expect read(with_crc("ac 0000 0000 {sum[2..]}")) is none  // The header is short.
  expect read(with_crc("ac 0000 0000 {sum} 0000 0000")) is none  // A whole has no runs.
  expect read(with_crc("ac 0000 0003 {sum}")) is none  // A cut needs one.
  expect read(with_crc("ac 0000 0003 {sum} 0000 0000 0001")) is none  // Half a run is left.
  expect read(with_crc("ac 0000 0003 {sum} 0001 0000")) is none  // It runs backward.
  expect read(with_crc("ac 0000 0003 {sum} 0002 0003")) is none  // It's past the count.
  expect read(with_crc("ac 0000 0003 {sum} 0000 0001 0001 0002")) is none  // They overlap.
  expect read(with_crc("ac 0000 0003 {sum} 0002 0002 0000 0000")) is none  // They descend.
}

expect read("rAADAABuOLS8BPHSHj+wo9g=") is none
