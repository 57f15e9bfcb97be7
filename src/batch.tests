// Keeps the last line from being too near the end.
const margin = ".".repeat(2 * block_size)

fn records_in(input: [u8]) -> (List<List<u8>>, Size) {
  var batch = Batch()
  used = batch.fill(concat([input, margin]))
  (List.filled_by(batch.count, i => copy batch.record(i)), used)
}

fn text_of(size: Size) -> List<u8> {
  var text = List.filled(base64.text_size(size), u8(0))
  base64.encode(List.filled_by(size, i => u8.wrap(i * 167 + size)), edit text)
  text
}

test "lines of every size are read, whatever ends them, and empty ones are skipped" {
  ending = each("\n", "\r", "\r\n", "\n\n")
  for size in 1..100 {
    text = concat([text_of(size), ending, text_of(100 - size), ending])
    expected = [size, 100 - size].map(n => List.filled_by(n, i => u8.wrap(i * 167 + n)))
    expect records_in(text) == (expected, text.size)
  }
}

test "with any byte at its start, its end or a block's edge, a line is read as the plain decoder does" {
  var text = text_of(each(48, 49, 50)), expected = [u8(0); 64]
  at = each(0, 63, text.size - 1)
  for byte in 0..256 {
    if byte is '\n' | '\r' { continue }
    text[at] = u8(byte)
    found = records_in(concat([text, "\n"]))
    size = base64.decode(text.trim(), edit expected) else 0
    expect found == ([copy expected[..size]], text.size + 1)
  }
}

test "spaces around a line are ignored, and a line that isn't base64 has an empty record" {
  (text, record) = each(("A", ""), ("AAAAA", ""), ("AA==", ""), (" YmFy", "bar"), ("YmFy\t", "bar"))
  expect records_in("Zm9v\n \n{text}\nZm9v\n").0
    == ["foo", record, "foo"].map(each_one => copy each_one.bytes)
}

test "it stops before a line that doesn't fit" {
  expect records_in("Zm9v\n{"A".repeat(window)}\nZm9v\n") == ([copy "foo".bytes], 5)
}

test "it takes only so many lines" {
  expect records_in("Zm9v\n".repeat(max_count + 1)).1 == 5 * max_count
}
