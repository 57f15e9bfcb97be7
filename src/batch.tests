// Keeps the last line from being too near the end.
const margin = "................................"

fn records_in(input: [u8]) -> (List<List<u8>>, Size) {
  var batch = Batch()
  used = batch.fill(concat([input, margin]))
  (List.filled_by(batch.count, i => copy batch.record(i)), used)
}

fn text_of(size: Size) -> List<u8> {
  var text = List.filled(base64.text_size(size), u8(0))
  base64.encode(List.filled_by(size, i => u8.wrap(i * 167 + size)), edit text)
  text
}

test "lines of every size are read, whatever ends them, and empty ones are skipped" {
  ending = each("\n", "\r", "\r\n", "\n\n")
  for size in 1..100 {
    text = concat([text_of(size), ending, text_of(100 - size), ending])
    expected = [size, 100 - size].map(n => List.filled_by(n, i => u8.wrap(i * 167 + n)))
    expect records_in(text) == (expected, text.size)
  }
}

test "with any byte at its start, its end or a block's edge, a line is read as the plain decoder does" {
  var text = text_of(each(24, 25, 26)), expected = [u8(0); 32]
  at = each(0, 31, text.size - 1)
  for byte in 0..256 {
    if byte is '\n' | '\r' { continue }
    text[at] = u8(byte)
    found = records_in(concat([text, "\n"]))
    if base64.decode(text, edit expected) is some(size) {
      expect found == ([copy expected[..size]], text.size + 1)
    } else {
      expect found == ([], 0)
    }
  }
}

test "it stops before a line that isn't ordinary, or doesn't fit" {
  other = each("A", "AAAAA", " AAAA", "AAAA\t", "AA==", "A".repeat(12_000))
  expect records_in("Zm9v\n{other}\nZm9v\n") == ([copy "foo".bytes], 5)
}

test "it takes only so many lines" {
  expect records_in("Zm9v\n".repeat(max_count + 1)).1 == 5 * max_count
}
