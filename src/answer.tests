import ./frame { Name }
import ./helpers { lines_of }

type ShortLength = Int where line.min_length <= it <= 100

fn answer_lines(bytes: [u8], count: u16, runs: [Run], length: line.Length) -> List<List<u8>> {
  asked = Request { name: Name { id: 7, checksum: frame.checksum(bytes) }, count, runs }
  var lines = List<List<u8>>()
  Answer(asked, Source(bytes), Layout(length)).write(text => lines.push(copy text))
  lines
}

test "a whole frame gets the lines of encode" (bytes: List<u8>, length: ShortLength) {
  expect answer_lines(bytes, 0, [], length) == lines_of(bytes, 7, length)
}

test "a piece gets the line that was lost, at any limit that it fits" (
  bytes: List<u8>,
  length: ShortLength,
  position: u16,
) {
  lines = lines_of(bytes, 7, length)
  index = u16(position % lines.size)
  limit = each(length, line.max_length)
  expect answer_lines(bytes, u16(lines.size), [Run { first: index, last: index }], limit)
    == [lines[index]]
}

const first_piece: List<Run> = [Run { first: 0, last: 0 }]

test "a frame has no more pieces than bytes, unless it's empty" {
  expect answer_lines("ab", 2, first_piece, 31).size == 1
  expect answer_lines("ab", 3, first_piece, 80) fails :no_such_cut
  expect answer_lines("", 1, first_piece, 31).size == 1
  expect answer_lines("", 2, first_piece, 80) fails :no_such_cut
}

test "the cut's longest line has to fit, even if it isn't wanted" {
  expect answer_lines("abc", 2, first_piece, 31) fails :needs_length(32)
  expect answer_lines("abc", 2, first_piece, 32).map(text => text.size) == [31]
}

test "a whole frame of too many lines needs the shortest length that encode would take" {
  expect answer_lines(List.filled(65_535, u8(0)), 0, [], 31).size == 65_535
  expect answer_lines(List.filled(65_536, u8(0)), 0, [], 31) fails :needs_length(32)
  expect answer_lines(List.filled(frame.max_size, u8(0)), 0, [], 80) fails :needs_length(201)
}
