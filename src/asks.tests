import ./frame { Header, Name }

// Gives the assembler the pieces that have an x in the pattern, of a frame with a wrong checksum.
fn Assembler.receive(edit self, id: u16, pattern: Str) {
  header = Header { name: Name { id, checksum: 0 }, size: pattern.size, count: pattern.size }
  for index, mark in pattern.bytes {
    if mark == 'x' { _ = @add(header.piece(pattern, index)) }
  }
}

// Each request as its id, its count and its runs.
fn asked_by(assembler: Assembler, length: line.Length) -> List<Text> {
  var requests = List<Text>()
  write(assembler, Layout(length), text => {
    expect text.size <= length
    asked = request.read(text[..text.size - 1]) else panic("a request is damaged")
    runs = asked.runs.map(run => " {run.first}-{run.last}")
    requests.push("{asked.name.id}/{asked.count}{runs.join("")}")
  })

  requests
}

test "runs are as long as they can be, and each line takes as many as fit" {
  var assembler = Assembler(1, 99)
  expect asked_by(assembler, 80).is_empty()
  assembler.receive(7, "..x.xx...")
  expect asked_by(assembler, each(31, 34)) == ["7/9 0-1", "7/9 3-3", "7/9 6-8"]
  expect asked_by(assembler, each(35, 39)) == ["7/9 0-1 3-3", "7/9 6-8"]
  expect asked_by(assembler, each(40, line.max_length)) == ["7/9 0-1 3-3 6-8"]
}

test "each cut is asked for by itself, and then the frames that were given up" {
  var assembler = Assembler(2, 4)
  assembler.receive(1, "x.")     // This is pushed out.
  assembler.receive(2, "x")      // This fails its checksum.
  assembler.receive(3, "x....")  // This is too large.
  assembler.receive(4, "x..")
  assembler.receive(4, "...x")
  asked = asked_by(assembler, 80)
  expect asked[..2].sorted() == ["4/3 1-2", "4/4 0-2"] and asked[2..].sorted() == ["1/0", "2/0"]
}

test "the last piece of the longest frame can be asked for" {
  var assembler = Assembler(1, 65_535)
  assembler.receive(0, "x".repeat(65_534) + ".")
  expect asked_by(assembler, 31) == ["0/65535 65534-65534"]
}
