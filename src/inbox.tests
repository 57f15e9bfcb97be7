import random
import ./decoder

type Few = Int where 0 <= it < 3
type Index = Int where 0 <= it < 8

const sample = "rAAFAAYqzeQKqSABbwABAAK8evKD"

fn inbox_of(input: [u8], chunk_size: Int) -> Inbox {
  var inbox = Inbox()
  for chunk in input.chunks(chunk_size) { inbox.feed(chunk) }
  inbox
}

test "any line ending will do, and so will blank lines and spaces around a line" {
  ending = each("\r", "\r\n", "\n\n", " \n\t")
  inbox = inbox_of("{ending}{sample}{ending}x {sample}{ending}", each(1, 7, 4096))
  expect inbox.merged() == [try request.read(sample)] and inbox.damaged_count == 1
}

test "a line is too long just when decode says so" {
  (size, is_damaged) = each((65_536, false), (65_537, true), (200_000, true))
  input = "{sample.pad_end(size)}\n{" ".repeat(size)}\n"
  inbox = inbox_of(input, each(1000, input.size))
  expect inbox.damaged_count == 2 * Int(is_damaged) and inbox.merged().size == Int(not is_damaged)

  var other = decoder.Decoder(1, 1)
  _ = other.count_released(input)
  expect other.damaged_count == 1 + Int(is_damaged)
}

// A count of 0, 8 or 9 goes with each of a few names.
test "requests in any order, with duplicates, merge into the pieces that any of them wants" (
  wishes: List<(Few, Few, Few, Index, Index)>,
  seed: u32,
) {
  requests = wishes.map(((id, checksum, cut, a, b)) => {
    name = Name { id: u16(id), checksum: u64(checksum) }
    run = Run { first: u16(min(a, b)), last: u16(max(a, b)) }
    if cut == 0 and a < 2 {
      Request.whole(name)
    } else {
      Request { name, count: u16(8 + cut % 2), runs: [run] }
    }
  })

  var expected = List<(Name, u16, List<Int>)>()
  for id in 0..3 {
    for count in [u16(0), 8, 9] {
      for checksum in 0..3 {
        name = Name { id: u16(id), checksum: u64(checksum) }
        alike = requests.filter(asked => asked.name == name and asked.count == count)
        if alike.is_empty() or (count > 0 and requests.has(Request.whole(name))) { continue }
        expected.push((name, count, Set.of(alike.flat_map(indexes_in)).keys().sorted()))
      }
    }
  }

  var rng = random.new(seed)
  var lines = (requests + requests[requests.size / 2..]).map(asked => asked.line())
  rng.shuffle(edit lines)
  merged = inbox_of(lines.flatten(), 100).merged()
  expect merged.map(asked => (asked.name, asked.count, indexes_in(asked))) == expected
}

fn indexes_in(asked: Request) -> List<Int> {
  asked.runs.flat_map(run => List.filled_by(run.last + 1 - run.first, at => run.first + at))
}
