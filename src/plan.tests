import random
import ./asks
import ./decoder { Decoder }
import ./encoder
import ./frame { Name }
import ./inbox { Inbox }
import ./line
import ./request { Run }

type Few = Int where 0 <= it < 4

// At a length of 32, a line carries two bytes.
const contents = ["", "ab", "cdef", "ghijkl"]

fn request_for(content: Few, id: Few, count: Few) -> Request {
  name = Name { id: u16(id), checksum: frame.checksum(contents[content]) }
  if count == 0 { return Request.whole(name) }
  Request { name, count: u16(count), runs: [Run { first: 0, last: 0 }] }
}

fn plan_for(files: [Few], wishes: [(Few, Few, Few)], slots: SlotCount) -> Plan {
  var inbox = Inbox()
  for (content, id, count) in wishes { inbox.feed(request_for(content, id, count).line()) }
  var plan = Plan(inbox.merged(), Layout(32), slots)
  for content in files { plan.offer(Source(copy contents[content].bytes)) }
  plan
}

// The model looks at all the files at once, and tries every answer in the order that it's due.
test "it matches a simple model, whatever the order of the requests" (
  files: List<Few>,
  wishes: List<(Few, Few, Few)>,
  spare_slots: Few,
) {
  slots = 1 + 3 * spare_slots
  var due = List<(Name, Int)>(), skipped_count = 0
  for is_whole in [false, true] {
    for content in Set.of(files + [0, 1, 2, 3]) {
      size = contents[content].size
      for at in 0..16 {
        (id, count) = (at / 4, at % 4)
        if is_whole != (count == 0) or not wishes.has((content, id, count)) { continue }
        if not is_whole and wishes.has((content, id, 0)) { continue }
        if files.has(content) and (is_whole or (count <= max(size, 1) and size <= 2 * count)) {
          due.push(
            (request_for(content, id, count).name, if is_whole { max(size / 2, 1) } else { count })
          )
        } else {
          skipped_count += 1
        }
      }
    }
  }

  plan = plan_for(files, wishes, slots)
  expect plan.answers().map(kept => (kept.header.name, Int(kept.header.count)))
    == due.first_items(slots)
  expect plan.held_count == max(due.size - slots, 0)
  expect plan.shortfalls().size == skipped_count + Int(due.size > slots)
  expect plan.shortfalls() == plan_for(files, wishes.reversed() + wishes, slots).shortfalls()
}

test "it says why each answer was skipped, and how many were held back" {
  plan = plan_for([1, 2], [(0, 0, 0), (1, 0, 3), (2, 0, 1), (1, 1, 0), (1, 2, 0), (2, 1, 2)], 1)
  (empty, ab, cdef) = (
    request_for(0, 0, 0).name.text(),
    request_for(1, 0, 0).name.text(),
    request_for(2, 0, 0).name.text(),
  )
  expect plan.shortfalls() == [
    "frame {cdef} was skipped, because it needs --line-length 35",
    "frame {empty} was skipped, because no file has its checksum",
    "frame {ab} was skipped, because no file has its checksum and can be cut in 3 pieces",
    "held back 2 answers, to keep to --slots 1",
  ]
}

type FewFrames = List<List<u8>> where it.size <= 8

// What `resend` would do with all that the decoder asks for.
fn plan_to_supply(
  decoder: Decoder,
  files: [List<u8>],
  length: line.Length,
  slots: SlotCount,
) -> Plan {
  var inbox = Inbox()
  asks.write(decoder.assembler, Layout(length), text => inbox.feed(text))
  var plan = Plan(inbox.merged(), Layout(length), slots)
  for bytes in files { plan.offer(Source(bytes)) }
  plan
}

// Frames are sent at one or two lengths, and their lines are mixed and lost, so that some are
// pushed out. The sender may have lost a file, and its limits needn't be the decoder's.
test "the decoder that asked finishes every frame that's answered" (
  frames: FewFrames,
  spare_slots: Few,
  spare_answers: Few,
  seed: u32,
) {
  var rng = random.new(seed), sent = List<List<u8>>()
  for bytes in frames {
    id = u16(rng.below(2))
    for _ in 0..1 + rng.below(2) {
      encoder.encode(bytes, id, Layout(31 + rng.below(10)), text => if rng.below(3) > 0 {
        sent.push(copy text)
      })
    }
  }

  rng.shuffle(edit sent)
  var decoder = Decoder(1 + spare_slots, 100)
  _ = decoder.count_released(sent.flatten())

  files = frames.filter(_ => rng.below(5) > 0)
  length = 36 + rng.below(10)
  for _ in 0..=frames.size {
    answers = plan_to_supply(decoder, files, length, 1 + 2 * spare_answers).answers()
    var released = Set<Name>()
    for due in answers {
      due.write(text => decoder.feed(text, (outcome, closed) => {
        if outcome is :released {
          expect files.has(closed.frame())
          released.add(closed.header.name)
        }
      }))
    }

    expect released == Set.of(answers.map(due => due.header.name))
  }

  // Each round finished a frame, so nothing that could be answered is left.
  expect plan_to_supply(decoder, files, length, 1).answers().is_empty()
}

// Repeating `encode` delivers fewer than ten of these in ten passes.
test "at 5% loss each way, 100 frames of 4 KiB all come through in a few rounds" {
  var rng = random.new(each(1, 2, 3)), decoder = Decoder(64, 4096)
  var released_count = 0, line_count = 0
  frames = List.filled_by(100, _ => List.filled_by(4096, _ => u8(rng.below(256))))
  var sent = List<List<u8>>()
  for id, bytes in frames {
    encoder.encode(bytes, u16(id), Layout(80), text => sent.push(copy text))
  }

  first_count = sent.size
  for _ in 0..10 {
    line_count += sent.size
    released_count += decoder.count_released(sent.filter(_ => rng.below(20) > 0).flatten())
    var inbox = Inbox()
    asks.write(decoder.assembler, Layout(80), text => if rng.below(20) > 0 { inbox.feed(text) })
    var plan = Plan(inbox.merged(), Layout(80), 64)
    for bytes in frames { plan.offer(Source(bytes)) }
    sent.clear()
    for due in plan.answers() { due.write(text => sent.push(copy text)) }
  }

  expect released_count == 100 and line_count < 2 * first_count
}
