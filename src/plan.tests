import ./frame { Name }
import ./inbox { Inbox }
import ./request { Run }

type Few = Int where 0 <= it < 4

// At a length of 32, a line carries two bytes.
const contents = ["", "ab", "cdef", "ghijkl"]

fn request_for(content: Few, id: Few, count: Few) -> Request {
  name = Name { id: u16(id), checksum: frame.checksum(contents[content]) }
  if count == 0 { return Request.whole(name) }
  Request { name, count: u16(count), runs: [Run { first: 0, last: 0 }] }
}

fn plan_for(files: [Few], wishes: [(Few, Few, Few)], slots: SlotCount) -> Plan {
  var inbox = Inbox()
  for (content, id, count) in wishes { inbox.feed(request_for(content, id, count).line()) }
  var plan = Plan(inbox.merged(), 32, slots)
  for content in files { plan.offer(Source(copy contents[content].bytes)) }
  plan
}

// The model looks at all the files at once, and tries every answer in the order that it's due.
test "it matches a simple model, whatever the order of the requests" (
  files: List<Few>,
  wishes: List<(Few, Few, Few)>,
  spare_slots: Few,
) {
  slots = 1 + 3 * spare_slots
  var due = List<(Name, Int)>(), skipped_count = 0
  for is_whole in [false, true] {
    for content in Set.of(files + [0, 1, 2, 3]) {
      size = contents[content].size
      for at in 0..16 {
        (id, count) = (at / 4, at % 4)
        if is_whole != (count == 0) or not wishes.has((content, id, count)) { continue }
        if not is_whole and wishes.has((content, id, 0)) { continue }
        if files.has(content) and (is_whole or (count <= max(size, 1) and size <= 2 * count)) {
          due.push(
            (request_for(content, id, count).name, if is_whole { max(size / 2, 1) } else { count })
          )
        } else {
          skipped_count += 1
        }
      }
    }
  }

  plan = plan_for(files, wishes, slots)
  expect plan.answers().map(kept => (kept.header.name, Int(kept.header.count)))
    == due.first_items(slots)
  expect plan.held_count == max(due.size - slots, 0)
  expect plan.shortfalls().size == skipped_count + Int(due.size > slots)
  expect plan.shortfalls() == plan_for(files, wishes.reversed() + wishes, slots).shortfalls()
}

test "it says why each answer was skipped, and how many were held back" {
  plan = plan_for([1, 2], [(0, 0, 0), (1, 0, 3), (2, 0, 1), (1, 1, 0), (1, 2, 0), (2, 1, 2)], 1)
  (empty, ab, cdef) = (
    request_for(0, 0, 0).name.text(),
    request_for(1, 0, 0).name.text(),
    request_for(2, 0, 0).name.text(),
  )
  expect plan.shortfalls() == [
    "frame {cdef} was skipped, because it needs --line-length 35",
    "frame {empty} was skipped, because no file has its checksum",
    "frame {ab} was skipped, because no file has its checksum and can be cut in 3 pieces",
    "held back 2 answers, to keep to --slots 1",
  ]
}
