// Decides which answers `resend` prints, as it's offered each file in turn. It keeps only those, so
// it never holds more files than there are slots.

import ./answer { Answer, Source }
import ./assembler { SlotCount }
import ./counter
import ./layout { Layout }
import ./report
import ./request { Request }

pub type Plan {
  layout: Layout,
  slots: SlotCount,
  // By checksum, the requests that no file so far can be cut for.
  waiting: Map<u64, List<Request>>,
  pieces: List<Answer> = [],
  wholes: List<Answer> = [],
  too_long: List<Text> = [],  // A report for each answer whose lines wouldn't fit.
  held_count: Size = 0,
}
  claim @pieces.size + @wholes.size <= @slots
  // An answer is held back only if all the slots are spoken for.
  claim @held_count == 0 or @pieces.size + @wholes.size == @slots
  claim every checksum, requests in @waiting {
    every asked in requests { asked.name.checksum == checksum }
  }
  claim every kept in @pieces { kept.layout == @layout }
  claim every kept in @wholes { kept.layout == @layout }

// One file's answers keep the order that their requests have here.
pub fn Plan.new(requests: [Request], layout: Layout, slots: SlotCount) -> Plan {
  Plan { layout, slots, waiting: requests.group_by(asked => asked.name.checksum) }
}

pub fn Plan.offer(edit self, source: Source) {
  for asked in @waiting.swap_remove(source.checksum) else [] {
    found = Answer(asked, source, @layout) catch refusal {
      match refusal {
        :no_such_cut => @waiting.get_or_insert(source.checksum, []).push(asked)
        :needs_length(length) => @too_long.push(report.too_long(asked.name, length))
      }

      continue
    }

    if asked.is_whole() { @wholes.push(found) } else { @pieces.push(found) }
    if @pieces.size + @wholes.size > @slots {
      if @wholes.pop() is none { _ = @pieces.pop() }
      @held_count = counter.next(@held_count)
    }
  }
}

// Answers of pieces come first, so that they free slots before whole frames arrive.
pub fn Plan.answers(self) -> List<Answer> { @pieces + @wholes }

// Says what was skipped or held back. It's empty only if every request is answered.
pub fn Plan.shortfalls(self) -> List<Text> {
  var messages = copy @too_long
  for _, requests in @waiting {
    for asked in requests { messages.push(report.not_found(asked)) }
  }

  if @held_count > 0 { messages.push(report.held_back(@held_count, @slots)) }
  messages
}
