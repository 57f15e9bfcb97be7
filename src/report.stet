// What to tell the user about frames that haven't come through.

import ./decoder { Decoder }
import ./frame { Header, Name }
import ./slot { Slot }

// A channel that's always on has no end to report at, so this is asked for news at regular times.
// It goes by the assembler's count of pieces, which is also what a slot's `last_used` holds.
pub type Reporter {
  count_at_last_report: Size = 0,
  count_at_report_before: Size = 0,
  damaged_count: Size = 0,
}

pub fn Reporter.new() -> Reporter { Reporter {} }

// Names each frame whose lines stopped before the last report, unless an earlier report named it.
pub fn Reporter.next_report(edit self, decoder: Decoder) -> List<Text> {
  (after, until) = (@count_at_report_before, @count_at_last_report)
  (@count_at_report_before, @count_at_last_report) = (until, decoder.assembler.piece_count)
  @report(decoder, slot => after < slot.last_used <= until)
}

// Names every frame that's still missing pieces.
pub fn Reporter.last_report(edit self, decoder: Decoder) -> List<Text> {
  @report(decoder, _ => true)
}

fn Reporter.report(edit self, decoder: Decoder, is_due: fn(Slot) -> Bool) -> List<Text> {
  var messages = List<Text>()
  for slot in decoder.assembler.open_slots() {
    if is_due(slot) {
      messages.push("frame {slot.header.name.text()} is missing {missing_pieces(slot)}")
    }
  }

  damaged = decoder.damaged_count - replace(edit @damaged_count, decoder.damaged_count)
  if damaged > 0 {
    messages.push("dropped {damaged.with_noun("damaged line", "damaged lines")}")
  }

  messages
}

pub fn mismatched(header: Header) -> Text {
  "frame {header.name.text()} was dropped, because it doesn't match its checksum"
}

pub fn too_large(header: Header) -> Text {
  "frame {header.name.text()} was dropped, because it needs --slot-size {header.size}"
}

pub fn unsaved(name: Name) -> Text {
  "frame {name.text()} was dropped, because of an earlier frame's failure"
}

pub fn evicted(slot: Slot) -> Text {
  "frame {slot.header.name.text()} was dropped to free a slot, missing {missing_pieces(slot)}"
}

// For example, "3 of 9 pieces: 2, 5-6". Pieces are counted from 1 here, so that their numbers are
// those of the frame's lines.
fn missing_pieces(slot: Slot) -> Text {
  var runs = List<(Int, Int)>()
  for number in 1..=slot.header.count {
    if slot.has(number - 1) { continue }
    if edit runs.last() is some(run) and run.1 == number - 1 {
      run.1 = number
    } else {
      runs.push((number, number))
    }
  }

  listed = runs.map(((first, last)) => if first == last { "{first}" } else { "{first}-{last}" })
  "{slot.missing_count} of {slot.header.count} pieces: {listed.join(", ")}"
}
