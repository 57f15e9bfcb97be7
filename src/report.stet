// What to tell the user about frames that haven't come through.

import ./decoder { Decoder }
import ./failure { Failure }
import ./frame { Header, Name }
import ./request { Request }
import ./slot { Slot }

// A channel that's always on has no end to report at, so this is asked for news at regular times.
// It goes by the pool's count of pieces, which is also what a slot's `last_used` holds.
pub type Reporter {
  count_at_last_report: Size = 0,
  count_at_report_before: Size = 0,
  damaged_count: Size = 0,
}

pub fn Reporter.new() -> Reporter { Reporter {} }

// Names each frame whose lines stopped before the last report, unless an earlier report named it.
pub fn Reporter.next_report(edit self, decoder: Decoder) -> List<Text> {
  claim never panics

  (after, until) = (@count_at_report_before, @count_at_last_report)
  (@count_at_report_before, @count_at_last_report) = (until, decoder.assembler.pool.piece_count)
  @report(decoder, slot => after < slot.last_used <= until)
}

// Names every frame that's still missing pieces.
pub fn Reporter.last_report(edit self, decoder: Decoder) -> List<Text> {
  claim never panics
  claim every open in decoder.assembler.open_slots() { result.has(unfinished(open)) }

  @report(decoder, _ => true)
}

fn Reporter.report(edit self, decoder: Decoder, is_due: fn(Slot) -> Bool) -> List<Text> {
  var messages = decoder.assembler.open_slots().filter(is_due).map(unfinished)
  count = decoder.damaged_count - replace(edit @damaged_count, decoder.damaged_count)
  if count > 0 { messages.push(damaged(count)) }
  messages
}

pub fn damaged(count: Int) -> Text { "dropped {count.with_noun("damaged line", "damaged lines")}" }

fn unfinished(slot: Slot) -> Text {
  "frame {slot.header.name.text()} is missing {missing_pieces(slot)}"
}

pub fn mismatched(header: Header) -> Text {
  "frame {header.name.text()} was dropped, because it doesn't match its checksum"
}

pub fn too_large(header: Header) -> Text {
  "frame {header.name.text()} was dropped, because it needs --slot-size {header.size}"
}

// The cause is why the saving stopped.
pub fn unsaved(name: Name, cause: Failure) -> Text {
  if cause.is_lack_of_time() {
    return "frame {name.text()} was dropped, because time ran out"
  }

  "frame {name.text()} was dropped, because of an earlier frame's failure"
}

pub fn unnamed(file_name: Str) -> Text { "{file_name} was saved, but its name couldn't be printed" }

pub fn evicted(slot: Slot) -> Text {
  "frame {slot.header.name.text()} was dropped to free a slot, missing {missing_pieces(slot)}"
}

pub fn too_long(name: Name, length: Int) -> Text {
  "frame {name.text()} was skipped, because it needs --line-length {length}"
}

pub fn not_found(asked: Request) -> Text {
  cut = if asked.is_whole() {
    ""
  } else {
    " and can be cut in {Int(asked.count).with_noun("piece", "pieces")}"
  }

  "frame {asked.name.text()} was skipped, because no file has its checksum{cut}"
}

pub fn held_back(count: Size, slots: Int) -> Text {
  "held back {count.with_noun("answer", "answers")}, to keep to --slots {slots}"
}

// For example, "3 of 9 pieces: 2, 5-6". Pieces are counted from 1 here, so that their numbers are
// those of the frame's lines.
fn missing_pieces(slot: Slot) -> Text {
  listed = slot.gaps().map(((from, to)) => if from + 1 == to { "{to}" } else { "{from + 1}-{to}" })
  "{slot.missing_count} of {slot.header.count} pieces: {listed.join(", ")}"
}
