// Words for what a frame is missing.

import ./slot { Slot }

// For example, "3 of 9 pieces: 2, 5-6". Pieces are counted from 1 here, so that their numbers are
// those of the frame's lines.
pub fn missing_pieces(slot: Slot) -> Text {
  var runs = List<(Int, Int)>()
  for number in 1..=slot.header.count {
    if slot.has(number - 1) { continue }
    if edit runs.last() is some(run) and run.1 == number - 1 {
      run.1 = number
    } else {
      runs.push((number, number))
    }
  }

  listed = runs.map(((first, last)) => if first == last { "{first}" } else { "{first}-{last}" })
  "{slot.missing_count} of {slot.header.count} pieces: {listed.join(", ")}"
}
