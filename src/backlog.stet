// Notices when the input has got ahead of the decoder, and keeps the savers going for that long.

import ./outbox { Outbox }

// A read of this much starts a backlog, or keeps it going.
const large_read = 32 * 1024

// The longest that a frame waits in a parcel. A backlog is over after this long with no such read.
const tick = 10ms

pub type Backlog {
  next_tick: MonotonicTime,
  is_behind: Bool = false,  // Whether there has been a large read since the last tick.
}

pub fn Backlog.new() -> Backlog { Backlog { next_tick: Clock.monotonic() } }

pub fn Backlog.note_read(edit self, size: Size, edit out: Outbox) {
  if size < large_read { return }
  @is_behind = true
  out.start_savers()
}

// At each tick, this passes on what has been packed, and stops the savers if the backlog is over.
pub fn Backlog.keep_time(edit self, edit out: Outbox) {
  if Clock.monotonic() < @next_tick { return }
  if replace(edit @is_behind, false) { out.hand_over() } else { out.stop_savers() }
  @next_tick = Clock.monotonic() + tick
}

// Brings a wait's deadline forward to the next tick, if there are savers to see to then.
pub fn Backlog.limit(self, deadline: MonotonicTime, out: Outbox) -> MonotonicTime {
  if out.has_savers() { min(deadline, @next_tick) } else { deadline }
}
