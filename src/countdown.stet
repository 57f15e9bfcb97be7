// Shares out the time that `decode` has after a signal. A call on a file can't be cut short, so
// work on the disk goes one file at a time, and asks before each whether there's time for it.

import tasks

// The program is killed this long after a signal.
pub const grace = 10s

// How long after a signal each step may still begin on a file. Drafts stop first, so that there's
// time to move them into place. What's left after tidying is for the reports and the requests.
pub table Step | limit: Duration {
  drafting     | 4s
  saving       | 5s
  tidying      | 6s
}

// A save or a print gets at least this long, however late it begins.
const overtime = 2s

pub type State { signal_time: MonotonicTime? = none }

pub locked port Countdown = State { begin, began }

pub fn State.new() -> State { State {} }

fn State.begin(edit self, now: MonotonicTime) { @signal_time = now }
fn State.began(self) -> MonotonicTime? { @signal_time }

// Runs `work`, and begins the countdown as soon as a signal cancels it, or else once it has ended.
pub fn watch(work: fn() -> u8) -> u8 {
  tasks.cancel_when(work, () => {
    _ = tasks.sleep(forever)
    Countdown.begin(Clock.monotonic())
  })
}

pub fn has_begun() -> Bool { Countdown.began() is not none }

pub fn has_time_for(step: Step) -> Bool {
  if not has_begun() { _ = tasks.yield_now() }  // A signal only arrives at a wait.
  time_left(step) > 0s
}

// Runs a save or a print, so that a signal leaves it time to finish, but not to wait for ever.
pub fn let_finish<E>(work: fn() fails E) {
  if not has_begun() { return as_cleanup(work) }
  tasks.uncanceled(max(time_left(:saving), overtime), work)
}

fn time_left(step: Step) -> Duration {
  signal_time = Countdown.began() else return forever
  signal_time + step.limit - Clock.monotonic()
}
