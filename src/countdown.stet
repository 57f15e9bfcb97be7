// Shares out the time that `decode` has after a signal. A call on a file can't be cut short, so
// work on the disk goes one file at a time, and asks before each whether there's time for it.

import io
import tasks

// The program is killed this long after a signal.
pub const grace = 10s

// How long after a signal each step may still begin on a file. Drafts stop first, so that there's
// time to move them into place. What's left after tidying is for the reports and the requests.
pub table Step | limit: Duration {
  drafting     | 4s
  saving       | 5s
  tidying      | 6s
}

// A save or a print gets at least this long, however late it begins.
const overtime = 2s

// Late reports are printed in batches of about this many bytes.
const batch_size = 256 * 1024

pub type State {
  signal_time: MonotonicTime? = none,
  held: Text = "",  // Late reports that haven't been printed yet, each with its line feed.
}

pub locked port Countdown = State { begin, began, hold, take_held }

pub fn State.new() -> State { State {} }

fn State.begin(edit self, now: MonotonicTime) { @signal_time = now }
fn State.began(self) -> MonotonicTime? { @signal_time }

// Returns true if that fills the batch.
fn State.hold(edit self, message: Str) -> Bool {
  @held.add("{message}\n")
  @held.size >= batch_size
}

fn State.take_held(edit self) -> Text { replace(edit @held, "") }

// Runs `work`, and begins the countdown as soon as a signal cancels it, or else once it has ended.
pub fn watch(work: fn() -> u8) -> u8 {
  tasks.cancel_when(work, () => {
    _ = tasks.sleep(forever)
    Countdown.begin(Clock.monotonic())
  })
}

pub fn has_begun() -> Bool { Countdown.began() is not none }

pub fn has_time_for(step: Step) -> Bool {
  if not has_begun() { _ = tasks.yield_now() }  // A signal only arrives at a wait.
  time_left(step) > 0s
}

// Runs a save or a print, so that a signal leaves it time to finish, but not to wait for ever.
pub fn let_finish<E>(work: fn() fails E) {
  if not has_begun() { return as_cleanup(work) }
  tasks.uncanceled(max(time_left(:saving), overtime), work)
}

// Prints a line on standard error. Once the saving has stopped there may be thousands, and they
// may be going to the same slow disk. So those are held back, and the last need `print_held`.
pub fn print_error(message: Str) {
  claim io.print_error(message) called or Countdown.hold(message) called

  if has_time_for(:saving) { return io.print_error(message) }
  if Countdown.hold(message) { print_held() }
}

pub fn print_held() {
  if Countdown.take_held().strip_suffix("\n") is some(lines) { io.print_error(lines) }
}

fn time_left(step: Step) -> Duration {
  signal_time = Countdown.began() else return forever
  signal_time + step.limit - Clock.monotonic()
}
