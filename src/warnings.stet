// Prints `decode`'s reports on standard error.
//
// Once a signal has stopped the saving there may be thousands, and they may be going to the same
// slow disk. So those are held back and printed in batches, and the last batch needs `flush`.

import io
import ./countdown
import ./messages

// A batch has about this many bytes.
const batch_size = 256 * 1024

// The lines that haven't been printed yet, each with its line feed.
pub type Lines { text: Text = "" }

pub locked port Held = Lines { add, take_all }

pub fn Lines.new() -> Lines { Lines {} }

// Returns true if that fills the batch.
fn Lines.add(edit self, line: Str) -> Bool {
  @text.add("{line}\n")
  @text.size >= batch_size
}

fn Lines.take_all(edit self) -> Text { replace(edit @text, "") }

pub fn print(message: Str) {
  claim io.print_error(messages.line(message)) called or Held.add(messages.line(message)) called

  line = messages.line(message)
  if countdown.has_time_for(:saving) { return io.print_error(line) }
  if Held.add(line) { flush() }
}

pub fn flush() {
  if Held.take_all().strip_suffix("\n") is some(lines) { io.print_error(lines) }
}
