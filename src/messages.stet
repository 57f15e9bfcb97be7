// Every line on standard error begins with the program's name, and gets it here.

import cli
import io

pub const program: Literal = "chunker"

// A report's line, without its line feed.
pub fn line(message: Str) -> Text { "{program}: {message}" }

// Says why a command failed, and returns the exit code for that.
pub fn report_failure(reason: LogLine) -> u8 {
  claim result == 2

  io.report(2, "{program}: {reason}")
}

// Refuses a command line. main reports it, with a pointer to `--help`.
pub fn wrong_option(reason: LogLine) -> cli.Error { cli.invalid(program, reason) }

// An input that can't be sent as one frame. `limit` says which limit it's over.
pub data Oversized { source: Text, max_size: Int, limit: LogLine }

// This can't use `report_failure`, since a name at the start of a LogLine is always put in quotes.
pub fn Oversized.report(self) -> u8 {
  io.report(2, "{program}: {@source} is over {@max_size} bytes, {@limit}")
}
