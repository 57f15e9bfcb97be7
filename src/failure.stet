// Why `decode` stops early, with exit code 2.

import io

pub type Failure =
  | io_error(io.Error)
  | out_of_time(folder: Text)  // After a signal, it was too late to begin saving a frame there.
  | ask_is_input
  | no_answer  // A read of standard input broke down without saying why.

// A save or a print that has begun can run out of time too, and is then canceled.
pub fn Failure.is_lack_of_time(self) -> Bool {
  self is :out_of_time(_) | :io_error(io.Error { reason: :canceled, .. })
}

pub Failure is Shown {
  fn text(self) -> LogLine {
    match self {
      :io_error(error) => "{error}"
      :out_of_time(folder) => "{folder}: it was stopped"
      :ask_is_input => "the --ask file is the same file as standard input"
      :no_answer => "{NoAnswer {}}"
    }
  }
}

// Runs `work`, and returns its failure as a value, so that the caller can go on.
pub inline fn of(work: fn() fails io.Error | Failure) -> Failure? {
  work() catch e {
    return match e {
      io.Error(error) => :io_error(error)
      Failure(other) => other
    }
  }

  none
}

// `decode` ends by saying what stopped it, where a frame that wasn't saved matters most. Then it
// says why the last requests weren't written, unless that's the same failure over again.
pub fn to_report(reading: Failure?, saving: Failure?, asking: Failure?) -> List<Failure> {
  claim result.is_empty() == (reading is none and saving is none and asking is none)

  var failures = List<Failure>()
  if (saving else reading) is some(cause) { failures.push(cause) }
  if asking is some(last) { _ = failures.push_unique(last) }
  failures
}

test "a saving failure hides a reading one, and the requests' is added unless it's a repeat" {
  (late, same_file) = (Failure.out_of_time("out"), Failure.ask_is_input)
  expect to_report(some(:no_answer), late, none) == [late]
  expect to_report(same_file, none, same_file) == [same_file]
  expect to_report(same_file, late, same_file) == [late, same_file]
}
