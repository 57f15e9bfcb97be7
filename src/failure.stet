// Why `decode` stops early, with exit code 2.

import io

pub type Failure =
  | io_error(io.Error)
  | out_of_time(folder: Text)  // After a signal, it was too late to begin saving a frame there.
  | ask_is_input

// A save or a print that has begun can run out of time too, and is then canceled.
pub fn Failure.is_lack_of_time(self) -> Bool {
  self is :out_of_time(_) | :io_error(io.Error { reason: :canceled, .. })
}

pub Failure is Shown {
  fn text(self) -> LogLine {
    match self {
      :io_error(error) => "{error}"
      :out_of_time(folder) => "{folder}: it was stopped"
      :ask_is_input => "the --ask file is the same file as standard input"
    }
  }
}
