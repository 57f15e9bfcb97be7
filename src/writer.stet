// The last step on every frame's way to the disk, whether it comes alone or in a parcel. A writer
// puts the frame in place and prints its name, or else reports it as dropped.

import io
import ./countdown
import ./drafts { Draft }
import ./failure { Failure }
import ./frame { Name }
import ./report
import ./warnings

pub type Writer {
  folder: Path,
  pub readonly sync: Bool,
  pub readonly failure: Failure?,  // Once there's one, later frames are only reported.

  // The names of drafts that have been moved into place. They're printed together, for speed, but
  // before any other output.
  pub readonly held_names: Text = "",
}
  claim @failure is none or @held_names.is_empty()
  claim every method { old @failure is none or @failure == old @failure }

pub fn Writer.new(folder: Path, sync: Bool, take failure: Failure? = none) -> Writer {
  claim result.failure == old failure and result.held_names.is_empty()

  Writer { folder, sync, failure }
}

// Returns true if the frame's draft was used. Whatever goes wrong with a draft is left to
// `save_file`, so the errors are the same either way, and so is the way that a file is replaced.
pub fn Writer.save(edit self, name: Name, bytes: [u8], draft: Draft? = none) -> Bool {
  // The frame is moved into place, or saved, or reported, and only one of those.
  claim Int(Draft.move returned true) + save_file.calls.size + report_dropped.calls.size == 1
  claim before save_file(_, saved, contents, _) { saved == name and contents == bytes }
  claim before report_dropped(dropped, _) { dropped == name }
  claim draft is not none or @held_names.is_empty()

  // A failure is never lost, and nothing is saved after one.
  claim if save_file failed _ { @failure is not none }
  claim if old @failure is not none { save_file never called and Draft.move never called }

  // Nor is anything saved once the time is up.
  claim before Draft.move(_) { last countdown.has_time_for(:saving) returned true }
  claim before save_file(_, _, _, _) { last countdown.has_time_for(:saving) returned true }

  may_save = @failure is none and countdown.has_time_for(:saving)
  if may_save and draft is some(ready) and ready.move() {
    @held_names.add("{ready.file_name}\n")
    return true
  }

  @print_names()
  if @failure is none and not may_save { @failure = :out_of_time(@folder.display()) }
  if @failure is some(cause) {
    report_dropped(name, cause)
  } else {
    save_file(@folder, name, bytes, @sync) catch e { @failure = :io_error(e) }
  }

  false
}

// Prints a warning, after the names of the frames that came before it.
pub fn Writer.warn(edit self, message: Str) {
  claim warnings.print(message) called and @held_names.is_empty()

  @print_names()
  warnings.print(message)
}

pub fn Writer.print_names(edit self) {
  claim @held_names.is_empty()
  claim if (old @held_names).is_empty() { @failure == old @failure } else { io.write_stdout called }
  claim if io.write_stdout failed _ { @failure is not none }

  if @held_names.is_empty() { return }
  print(replace(edit @held_names, "")) catch e { @failure = :io_error(e) }
}

// Takes on another writer's failure, unless this one already has its own.
pub fn Writer.inherit(edit self, take failure: Failure?) {
  proved require @held_names.is_empty()
  claim @failure == (old @failure else old failure) and @held_names.is_empty()

  if @failure is none { @failure = failure }
}

fn save_file(folder: Path, name: Name, bytes: [u8], sync: Bool) {
  // A name is printed only once its file is in place.
  claim before io.write_stdout(_) {
    any io.save(_, saved, _) returned _ { saved == bytes }
  }

  claim if succeeds { io.write_stdout returned _ }

  countdown.let_finish(() => io.save("{folder}/{file_name(name)}", bytes, durable: sync))
  print("{file_name(name)}\n")
}

fn report_dropped(name: Name, cause: Failure) {
  claim warnings.print.calls.size == 1 and warnings.print(report.unsaved(name, cause)) called

  warnings.print(report.unsaved(name, cause))
}

// After a signal, names that can't be printed are reported, since their reader may just be slow.
fn print(names: Str) {
  countdown.let_finish(() => io.write_stdout(names)) catch e {
    if countdown.has_begun() {
      for name in names.lines() { warnings.print(report.unnamed(name)) }
    }

    fail e
  }
}

pub fn file_name(name: Name) -> Text { "{name.text()}.bin" }

// Frames that differ in their ids, or in any bit of their checksums, can't replace each other.
pub proof fn file_names_differ(a: Name, b: Name) {
  require a != b
  claim file_name(a) != file_name(b)
}
