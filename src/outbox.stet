// Where the decoder's frames and warnings go. Ordinarily each is dealt with at once. During a
// backlog they're packed in parcels for other threads, the savers, which deliver them in turn.

import cores
import tasks
import ./countdown
import ./failure { Failure }
import ./frame { Name }
import ./parcel { Parcel }
import ./report
import ./savers { Crew, Post }

// Only one saver renames at a time, and three are enough to keep that going.
const max_savers = 3

// The decoder waits if this many parcels are undelivered, which bounds the memory.
const max_under_way = 8

pub type Outbox {
  folder: Path,
  sync: Bool,
  saver_count: Size = 0,
  parcel: Parcel = Parcel(),
  failure: Failure? = none,
}
  claim @saver_count > 0 or @parcel.load.is_empty()

// Use it inside `cores.with_threads`, with `savers.run` as the work, and end with `stop_savers`.
pub fn Outbox.new(folder: Path, sync: Bool) -> Outbox { Outbox { folder, sync } }

pub fn Outbox.has_savers(self) -> Bool { @saver_count > 0 }

// Savers don't sync, so an outbox that has to goes on without them.
pub fn Outbox.start_savers(edit self) {
  if @sync or @has_savers() or @failure is not none { return }
  for _ in 0..(cores.count() - 1).clamp(1, max_savers) {
    if Crew.start(()) { @saver_count += 1 }
  }
}

// Returns once everything is delivered.
pub fn Outbox.stop_savers(edit self) {
  claim not @has_savers() and (old @failure is none or @failure == old @failure)
  claim if (old self).has_savers() { savers.wait_until_at_most(0) returned _ }
  claim if (old self).has_savers() and @failure is none { last Post.failure returned none }
  claim before Post.dismiss(_) { Outbox.hand_over called }
  claim before Post.failure() { savers.wait_until_at_most(0) returned _ }

  if not @has_savers() { return }
  @hand_over()
  Post.dismiss(replace(edit @saver_count, 0))
  savers.wait_until_at_most(0)
  unused = replace(edit @parcel, Parcel())
  tasks.uncanceled(forever, () => {
    unused.remove_drafts()
    for spare in Post.take_spares() { spare.remove_drafts() }
  })

  if @failure is none { @failure = Post.failure() }
}

// Once a frame has failed, the later ones are only reported.
pub fn Outbox.save(edit self, name: Name, bytes: [u8]) {
  // The frame is packed, or saved, or reported, and only one of those.
  claim Parcel.add_frame.calls.size
      + parcel.save_frame.calls.size
      + Parcel.add_warning.calls.size
      + parcel.warn.calls.size
    == 1
  claim before Parcel.add_frame(_, packed, contents) { packed == name and contents == bytes }
  claim before Parcel.add_warning(_, text) { report.says_unsaved(text, name) }
  claim before parcel.warn(text) { report.says_unsaved(text, name) }
  claim if parcel.save_frame failed _ { @failure is not none }

  // It doesn't overtake a frame that's in a parcel, follow one that has failed, or begin too late.
  claim before parcel.save_frame(_, saved, contents, _) {
    saved == name
      and contents == bytes
      and old @failure is none
      and last countdown.has_time_for(:saving) returned true
      and (not (old self).has_savers()
        or (Outbox.hand_over called
          and savers.wait_until_at_most(0) returned _
          and last Post.failure returned none))
  }

  if @failure is some(cause) { return @warn(report.unsaved(name, cause)) }
  if @has_savers() {
    if not @parcel.has_room(bytes.size) { @hand_over() }
    if @parcel.has_room(bytes.size) { return @parcel.add_frame(name, bytes) }

    // It's too large for any parcel, so it's saved from its slot, after those before it.
    savers.wait_until_at_most(0)
    if Post.failure() is some(cause) { return parcel.warn(report.unsaved(name, cause)) }
  }

  if not countdown.has_time_for(:saving) {
    cause = Failure.out_of_time(@folder.display())
    @failure = cause
    return parcel.warn(report.unsaved(name, cause))
  }

  parcel.save_frame(@folder, name, bytes, @sync) catch e { @failure = :io_error(e) }
}

pub fn Outbox.warn(edit self, message: Str) {
  claim parcel.warn(message) called or @parcel.load.last() == :warning(message)

  if not @has_savers() { return parcel.warn(message) }
  if not @parcel.has_room(message.size) { @hand_over() }
  @parcel.add_warning(message)
}

// Why a frame couldn't be saved or named. A saver's may come at any time until `stop_savers`.
pub fn Outbox.first_failure(self) -> Failure? {
  claim @failure is none or result == @failure

  @failure else if @has_savers() { Post.failure() } else { none }
}

// Passes what has been packed so far to the savers.
pub fn Outbox.hand_over(edit self) {
  claim @parcel.load.is_empty() and Post.send.calls.size == Int(not (old @parcel).load.is_empty())
  claim before Post.send(full) { full.load == old @parcel.load }

  if @parcel.is_empty() { return }
  savers.wait_until_at_most(max_under_way - 1)
  @parcel = Post.send(replace(edit @parcel, Parcel()))
}
