// Where the decoder's frames and warnings go. Ordinarily each is dealt with at once. During a
// backlog they're packed in parcels for other threads, the savers, which deliver them in turn.

import cores
import io
import tasks
import ./frame { Name }
import ./parcel { Parcel }
import ./report
import ./savers { Crew, Post }

// Only one saver renames at a time, and three are enough to keep that going.
const max_savers = 3

// The decoder waits if this many parcels are undelivered, which bounds the memory.
const max_under_way = 8

pub type Outbox {
  folder: Path,
  sync: Bool,
  saver_count: Size = 0,
  parcel: Parcel = Parcel(),
  failure: io.Error? = none,
}

// Use it inside `cores.with_threads`, with `savers.run` as the work, and end with `stop_savers`.
pub fn Outbox.new(folder: Path, sync: Bool) -> Outbox { Outbox { folder, sync } }

pub fn Outbox.has_savers(self) -> Bool { @saver_count > 0 }

// Savers don't sync, so an outbox that has to goes on without them.
pub fn Outbox.start_savers(edit self) {
  if @sync or @has_savers() or @failure is not none { return }
  for _ in 0..(cores.count() - 1).clamp(1, max_savers) {
    if Crew.start(()) { @saver_count += 1 }
  }
}

// Returns once everything is delivered.
pub fn Outbox.stop_savers(edit self) {
  if not @has_savers() { return }
  @hand_over()
  Post.dismiss(replace(edit @saver_count, 0))
  savers.wait_until_at_most(0)
  var spares = Post.take_spares()
  spares.push(replace(edit @parcel, Parcel()))
  for spare in spares { tasks.uncanceled(forever, () => spare.remove_drafts()) }
  @failure = @failure else Post.failure()
}

// Once a frame has failed, the later ones are only reported.
pub fn Outbox.save(edit self, name: Name, bytes: [u8]) {
  if @failure is not none { return @warn(report.unsaved(name)) }
  if @has_savers() {
    if not @parcel.has_room(bytes.size) { @hand_over() }
    if @parcel.has_room(bytes.size) { return @parcel.add_frame(name, bytes) }

    // It's too large for any parcel, so it's saved from its slot, after those before it.
    savers.wait_until_at_most(0)
    if Post.failure() is not none { return parcel.warn(report.unsaved(name)) }
  }

  // A frame that has come through is saved even after a signal.
  as_cleanup(() => parcel.save_frame(@folder, name, bytes, @sync)) catch e { @failure = e }
}

pub fn Outbox.warn(edit self, message: Str) {
  if not @has_savers() { return parcel.warn(message) }
  if not @parcel.has_room(message.size) { @hand_over() }
  @parcel.add_warning(message)
}

// Why a frame couldn't be saved or named. A saver's may come at any time until `stop_savers`.
pub fn Outbox.first_failure(self) -> io.Error? {
  @failure else if @has_savers() { Post.failure() } else { none }
}

// Passes what has been packed so far to the savers.
pub fn Outbox.hand_over(edit self) {
  if @parcel.is_empty() { return }
  savers.wait_until_at_most(max_under_way - 1)
  @parcel = Post.send(replace(edit @parcel, Parcel()))
}
