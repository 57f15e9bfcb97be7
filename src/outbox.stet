// Where the decoder's frames and warnings go. Ordinarily each is dealt with at once. During a
// backlog they're packed in parcels for other threads, the savers, which deliver them in turn.

import cores
import tasks
import ./failure { Failure }
import ./frame { Name }
import ./parcel { Parcel }
import ./savers { Crew, Post }
import ./warnings
import ./writer { Writer }

// Only one saver renames at a time, and three are enough to keep that going.
const max_savers = 3

// The decoder waits if this many parcels are undelivered, which bounds the memory.
const max_under_way = 8

pub type Outbox {
  writer: Writer,  // For whatever isn't packed. Each saver makes its own.
  saver_count: Size = 0,
  parcel: Parcel = Parcel(),
}
  claim @saver_count > 0 or @parcel.load.is_empty()
  claim @writer.held_names.is_empty()

// Use it inside `cores.with_threads`, with `savers.run` as the work, and end with `stop_savers`.
pub fn Outbox.new(folder: Path, sync: Bool) -> Outbox { Outbox { writer: Writer(folder, sync) } }

pub fn Outbox.has_savers(self) -> Bool { @saver_count > 0 }

// Savers don't sync, so an outbox that has to goes on without them.
pub fn Outbox.start_savers(edit self) {
  if @writer.sync or @has_savers() or @writer.failure is not none { return }
  for _ in 0..(cores.count() - 1).clamp(1, max_savers) {
    if Crew.start(()) { @saver_count += 1 }
  }
}

// Returns once everything is delivered.
pub fn Outbox.stop_savers(edit self) {
  claim not @has_savers()
    and (old @writer.failure is none or @writer.failure == old @writer.failure)
  claim if (old self).has_savers() { savers.wait_until_at_most(0) returned _ }
  claim if (old self).has_savers() and @writer.failure is none { last Post.failure returned none }
  claim before Post.dismiss(_) { Outbox.hand_over called }
  claim before Post.failure() { savers.wait_until_at_most(0) returned _ }

  if not @has_savers() { return }
  @hand_over()
  Post.dismiss(replace(edit @saver_count, 0))
  savers.wait_until_at_most(0)
  unused = replace(edit @parcel, Parcel())
  tasks.uncanceled(forever, () => {
    unused.remove_drafts()
    for spare in Post.take_spares() { spare.remove_drafts() }
  })

  @writer.inherit(Post.failure())
}

pub fn Outbox.save(edit self, name: Name, bytes: [u8]) {
  // The frame is packed or given to the writer, and only one of those.
  claim Parcel.add_frame.calls.size + Writer.save.calls.size == 1
  claim before Parcel.add_frame(_, packed, contents) { packed == name and contents == bytes }
  claim before Writer.save(_, saved, contents, _) { saved == name and contents == bytes }
  claim if writer.save_file failed _ { @writer.failure is not none }

  // It doesn't overtake a frame that's in a parcel, or follow one that has failed.
  claim before Writer.save(used, _, _, _) {
    (old @writer.failure is none or used.failure == old @writer.failure)
      and (not (old self).has_savers()
        or (Outbox.hand_over called
          and savers.wait_until_at_most(0) returned _
          and (used.failure is not none or last Post.failure returned none)))
  }

  if @has_savers() {
    if not @can_pack(bytes.size) { @hand_over() }
    if @can_pack(bytes.size) { return @parcel.add_frame(name, bytes) }

    // It's too large for any parcel, or follows a failure. It waits for the frames before it.
    savers.wait_until_at_most(0)
    @writer.inherit(Post.failure())
  }

  _ = @writer.save(name, bytes)
}

// The savers don't know of this writer's failure, so they mustn't get a frame after it.
fn Outbox.can_pack(self, size: Size) -> Bool { @writer.failure is none and @parcel.has_room(size) }

pub fn Outbox.warn(edit self, message: Str) {
  claim warnings.print(message) called or @parcel.load.last() == :warning(message)

  if not @has_savers() { return warnings.print(message) }
  if not @parcel.has_room(message.size) { @hand_over() }
  @parcel.add_warning(message)
}

// Why a frame couldn't be saved or named. A saver's may come at any time until `stop_savers`.
pub fn Outbox.first_failure(self) -> Failure? {
  claim @writer.failure is none or result == @writer.failure

  @writer.failure else if @has_savers() { Post.failure() } else { none }
}

// Passes what has been packed so far to the savers.
pub fn Outbox.hand_over(edit self) {
  claim @parcel.load.is_empty() and Post.send.calls.size == Int(not (old @parcel).load.is_empty())
  claim before Post.send(full) { full.load == old @parcel.load }

  if @parcel.is_empty() { return }
  savers.wait_until_at_most(max_under_way - 1)
  @parcel = Post.send(replace(edit @parcel, Parcel()))
}
