// Frames and warnings that are packed together, for another thread to deliver.
//
// A parcel is saved in two steps. Its frames are first written as drafts, which can go on for
// several parcels at once. Then each is handed to a writer, in order, which moves it into place.

import io
import ./countdown
import ./drafts { Draft, Drafts }
import ./failure { Failure }
import ./frame { Name }
import ./writer { Writer }

const max_bytes = 256 * 1024
const max_items = 64

// A frame, and where it is in its parcel's bytes.
type Packed { name: Name, start: Size, end: Size }
type Item = frame(Packed) | warning(Text)

// What a parcel has to deliver, for claims.
pub spec type Delivery = frame(Name, List<u8>) | warning(Text)

pub type Parcel {
  items: List<Item> = [],
  bytes: List<u8> = [],
  size: Size = 0,  // This counts the warnings too, since one that lists many gaps is long.
  drafts: Drafts? = none,
  has_missed: Bool = false,  // Whether any frame has had to do without its draft.
  pub readonly load: ProofOnly<List<Delivery>> = proof_only([]),
}
  claim @load.size == @items.size
    and every position, item in @items { stands_for(item, @bytes, @load[position]) }

spec fn stands_for(item: Item, bytes: [u8], delivery: Delivery) -> Bool {
  match item {
    :frame(packed) => packed.start <= packed.end <= bytes.size
      and delivery == :frame(packed.name, bytes[packed.start..packed.end])
    :warning(message) => delivery == :warning(message)
  }
}

pub fn Parcel.new() -> Parcel {
  claim result.load.is_empty()

  Parcel {}
}

pub fn Parcel.is_empty(self) -> Bool {
  claim result == @load.is_empty()

  @items.is_empty()
}

pub fn Parcel.has_room(self, size: Size) -> Bool {
  @items.size < max_items and @size + size <= max_bytes
}

pub fn Parcel.add_frame(edit self, name: Name, bytes: [u8]) {
  require @has_room(bytes.size)
  claim @load == old @load + [:frame(name, bytes)]

  @load = proof_only(@load + [:frame(name, bytes)])
  @bytes.reserve(max_bytes - @bytes.size)
  @items.push(:frame(Packed { name, start: @bytes.size, end: @bytes.size + bytes.size }))
  @bytes.extend(bytes)
  @size += bytes.size
}

pub fn Parcel.add_warning(edit self, message: Str) {
  claim @load == old @load + [:warning(message)]

  @load = proof_only(@load + [:warning(message)])
  @items.push(:warning(message))
  @size = min(@size + message.size, max_bytes + 1)  // Any more is just as full.
}

// A draft is numbered by its item's position. This stops at the first that can't be written, or
// that there's no time for.
pub fn Parcel.write_drafts(edit self, folder: Path) {
  claim @load == old @load

  if not countdown.has_time_for(:drafting) { return }
  if @drafts is none {
    @drafts = Drafts(folder) catch _ { return }
  }

  edit drafts = @drafts else return

  // A draft can't replace a file, so don't write them for frames that are likely to be there.
  if @has_missed and @items.first() is some(:frame(first)) {
    is_there = drafts.is_taken(writer.file_name(first.name)) catch _ { return }
    if is_there { return }
  }

  for position, item in @items {
    if item is :frame(packed) {
      if not countdown.has_time_for(:drafting) { return }
      bytes = @bytes[packed.start..packed.end]
      drafts.write(position, writer.file_name(packed.name), bytes) catch _ { return }
    }
  }
}

// Saves the frames and prints their names and the warnings, all in order, and leaves the parcel
// empty. Once there's a failure, from this parcel or an earlier one, it only reports. Running out
// of time after a signal counts as one.
pub fn Parcel.deliver(edit self, folder: Path, edit failure: Failure?) {
  // Each item has its turn, once and in order, and then the names that were held back are printed.
  claim before Parcel.deliver_item(_, position, _, _) { position == Parcel.deliver_item.calls.size }
  claim Parcel.deliver_item.calls.size == old @load.size and @load.is_empty()
  claim after Parcel.deliver_item(_, _, _, _) returned _ { Writer.print_names called }

  // A failure is never lost, and nothing is saved after one.
  claim if writer.save_file failed _ { failure is not none }
  claim if old failure is not none {
    failure == old failure and writer.save_file never called and Draft.move never called
  }

  var out = Writer(folder, sync: false, failure: failure)
  var opened: io.Folder? = none
  if failure is none {
    opened = io.Folder.open_to_edit(folder) catch _ { none }
  }

  for position in 0..@items.size { @deliver_item(position, opened, edit out) }
  out.print_names()
  failure = out.failure

  @items.clear()
  @bytes.clear()
  if edit @drafts is some(drafts) { drafts.forget() }
  @size = 0
  @load = proof_only([])
}

fn Parcel.deliver_item(edit self, position: Size, opened: io.Folder?, edit out: Writer) {
  require position < @items.size
  claim @load == old @load

  // The writer is given just this item.
  claim Writer.save.calls.size + Writer.warn.calls.size == 1
  claim before Writer.save(_, name, bytes, _) { (old @load)[position] == :frame(name, bytes) }
  claim before Writer.warn(_, message) { (old @load)[position] == :warning(message) }

  claim if writer.save_file failed _ { out.failure is not none }
  claim if old out.failure is not none {
    out.failure == old out.failure and writer.save_file never called and Draft.move never called
  }

  match @items[position] {
    :warning(message) => out.warn(message)
    :frame(packed) => {
      bytes = @bytes[packed.start..packed.end]
      if not out.save(packed.name, bytes, @draft(position, opened)) { @has_missed = true }
    }
  }
}

fn Parcel.draft(self, position: Size, opened: io.Folder?) -> Draft? {
  (try @drafts).get(position, try opened)
}

pub fn Parcel.remove_drafts(self) {
  if @drafts is some(drafts) { drafts.remove() }
}

test "long warnings fill a parcel, as frames do" {
  var parcel = Parcel()
  parcel.add_frame(Name { id: 0, checksum: 0 }, "abc")
  parcel.add_warning("x".repeat(max_bytes - 4))
  expect parcel.has_room(1) and not parcel.has_room(2)
}
