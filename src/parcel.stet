// Saves frames and prints their names: one by itself, or a parcel of many.
//
// A parcel is saved in two steps. Its frames are first written as drafts, in a hidden folder of its
// own, so that several parcels can be written at once. Then each is renamed into place, in order.
// Whatever goes wrong on that way is left to `save_frame`, so the errors are the same as its, and
// so is the way that a file is replaced.

import io
import ./countdown
import ./drafts { Draft, Drafts }
import ./failure { Failure }
import ./frame { Name }
import ./report
import ./warnings

const max_bytes = 256 * 1024
const max_items = 64

// A frame, and where it is in its parcel's bytes.
type Packed { name: Name, start: Size, end: Size }
type Item = frame(Packed) | warning(Text)

// What a parcel has to deliver, for claims.
pub spec type Delivery = frame(Name, List<u8>) | warning(Text)

pub type Parcel {
  items: List<Item> = [],
  bytes: List<u8> = [],
  size: Size = 0,  // This counts the warnings too, since one that lists many gaps is long.
  drafts: Drafts? = none,
  has_missed: Bool = false,  // Whether any frame has had to go by way of `save_frame`.
  pub readonly load: ProofOnly<List<Delivery>> = proof_only([]),
}
  claim @load.size == @items.size
    and every position, item in @items { stands_for(item, @bytes, @load[position]) }

spec fn stands_for(item: Item, bytes: [u8], delivery: Delivery) -> Bool {
  match item {
    :frame(packed) => packed.start <= packed.end <= bytes.size
      and delivery == :frame(packed.name, bytes[packed.start..packed.end])
    :warning(message) => delivery == :warning(message)
  }
}

pub fn Parcel.new() -> Parcel {
  claim result.load.is_empty()

  Parcel {}
}

pub fn Parcel.is_empty(self) -> Bool {
  claim result == @load.is_empty()

  @items.is_empty()
}

pub fn Parcel.has_room(self, size: Size) -> Bool {
  @items.size < max_items and @size + size <= max_bytes
}

pub fn Parcel.add_frame(edit self, name: Name, bytes: [u8]) {
  require @has_room(bytes.size)
  claim @load == old @load + [:frame(name, bytes)]

  @load = proof_only(@load + [:frame(name, bytes)])
  @bytes.reserve(max_bytes - @bytes.size)
  @items.push(:frame(Packed { name, start: @bytes.size, end: @bytes.size + bytes.size }))
  @bytes.extend(bytes)
  @size += bytes.size
}

pub fn Parcel.add_warning(edit self, message: Str) {
  claim @load == old @load + [:warning(message)]

  @load = proof_only(@load + [:warning(message)])
  @items.push(:warning(message))
  @size = min(@size + message.size, max_bytes + 1)  // Any more is just as full.
}

// A draft is numbered by its item's position. This stops at the first that can't be written, or
// that there's no time for.
pub fn Parcel.write_drafts(edit self, folder: Path) {
  claim @load == old @load

  if not countdown.has_time_for(:drafting) { return }
  if @drafts is none {
    @drafts = Drafts(folder) catch _ { return }
  }

  edit drafts = @drafts else return

  // A draft can't replace a file, so don't write them for frames that are likely to be there.
  if @has_missed and @items.first() is some(:frame(first)) {
    is_there = drafts.is_taken(file_name(first.name)) catch _ { return }
    if is_there { return }
  }

  for position, item in @items {
    if item is :frame(packed) {
      if not countdown.has_time_for(:drafting) { return }
      bytes = @bytes[packed.start..packed.end]
      drafts.write(position, file_name(packed.name), bytes) catch _ { return }
    }
  }
}

// Saves the frames and prints their names and the warnings, all in order, and leaves the parcel
// empty. Once there's a failure, from this parcel or an earlier one, it only reports. Running out
// of time after a signal counts as one.
pub fn Parcel.deliver(edit self, folder: Path, edit failure: Failure?) {
  // Each item has its turn, once and in order, and then the names that were held back are printed.
  claim before Parcel.deliver_item(_, position, _, _, _, _) {
    position == Parcel.deliver_item.calls.size
  }

  claim Parcel.deliver_item.calls.size == old @load.size and @load.is_empty()
  claim after Parcel.deliver_item(_, _, _, _, _, _) returned _ { print_names called }
  claim old failure is none or failure == old failure

  var names = ""
  var opened: io.Folder? = none
  if failure is none {
    opened = io.Folder.open_to_edit(folder) catch _ { none }
  }

  for position in 0..@items.size {
    @deliver_item(position, folder, opened, edit names, edit failure)
  }

  print_names(edit names, edit failure)
  @items.clear()
  @bytes.clear()
  if edit @drafts is some(drafts) { drafts.forget() }
  @size = 0
  @load = proof_only([])
}

// `names` has those of the frames that are in place, and haven't been printed yet.
fn Parcel.deliver_item(
  edit self,
  position: Size,
  folder: Path,
  opened: io.Folder?,
  edit names: Text,
  edit failure: Failure?,
) {
  require position < @items.size
  proved require failure is none or names.is_empty()
  claim @load == old @load and (failure is none or names.is_empty())

  // A frame is moved into place, or saved, or reported, and only one of those. A warning is
  // printed.
  claim Int(Draft.move returned true) + save_frame.calls.size + warn.calls.size == 1
  claim before save_frame(_, name, bytes, _) { (old @load)[position] == :frame(name, bytes) }
  claim before warn(text) {
    match (old @load)[position] {
      :frame(name, _) => report.says_unsaved(text, name)
      :warning(message) => text == message
    }
  }

  // A failure is never lost, and nothing is saved after one.
  claim if save_frame failed _ { failure is not none }
  claim if old failure is not none {
    failure == old failure and save_frame never called and Draft.move never called
  }

  // Nor is anything saved once the time is up.
  claim before Draft.move(_) { last countdown.has_time_for(:saving) returned true }
  claim before save_frame(_, _, _, _) { countdown.has_time_for(:saving) returned true }

  if @items[position] is :frame(_) {
    if failure is none and not countdown.has_time_for(:saving) {
      print_names(edit names, edit failure)
      if failure is none { failure = :out_of_time(folder.display()) }
    }

    if failure is none and @draft(position, opened) is some(draft) and draft.move() {
      return names.add("{draft.file_name}\n")
    }

    @has_missed = true
  }

  print_names(edit names, edit failure)
  match @items[position] {
    :warning(message) => warn(message)
    :frame(packed) if failure is some(cause) => warn(report.unsaved(packed.name, cause))
    :frame(packed) => save_frame(
      folder,
      packed.name,
      @bytes[packed.start..packed.end],
      sync: false,
    ) catch e {
      failure = :io_error(e)
    }
  }
}

fn Parcel.draft(self, position: Size, opened: io.Folder?) -> Draft? {
  (try @drafts).get(position, try opened)
}

pub fn Parcel.remove_drafts(self) {
  if @drafts is some(drafts) { drafts.remove() }
}

fn print_names(edit names: Text, edit failure: Failure?) {
  claim names.is_empty()
  claim if (old names).is_empty() { failure == old failure } else { io.write_stdout called }
  claim if io.write_stdout failed _ { failure is not none }

  if names.is_empty() { return }
  print(names) catch e { failure = :io_error(e) }
  names.clear()
}

pub fn save_frame(folder: Path, name: Name, bytes: [u8], sync: Bool) {
  // A name is printed only once its file is in place.
  claim before io.write_stdout(_) {
    any io.save(_, saved, _) returned _ { saved == bytes }
  }

  claim if succeeds { io.write_stdout returned _ }

  countdown.let_finish(() => io.save("{folder}/{file_name(name)}", bytes, durable: sync))
  print("{file_name(name)}\n")
}

// After a signal, names that can't be printed are reported, since their reader may just be slow.
fn print(names: Str) {
  countdown.let_finish(() => io.write_stdout(names)) catch e {
    if countdown.has_begun() {
      for name in names.lines() { warnings.print(report.unnamed(name)) }
    }

    fail e
  }
}

pub fn warn(message: Str) { warnings.print(message) }

fn file_name(name: Name) -> Text { "{name.text()}.bin" }

// Frames that differ in their ids, or in any bit of their checksums, can't replace each other.
pub proof fn file_names_differ(a: Name, b: Name) {
  require a != b
  claim file_name(a) != file_name(b)
}

test "long warnings fill a parcel, as frames do" {
  var parcel = Parcel()
  parcel.add_frame(Name { id: 0, checksum: 0 }, "abc")
  parcel.add_warning("x".repeat(max_bytes - 4))
  expect parcel.has_room(1) and not parcel.has_room(2)
}
