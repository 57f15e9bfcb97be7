// Sorts pieces into a fixed number of slots, and says when a frame is done with.

import ./counter
import ./directory { Directory }
import ./frame { Fields, Hasher, Header, Name, Piece }
import ./history { History }
import ./slot { Slot, Slots }

pub type SlotCount = Int where 1 <= it <= history.full_size

// After the last three of these, `closed_slot` has the frame, until the next piece is added.
pub type Outcome =
  | stored
  | ignored  // It's a duplicate, or part of a frame that was already found to be too large.
  | too_large(Header)
  | released
  | mismatched  // All the pieces came, but they don't match the frame's checksum.
  | evicted     // The piece was stored, and another frame was given up to make room.

// Whether a frame was released or given up.
pub fn Outcome.is_news(self) -> Bool { self is not :stored | :ignored }

// There's one slot more than may stay open, so a new frame can be started before an old one is
// given up. That way a frame of one piece pushes nothing out, and the frame that was given up can
// still be reported.
pub type Assembler {
  slots: Slots,
  order: List<u32>,      // The slots' numbers. The open ones come first.
  positions: List<u32>,  // Where each slot is in `order`.
  directory: Directory,  // The open slots.
  open_count: Size = 0,
  pub readonly piece_count: Size = 0,
  history: History,
  losses: Size = 0,
  recoveries: Size = 0,
}
  claim @open_count < @slots.count, 2 <= @slots.count
  claim @order.size == @positions.size == @directory.slot_count() == @slots.count
  claim every at, number in @order { number < @order.size and @positions[number] == at }
  claim every number, at in @positions { at < @order.size and @order[at] == number }

pub fn Assembler.new(slot_count: SlotCount, capacity: slot.Capacity) -> Assembler {
  hasher = Hasher.random()
  Assembler {
    slots: Slots(slot_count + 1, capacity),
    order: List.filled_by(slot_count + 1, number => u32(number)),
    positions: List.filled_by(slot_count + 1, number => u32(number)),
    directory: Directory(slot_count + 1, hasher),
    history: History(history.full_size, hasher),
  }
}

// The frames that are still missing pieces.
pub fn Assembler.open_slots(self) -> List<Slot> {
  @order[..@open_count].map(number => @slots.get(number))
}

pub fn Assembler.closed_slot(self) -> Slot { @slots.get(@order[@open_count]) }

// How many frames were given up, and haven't come through since.
pub fn Assembler.lost_count(self) -> Int { @losses - @recoveries }

// Whether every frame that a piece came for has been released.
pub fn Assembler.has_released_all(self) -> Bool { @open_count == 0 and @lost_count() == 0 }

pub fn Assembler.add(edit self, piece: Piece) -> Outcome {
  // A frame is released only with all its pieces, and with the checksum that its lines give.
  claim if result is :released {
    @closed_slot().header == piece.header
      and (every index in 0..piece.header.count { @closed_slot().has(index) })
      and frame.checksum(@closed_slot().frame()) == piece.header.name.checksum
  }

  header = piece.header
  number = @directory.find(
    header.name,
    open => @is_open(open) and @slots.get(open).header == header,
  ) else return @add_first(piece)
  if not @store(number, piece) { return :ignored }
  if @slots.get(number).missing_count > 0 { return :stored }
  @close(number)
  @finish()
}

// Does what `add` would, if the fields are a piece of an open frame that's missing more than one.
// Otherwise it changes nothing, and returns false.
pub inline fn Assembler.add_middle(edit self, fields: Fields) -> Bool {
  number = @directory.find(fields.name, open => fields.has_header(@slots.get(open).header))
    else return false
  if not @slots.add_middle(number, fields) { return false }
  @piece_count = counter.next(@piece_count)
  @slots.mark_used(number, @piece_count)
  true
}

// Adds a piece that no open slot is waiting for.
fn Assembler.add_first(edit self, piece: Piece) -> Outcome {
  header = piece.header
  fate = @history.fate(header.name)
  if fate == :released { return :ignored }
  if header.size > @slots.capacity {
    if fate == :lost { return :ignored }
    @note_lost(header.name)
    return :too_large(header)
  }

  spare = @order[@open_count]
  @slots.begin(spare, header)
  _ = @store(spare, piece)
  if header.count > 1 { @open_spare() } else { @finish() }
}

// Returns false for a duplicate.
inline fn Assembler.store(edit self, number: Size, piece: Piece) -> Bool {
  @piece_count = counter.next(@piece_count)
  @slots.mark_used(number, @piece_count)
  @slots.add(number, piece)
}

// Opens the first closed slot, in which a frame has just been started.
fn Assembler.open_spare(edit self) -> Outcome {
  claim result is :stored | :evicted

  @directory.add(@closed_slot().header.name, @order[@open_count])
  if @open_count + 1 < @slots.count {
    @open_count += 1
    return :stored
  }

  oldest = @order[..@open_count].find_min_by(open => @slots.get(open).last_used)
    else panic("there's an open slot")
  @swap(oldest, @open_count)
  @directory.remove(@closed_slot().header.name, @order[@open_count])
  @note_lost(@closed_slot().header.name)
  :evicted
}

// Decides on the frame in the first closed slot, which has all its pieces.
fn Assembler.finish(edit self) -> Outcome {
  claim (result is :released) == (old self).closed_slot().is_whole()
  claim identical(@slots, old @slots) and @order[@open_count] == old @order[@open_count]

  name = @closed_slot().header.name
  if not @closed_slot().is_whole() {
    @note_lost(name)
    return :mismatched
  }

  if @history.fate(name) == :lost { @recoveries = counter.next(@recoveries) }
  @history.add(name, :released)

  // The frame may also have been sent at another line length. Nobody needs those pieces now.
  if @directory.find(name, open => @slots.get(open).header.name == name) is not none {
    released_at = @open_count
    for at in reverse 0..released_at {
      if @slots.get(@order[at]).header.name == name { @close(@order[at]) }
    }

    @swap(@open_count, released_at)
  }

  :released
}

fn Assembler.is_open(self, number: Size) -> Bool { @positions[number] < @open_count }

// Makes an open slot the first closed one.
fn Assembler.close(edit self, number: Size) {
  require number < @slots.count, @is_open(number)

  @directory.remove(@slots.get(number).header.name, number)
  @open_count -= 1
  @swap(@positions[number], @open_count)
}

fn Assembler.swap(edit self, a: Size, b: Size) {
  require a < @slots.count, b < @slots.count

  @order.swap(a, b)
  @positions.swap(@order[a], @order[b])
}

fn Assembler.note_lost(edit self, name: Name) {
  if @history.fate(name) == :lost { return }
  @history.add(name, :lost)
  @losses = counter.next(@losses)
}
