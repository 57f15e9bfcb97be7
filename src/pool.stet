// Keeps track of which slot has which unfinished frame.

import ./counter
import ./directory { Directory }
import ./frame { Fields, Hasher, Header, Piece }
import ./slot { Slot, Slots }

// After the last two of these, `closed_slot` has the frame, until the next piece is added.
pub type Change =
  | stored
  | duplicate
  | completed
  | evicted  // The piece was stored, and another frame was given up to make room.

// There's one slot more than may stay open, so a new frame can be started before an old one is
// given up. That way a frame of one piece pushes nothing out, and the frame that was given up can
// still be reported.
pub type Pool {
  slots: Slots,
  order: List<u32>,      // The slots' numbers. The open ones come first.
  positions: List<u32>,  // Where each slot is in `order`.
  directory: Directory,
  pub readonly open_count: Size = 0,
  pub readonly piece_count: Size = 0,
  numbers: ProofOnly<SpecMap<Header, Size>> = proof_only(SpecMap<Header, Size>()),
}
  claim @open_count < @slots.count, 2 <= @slots.count
  claim @order.size == @positions.size == @directory.slot_count() == @slots.count
  claim every at, number in @order { number < @order.size and @positions[number] == at }
  claim every number, at in @positions { at < @order.size and @order[at] == number }
  // The directory lists just the open slots, each under its frame's name.
  claim every number, at in @positions {
    @directory.names[number]
      == if at < @open_count { some(@slots.header(number).name) } else { none }
  }
  // Each unfinished frame has one open slot.
  claim @numbers.size() == @open_count
  claim every number, at in @positions {
    if at < @open_count { @numbers.get(@slots.header(number)) == number }
  }
  claim every header, number in @numbers {
    number < @slots.count and @positions[number] < @open_count and @slots.header(number) == header
  }

pub fn Pool.new(slot_count: Size, capacity: slot.Capacity, hasher: Hasher) -> Pool {
  require 1 <= slot_count < slot.max_count

  Pool {
    slots: Slots(slot_count + 1, capacity),
    order: List.filled_by(slot_count + 1, number => u32(number)),
    positions: List.filled_by(slot_count + 1, number => u32(number)),
    directory: Directory(slot_count + 1, hasher),
  }
}

pub fn Pool.capacity(self) -> slot.Capacity { @slots.capacity }

// The frames that are still missing pieces.
pub fn Pool.open_slots(self) -> List<Slot> {
  @order[..@open_count].map(number => @slots.get(number))
}

pub fn Pool.closed_slot(self) -> Slot { @slots.get(@order[@open_count]) }

// Returns none, and changes nothing, if no open slot has the piece's frame.
pub fn Pool.add(edit self, piece: Piece) -> Change? {
  claim (result is none) == not (old @numbers).has(piece.header)
  claim if result is none { identical(self, old self) }
  claim if result is some(:completed) { @closed_slot().header == piece.header }

  number = try @directory.find(piece.header.name, open => @slots.get(open).header == piece.header)
  if not @store(number, piece) { return :duplicate }
  if @slots.get(number).missing_count > 0 { return :stored }
  @close(number)
  :completed
}

// Does what `add` would, if the fields are a piece of an open frame that's missing more than one.
// Otherwise it changes nothing, and returns false.
pub inline fn Pool.add_middle(edit self, fields: Fields) -> Bool {
  number = @directory.find(fields.name, open => fields.has_header(@slots.get(open).header))
    else return false
  if not @slots.add_middle(number, fields) { return false }
  @piece_count = counter.next(@piece_count)
  @slots.mark_used(number, @piece_count)
  true
}

// Adds a piece that no open slot is waiting for.
pub fn Pool.start(edit self, piece: Piece) -> Change {
  require piece.header.size <= @capacity()
  proved require not @numbers.has(piece.header)
  claim if result is :completed { @closed_slot().header == piece.header }

  spare = @order[@open_count]
  @slots.begin(spare, piece.header)
  _ = @store(spare, piece)
  if piece.header.count > 1 { @open_spare() } else { :completed }
}

// Frees the slots that have the closed slot's frame at another line length.
pub fn Pool.close_other_cuts(edit self) {
  claim identical(@slots, old @slots) and @order[@open_count] == old @order[@open_count]
  claim every header: Header {
    @numbers.get(header)
      == if header.name == @closed_slot().header.name { none } else { (old @numbers).get(header) }
  }

  name = @closed_slot().header.name
  if @directory.find(name, open => @slots.get(open).header.name == name) is none { return }
  closed_at = @open_count
  for at in reverse 0..closed_at {
    invariant identical(@slots, old @slots) and at <= @open_count <= closed_at
    invariant @order[closed_at] == old @order[@open_count]
    invariant every later in at..@open_count { @slots.header(@order[later]).name != name }
    invariant every header: Header {
      header.name == name or @numbers.get(header) == (old @numbers).get(header)
    }

    if @slots.get(@order[at]).header.name == name { @close(@order[at]) }
  }

  swap_slots(edit @order, edit @positions, @open_count, closed_at)
}

// Returns false for a duplicate.
inline fn Pool.store(edit self, number: Size, piece: Piece) -> Bool {
  @piece_count = counter.next(@piece_count)
  @slots.mark_used(number, @piece_count)
  @slots.add(number, piece)
}

// Opens the first closed slot, in which a frame has just been started.
fn Pool.open_spare(edit self) -> Change {
  proved require not @numbers.has(@closed_slot().header)

  spare = @order[@open_count]
  header = @closed_slot().header
  @directory.add(header.name, spare)
  @numbers = proof_only(@numbers.with_entry(header, spare))
  if @open_count + 1 < @slots.count {
    @open_count += 1
    return :stored
  }

  at = @order[..@open_count].find_min_by(open => @slots.get(open).last_used)
    else panic("there's an open slot")
  oldest = @order[at]
  @directory.remove(@slots.get(oldest).header.name, oldest)
  @numbers = proof_only(@numbers.without(@slots.header(oldest)))
  swap_slots(edit @order, edit @positions, at, @open_count)
  :evicted
}

// Makes an open slot the first closed one.
fn Pool.close(edit self, number: Size) {
  require number < @slots.count, @positions[number] < @open_count
  claim identical(@slots, old @slots) and @open_count == old @open_count - 1
  claim @numbers == (old @numbers).without(@slots.header(number))
  claim @order
    == (old @order)
      .with_item_at(old @positions[number], (old @order)[@open_count])
      .with_item_at(@open_count, u32(number))

  @directory.remove(@slots.get(number).header.name, number)
  @numbers = proof_only(@numbers.without(@slots.header(number)))
  @open_count -= 1
  swap_slots(edit @order, edit @positions, @positions[number], @open_count)
}

inline fn swap_slots(edit order: [u32], edit positions: [u32], a: Size, b: Size) {
  order.swap(a, b)
  positions.swap(order[a], order[b])
}
