// Keeps track of which slot has which unfinished frame.

import ./counter
import ./directory { Directory, Hasher }
import ./frame { Fields, Header, Name, Piece }
import ./slot { Contents, Slot, Slots }

// After the last two of these, `closed_slot` has the frame, until the next piece is added.
pub type Change =
  | stored
  | duplicate
  | completed
  | evicted  // The piece was stored, and another frame was given up to make room.

// There's one slot more than may stay open, so a new frame can be started before an old one is
// given up. That way a frame of one piece pushes nothing out, and the frame that was given up can
// still be reported.
pub type Pool {
  slots: Slots,
  order: List<u32>,      // The slots' numbers. The open ones come first.
  positions: List<u32>,  // Where each slot is in `order`.
  directory: Directory,
  pub readonly open_count: Size = 0,
  pub readonly piece_count: Size = 0,
  numbers: ProofOnly<SpecMap<Header, Size>> = proof_only(SpecMap<Header, Size>()),
}
  claim @open_count < @slots.count, 2 <= @slots.count
  claim @order.size == @positions.size == @directory.capacity() == @slots.count
  claim every at, number in @order { number < @order.size and @positions[number] == at }
  claim every number, at in @positions { at < @order.size and @order[at] == number }
  // The directory lists just the open slots, each under its frame's name.
  claim every number, at in @positions {
    @directory.names[number]
      == if at < @open_count { some(@slots.header(number).name) } else { none }
  }
  // Each unfinished frame has one open slot.
  claim @numbers.size() == @open_count
  claim every number, at in @positions {
    if at < @open_count { @numbers.get(@slots.header(number)) == number }
  }
  claim every header, number in @numbers {
    number < @slots.count and @positions[number] < @open_count and @slots.header(number) == header
  }
  claim every method {
    @limit() == (old self).limit() and @capacity() == (old self).capacity()
  }

// What there is of this frame, if it has an open slot.
pub spec fn Pool.unfinished(self, header: Header) -> Contents? {
  claim if result is some(contents) { contents.header == header and slot.is_in_order(contents) }

  @slots.contents[try @numbers.get(header)]
}

// Whether any cut of this frame has an open slot.
pub spec fn Pool.holds(self, name: Name) -> Bool {
  any header: Header { header.name == name and @unfinished(header) is not none }
}

// What there would be of the piece's frame, with the piece.
pub spec fn Pool.with_piece(self, piece: Piece) -> Contents {
  (@unfinished(piece.header) else Contents.empty(piece.header)).adding(piece)
}

// Whether the piece has joined its own frame, and every other frame is as it was, or was pushed
// out.
pub spec fn Pool.has_taken(self, before: Pool, piece: Piece, change: Change) -> Bool {
  contents = before.with_piece(piece)
  closed = @closed_contents()
  (change is :completed) == contents.is_complete()
    and (if change is :completed { closed == contents } else { true })
    and @unfinished(piece.header) == (if change is :completed { none } else { some(contents) })
    and (if change is :evicted {
      closed.header != piece.header and before.unfinished(closed.header) == closed
    } else {
      true
    })
    and every other: Header {
      other == piece.header
        or @unfinished(other)
          == if change is :evicted and other == closed.header {
            none
          } else {
            before.unfinished(other)
          }
    }
}

pub spec fn Pool.closed_contents(self) -> Contents { @slots.contents[@order[@open_count]] }

// How many frames may be unfinished at once.
pub spec fn Pool.limit(self) -> Int { @slots.count - 1 }

pub fn Pool.new(slot_count: Size, capacity: slot.Capacity, hasher: Hasher) -> Pool {
  require 1 <= slot_count <= slot.max_open
  claim result.limit() == slot_count and result.capacity() == capacity
  claim every header: Header { result.unfinished(header) is none }

  Pool {
    slots: Slots(slot_count + 1, capacity),
    order: List.filled_by(slot_count + 1, number => u32(number)),
    positions: List.filled_by(slot_count + 1, number => u32(number)),
    directory: Directory(slot_count + 1, hasher),
  }
}

pub fn Pool.capacity(self) -> slot.Capacity { @slots.capacity }

// The frames that are still missing pieces.
pub fn Pool.open_slots(self) -> List<Slot> {
  claim every header: Header {
    if @unfinished(header) is some(contents) {
      any open in result { open.contents() == contents }
    }
  }

  @order[..@open_count].map(number => @slots.get(number))
}

pub fn Pool.closed_slot(self) -> Slot {
  claim result.contents() == @closed_contents() and result.header == @closed_contents().header

  @slots.get(@order[@open_count])
}

pub fn Pool.has_slot_for(self, name: Name) -> Bool {
  claim result == @holds(name)

  @directory.find(name, open => @slots.get(open).header.name == name) is not none
}

pub fn Pool.is_empty(self) -> Bool {
  claim if result {
    every header: Header { @unfinished(header) is none }
  }

  @open_count == 0
}

// Returns none, and changes nothing, if no open slot has the piece's frame.
pub fn Pool.add(edit self, piece: Piece) -> Change? {
  claim (result is none) == ((old self).unfinished(piece.header) is none)
  claim if result is some(change) {
    change is not :evicted and @has_taken(old self, piece, change)
  } else {
    identical(self, old self)
  }

  number = try @directory.find(piece.header.name, open => @slots.get(open).header == piece.header)
  is_new = @store(number, piece)
  if @slots.get(number).missing_count > 0 {
    return if is_new { :stored } else { :duplicate }
  }

  @close(number)
  :completed
}

// Does what `add` would, if the fields are a piece of an open frame that's missing more than one.
// Otherwise it changes nothing, and returns false.
pub inline fn Pool.add_middle(edit self, fields: Fields) -> Bool {
  claim if result {
    fields.piece() is some(piece)
      and (old self).unfinished(piece.header) is not none
      and @has_taken(old self, piece, :stored)
  } else {
    identical(self, old self)
  }

  number = @directory.find(fields.name, open => fields.has_header(@slots.get(open).header))
    else return false
  if not @slots.add_middle(number, fields) { return false }
  @piece_count = counter.next(@piece_count)
  @slots.mark_used(number, @piece_count)
  true
}

// Adds a piece that no open slot is waiting for.
pub fn Pool.start(edit self, piece: Piece) -> Change {
  require piece.header.size <= @capacity()
  proved require @unfinished(piece.header) is none
  claim @has_taken(old self, piece, result)

  // A frame is pushed out only when there's no other way.
  claim (result is :evicted) == (piece.header.count > 1 and old @open_count == @limit())

  spare = @order[@open_count]
  @slots.begin(spare, piece.header)
  _ = @store(spare, piece)
  if piece.header.count > 1 { @open_spare() } else { :completed }
}

// Frees the slots that have the closed slot's frame at another line length.
pub fn Pool.close_other_cuts(edit self) {
  claim @closed_contents() == (old self).closed_contents()
    and identical(@closed_slot(), (old self).closed_slot())
  claim every header: Header {
    @unfinished(header)
      == if header.name == @closed_contents().header.name {
        none
      } else {
        (old self).unfinished(header)
      }
  }

  name = @closed_slot().header.name
  if not @has_slot_for(name) { return }
  closed_at = @open_count
  for at in reverse 0..closed_at {
    invariant identical(@slots, old @slots) and at <= @open_count <= closed_at
    invariant @order[closed_at] == old @order[@open_count]
    invariant every later in at..@open_count { @slots.header(@order[later]).name != name }
    invariant every header: Header {
      header.name == name or @numbers.get(header) == (old @numbers).get(header)
    }

    if @slots.get(@order[at]).header.name == name { @close(@order[at]) }
  }

  swap_slots(edit @order, edit @positions, @open_count, closed_at)
}

// Returns false for a duplicate.
inline fn Pool.store(edit self, number: Size, piece: Piece) -> Bool {
  proved require number < @slots.count, @slots.header(number) == piece.header
  claim @slots.contents
    == (old @slots.contents).with_item_at(number, (old @slots.contents)[number].adding(piece))

  @piece_count = counter.next(@piece_count)
  @slots.mark_used(number, @piece_count)
  @slots.add(number, piece)
}

// Opens the first closed slot, in which a frame has just been started.
fn Pool.open_spare(edit self) -> Change {
  spec started = (old self).closed_contents()
  proved require @unfinished(started.header) is none
  claim result == if old @open_count == @limit() { :evicted } else { :stored }
  claim if result is :evicted {
    (old self).unfinished(@closed_contents().header) == @closed_contents()
  }

  claim every header: Header {
    @unfinished(header)
      == if header == started.header {
        some(started)
      } else if result is :evicted and header == @closed_contents().header {
        none
      } else {
        (old self).unfinished(header)
      }
  }

  spare = @order[@open_count]
  header = @closed_slot().header
  @directory.add(header.name, spare)
  @numbers = proof_only(@numbers.with_entry(header, spare))
  if @open_count + 1 < @slots.count {
    @open_count += 1
    return :stored
  }

  at = @order[..@open_count].find_min_by(open => @slots.get(open).last_used)
    else panic("there's an open slot")
  oldest = @order[at]
  @directory.remove(@slots.get(oldest).header.name, oldest)
  @numbers = proof_only(@numbers.without(@slots.header(oldest)))
  swap_slots(edit @order, edit @positions, at, @open_count)
  :evicted
}

// Makes an open slot the first closed one.
fn Pool.close(edit self, number: Size) {
  require number < @slots.count, @positions[number] < @open_count
  claim identical(@slots, old @slots) and @open_count == old @open_count - 1
  claim @numbers == (old @numbers).without(@slots.header(number))
  claim @order
    == (old @order)
      .with_item_at(old @positions[number], (old @order)[@open_count])
      .with_item_at(@open_count, u32(number))

  @directory.remove(@slots.get(number).header.name, number)
  @numbers = proof_only(@numbers.without(@slots.header(number)))
  @open_count -= 1
  swap_slots(edit @order, edit @positions, @positions[number], @open_count)
}

inline fn swap_slots(edit order: [u32], edit positions: [u32], a: Size, b: Size) {
  order.swap(a, b)
  positions.swap(order[a], order[b])
}
