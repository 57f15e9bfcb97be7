// Sorts pieces into a fixed number of slots, and says when a frame is done with.

import ./counter
import ./frame { Fields, Hasher, Header, Name, Piece }
import ./history { History }
import ./pool { Pool }
import ./slot { Slot }

pub type SlotCount = Int where 1 <= it <= history.full_size

// After the last three of these, `closed_slot` has the frame, until the next piece is added.
pub type Outcome =
  | stored
  | ignored  // It's a duplicate, or part of a frame that was already found to be too large.
  | too_large(Header)
  | released
  | mismatched  // All the pieces came, but they don't match the frame's checksum.
  | evicted     // The piece was stored, and another frame was given up to make room.

// Whether a frame was released or given up.
pub fn Outcome.is_news(self) -> Bool { self is not :stored | :ignored }

pub type Assembler {
  pub readonly pool: Pool,
  history: History,
  losses: Size = 0,
  recoveries: Size = 0,
}

pub fn Assembler.new(slot_count: SlotCount, capacity: slot.Capacity) -> Assembler {
  hasher = Hasher.random()
  Assembler {
    pool: Pool(slot_count, capacity, hasher),
    history: History(history.full_size, hasher),
  }
}

// The frames that are still missing pieces.
pub fn Assembler.open_slots(self) -> List<Slot> { @pool.open_slots() }

pub fn Assembler.closed_slot(self) -> Slot { @pool.closed_slot() }

// How many frames were given up, and haven't come through since.
pub fn Assembler.lost_count(self) -> Int { @losses - @recoveries }

// Whether every frame that a piece came for has been released.
pub fn Assembler.has_released_all(self) -> Bool { @pool.is_empty() and @lost_count() == 0 }

pub fn Assembler.add(edit self, piece: Piece) -> Outcome {
  // A frame is released only with all its pieces, and with the checksum that its lines give.
  claim if result is :released {
    @closed_slot().header == piece.header
      and (every index in 0..piece.header.count { @closed_slot().has(index) })
      and frame.checksum(@closed_slot().frame()) == piece.header.name.checksum
  }

  header = piece.header
  change = @pool.add(piece) else {
    fate = @history.fate(header.name)
    if fate == :released { return :ignored }
    if header.size > @pool.capacity() {
      if fate == :lost { return :ignored }
      @note_lost(header.name)
      return :too_large(header)
    }

    @pool.start(piece)
  }

  match change {
    :stored => :stored
    :duplicate => :ignored
    :completed => @finish()
    :evicted => {
      @note_lost(@closed_slot().header.name)
      :evicted
    }
  }
}

// Does what `add` would, if the fields are a piece of an open frame that's missing more than one.
// Otherwise it changes nothing, and returns false.
pub inline fn Assembler.add_middle(edit self, fields: Fields) -> Bool { @pool.add_middle(fields) }

// Decides on the frame in the closed slot, which has all its pieces.
fn Assembler.finish(edit self) -> Outcome {
  claim if result is :released { @closed_slot().is_whole() }
  claim @closed_slot().header == (old self).closed_slot().header

  name = @closed_slot().header.name
  if not @closed_slot().is_whole() {
    @note_lost(name)
    return :mismatched
  }

  if @history.fate(name) == :lost { @recoveries = counter.next(@recoveries) }
  @history.add(name, :released)
  @pool.close_other_cuts()
  :released
}

fn Assembler.note_lost(edit self, name: Name) {
  if @history.fate(name) == :lost { return }
  @history.add(name, :lost)
  @losses = counter.next(@losses)
}
