// Sorts pieces into a fixed number of slots, and says when a frame is done with.

import ./frame { Header, Name, Piece }
import ./history { History }
import ./slot { Slot }

pub type SlotCount = Int where 1 <= it <= history.full_size

// After the last three of these, `closed_slot` has the frame, until the next piece is added.
pub type Outcome =
  | stored
  | ignored  // It's a duplicate, or part of a frame that was already found to be too large.
  | too_large(Header)
  | released
  | mismatched  // All the pieces came, but they don't match the frame's checksum.
  | evicted     // The piece was stored, and another frame was given up to make room.

// The open slots come first. There's one slot more than may stay open, so a new frame can be
// started before an old one is given up. That way a frame of one piece pushes nothing out, and the
// frame that was given up can still be reported.
pub type Assembler {
  slots: List<Slot>,
  open_count: Size = 0,
  pub readonly piece_count: Size = 0,
  history: History,
  pub readonly lost_count: Int = 0,  // Frames that were given up, and haven't come through since.
}

pub fn Assembler.new(slot_count: SlotCount, capacity: slot.Capacity) -> Assembler {
  Assembler {
    slots: List.filled_by(slot_count + 1, _ => Slot(capacity)),
    history: History(history.full_size),
  }
}

// The frames that are still missing pieces.
pub fn Assembler.open_slots(self) -> [Slot] { @slots[..@open_count] }

pub fn Assembler.closed_slot(self) -> read Slot { @slots[@open_count] }

// Whether every frame that a piece came for has been released.
pub fn Assembler.has_released_all(self) -> Bool { @open_count == 0 and @lost_count == 0 }

pub fn Assembler.add(edit self, piece: Piece) -> Outcome {
  header = piece.header

  // Lines mostly come in order, so the slot that was opened last is the likeliest.
  at = @open_slots().find_last_where(slot => slot.header == header) else @open_count
  if at == @open_count {
    fate = @history.fate(header.name)
    if fate == :released { return :ignored }
    if header.size > @slots[at].capacity() {
      if fate == :lost { return :ignored }
      @note_lost(header.name)
      return :too_large(header)
    }

    @slots[at].begin(header)
    @open_count += 1
  }

  @piece_count += 1
  @slots[at].last_used = @piece_count
  if not @slots[at].add(piece) { return :ignored }
  if @slots[at].missing_count == 0 { return @finish(at) }
  if @open_count < @slots.size { return :stored }

  @close(@open_slots().find_min_by(slot => slot.last_used) else panic("every slot is open"))
  @note_lost(@closed_slot().header.name)
  :evicted
}

// Closes a slot that has all its pieces.
fn Assembler.finish(edit self, at: Size) -> Outcome {
  name = @slots[at].header.name
  @close(at)
  if not @closed_slot().is_whole() {
    @note_lost(name)
    return :mismatched
  }

  if @history.fate(name) == :lost { @lost_count -= 1 }
  @history.add(name, :released)

  // The frame may also have been sent at another line length. Nobody needs those pieces now.
  released_at = @open_count
  for other in reverse 0..released_at {
    if @slots[other].header.name == name { @close(other) }
  }

  @slots.swap(@open_count, released_at)
  :released
}

fn Assembler.close(edit self, at: Size) {
  @open_count -= 1
  @slots.swap(at, @open_count)
}

fn Assembler.note_lost(edit self, name: Name) {
  if @history.fate(name) == :lost { return }
  @history.add(name, :lost)
  @lost_count += 1
}
