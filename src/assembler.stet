// Sorts pieces into a fixed number of slots, and says when a frame is done with.

part proofs/assembler

import ./directory { Hasher }
import ./frame { Fields, Header, Name, Piece }
import ./history { Fate }
import ./ledger { Ledger }
import ./pool { Pool }
import ./slot { Slot }

pub type SlotCount = Int where 1 <= it <= slot.max_open

// After the last three of these, `closed_slot` has the frame, until the next piece is added.
pub type Outcome =
  | stored
  | ignored  // It's a duplicate, or part of a frame that was already found to be too large.
  | too_large(Header)
  | released
  | mismatched  // All the pieces came, but they don't match the frame's checksum.
  | evicted     // The piece was stored, and another frame was given up to make room.

// Whether a frame was released or given up.
pub fn Outcome.is_news(self) -> Bool { self is not :stored | :ignored }

pub type Assembler {
  pub readonly pool: Pool,
  pub readonly ledger: Ledger,
  pub readonly received: ProofOnly<List<Piece>> = proof_only([]),  // Every piece that it was given.
}
  // An unfinished frame is missing a piece, and isn't one that's known to have been released.
  claim every header: Header {
    if @pool.unfinished(header) is some(contents) {
      not contents.is_complete() and @ledger.history.remembered(header.name) != :released
    }
  }
  // A slot has only pieces that were received.
  claim every header: Header {
    if @pool.unfinished(header) is some(contents) { are_among(contents, @received) }
  }
  // No piece goes astray. It's in its frame's slot, or that frame has been released or lost.
  claim every piece in @received {
    @ledger.history.latest(piece.header.name) is not none
      or (@pool.unfinished(piece.header) is some(contents)
        and contents.pieces[piece.index] is not none)
  }

pub spec fn are_among(contents: slot.Contents, received: [Piece]) -> Bool {
  every held in contents.pieces {
    if held is some(piece) { received.has(piece) }
  }
}

pub fn Assembler.new(slot_count: SlotCount, capacity: slot.Capacity) -> Assembler {
  claim result.received.is_empty() and result.ledger.history.added.is_empty()
  claim result.pool.limit() == slot_count and result.pool.capacity() == capacity

  hasher = Hasher.random()
  Assembler { pool: Pool(slot_count, capacity, hasher), ledger: Ledger(hasher) }
}

// The frames that are still missing pieces.
pub fn Assembler.open_slots(self) -> List<Slot> { @pool.open_slots() }

pub fn Assembler.closed_slot(self) -> Slot { @pool.closed_slot() }

// How many frames were given up, and haven't come through since.
pub fn Assembler.lost_count(self) -> Int { @ledger.lost_count() }

// The frames that were pushed out or failed their checksums, and have no slot to be finished in.
pub fn Assembler.wanted_whole(self) -> List<Name> {
  claim every name: Name {
    result.has(name) == (@ledger.history.remembered(name) == :lost and not @pool.holds(name))
  }

  var names = @ledger.history.lost_names()
  names.retain(name => not @pool.has_slot_for(name))
  names
}

// Whether every frame that a piece came for has been released.
pub fn Assembler.has_released_all(self) -> Bool {
  claim if result {
    every piece in @received { @ledger.history.latest(piece.header.name) == :released }
  }

  @pool.is_empty() and @lost_count() == 0
}

// The frame that an outcome is news of, and what became of it.
pub spec fn Assembler.news(self, outcome: Outcome) -> (Name, Fate)? {
  match outcome {
    :stored | :ignored => none
    :too_large(header) => some((header.name, Fate.too_large))
    :released => some((@pool.closed_contents().header.name, Fate.released))
    :mismatched | :evicted => some((@pool.closed_contents().header.name, Fate.lost))
  }
}

// Whether the closed slot has a whole frame, if the outcome says that one was released.
pub spec fn Assembler.backs(self, outcome: Outcome) -> Bool {
  outcome is not :released or @closed_slot().is_whole()
}

pub fn Assembler.add(edit self, piece: Piece) -> Outcome {
  spec before = old self
  spec name = piece.header.name
  spec is_wanted = before.pool.unfinished(piece.header) is not none
    or (before.ledger.history.remembered(name) != :released
      and piece.header.size <= before.pool.capacity())
  spec contents = before.pool.with_piece(piece)
  claim @received == before.received + [piece]
  claim @pool.limit() == before.pool.limit() and @pool.capacity() == before.pool.capacity()

  // A frame is released only with all its pieces, and with the checksum that its lines give.
  claim if result is :released {
    @closed_slot().header == piece.header
      and (every index in 0..piece.header.count { @closed_slot().has(index) })
      and frame.checksum(@closed_slot().frame()) == piece.header.name.checksum
  }

  claim @backs(result)

  // A frame isn't released again while it's remembered.
  claim if before.ledger.history.remembered(name) == :released { result is :ignored }

  // Any other piece that fits joins its own frame, which is decided on as soon as it's complete.
  claim (result is :released | :mismatched) == (is_wanted and contents.is_complete())
  claim if result is :released | :mismatched {
    @pool.closed_contents() == contents and are_among(contents, @received)
  }

  claim if result is :mismatched { not @closed_slot().is_whole() }
  claim @pool.unfinished(piece.header)
    == if is_wanted and not contents.is_complete() { some(contents) } else { none }
  claim if result is :too_large(header) { header == piece.header and not is_wanted }

  // Another frame changes only if it's the one that's pushed out, or a cut of the one that's
  // released.
  claim every other: Header {
    other == piece.header
      or @pool.unfinished(other)
        == if (result is :evicted and other == @pool.closed_contents().header)
            or (result is :released and other.name == name) {
              none
            } else {
              before.pool.unfinished(other)
            }
  }

  claim if result is :evicted {
    before.pool.open_count == before.pool.limit()
      and before.pool.unfinished(piece.header) is none
      and before.pool.unfinished(@pool.closed_contents().header) == @pool.closed_contents()
  }

  // No frame is released or lost without an outcome that says so.
  claim result.is_news() == (@news(result) is not none)
  claim if @news(result) is some((subject, fate)) {
    @ledger.history.has_noted(before.ledger.history, subject, fate)
  } else {
    identical(@ledger, before.ledger)
  }

  outcome = place(piece, edit @pool, edit @ledger)
  @received = proof_only(@received + [piece])
  outcome
}

// Does what `add` would, if the fields are a piece of an open frame that's missing more than one.
// Otherwise it changes nothing, and returns false.
pub inline fn Assembler.add_middle(edit self, fields: Fields) -> Bool {
  claim if result {
    fields.piece() is some(piece)
      and @received == old @received + [piece]
      and @pool.has_taken(old @pool, piece, :stored)
      and identical(@ledger, old @ledger)
  } else {
    identical(self, old self)
  }

  if not @pool.add_middle(fields) { return false }
  @received =
    proof_only(if fields.piece() is some(piece) { @received + [piece] } else { @received })
  true
}

inline fn place(piece: Piece, edit pool: Pool, edit ledger: Ledger) -> Outcome {
  header = piece.header
  change = pool.add(piece) else {
    fate = ledger.history.fate(header.name)
    if fate == :released { return :ignored }
    if header.size > pool.capacity() {
      if fate is not none { return :ignored }
      ledger.note(header.name, :too_large)
      return :too_large(header)
    }

    pool.start(piece)
  }

  match change {
    :stored => :stored
    :duplicate => :ignored
    :evicted => {
      ledger.note(pool.closed_slot().header.name, :lost)
      :evicted
    }
    :completed if pool.closed_slot().is_whole() => {
      ledger.note(header.name, :released)

      // The frame may also have been sent at another line length. Nobody needs those pieces now.
      pool.close_other_cuts()
      :released
    }
    :completed => {
      ledger.note(header.name, :lost)
      :mismatched
    }
  }
}
