// A frame's round trip through the assembler, among other frames. It's a function and not a lemma,
// because the calls edit the assembler.

part of assembler

// Give a new assembler all of a frame's pieces, in any order, with any duplicates, and among any
// pieces that have other names. Unless it says that it pushed that frame out, it releases it byte
// for byte. It does that just once, if the history hasn't had to forget anything.
pub fn delivers_once(
  edit assembler: Assembler,
  original: [u8],
  header: Header,
  arrivals: [Piece],
) -> ProofOnly<Bool> {
  require original.size == header.size <= assembler.pool.capacity()
  require header.name.checksum == frame.checksum(original)
  proved require assembler.received.is_empty() and assembler.ledger.history.added.is_empty()
  proved require every piece in arrivals { is_true_to(piece, header, original) }
  proved require every index in 0..header.count { arrivals.has(header.piece(original, index)) }
  claim result

  var releases = 0, was_pushed_out = false, are_right = true
  for done, piece in arrivals {
    invariant assembler.received == arrivals[..done] and header.size <= assembler.pool.capacity()
    invariant are_right and 0 <= releases <= done
    invariant (releases > 0 or was_pushed_out)
      == (assembler.ledger.history.latest(header.name) is not none)
    invariant if assembler.ledger.history.added.size <= history.full_size {
      releases == Int(assembler.ledger.history.latest(header.name) == :released)
    }

    outcome = assembler.add(piece)
    closed = assembler.closed_slot()
    if outcome is :released | :mismatched and piece.header == header {
      proof true_pieces_make_the_frame(closed, assembler.received, original)
      releases += 1
      are_right = are_right and outcome is :released and closed.frame() == original
    } else if outcome is :evicted and closed.header.name == header.name {
      was_pushed_out = true
    }
  }

  prove assembler.ledger.history.latest(header.name) is not none by {
    if assembler.pool.unfinished(header) is some(contents)
        and contents.pieces.find_where(held => held is none) is some(index) {
      prove assembler.received.has(header.piece(original, index))
    } else {
      prove assembler.received.has(header.piece(original, 0))
    }
  }

  proof_only(
    are_right
      and (releases >= 1 or was_pushed_out)
      and (releases <= 1 or assembler.ledger.history.added.size > history.full_size)
  )
}

// A piece that has the frame's name is one of that frame's.
spec fn is_true_to(piece: Piece, header: Header, original: [u8]) -> Bool {
  piece.header.name != header.name
    or (piece.header == header
      and original.size == header.size
      and piece == header.piece(original, piece.index))
}

proof fn true_pieces_make_the_frame(closed: Slot, received: [Piece], original: [u8]) {
  require closed.missing_count == 0,
    original.size == closed.header.size,
    are_among(closed.contents(), received)
  require every piece in received { is_true_to(piece, closed.header, original) }
  claim closed.frame() == original

  slot.pieces_make_one_frame(closed.header, closed.frame(), original)
}
