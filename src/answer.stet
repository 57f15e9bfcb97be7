// The lines that answer one request.

import ./channel
import ./encoder
import ./frame { Header }
import ./layout { Layout }
import ./line
import ./request { Request, Run }

pub type FrameBytes = List<u8> where it.size <= frame.max_size

// A file as it was when it was read. Answers are cut from these very bytes, so nothing that happens
// to the file later can put a false piece under its checksum.
pub type Source { pub readonly bytes: Frozen<FrameBytes>, pub readonly checksum: u64 }
  claim @checksum == frame.checksum_of(@bytes)

pub fn Source.new(take bytes: FrameBytes) -> Source {
  Source { checksum: frame.checksum(bytes), bytes: Frozen.of(bytes) }
}

pub type Answer {
  pub readonly source: Source,
  pub readonly header: Header,
  pub readonly runs: List<Run>,
  pub readonly layout: Layout,
}
  claim @header.size == @source.bytes.size and @header.name.checksum == @source.checksum
  claim request.are_valid(@runs, u16(@header.count))
  claim longest_line(@header) <= @layout.room()

pub type Refusal = no_such_cut | needs_length(Int)

pub fn Answer.new(asked: Request, source: Source, layout: Layout) -> Answer {
  require asked.name.checksum == source.checksum

  // It has the pieces that were asked for, or else all of those that `encode` would print.
  claim if succeeds {
    result.header.name == asked.name
      and result.source.bytes == source.bytes
      and result.layout == layout
      and if asked.is_whole() {
        result.header == encoder.header_for(source.bytes, asked.name.id, layout.room())
          and result.runs == [Run { first: 0, last: u16(result.header.count - 1) }]
      } else {
        result.header.count == asked.count and result.runs == asked.runs
      }
  }

  // It's refused only if there's no such cut, or the cut's longest line wouldn't fit.
  claim succeeds
    == if asked.is_whole() {
      encoder.header_for(source.bytes, asked.name.id, layout.room()) is not none
    } else {
      asked.count <= max(source.bytes.size, 1)
        and layout.prefix.size + line.length_for(source.bytes.size.ceil_div(asked.count))
          <= layout.length
    }

  // If a whole frame needs too many lines, the finest cut shows what length would do.
  size = source.bytes.size
  count = if asked.is_whole() {
    min(encoder.piece_count(size, layout.room()), frame.max_pieces)
  } else {
    Int(asked.count)
  }

  if count > max(size, 1) { fail Refusal.no_such_cut }
  header = Header { name: asked.name, size, count }
  needed = layout.prefix.size + longest_line(header)
  if needed > layout.length { fail Refusal.needs_length(needed) }
  runs: List<Run> = if asked.is_whole() {
    [Run { first: 0, last: u16(count - 1) }]
  } else {
    asked.runs
  }

  Answer { source, header, runs, layout }
}

// This leaves out the prefix.
fn longest_line(header: Header) -> Int { line.length_for(header.size.ceil_div(header.count)) }

// Passes each line to `emit`, with its prefix and its line feed.
pub fn Answer.write<E>(self, emit: fn([u8]) fails E) {
  // Every line has the prefix, fits with it, and carries a true piece of the frame that it names.
  claim before send(text, index, used, _) {
    used == @layout
      and @layout.prefix.size + text.size <= @layout.length
      and @header.name.checksum == frame.checksum_of(@source.bytes)
      and 0 <= index < @header.count
      and channel.is_line_of(text, @header.piece(@source.bytes, index))
  }

  // Each wanted piece goes once, in order.
  claim before send(_, index, _, _) {
    request.covers(@runs, index) and every send(_, sent, _, _) returned _ { sent < index }
  }

  claim if succeeds {
    every index in 0..@header.count {
      not request.covers(@runs, index) or any send(_, sent, _, _) returned _ { sent == index }
    }
  }

  room = @layout.room()
  var record = List.filled(line.max_record_size(room), u8(0)), text = List.filled(room, u8(0))
  for run in @runs {
    for index in Int(run.first)..Int(run.last) + 1 {
      piece = @header.piece(@source.bytes, index)
      size = line.length_for(piece.bytes.size)
      line.write(piece, edit record, edit text[..size])
      proof channel.record_makes_a_line(
        record[..line.overhead + piece.bytes.size],
        piece,
        text[..size],
      )
      send(text[..size], proof_only(index), @layout, emit)
    }
  }
}

// Lines go out only through here, so that a claim can name the call.
fn send<E>(text: [u8], _index: ProofOnly<Int>, layout: Layout, emit: fn([u8]) fails E) {
  proved require text.size <= layout.room()

  layout.write(text, emit)
}
