// The requests for all that a decoder still wants.

import ./assembler { Assembler }
import ./frame { Name }
import ./layout { Layout }
import ./line
import ./request { Request, Run }
import ./slot { Slot }

// Passes the line of each request to `emit`, with its prefix and its line feed. It holds only one
// frame's requests at a time, so its memory doesn't grow with the number of gaps in all the slots.
pub fn write<E>(assembler: Assembler, layout: Layout, emit: fn([u8]) fails E) {
  // Every line has the prefix, and fits with that and its line feed included.
  claim before send(asked, used, _) {
    used == layout and layout.prefix.size + request.length_for(asked.runs.size) <= layout.length
  }

  // It asks for nothing that isn't missing.
  claim before send(asked, _, _) {
    if asked.is_whole() {
      assembler.ledger.history.remembered(asked.name) == :lost
        and not assembler.pool.holds(asked.name)
    } else {
      any open in assembler.open_slots() { asks_only_what_is_missing(asked, open) }
    }
  }

  // It leaves nothing out.
  claim if succeeds {
    (every open in assembler.open_slots() { has_asked_for_pieces(open) })
      and every name in assembler.wanted_whole() { has_asked_for_whole(name) }
  }

  slots = assembler.open_slots()
  for done, open in slots {
    requests = requests_for(open, layout.room())
    for at, asked in requests {
      invariant every earlier in slots[..done] { has_asked_for_pieces(earlier) }
      invariant every earlier in requests[..at] {
        any send(sent, _, _) returned _ { sent == earlier }
      }

      send(asked, layout, emit)
    }
  }

  names = assembler.wanted_whole()
  for done, name in names {
    invariant every earlier in names[..done] { has_asked_for_whole(earlier) }

    send(Request.whole(name), layout, emit)
  }
}

spec fn is_for(asked: Request, open: Slot) -> Bool {
  asked.name == open.header.name and asked.count == open.header.count
}

spec fn asks_only_what_is_missing(asked: Request, open: Slot) -> Bool {
  is_for(asked, open) and every index in 0..open.header.count {
    not (open.has(index) and request.covers(asked.runs, index))
  }
}

spec fn has_asked_for_pieces(open: Slot) -> Bool {
  every index in 0..open.header.count {
    open.has(index)
      or any send(sent, _, _) returned _ { is_for(sent, open) and request.covers(sent.runs, index) }
  }
}

spec fn has_asked_for_whole(name: Name) -> Bool {
  any send(sent, _, _) returned _ { sent.is_whole() and sent.name == name }
}

// Each request but the last has as many runs as fit.
fn requests_for(open: Slot, length: line.Length) -> List<Request> {
  claim every asked in result {
    asked.name == open.header.name
      and asked.count == open.header.count
      and request.length_for(asked.runs.size) <= length
  }

  // Together they name just the pieces that are missing.
  claim every index in 0..open.header.count {
    open.has(index) == every asked in result { not request.covers(asked.runs, index) }
  }

  runs = missing_runs(open)
  most = request.max_runs(length)
  var requests = List<Request>(), at: Size = 0
  while at < runs.size {
    invariant every index in 0..open.header.count {
      request.covers(runs[..at], index)
        == any asked in requests { request.covers(asked.runs, index) }
    }

    end = min(at + most, runs.size)
    requests.push(Request {
      name: open.header.name,
      count: u16(open.header.count),
      runs: runs[at..end],
    })

    at = end
  }

  requests
}

fn missing_runs(open: Slot) -> List<Run> {
  claim every index in 0..open.header.count { open.has(index) == not request.covers(result, index) }

  // No two could be joined.
  claim every at in 1..result.size { result[at - 1].last + 1 < result[at].first }

  open.gaps().map(((from, to)) => Run { first: u16(from), last: u16(to - 1) })
}

// Lines go out only through here, so that a claim can name the call.
fn send<E>(asked: Request, layout: Layout, emit: fn([u8]) fails E) {
  proved require request.length_for(asked.runs.size) <= layout.room()

  layout.write(asked.line(), emit)
}
