// The requests for all that a decoder still wants.

import ./assembler { Assembler }
import ./line
import ./report
import ./request { Request, Run }
import ./slot { Slot }

// Passes the line of each request to `emit`, with its line feed. It holds only one frame's requests
// at a time, so its memory doesn't grow with the number of gaps in all the slots.
pub fn write<E>(assembler: Assembler, length: line.Length, emit: fn([u8]) fails E) {
  // Every line fits, line feed included.
  claim before send(asked, _) { request.length_for(asked.runs.size) <= length }

  for open in assembler.open_slots() {
    for asked in requests_for(open, length) { send(asked, emit) }
  }

  for name in assembler.wanted_whole() { send(Request.whole(name), emit) }
}

// Each request but the last has as many runs as fit.
fn requests_for(open: Slot, length: line.Length) -> List<Request> {
  claim every asked in result {
    asked.name == open.header.name
      and asked.count == open.header.count
      and request.length_for(asked.runs.size) <= length
  }

  // Together they name just the pieces that are missing.
  claim every index in 0..open.header.count {
    open.has(index) == every asked in result { not request.covers(asked.runs, index) }
  }

  runs = missing_runs(open)
  most = request.max_runs(length)
  var requests = List<Request>(), at: Size = 0
  while at < runs.size {
    invariant at <= runs.size
    invariant every asked in requests {
      asked.name == open.header.name
        and asked.count == open.header.count
        and asked.runs.size <= most
    }

    invariant every index in 0..open.header.count {
      request.covers(runs[..at], index)
        == any asked in requests { request.covers(asked.runs, index) }
    }

    end = min(at + most, runs.size)
    requests.push(Request {
      name: open.header.name,
      count: u16(open.header.count),
      runs: runs[at..end],
    })

    at = end
  }

  requests
}

fn missing_runs(open: Slot) -> List<Run> {
  claim every index in 0..open.header.count { open.has(index) == not request.covers(result, index) }

  // No two could be joined.
  claim every at in 1..result.size { result[at - 1].last + 1 < result[at].first }

  report.gaps(open).map(((from, to)) => Run { first: u16(from), last: u16(to - 1) })
}

// Lines go out only through here, so that a claim can name the call.
fn send<E>(asked: Request, emit: fn([u8]) fails E) { emit(asked.line()) }
