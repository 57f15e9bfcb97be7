// Collects the requests that `resend` reads, and merges them.

import ./counter
import ./frame { Name }
import ./line
import ./request { Request, Run, covers }

// The runs are kept in sets, so that duplicates take no memory.
pub type Inbox {
  pub readonly damaged_count: Size = 0,
  runs: Map<(Name, u16), Set<Run>> = Map(),  // By the frame's name and its count of pieces.
  text: List<u8> = [],                       // The line that's arriving.
}
  claim every key, runs in @runs {
    every run in runs { run.first <= run.last < key.1 }
  }

// Whether any request so far is for this piece.
pub spec fn Inbox.wants(self, name: Name, count: u16, index: Int) -> Bool {
  @runs.get((name, count)) is some(runs) and any run in runs { run.first <= index <= run.last }
}

// Whether this cut, or with a count of 0 the whole frame, was asked for and isn't overridden.
spec fn Inbox.is_due(self, name: Name, count: u16) -> Bool {
  @runs.has((name, count)) and (count == 0 or not @runs.has((name, 0)))
}

pub fn Inbox.new() -> Inbox { Inbox {} }

// Takes the next part of the input. A line counts once it has ended.
pub fn Inbox.feed(edit self, input: [u8]) {
  var rest = input
  loop {
    end = rest.find_in_or_end(line.endings)

    // One byte too many is enough to refuse a line, so an endless one can't fill the memory.
    @text.extend(rest[..end].first_items(line.max_length + 1 - @text.size))
    if end == rest.size { return }
    @end_line()
    rest = rest[end + 1..]
  }
}

fn Inbox.end_line(edit self) {
  text = replace(edit @text, [])
  if text.size <= line.max_length {
    if text.trim().is_empty() { return }
    if request.read(text.trim()) is some(asked) { return @add(asked) }
  }

  @damaged_count = counter.next(@damaged_count)
}

fn Inbox.add(edit self, asked: Request) {
  claim every key: (Name, u16) {
    @runs.has(key) == ((old @runs).has(key) or key == (asked.name, asked.count))
  }

  // A request adds just its own pieces, so order and duplicates make no difference to those.
  claim every name: Name, count: u16, index: Int {
    @wants(name, count, index)
      == ((old self).wants(name, count, index)
        or (name == asked.name and count == asked.count and covers(asked.runs, index)))
  }

  @runs.get_or_insert((asked.name, asked.count), Set()).extend(asked.runs)
}

// One request for each answer, by id, count and checksum. One for a whole frame overrides those for
// its pieces.
pub fn Inbox.merged(self) -> List<Request> {
  claim every asked in result {
    every index: Int {
      covers(asked.runs, index) == @wants(asked.name, asked.count, index)
    }
  }

  // Nothing is left out, unless it's overridden.
  claim every asked in result { @is_due(asked.name, asked.count) }
  claim every key, _ in @runs {
    not @is_due(key.0, key.1) or any asked in result { (asked.name, asked.count) == key }
  }

  var requests = List<Request>()
  for (name, count), runs in @runs {
    if count == 0 or not @runs.has((name, 0)) {
      requests.push(Request { name, count, runs: joined(runs.keys()) })
    }
  }

  requests.sort_by(asked => (asked.name.id, asked.count, asked.name.checksum))
  requests
}

// The same pieces, in ascending runs that are as long as they can be.
fn joined(take runs: List<Run>) -> List<Run> {
  proved require every run in runs { run.first <= run.last }
  claim every index: Int { covers(result, index) == covers(old runs, index) }
  claim every at in 1..result.size { result[at - 1].last + 1 < result[at].first }

  runs.sort_by_int(run => Int(run.first))
  var longest = List<Run>()
  for at, run in runs {
    invariant every index: Int { covers(longest, index) == covers(runs[..at], index) }
    invariant if longest.last() is some(open) { at > 0 and open.first <= runs[at - 1].first }

    if edit longest.last() is some(open) and Int(run.first) <= Int(open.last) + 1 {
      open.last = max(open.last, run.last)
    } else {
      longest.push(run)
    }
  }

  longest
}
