// What became of the most recent frames, in fixed memory. This is how a line that comes after its
// frame was released is known to be a duplicate.
//
// Entries are numbered from 1, and kept in a ring. Each links to the one before it in its hash
// bucket, as in zlib's window. Nothing is ever unlinked: a search just stops at an entry that's too
// old.

part proofs/history

import ./counter
import ./frame { Hasher, Name, bucket_count }

// As many as there are ids, so it covers any one run of the encoder.
pub const full_size = 65_536

pub type Fate =
  | released
  | lost       // It was pushed out or failed its checksum, so sending it again can recover it.
  | too_large  // It can't come through, however often it's sent.

pub type Capacity = Int where 1 <= it <= full_size

data Entry { name: Name, fate: Fate, previous: Size }

pub type History {
  hasher: Hasher,
  ring: List<Entry>,
  newest: List<Size>,  // For each bucket, the number of its newest entry, or 0.
  count: Size,

  // Every entry, even the forgotten ones.
  pub readonly added: ProofOnly<List<(Name, Fate)>> = proof_only([]),
} where ring.size >= 1, newest.size == bucket_count
  claim @added.size == @count
  claim every bucket, number in @newest { number == newest_in(@hasher, bucket, @added, @count) }
  claim every number in max(@count - @ring.size, 0) + 1..@count + 1 {
    is_entry(@hasher, @ring[number % @ring.size], @added, number)
  }

pub spec fn History.capacity(self) -> Int { @ring.size }

// The last fate that was added for this frame, however long ago.
pub spec fn History.latest(self, name: Name) -> Fate? { last_fate(name, @added, 0, @added.size) }

// The same, unless it has been forgotten.
pub spec fn History.remembered(self, name: Name) -> Fate? {
  claim result is none or result == @latest(name)
  claim if @added.size <= @capacity() { result == @latest(name) }

  from = max(@added.size - @capacity(), 0)
  looking_further_back(name, @added, 0, from, @added.size)
  last_fate(name, @added, from, @added.size)
}

// Whether this frame's fate is all that has been learned since `before`.
pub spec fn History.has_noted(self, before: History, name: Name, fate: Fate) -> Bool {
  @added == before.added + [(name, fate)] and @remembered(name) == fate and every other: Name {
    other == name
      or (@latest(other) == before.latest(other)
        and (@remembered(other) is none or @remembered(other) == before.remembered(other)))
  }
}

pub fn History.new(capacity: Capacity, hasher: Hasher) -> History {
  claim result.added.is_empty() and result.capacity() == capacity

  // This is all zeros, so the system only supplies the ring's pages as they're written to.
  unused = Entry { name: Name { id: 0, checksum: 0 }, fate: :released, previous: 0 }
  History {
    hasher,
    ring: List.filled(capacity, unused),
    newest: List.filled(bucket_count, 0),
    count: 0,
  }
}

// If the ring is full, this forgets the oldest entry.
pub fn History.add(edit self, name: Name, fate: Fate) {
  claim @added == old @added + [(name, fate)] and @capacity() == (old self).capacity()
  claim @has_noted(old self, name, fate)

  @count = counter.next(@count)
  @ring[@count % @ring.size] = Entry { name, fate, previous: @newest[@hasher.bucket(name)] }
  @newest[@hasher.bucket(name)] = @count
  @added = proof_only(@added + [(name, fate)])
  proof others_are_kept(old @added, name, fate, @ring.size)
}

// The last fate that was added for this frame, unless it has been forgotten.
pub fn History.fate(self, name: Name) -> Fate? {
  claim result == @remembered(name)

  var number = @newest[@hasher.bucket(name)]
  proof other_buckets_are_skipped(@hasher, name, @added, max(@count - @ring.size, 0), @count)
  while number > max(@count - @ring.size, 0) {
    invariant number <= @count
    invariant last_fate(name, @added, max(@count - @ring.size, 0), number)
      == last_fate(name, @added, max(@count - @ring.size, 0), @count)
    invariant number == 0 or @hasher.bucket(@added[number - 1].0) == @hasher.bucket(name)
    decreases number

    proof other_buckets_are_skipped(@hasher, name, @added, max(@count - @ring.size, 0), number - 1)
    entry = @ring[number % @ring.size]
    if entry.name == name { return entry.fate }
    number = entry.previous
  }

  none
}

// The frames that are remembered as lost, oldest first.
pub fn History.lost_names(self) -> List<Name> {
  claim every name: Name { result.has(name) == (@remembered(name) == :lost) }

  var names = List<Name>()
  for number in max(@count - @ring.size, 0) + 1..@count + 1 {
    invariant every name in names { @remembered(name) == :lost }
    invariant every name: Name {
      names.has(name)
        or @remembered(name) != :lost
        or last_fate(name, @added, max(@count - @ring.size, 0), number - 1) != :lost
    }

    entry = @ring[number % @ring.size]
    if entry.fate is :lost and @fate(entry.name) == :lost { names.push(entry.name) }
  }

  names
}

// The last fate for this frame in `added[from..to]`.
spec fn last_fate(name: Name, added: [(Name, Fate)], from: Int, to: Int) -> Fate? {
  require 0 <= from, to <= added.size

  if to <= from { return none }
  if added[to - 1].0 == name { added[to - 1].1 } else { last_fate(name, added, from, to - 1) }
}
