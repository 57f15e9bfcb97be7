// What became of the most recent frames, in fixed memory. This is how a line that comes after its
// frame was released is known to be a duplicate.
//
// Entries are numbered from 1, and kept in a ring. Each links to the one before it in its hash
// bucket, as in zlib's window. Nothing is ever unlinked: a search just stops at an entry that's too
// old.

import ./counter
import ./frame { Name }

// As many as there are ids, so it covers any one run of the encoder.
pub const full_size = 65_536

const bucket_count = 16_384

pub type Fate = released | lost
pub type Capacity = Int where 1 <= it <= full_size

data Entry { name: Name, fate: Fate, previous: Size }

pub type History {
  ring: List<Entry>,
  latest: List<Size>,  // For each bucket, the number of its newest entry, or 0.
  count: Size,
} where ring.size >= 1, latest.size == bucket_count

pub fn History.new(capacity: Capacity) -> History {
  unused = Entry { name: Name { id: 0, checksum: 0 }, fate: :lost, previous: 0 }
  History { ring: List.filled(capacity, unused), latest: List.filled(bucket_count, 0), count: 0 }
}

// If the ring is full, this forgets the oldest entry.
pub fn History.add(edit self, name: Name, fate: Fate) {
  @count = counter.next(@count)
  @ring[@count % @ring.size] = Entry { name, fate, previous: @latest[bucket_of(name)] }
  @latest[bucket_of(name)] = @count
}

// The last fate that was added for this frame, unless it has been forgotten.
pub fn History.fate(self, name: Name) -> Fate? {
  var number = @latest[bucket_of(name)]
  while number > max(@count - @ring.size, 0) {
    entry = @ring[number % @ring.size]
    if entry.name == name { return entry.fate }
    number = entry.previous
  }

  none
}

// The id spreads out copies of one frame, and the checksum spreads out frames that share an id.
fn bucket_of(name: Name) -> Size { Int(name.checksum ^ u32(name.id)) % bucket_count }
