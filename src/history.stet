// What became of the most recent frames, in fixed memory. This is how a line that comes after its
// frame was released is known to be a duplicate.
//
// Each frame has one place, however often it's added. A new frame takes the place of the one that
// was last added longest ago.

part proofs/history

import ./directory { Directory, Hasher }
import ./frame { Name }
import ./recency { Recency }

// As many as there are ids, so it covers any one run of the encoder.
pub const full_size = frame.id_count

pub type Fate =
  | released
  | lost       // It was pushed out or failed its checksum, so sending it again can recover it.
  | too_large  // It can't come through, however often it's sent.

pub type Capacity = Int where 1 <= it <= full_size

data Entry { name: Name, fate: Fate }

pub type History {
  entries: List<Entry?>,
  directory: Directory,
  recency: Recency,

  // All that was added, even what's forgotten.
  pub readonly added: ProofOnly<List<(Name, Fate)>> = proof_only([]),
  places: ProofOnly<SpecMap<Name, Int>> = proof_only(SpecMap<Name, Int>()),
}
  claim @entries.size == @directory.capacity() == @recency.ages.size
  claim every place, held in @entries { @directory.names[place] == held?.name }
  // An entry has its frame's last fate, and its place is as old as that.
  claim every place, held in @entries {
    if held is some(entry) {
      last_fate(entry.name, @added) == entry.fate
        and age(entry.name, @added) == @recency.ages[place]
    }
  }
  // Every frame that's recent enough has an entry.
  claim every name: Name {
    if last_fate(name, @added) is not none and age(name, @added) < @entries.size {
      @places.get(name) is some(place)
        and 0 <= place < @entries.size
        and @directory.names[place] == name
    }
  }

pub spec fn History.capacity(self) -> Int { @entries.size }

// The last fate that was added for this frame, however long ago.
pub spec fn History.latest(self, name: Name) -> Fate? { last_fate(name, @added) }

// The same, if it's among the last frames that were added, each of which counts once.
pub spec fn History.remembered(self, name: Name) -> Fate? {
  claim result is none or result == @latest(name)
  claim if @added.size <= @capacity() { result == @latest(name) }

  if age(name, @added) < @capacity() { @latest(name) } else { none }
}

// Whether this frame's fate is all that has been learned since `before`.
pub spec fn History.has_noted(self, before: History, name: Name, fate: Fate) -> Bool {
  @added == before.added + [(name, fate)] and @remembered(name) == fate and every other: Name {
    other == name
      or (@latest(other) == before.latest(other)
        and (@remembered(other) is none or @remembered(other) == before.remembered(other)))
  }
}

pub fn History.new(capacity: Capacity, hasher: Hasher) -> History {
  claim result.added.is_empty() and result.capacity() == capacity

  unused: Entry? = none
  History {
    entries: List.filled(capacity, unused),
    directory: Directory(capacity, hasher),
    recency: Recency(capacity),
  }
}

// If the frame is new and every place is taken, this forgets the oldest.
pub fn History.add(edit self, name: Name, fate: Fate) {
  claim @has_noted(old self, name, fate) and @capacity() == (old self).capacity()

  place = @place_of(name) else Int(@recency.oldest)
  proof others_age(@added, name, fate)
  if @entries[place] is some(earlier) { @directory.remove(earlier.name, place) }
  @directory.add(name, place)
  @entries[place] = Entry { name, fate }
  @recency.renew(u16(place))
  @added = proof_only(@added + [(name, fate)])
  @places = proof_only(@places.with_entry(name, place))
}

// The last fate that was added for this frame, unless it has been forgotten.
pub fn History.fate(self, name: Name) -> Fate? {
  claim result == @remembered(name)

  @entries[try @place_of(name)]?.fate
}

fn History.place_of(self, name: Name) -> Size? {
  claim (result is none) == (@remembered(name) is none)
  claim if result is some(place) { place < @entries.size and @directory.names[place] == name }

  @directory.find(name, place => @entries[place]?.name == name)
}

// The frames that are remembered as lost.
pub fn History.lost_names(self) -> List<Name> {
  claim every name: Name { result.has(name) == (@remembered(name) == :lost) }

  var names = List<Name>()
  for place, held in @entries {
    invariant every name in names { @remembered(name) == :lost }
    invariant every earlier in 0..place {
      if @entries[earlier] is some(entry) and entry.fate is :lost { names.has(entry.name) }
    }

    if held is some(entry) and entry.fate is :lost { names.push(entry.name) }
  }

  names
}

spec fn last_fate(name: Name, added: [(Name, Fate)]) -> Fate? {
  last = try added.last()
  if last.0 == name { last.1 } else { last_fate(name, added[..added.size - 1]) }
}

// The other frames that have been added since this one last was.
spec fn added_since(name: Name, added: [(Name, Fate)]) -> SpecSet<Name> {
  claim not result.has(name)
  claim result.size() <= added.size - Int(last_fate(name, added) is not none)

  last = added.last() else return SpecSet<Name>()
  if last.0 == name { return SpecSet<Name>() }
  added_since(name, added[..added.size - 1]).with_key(last.0)
}

spec fn age(name: Name, added: [(Name, Fate)]) -> Int { added_since(name, added).size() }
