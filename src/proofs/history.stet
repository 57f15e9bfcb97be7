// Why following a bucket's links finds what a search of every remembered entry would.

part of history

// The number of the bucket's newest entry among the first `count`, or 0.
spec fn newest_in(hasher: Hasher, bucket: Int, added: [(Name, Fate)], count: Int) -> Int {
  require 0 <= count <= added.size
  claim 0 <= result <= count
  claim result == 0 or hasher.bucket(added[result - 1].0) == bucket

  if count == 0 or hasher.bucket(added[count - 1].0) == bucket {
    count
  } else {
    newest_in(hasher, bucket, added, count - 1)
  }
}

spec fn is_entry(hasher: Hasher, entry: Entry, added: [(Name, Fate)], number: Int) -> Bool {
  1 <= number <= added.size
    and entry.name == added[number - 1].0
    and entry.fate == added[number - 1].1
    and entry.previous == newest_in(hasher, hasher.bucket(entry.name), added, number - 1)
}

proof fn other_buckets_are_skipped(
  hasher: Hasher,
  name: Name,
  added: [(Name, Fate)],
  from: Int,
  to: Int,
) {
  require 0 <= from, 0 <= to <= added.size
  claim last_fate(name, added, from, to)
    == last_fate(name, added, from, newest_in(hasher, hasher.bucket(name), added, to))

  if to > 0 { other_buckets_are_skipped(hasher, name, added, from, to - 1) }
}

proof fn looking_further_back(name: Name, added: [(Name, Fate)], earlier: Int, from: Int, to: Int) {
  require 0 <= earlier <= from, to <= added.size
  claim last_fate(name, added, from, to) is none
    or last_fate(name, added, from, to) == last_fate(name, added, earlier, to)

  if to > from { looking_further_back(name, added, earlier, from, to - 1) }
}

proof fn others_are_kept(added: [(Name, Fate)], name: Name, fate: Fate, capacity: Int) {
  require capacity >= 1

  spec (size, longer) = (added.size, added + [(name, fate)])
  spec (from, next_from) = (max(size - capacity, 0), max(size + 1 - capacity, 0))
  claim every other: Name {
    other == name
      or (last_fate(other, longer, 0, size + 1) == last_fate(other, added, 0, size)
        and (last_fate(other, longer, next_from, size + 1) is none
          or last_fate(other, longer, next_from, size + 1) == last_fate(other, added, from, size)))
  } by {
    looking_further_back(other, added, from, next_from, size)
  }
}
