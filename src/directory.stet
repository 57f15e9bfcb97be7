// Finds numbered entries by a frame's name, so that a line costs the same however many there are.
// The pool lists its open slots in one, and the history the frames that it remembers.

part proofs/directory

import ./frame { Name }

const bucket_bits = 14
pub const bucket_count = 1 << bucket_bits

// Spreads names over a hash table's buckets. A sender who could tell which names share a bucket
// could make every line search the whole table, so each decoder draws its own multipliers.
pub data Hasher { id_multiplier: u64, checksum_multiplier: u64 }

pub fn Hasher.random() -> Hasher {
  Hasher { id_multiplier: random_odd(), checksum_multiplier: random_odd() }
}

fn random_odd() -> u64 { u64(Random.below(Int.max_value())) * 2 + 1 }

pub fn Hasher.bucket(self, name: Name) -> Size {
  mixed = u64(name.id) *% @id_multiplier +% name.checksum *% @checksum_multiplier
  Int(mixed >> (64 - bucket_bits))
}

// A link is an entry's number plus 1, or 0 at the end of a chain.
pub type Directory {
  hasher: Hasher,
  first: List<u32>,  // For each bucket, the link to the entry that was added last.
  next: List<u32>,  // For each entry, the link to the one that was added before it.
  pub readonly names: ProofOnly<List<Name?>>,  // What each entry is listed under, if it is.
  places: ProofOnly<List<Place>>,
} where first.size == bucket_count, next.size < u32.max_value()
  claim every link in @first { link <= @next.size }
  claim every link in @next { link <= @next.size }
  claim @names.size == @places.size == @next.size
  claim every number, name in @names {
    @places[number].bucket == if name is some(listed) { @hasher.bucket(listed) } else { -1 }
  }
  claim are_linked(@first, @next, @places)

pub fn Directory.new(capacity: Size, hasher: Hasher) -> Directory {
  claim result.names.size == capacity and every name in result.names { name is none }

  Directory {
    hasher,
    first: List.filled(bucket_count, u32(0)),
    next: List.filled(capacity, u32(0)),
    names: proof_only(range_list(0, capacity).map(_ => unlisted().0)),
    places: proof_only(range_list(0, capacity).map(_ => unlisted().1)),
  }
}

// Every entry's number is below this.
pub fn Directory.capacity(self) -> Size { @next.size }

pub fn Directory.add(edit self, name: Name, number: Size) {
  require number < @capacity()
  proved require @names[number] is none
  claim @names == (old @names).with_item_at(number, some(name))

  bucket = @hasher.bucket(name)
  @places = proof_only(
    @places.with_item_at(number, Place { bucket, rank: rank_of(@places, @first[bucket]) + 1 })
  )
  @names = proof_only(@names.with_item_at(number, some(name)))
  @next[number] = replace(edit @first[bucket], u32(number + 1))
}

pub fn Directory.remove(edit self, name: Name, number: Size) {
  require number < @capacity()
  proved require @names[number] == name
  claim @names == (old @names).with_item_at(number, unlisted().0)

  bucket = @hasher.bucket(name)
  var link = @first[bucket]
  if link == number + 1 {
    @first[bucket] = @next[number]
  } else {
    while @next[link - 1] != number + 1 {
      invariant 0 < link <= @next.size and @places[link - 1].bucket == bucket
      invariant rank_of(@places, link) > @places[number].rank
      decreases rank_of(@places, link)

      link = @next[link - 1]
    }

    @next[link - 1] = @next[number]
  }

  @places = proof_only(@places.with_item_at(number, unlisted().1))
  @names = proof_only(@names.with_item_at(number, unlisted().0))
}

// Returns a listed entry that passes the test. It tries all that have this name, and maybe others.
pub inline fn Directory.find(self, name: Name, is_wanted: fn(Size) -> Bool) -> Size? {
  claim if result is some(number) {
    number < @names.size and @names[number] is not none and is_wanted(number)
  }

  claim if result is none {
    every number in 0..@capacity() { @names[number] != name or not is_wanted(number) }
  }

  var link = @first[@hasher.bucket(name)]
  while link != 0 {
    invariant link <= @next.size and (link == 0 or @places[link - 1].bucket == @hasher.bucket(name))
    invariant every number in 0..@capacity() {
      @names[number] != name
        or @places[number].rank <= rank_of(@places, link)
        or not is_wanted(number)
    }

    decreases rank_of(@places, link)

    if is_wanted(link - 1) { return link - 1 }
    link = @next[link - 1]
  }

  none
}
