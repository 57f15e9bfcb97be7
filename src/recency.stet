// Keeps some numbered places in order of their last use, in fixed memory. They're linked in a
// circle, so the oldest comes straight after the newest.

pub type Count = Int where 1 <= it <= 65_536

pub type Recency {
  newer: List<u16>,
  older: List<u16>,
  pub readonly oldest: u16,

  // For each place, how many others have been used since it was.
  pub readonly ages: ProofOnly<List<Int>>,
}
  claim @newer.size == @older.size == @ages.size, @oldest < @ages.size <= 65_536
  claim @ages[@oldest] == @ages.size - 1
  claim every age in @ages { 0 <= age < @ages.size }
  claim every a in 0..@ages.size {
    every b in 0..@ages.size { a == b or @ages[a] != @ages[b] }
  }
  claim every place, link in @newer {
    link < @ages.size and comes_before(@ages[place], @ages[link], @ages.size)
  }
  claim every place, link in @older {
    link < @ages.size and comes_before(@ages[link], @ages[place], @ages.size)
  }

spec fn comes_before(age: Int, next_age: Int, count: Int) -> Bool {
  next_age == if age == 0 { count - 1 } else { age - 1 }
}

// What an age becomes when the place of another age, or the same, is used.
pub spec fn aged(age: Int, used_age: Int) -> Int {
  if age == used_age { 0 } else if age < used_age { age + 1 } else { age }
}

// At first, place 0 is the oldest.
pub fn Recency.new(count: Count) -> Recency {
  claim result.ages.size == count

  Recency {
    newer: List.filled_by(count, place => u16(if place == count - 1 { 0 } else { place + 1 })),
    older: List.filled_by(count, place => u16(if place == 0 { count - 1 } else { place - 1 })),
    oldest: 0,
    ages: proof_only(range_list(0, count).map(place => count - 1 - place)),
  }
}

// Makes this place the newest.
pub fn Recency.renew(edit self, place: u16) {
  proved require place < @ages.size
  claim @ages.size == old @ages.size
  claim every each, age in @ages { age == aged((old @ages)[each], (old @ages)[place]) }

  (before, after) = (@older[place], @newer[place])
  if place == @oldest {
    @oldest = after
  } else {
    @newer[before] = after
    @older[after] = before
    newest = @older[@oldest]
    @newer[newest] = place
    @older[place] = newest
    @newer[place] = @oldest
    @older[@oldest] = place
  }

  @ages = proof_only(@ages.map(age => aged(age, @ages[place])))
}
