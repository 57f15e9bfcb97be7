// Finds a frame's open slots by its name, so that a line costs the same however many are open.

import ./frame { Hasher, Name }

// A link is a slot's number plus 1, or 0 at the end of a chain.
pub type Directory {
  hasher: Hasher,
  first: List<u32>,  // For each bucket, the link to the slot that was added last.
  next: List<u32>,   // For each slot, the link to the one that was added before it.
} where first.size == frame.bucket_count, next.size < u32.max_value()
  claim every link in @first { link <= @next.size }
  claim every link in @next { link <= @next.size }

pub fn Directory.new(slot_count: Size, hasher: Hasher) -> Directory {
  Directory {
    hasher,
    first: List.filled(frame.bucket_count, u32(0)),
    next: List.filled(slot_count, u32(0)),
  }
}

pub fn Directory.slot_count(self) -> Size { @next.size }

// Lists a slot that isn't listed yet.
pub fn Directory.add(edit self, name: Name, number: Size) {
  require number < @slot_count()

  @next[number] = replace(edit @first[@hasher.bucket(name)], u32(number + 1))
}

// Takes out a slot that was added under this name.
pub fn Directory.remove(edit self, name: Name, number: Size) {
  require number < @slot_count()

  if @find(name, other => @next[other] == number + 1) is some(before) {
    @next[before] = @next[number]
  } else {
    @first[@hasher.bucket(name)] = @next[number]
  }
}

// Returns a slot that passes the test. It tries all that have this name, and maybe some others.
pub inline fn Directory.find(self, name: Name, is_wanted: fn(Size) -> Bool) -> Size? {
  var link = @first[@hasher.bucket(name)]
  for _ in 0..@slot_count() {
    if link == 0 { break }
    if is_wanted(link - 1) { return link - 1 }
    link = @next[link - 1]
  }

  none
}
