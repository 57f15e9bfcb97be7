import ./directory { bucket_count }
import ./helpers { crowding }

type Few = Int where 0 <= it < 3
type SmallCapacity = Int where 1 <= it <= 6

// These nine names fall in two buckets.
fn crowded_name(a: Few, b: Few) -> Name {
  Name { id: u16(a * bucket_count), checksum: u64(b * bucket_count / 2) }
}

test "it answers as a list of the last few frames does" (
  capacity: SmallCapacity,
  steps: List<(Few, Few, Fate)>,
) {
  var history = History(capacity, crowding), recent = List<(Name, Fate)>()
  for (a, b, fate) in steps {
    history.add(crowded_name(a, b), fate)
    recent.retain(entry => entry.0 != crowded_name(a, b))
    recent.push((crowded_name(a, b), fate))
    for i in 0..9 {
      name = crowded_name(i / 3, i % 3)
      expected = recent.last_items(capacity).first_where(entry => entry.0 == name)
      expect history.fate(name) == expected.map(entry => entry.1)
      expect history.lost_names().has(name) == (expected is some((_, :lost)))
    }
  }
}

test "names that share a bucket are told apart by any one bit" {
  name = Name { id: 0, checksum: 0 }
  bit = each(0..80)
  other = if bit < 64 {
    Name { ..name, checksum: u64(1) << bit }
  } else {
    Name { ..name, id: u16(1) << (bit - 64) }
  }

  var history = History(4, Hasher { id_multiplier: 0, checksum_multiplier: 0 })
  history.add(name, :released)
  expect history.fate(other) is none
  history.add(other, :lost)
  expect history.fate(name) == :released and history.fate(other) == :lost
}

test "a new history knows no frame, not even one whose name is all zeros" {
  expect History(4, crowding).fate(Name { id: 0, checksum: 0 }) is none
}

test "a full history remembers a frame for every id" {
  var history = History(full_size, Hasher.random())
  for id in 0..65_536 { history.add(Name { id: u16(id), checksum: 7 }, :released) }
  for id in 0..65_536 {
    expect history.fate(Name { id: u16(id), checksum: 7 }) == :released
  }
}
