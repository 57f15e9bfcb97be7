import ./helpers { crowding }

type Few = Int where 0 <= it < 5

// These five names fall in two buckets.
fn crowded_name(which: Few) -> Name { Name { id: 0, checksum: u64(which * bucket_count / 2) } }

test "it finds just the entries that are listed" (steps: List<(Few, Few)>) {
  var directory = Directory(5, crowding), listed = Map<Int, Name>()
  for (number, which) in steps {
    if listed.swap_remove(number) is some(name) {
      directory.remove(name, number)
    } else {
      listed[number] = crowded_name(which)
      directory.add(crowded_name(which), number)
    }

    for wanted in 0..5 {
      for name in [crowded_name(0), crowded_name(1)] {
        is_listed =
          listed.get(wanted) is some(other) and crowding.bucket(other) == crowding.bucket(name)
        expect (directory.find(name, found => found == wanted) == wanted) == is_listed
      }
    }
  }
}
