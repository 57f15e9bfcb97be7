// Why a bucket's chain passes through just the entries that are listed in it.

part of directory

// An entry's bucket, or -1 if it isn't listed. Ranks fall along a chain, and its end has rank 0.
spec data Place { bucket: Int, rank: Int }

spec fn unlisted() -> (Name?, Place) { (none, Place { bucket: -1, rank: 1 }) }

spec fn rank_of(places: [Place], link: Int) -> Int {
  if 0 < link <= places.size { places[link - 1].rank } else { 0 }
}

spec fn stays_in(places: [Place], link: Int, bucket: Int) -> Bool {
  link == 0 or (0 < link <= places.size and places[link - 1].bucket == bucket)
}

// Each link leads to the highest rank that's left in its bucket.
spec fn are_linked(first: [u32], next: [u32], places: [Place]) -> Bool {
  next.size == places.size
    and (every bucket, link in first { stays_in(places, link, bucket) })
    and (every number, place in places {
      place.rank > 0
        and if place.bucket >= 0 {
          place.bucket < first.size
            and place.rank <= rank_of(places, first[place.bucket])
            and stays_in(places, next[number], place.bucket)
            and rank_of(places, next[number]) < place.rank
        }
    })
    and every a in 0..places.size {
      every b in 0..places.size {
        if a != b and places[a].bucket == places[b].bucket >= 0 {
          places[b].rank > places[a].rank or places[b].rank <= rank_of(places, next[a])
        }
      }
    }
}
