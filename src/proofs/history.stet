// Why a frame's age changes just as its place's does.

part of history

// Adding a frame makes it the newest, and ages just those that were newer than it.
proof fn others_age(added: [(Name, Fate)], name: Name, fate: Fate) {
  spec longer = added + [(name, fate)]
  claim last_fate(name, longer) == fate and age(name, longer) == 0
  claim every other: Name {
    other == name or last_fate(other, longer) == last_fate(other, added)
  }

  claim every other: Name {
    if other != name and last_fate(other, added) is not none {
      age(other, longer)
        == age(other, added)
          + Int(last_fate(name, added) is none or age(other, added) < age(name, added))
    }
  } by {
    one_came_last(other, name, added)
    later_is_newer(other, name, added)
    later_is_newer(name, other, added)
  }
}

proof fn one_came_last(a: Name, b: Name, added: [(Name, Fate)]) {
  claim if a != b and last_fate(a, added) is not none and last_fate(b, added) is not none {
    added_since(a, added).has(b) or added_since(b, added).has(a)
  }

  if added.size > 0 { one_came_last(a, b, added[..added.size - 1]) }
}

proof fn later_is_newer(earlier: Name, later: Name, added: [(Name, Fate)]) {
  claim if added_since(earlier, added).has(later) {
    last_fate(later, added) is not none and age(later, added) < age(earlier, added)
  }

  spec (more, fewer) = (added_since(earlier, added), added_since(later, added).with_key(later))
  later_has_fewer_since(earlier, later, added)
  if more.has(later) { pigeonhole(fewer.keys(), name => name, more.keys()) }
}

proof fn later_has_fewer_since(earlier: Name, later: Name, added: [(Name, Fate)]) {
  claim if added_since(earlier, added).has(later) {
    last_fate(later, added) is not none and every name: Name {
      if added_since(later, added).has(name) { added_since(earlier, added).has(name) }
    }
  }

  if added.size > 0 {
    later_has_fewer_since(earlier, later, added[..added.size - 1])
  }
}
