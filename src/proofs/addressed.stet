// What `addressed` makes of whole lines.

part of channel

// A line without the prefix adds nothing to what's read, so it never changes a slot or an answer,
// and isn't counted as damaged. Nor does it change how the lines after it are read.
pub proof fn others_are_ignored(before: [u8], other: [u8], ending: u8, after: [u8], prefix: [u8]) {
  require unended(before).is_empty(), has_no_ending(other), is_ending(ending)
  require not has_prefix(other, prefix)
  claim addressed(before + other + [ending] + after, prefix) == addressed(before + after, prefix)

  no_line_ends([], other)
  start_is_dropped(other, prefix)
  lines_are_apart(other + [ending], after, prefix)
  lines_are_apart(before, other + [ending] + after, prefix)
}

// Of a line that has the prefix, what's read is all that follows the first place where it stands.
pub proof fn first_place_counts(front: [u8], prefix: [u8], rest: [u8], ending: u8) {
  require has_no_ending(front + prefix + rest), is_ending(ending)
  require every at in 0..front.size { not stands_at(front + prefix, prefix, at) }
  claim addressed(front + prefix + rest + [ending], prefix) == rest + [ending]

  spec start = front + prefix
  no_line_ends([], start)
  prove stands_at(start, prefix, front.size)
  start_is_dropped(start, prefix)
  rest_is_kept(start, prefix, rest)
}

// Lines that were written with a prefix, in any order and with any repeats, are read with that
// prefix as the pieces that they carry.
pub proof fn prefixed_lines_are_read_back(lines: [List<u8>], carried: [Piece], prefix: [u8]) {
  require lines.size == carried.size, every i in 0..lines.size { is_line_of(lines[i], carried[i]) }
  require has_no_ending(prefix)
  claim pieces(readings(addressed(lines.flat_map(rest => prefix + rest), prefix))) == carried

  prefixes_come_off(lines, prefix)
  lines_are_read_back(lines, carried)
}

// This holds for requests as well as pieces.
pub proof fn prefixes_come_off(lines: [List<u8>], prefix: [u8]) {
  require has_no_ending(prefix)
  require every rest in lines { rest.last() == '\n' and has_no_ending(rest[..rest.size - 1]) }

  spec text = lines.flat_map(rest => prefix + rest)
  claim addressed(text, prefix) == lines.flat_map(each_line => each_line)
    and unended(text).is_empty()

  decreases lines.size

  if lines.last() is some(last) {
    earlier = lines[..lines.size - 1].flat_map(rest => prefix + rest)
    prefixes_come_off(lines[..lines.size - 1], prefix)
    first_place_counts([], prefix, last[..last.size - 1], '\n')
    lines_are_apart(earlier, prefix + last, prefix)
  }
}

pub proof fn no_prefix_keeps_all(text: [u8]) {
  claim addressed(text, []) == text
  decreases text.size

  if not text.is_empty() { no_prefix_keeps_all(text[..text.size - 1]) }
}

pub proof fn lines_are_apart(a: [u8], b: [u8], prefix: [u8]) {
  require unended(a).is_empty()
  claim addressed(a + b, prefix) == addressed(a, prefix) + addressed(b, prefix)
  decreases b.size

  if not b.is_empty() {
    lines_are_apart(a, b[..b.size - 1], prefix)
    cuts_are_harmless(a, b[..b.size - 1])
  }
}

// Nothing is read until the prefix has ended.
proof fn start_is_dropped(start: [u8], prefix: [u8]) {
  require has_no_ending(start)
  require every at in 0..start.size - prefix.size { not stands_at(start, prefix, at) }
  claim addressed(start, prefix).is_empty()
  decreases start.size

  if not start.is_empty() {
    shorter = start[..start.size - 1]
    no_line_ends([], shorter)
    start_is_dropped(shorter, prefix)
  }
}

pub proof fn rest_is_kept(done: [u8], prefix: [u8], rest: [u8]) {
  require has_prefix(unended(done), prefix), has_no_ending(rest)
  claim addressed(done + rest, prefix) == addressed(done, prefix) + rest
  claim has_prefix(unended(done + rest), prefix)
  decreases rest.size

  if rest.last() is some(last) {
    rest_is_kept(done, prefix, rest[..rest.size - 1])
    prefix_comes(unended(done + rest[..rest.size - 1]), prefix, last)
  }
}

pub proof fn prefix_comes(text: [u8], prefix: [u8], byte: u8) {
  claim has_prefix(text + [byte], prefix)
    == (has_prefix(text, prefix) or stands_at(text + [byte], prefix, text.size + 1 - prefix.size))
}
