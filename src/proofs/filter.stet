// Why the search finds the first place where the prefix stands.

part of filter

// Whether the text ends with this much of the prefix.
spec fn is_match(text: [u8], prefix: [u8], size: Int) -> Bool {
  0 <= size <= min(text.size, prefix.size) and text[text.size - size..] == prefix[..size]
}

spec fn is_longest_match(text: [u8], prefix: [u8], size: Int) -> Bool {
  is_match(text, prefix, size)
    and every longer in size + 1..prefix.size + 1 { not is_match(text, prefix, longer) }
}

// A match's fallback is the longest that's left when its first byte is given up.
spec fn are_fallbacks(prefix: [u8], fallbacks: [Size], count: Int) -> Bool {
  every size in 1..min(count, min(prefix.size, fallbacks.size)) {
    is_longest_match(prefix[1..size], prefix, fallbacks[size])
  }
}

// What `matched` says of the line so far.
spec fn is_progress(text: [u8], prefix: [u8], matched: Int) -> Bool {
  if channel.has_prefix(text, prefix) {
    matched == prefix.size
  } else {
    matched < prefix.size and is_longest_match(text, prefix, matched)
  }
}

proof fn line_starts(prefix: [u8]) { claim is_progress([], prefix, 0) }

proof fn shorter_matches(text: [u8], prefix: [u8], size: Int) {
  require size > 0, is_match(text, prefix, size)
  claim every shorter in 0..size {
    is_match(text, prefix, shorter) == is_match(prefix[1..size], prefix, shorter)
  }
}

proof fn search_goes_on(done: [u8], prefix: [u8], byte: u8, matched: Int) {
  spec text = channel.unended(done)

  require channel.has_no_ending(prefix), not channel.has_prefix(text, prefix)
  require is_longest_match(text + [byte], prefix, matched)

  claim is_progress(channel.unended(done + [byte]), prefix, matched)
  claim channel.addressed(done + [byte], prefix) == channel.addressed(done, prefix)
}
