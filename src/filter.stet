// Keeps what follows the prefix in each line that has it, and drops all else.
//
// The search is Knuth, Morris and Pratt's, which never looks back at the input. So a read may end
// anywhere, and any amount of other text takes no memory and only linear time.

part proofs/filter

import ./channel
import ./layout { Prefix }
import ./line

pub type Filter {
  pub readonly prefix: Prefix,
  // For each size of match, the next smaller one that's also there, to try if it can't go on.
  fallbacks: List<Size>,
  // How much of the prefix the input ends with. Once that's all of it, it stays to the line's end.
  matched: Size = 0,
  pub readonly heard: ProofOnly<List<u8>> = proof_only([]),  // All the input so far.
}
  claim @fallbacks.size == @prefix.size and are_fallbacks(@prefix, @fallbacks, @prefix.size)
  claim is_progress(channel.unended(@heard), @prefix, @matched)

pub fn Filter.new(take prefix: Prefix) -> Filter {
  claim result.prefix == old prefix and result.heard.is_empty()

  var fallbacks = List.filled(prefix.size, Size(0))
  for size in 2..prefix.size {
    invariant fallbacks.size == prefix.size and are_fallbacks(prefix, fallbacks, size)

    fallbacks[size] = advance(
      prefix,
      fallbacks,
      fallbacks[size - 1],
      prefix[size - 1],
      proof_only(prefix[1..size - 1]),
    )
  }

  Filter { prefix, fallbacks }
}

// Takes the next part of the input. Moves what it keeps to the front, and returns that size.
pub fn Filter.keep(edit self, edit text: [u8]) -> Size {
  claim never allocates
  claim never frees
  claim never panics
  claim terminates

  // Wherever the input was cut, it keeps just what `channel` says.
  claim result <= text.size and @prefix == old @prefix and @heard == old @heard + old text
  claim channel.addressed(@heard, @prefix)
    == channel.addressed(old @heard, @prefix) + text[..result]

  spec (before, input) = (@heard, text)
  @heard = proof_only(@heard + text)
  if @prefix.is_empty() {
    proof channel.no_prefix_keeps_all(before)
    proof channel.no_prefix_keeps_all(before + input)
    prove channel.stands_at(channel.unended(before + input), @prefix, 0)
    return text.size
  }

  var at: Size = 0, size: Size = 0
  while at < text.size {
    invariant size <= at <= text.size and text[at..] == input[at..]
    invariant is_progress(channel.unended(before + input[..at]), @prefix, @matched)
    invariant channel.addressed(before + input[..at], @prefix)
      == channel.addressed(before, @prefix) + text[..size]
    decreases text.size - at

    spec done = before + input[..at]
    if @matched < @prefix.size {
      @matched = advance(@prefix, @fallbacks, @matched, text[at], proof_only(channel.unended(done)))
      proof search_goes_on(done, @prefix, text[at], @matched)
      prove before + input[..at + 1] == done + [text[at]]
      at += 1
    } else {
      var end = at + text[at..].find_in_or_end(line.endings)
      proof channel.rest_is_kept(done, @prefix, input[at..end])
      prove before + input[..end] == done + input[at..end]
      if end < text.size {
        proof line_starts(@prefix)
        prove before + input[..end + 1] == before + input[..end] + [input[end]]
        end += 1
        @matched = 0
      }

      text.copy_items(at, size, end - at)
      size += end - at
      at = end
    }
  }

  size
}

// How much of the prefix is matched after one more byte. A line's ending matches none of it.
inline fn advance(
  prefix: [u8],
  fallbacks: [Size],
  matched: Size,
  byte: u8,
  text: ProofOnly<List<u8>>,
) -> Size {
  proved require matched < prefix.size == fallbacks.size
  proved require are_fallbacks(prefix, fallbacks, matched + 1),
    is_longest_match(text, prefix, matched)
  claim is_longest_match(text + [byte], prefix, result) and result <= matched + 1

  var size = matched
  while prefix[size] != byte {
    invariant size <= matched and is_match(text, prefix, size)
    invariant every longer in size + 1..prefix.size {
      not (is_match(text, prefix, longer) and prefix[longer] == byte)
    }

    decreases size

    if size == 0 { return 0 }

    // The shorter matches lie within this one, so the prefix alone says which they are.
    proof shorter_matches(text, prefix, size)
    size = fallbacks[size]
  }

  size + 1
}
