// Keeps what follows the prefix in each line that has it, and drops all else.
//
// The search is Knuth, Morris and Pratt's, which never looks back at the input. So a read may end
// anywhere, and any amount of other text takes no memory and only linear time.

import ./decoder { line_endings }
import ./layout { Prefix }

pub type Filter {
  pub readonly prefix: Prefix,
  // For each size of match, the next smaller one that's also there, to try if it can't go on.
  fallbacks: List<Size>,
  // How much of the prefix the input ends with. Once that's all of it, it stays to the line's end.
  matched: Size = 0,
}

pub fn Filter.new(take prefix: Prefix) -> Filter {
  var fallbacks = List.filled(prefix.size, Size(0))
  for size in 2..prefix.size {
    fallbacks[size] = advance(prefix, fallbacks, fallbacks[size - 1], prefix[size - 1])
  }

  Filter { prefix, fallbacks }
}

// Takes the next part of the input. Moves what it keeps to the front, and returns that size.
pub fn Filter.keep(edit self, edit text: [u8]) -> Size {
  if @prefix.is_empty() { return text.size }

  var at: Size = 0, size: Size = 0
  while at < text.size {
    if @matched < @prefix.size {
      @matched = advance(@prefix, @fallbacks, @matched, text[at])
      at += 1
    } else {
      var end = at + text[at..].find_in_or_end(line_endings)
      if end < text.size {
        end += 1
        @matched = 0
      }

      text.copy_items(at, size, end - at)
      size += end - at
      at = end
    }
  }

  size
}

// How much of the prefix is matched after one more byte. A line's ending matches none of it.
inline fn advance(prefix: [u8], fallbacks: [Size], matched: Size, byte: u8) -> Size {
  var size = matched
  while prefix[size] != byte {
    if size == 0 { return 0 }
    size = fallbacks[size]
  }

  size + 1
}
