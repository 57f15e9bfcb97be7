// How lines are laid out for the channel: each starts with a prefix, and all of it fits a limit.

import cli
import system
import ./line
import ./messages

// This is empty if lines have no prefix.
pub type Prefix = List<u8> where not it.has('\r') and not it.has('\n')

// Reads `--prefix` as just the bytes that were typed, even if they aren't UTF-8.
pub fn given_prefix(option: cli.AnyText?) -> Prefix {
  text = option else return []
  if Prefix.of(system.raw_name_bytes(text.text())) is some(prefix) and not prefix.is_empty() {
    return prefix
  }

  fail messages.wrong_option("--prefix can't be empty, or have a CR or an LF in it")
}

pub data Layout { length: line.Length, prefix: Frozen<Prefix> }
  where length - prefix.size >= line.min_length

pub fn Layout.new(length: line.Length, take prefix: Prefix = []) -> Layout {
  require length - prefix.size >= line.min_length

  Layout { length, prefix: Frozen.of(prefix) }
}

// Reads `--line-length` and `--prefix`, for a command that writes lines.
pub fn Layout.given(length: line.Length, option: cli.AnyText?) -> Layout {
  claim if succeeds { result.length == length }

  prefix = given_prefix(option)
  shortest = prefix.size + line.min_length
  if length < shortest {
    fail messages.wrong_option("--line-length has to be at least {shortest} with this --prefix")
  }

  Layout(length, prefix)
}

// The length that's left for a line's base64 and its line feed.
pub fn Layout.room(self) -> line.Length { @length - @prefix.size }

// Passes the prefix to `emit`, if there is one, and then the rest of the line.
pub inline fn Layout.write<E>(self, text: [u8], emit: fn([u8]) fails E) {
  proved require @prefix.size + text.size <= @length

  if not @prefix.is_empty() { emit(@prefix) }
  emit(text)
}
