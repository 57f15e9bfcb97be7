// `chunker encode`: reads each frame whole, and prints its lines. Given many files, it encodes
// groups of them on all cores, and prints each group's lines in its turn.

import cli
import cores
import io
import ./encoder
import ./layout { Layout }
import ./line
import ./messages { Oversized }

pub data Options {
  line_length: line.Length = 80,  // the longest line to print, counting its prefix and line feed
  first_id: u16 = 0,              // the first frame's id; the others count up from it
  prefix: cli.AnyText?,           // text to put in front of each line
}

pub Options is cli.Cli {
  line_length as "-l --line-length N", first_id as "--first-id N", prefix as "--prefix TEXT"
}

const group_size = 16

// No more than this much of a group's text is made ahead of its turn.
const max_text_ahead = 1024 * 1024

// The lines of a group's first files. Those at the positions `next..end` are still to be encoded.
type Group { text: List<u8>, next: Size, end: Size }

pub fn run(files: [cli.File], options: Options) -> u8 {
  layout = Layout.given(options.line_length, options.prefix)
  if options.first_id + files.size - 1 > u16.max_value() {
    return messages.report_failure("the frames' ids would go past {u16.max_value()}")
  }

  encode_all(files, options.first_id, layout) catch e {
    return match e {
      io.Error(reason) => messages.report_failure("{reason}")
      Oversized(input) => input.report()
    }
  }

  0
}

fn encode_all(files: [cli.File], first_id: u16, layout: Layout) {
  if files.is_empty() {
    io.with_stdout(print => encode(io.stdin(), first_id, layout, print))
  } else if files.size <= group_size {
    finish(Group { text: [], next: 0, end: files.size }, files, first_id, layout)
  } else {
    cores.fold(
      List.filled_by(files.size.ceil_div(group_size), number => number * group_size),
      :in_order,
      (),
      first => encode_ahead(files, first, first_id, layout),
      (edit _, take group) => finish(group, files, first_id, layout),
    )
  }
}

// Encodes as much of a group as is harmless to do early. It stops at a pipe, which can be read only
// once, at a large file and at any failure, and leaves those to `finish`.
fn encode_ahead(files: [cli.File], first: Size, first_id: u16, layout: Layout) -> Group {
  end = min(first + group_size, files.size)
  var sizes = List<Size>(), text_size = 0
  for file in files[first..end] {
    some(stat) = io.stat(file.path()) catch _ { none } else break
    if stat.kind != :file or stat.size > encoder.max_frame_size(layout.room()) { break }
    bound = encoder.max_text_size(stat.size, layout)
    if text_size + bound > max_text_ahead { break }
    text_size += bound
    sizes.push(stat.size)
  }

  var text = List<u8>(), next = first
  text.reserve(text_size)
  for size in sizes {
    bytes = io.read(files[next].path(), max_bytes: size) catch _ { break }
    id = u16(first_id + next)
    encoder.encode(bytes, id, layout, part => text.extend(part)) catch _ {
      panic("the file's size was checked")
    }

    next += 1
  }

  Group { text, next, end }
}

fn finish(group: Group, files: [cli.File], first_id: u16, layout: Layout) {
  io.with_stdout(print => {
    print(group.text)
    for position in group.next..group.end {
      input = io.reader(files[position].path())
      encode(input, u16(first_id + position), layout, print)
    }
  })
}

fn encode(take input: io.Reader, id: u16, layout: Layout, print: fn([u8]) fails io.Error) {
  // One byte too many is enough to refuse a frame, so an endless input can't fill the memory.
  _ = input.fill(encoder.max_frame_size(layout.room()) + 1)
  encoder.encode(input.buffered(), id, layout, print) catch encoder.TooLarge(e) {
    fail Oversized {
      source: input.name,
      max_size: e.max_size,
      limit: "the limit at this line length",
    }
  }
}
