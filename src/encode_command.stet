// `chunker encode`: reads each frame whole, and prints its lines.

import cli
import io
import ./encoder
import ./line

pub data Options {
  line_length: line.Length = 80,  // the longest line to print, counting its line feed
  first_id: u16 = 0,              // the first frame's id; the others count up from it
}

pub Options is cli.Cli {
  line_length as "-l --line-length N", first_id as "--first-id N"
}

type TooLarge { source: Text, max_size: Int }

pub fn run(files: [cli.File], options: Options) -> u8 {
  if options.first_id + files.size - 1 > u16.max_value() {
    return io.report(2, "chunker: the frames' ids would go past {u16.max_value()}")
  }

  io.with_stdout(print => {
    if files.is_empty() {
      encode(io.stdin(), options.first_id, options.line_length, print)
    }

    for position, file in files {
      encode(io.reader(file.path()), u16(options.first_id + position), options.line_length, print)
    }
  }) catch e {
    return match e {
      io.Error(reason) => io.report(2, "chunker: {reason}")
      TooLarge(frame) => io.report(
        2,
        "chunker: {frame.source} is over {frame.max_size} bytes, the limit at this line length",
      )
    }
  }

  0
}

fn encode(take input: io.Reader, id: u16, length: line.Length, print: fn([u8]) fails io.Error) {
  // One byte too many is enough to refuse a frame, so an endless input can't fill the memory.
  _ = input.fill(encoder.max_frame_size(length) + 1)
  encoder.encode(input.buffered(), id, length, print) catch encoder.TooLarge(e) {
    fail TooLarge { source: input.name, max_size: e.max_size }
  }
}
