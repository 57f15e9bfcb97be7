// The command line. Each command has a module of its own.

import cli
import io
import ./decode_command
import ./encode_command
import ./measure_command
import ./messages
import ./resend_command

// Moves binary frames over a channel that carries only short lines of text.
type Command =
  // print each file, or standard input, as the lines of one frame
  | encode(files: List<cli.File>, encode_command.Options)
  // read lines from standard input, and save each frame that they complete
  | decode(decode_command.Options)
  // read a decoder's requests from standard input, and print the lines that they ask for
  | resend(files: resend_command.Files, resend_command.Options)
  // time encoding and decoding on this machine, against the channel's rate
  | measure(measure_command.Options)

Command is cli.Cli

pub fn main() -> u8 {
  run(cli.read<Command>(messages.program, prints_help: false)) catch e {
    if e.reason is :help { print_help(e.help) } else { cli.report(e) }
  }
}

// Left to `cli`, this would exit with 101 if the output failed.
fn print_help(lines: [LogLine]) -> u8 {
  io.with_stdout(print => for text in lines { print("{text}\n") }) catch e {
    return messages.report_failure("{e}")
  }

  0
}

// Fails if an option is wrong, before anything is read or written.
fn run(command: Command) -> u8 {
  match command {
    :encode(files, options) => encode_command.run(files, options)
    :decode(options) => decode_command.run(options)
    :resend(files, options) => resend_command.run(files, options)
    :measure(options) => measure_command.run(options)
  }
}
