// `chunker measure`: times encoding and decoding in memory, and compares them with a line's rate.

import cli
import io
import random
import extra/timing
import ./decoder { Decoder }
import ./encoder
import ./layout { Layout }
import ./line
import ./messages

type Baud = Int where it >= 1

pub data Options {
  line_length: line.Length = 80,  // the longest line, counting its line feed
  baud: Baud = 115_200,           // the channel's rate, at ten bits for each character
}

pub Options is cli.Cli { line_length as "-l --line-length N", baud as "--baud N" }

// When their lines are shuffled, these frames fill as many slots as `decode` has by default.
const frame_count = 64
const frame_size = 4096

pub fn run(options: Options) -> u8 {
  var rng = random.new(1)
  frames = List.filled_by(frame_count, _ => List.filled_by(frame_size, _ => u8(rng.below(256))))
  text = encode_all(frames, options.line_length)
  var lines = text.trim_end().split('\n').map(each_line => concat([each_line, "\n"]))
  rng.shuffle(edit lines)

  to_encode = timing.inputs([frames])
  to_decode = [
    ("decode in order", timing.inputs([text])),
    ("decode shuffled", timing.inputs([lines.flatten()])),
  ]
  report = timing.run(timing.Options { time_per_case: 200ms, rounds: 20 }, (edit bench) => {
    bench.time("encode", to_encode, input => encode_all(input, options.line_length))
    for (name, inputs) in to_decode {
      bench.time_with_setup(
        name,
        inputs,
        input => (Decoder(frame_count, frame_size), copy input),
        (take prepared) => decode_all(prepared.0, prepared.1),
      )
    }
  })

  var keeps_pace = true, summaries = ""
  for case in report.cases {
    per_second = F64(text.size) / case.median() * 1e9
    summaries.add("{summary(case.name, per_second, options.baud)}\n")
    if line_multiple(per_second, options.baud) < 1.0 { keeps_pace = false }
  }

  io.with_stdout(print => print(summaries)) catch e { return messages.report_failure("{e}") }
  if keeps_pace { 0 } else { 1 }
}

fn encode_all(frames: [List<u8>], length: line.Length) -> List<u8> {
  layout = Layout(length)
  var text = List<u8>()
  for id, bytes in frames {
    encoder.encode(bytes, u16(id), layout, each_line => text.extend(each_line)) catch _ {
      panic("a sample frame fits at any line length")
    }
  }

  text
}

// Returns how many frames were released.
fn decode_all(take decoder: Decoder, text: [u8]) -> Int {
  released = decoder.count_released(text)
  if released != frame_count { panic("every sample frame comes through") }
  released
}

fn line_multiple(characters_per_second: F64, baud: Baud) -> F64 {
  characters_per_second * 10.0 / F64(baud)
}

fn summary(name: Str, characters_per_second: F64, baud: Baud) -> Text {
  megabytes = (characters_per_second / 1e6).to_fixed(1)
  multiple = line_multiple(characters_per_second, baud).to_fixed(1)
  "{name.pad_end(16)}{megabytes.pad_start(7)} MB/s of text, {multiple} times {baud} baud"
}

expect summary("encode", 2_400_000.0, 9600)
  == "encode              2.4 MB/s of text, 2500.0 times 9600 baud"
