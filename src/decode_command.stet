// `chunker decode`: reads lines from standard input, saves each frame that's released, and reports
// the others.

import cli
import io
import ./assembler { Outcome }
import ./decoder { Decoder }
import ./frame
import ./report
import ./slot

pub data Options {
  out: cli.File,                      // the folder to save frames in
  slots: assembler.SlotCount = 64,    // how many frames may be unfinished at once
  slot_size: slot.Capacity = 65_536,  // the largest frame to accept
  sync: Bool,                         // wait for each frame to reach the disk
}

pub Options is cli.Cli {
  out as "-o --out FOLDER", slots as "--slots N", slot_size as "--slot-size BYTES"
}

pub fn run(options: Options) -> u8 {
  var decoder = Decoder(options.slots, options.slot_size)
  read_all(edit decoder, options) catch e {
    report_progress(decoder)
    return io.report(2, "chunker: {e}")
  }

  report_progress(decoder)
  if decoder.assembler.open_slots().is_empty() and decoder.assembler.lost_count == 0 {
    0
  } else {
    1
  }
}

fn read_all(edit decoder: Decoder, options: Options) {
  io.make_folders(options.out.path())
  var buffer = [u8(0); 65_536]
  loop {
    match Stdin.read_into(edit buffer) {
      :ok(size) => decode(buffer[..size], edit decoder, options)
      :closed => return decode("\n", edit decoder, options)  // The last line may have no ending.
      :failed(reason) => fail io.error("standard input", reason)
      :timed_out | :canceled | :malformed => fail NoAnswer {}
    }
  }
}

fn decode(input: [u8], edit decoder: Decoder, options: Options) {
  var at: Size = 0
  while at < input.size {
    (used, outcome) = decoder.feed(input[at..])
    at += used
    if outcome is some(known) { act_on(known, decoder.assembler.closed_slot(), options) }
  }
}

fn act_on(outcome: Outcome, closed: slot.Slot, options: Options) {
  match outcome {
    :stored | :ignored => {}
    :released => save(closed, options)
    :mismatched => warn(closed.header, "was dropped, because it doesn't match its checksum")
    :evicted =>
      warn(closed.header, "was dropped to free a slot, missing {report.missing_pieces(closed)}")
    :too_large(header) => warn(header, "was dropped, because it needs --slot-size {header.size}")
  }
}

fn save(slot: slot.Slot, options: Options) {
  name = "{slot.header.name.text()}.bin"
  io.save("{options.out.path()}/{name}", slot.frame(), durable: options.sync)
  Console.print(name)
}

fn report_progress(decoder: Decoder) {
  for open in decoder.assembler.open_slots() {
    warn(open.header, "is missing {report.missing_pieces(open)}")
  }

  if decoder.damaged_count > 0 {
    io.print_error(
      "chunker: dropped {decoder.damaged_count.with_noun("damaged line", "damaged lines")}"
    )
  }
}

fn warn(header: frame.Header, problem: Str) {
  io.print_error("chunker: frame {header.name.text()} {problem}")
}
