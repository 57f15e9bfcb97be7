// `chunker decode`: reads lines from standard input, saves each frame that's released, and reports
// the others.

import cli
import io
import sockets
import tasks
import ./assembler { Outcome }
import ./decoder { Decoder }
import ./report { Reporter }
import ./slot

type Period = Duration where it > 0s, "must be more than 0s"

pub data Options {
  out: cli.File,                      // the folder to save frames in
  slots: assembler.SlotCount = 64,    // how many frames may be unfinished at once
  slot_size: slot.Capacity = 65_536,  // the largest frame to accept
  report_every: Period = 10s,         // how often to look for frames whose lines have stopped
  sync: Bool,                         // wait for each frame to reach the disk
}

pub Options is cli.Cli {
  out as "-o --out FOLDER",
  slots as "--slots N",
  slot_size as "--slot-size BYTES",
  report_every as "--report-every TIME"
}

pub fn run(options: Options) -> u8 {
  (exit_code, received) = sockets.until_signal([:int, :term, :hup], 5s, () => decode_all(options))

  // Shells expect a program to end by the signal that it received.
  if received is some(signal) { Signals.exit_with_signal(signal) }
  exit_code
}

fn decode_all(options: Options) -> u8 {
  var decoder = Decoder(options.slots, options.slot_size), reporter = Reporter()
  read_all(edit decoder, edit reporter, options) catch e {
    warn(reporter.last_report(decoder))
    return io.report(2, "chunker: {e}")
  }

  warn(reporter.last_report(decoder))
  if decoder.assembler.has_released_all() { 0 } else { 1 }
}

// Returns at the end of the input, or at a signal.
fn read_all(edit decoder: Decoder, edit reporter: Reporter, options: Options) {
  io.make_folders(options.out.path())
  var buffer = [u8(0); 65_536], next_report = Clock.monotonic() + options.report_every
  while not tasks.is_canceled() {
    now = Clock.monotonic()
    if now >= next_report {
      warn(reporter.next_report(decoder))
      next_report = now + options.report_every
    }

    match tasks.limit_waits(next_report - now, () => Stdin.read_into(edit buffer)) {
      :ok(size) => decode(buffer[..size], edit decoder, options)
      :closed => return decode("\n", edit decoder, options)  // The last line may have no ending.
      :timed_out | :canceled => {}
      :failed(reason) => fail io.error("standard input", reason)
      :malformed => fail NoAnswer {}
    }
  }
}

fn decode(input: [u8], edit decoder: Decoder, options: Options) {
  decoder.feed(input, (outcome, closed) => act_on(outcome, closed, options))
}

fn act_on(outcome: Outcome, closed: slot.Slot, options: Options) {
  match outcome {
    :stored | :ignored => {}
    :released => save(closed, options)
    :mismatched => warn([report.mismatched(closed.header)])
    :evicted => warn([report.evicted(closed)])
    :too_large(header) => warn([report.too_large(header)])
  }
}

fn save(slot: slot.Slot, options: Options) {
  name = "{slot.header.name.text()}.bin"
  path: Path = "{options.out.path()}/{name}"

  // A frame that has come through is saved even after a signal.
  as_cleanup(() => {
    io.save(path, slot.frame(), durable: options.sync)
    io.write_stdout("{name}\n")
  })
}

fn warn(messages: [Text]) {
  for message in messages { io.print_error("chunker: {message}") }
}
