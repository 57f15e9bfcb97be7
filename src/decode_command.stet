// `chunker decode`: reads lines from standard input, saves each frame that's released, and reports
// the others.

import cli
import cores
import io
import sockets
import tasks
import ./ask_file { AskFile }
import ./assembler { Assembler, Outcome }
import ./backlog { Backlog }
import ./channel
import ./countdown { Countdown }
import ./counter
import ./decoder { Decoder }
import ./failure { Failure }
import ./filter { Filter }
import ./layout { Layout }
import ./line
import ./messages
import ./outbox { Outbox }
import ./report { Reporter }
import ./savers
import ./slot { Slot }
import ./warnings

type Period = Duration where it > 0s, "must be more than 0s"

pub data Options {
  out: cli.File,                      // the folder to save frames in
  slots: assembler.SlotCount = 64,    // how many frames may be unfinished at once
  slot_size: slot.Capacity = 65_536,  // the largest frame to accept
  report_every: Period = 10s,         // how often to look for frames whose lines have stopped
  sync: Bool,                         // wait for each frame to reach the disk
  ask: cli.File?,                     // a file to keep the requests in, for all that's still wanted
  line_length: line.Length = 80,      // the longest request, counting its prefix and line feed
  // read only what follows this in a line, and put it in front of each request
  prefix: cli.AnyText?,
}

pub Options is cli.Cli {
  out as "-o --out FOLDER",
  slots as "--slots N",
  slot_size as "--slot-size BYTES",
  report_every as "--report-every TIME",
  ask as "--ask FILE",
  line_length as "-l --line-length N",
  prefix as "--prefix TEXT"
}

pub fn run(options: Options) -> u8 {
  filter = Filter(layout.given_prefix(options.prefix))
  folder = options.out.path()

  // The length limits only the requests, so without those a prefix needn't fit it.
  ask_file: AskFile? = if options.ask is some(file) {
    AskFile(file.path(), Layout.given(options.line_length, options.prefix), options.sync, folder)
  } else {
    none
  }

  (exit_code, received) = sockets.until_signal([:int, :term, :hup], countdown.grace, () => {
    with savers.Crew = cores.Crew<()>.new(),
        savers.Post = savers.Trays(),
        Countdown = countdown.State(),
        warnings.Held = warnings.Lines() {
      cores.with_threads(
        savers.Crew,
        () => countdown.watch(() => decode_all(filter, ask_file, options)),
        _ => savers.run(folder),
      )
    }
  })

  // Shells expect a program to end by the signal that it received.
  if received is some(signal) { Signals.exit_with_signal(signal) }
  exit_code
}

fn decode_all(take filter: Filter, ask_file: AskFile?, options: Options) -> u8 {
  // However the reading ends, the savers finish, and then the unfinished frames are listed.
  claim Reporter.last_report called
  claim before Reporter.last_report(_, _) { Outbox.stop_savers called }

  // The last report takes in all that was read, so no text is still waiting for its line to end.
  claim before Reporter.last_report(_, reported) { reported.unended.is_empty() }

  // No report is left unprinted.
  claim after warnings.Held.add(_) returned _ { warnings.flush called }

  // The requests are brought up to date with the last one.
  claim after Reporter.last_report(_, _) returned _ { update_requests called }

  // It says that all is well only if every frame was released, and nothing failed to be saved.
  claim if result == 0 {
    Assembler.has_released_all returned true
      and read_all never failed
      and update_requests never failed
      and last Outbox.first_failure returned none
  }

  var decoder = Decoder(options.slots, options.slot_size), reporter = Reporter()
  var out = Outbox(options.out.path(), options.sync)
  read_failure = failure.of(() => {
    read_all(edit filter, edit decoder, edit reporter, edit out, ask_file, options)
  })

  decode("\n", edit decoder, edit out)  // The last line may have no ending.
  out.stop_savers()
  save_failure = out.first_failure()
  for message in reporter.last_report(decoder) { out.warn(message) }
  warnings.flush()
  ask_failure = failure.of(() => update_requests(decoder.assembler, ask_file))

  failures = failure.to_report(read_failure, save_failure, ask_failure)
  for reason in failures { _ = messages.report_failure("{reason}") }
  if not failures.is_empty() { 2 } else if decoder.assembler.has_released_all() { 0 } else { 1 }
}

// Returns at the end of the input, at a signal, or once a frame couldn't be saved or named.
fn read_all(
  edit filter: Filter,
  edit decoder: Decoder,
  edit reporter: Reporter,
  edit out: Outbox,
  ask_file: AskFile?,
  options: Options,
) {
  claim if succeeds { update_requests never failed }

  // A file that's refused should leave no new folder behind. The update checks it again, since its
  // path may lead through that folder.
  if ask_file is some(file) { file.check() }
  io.make_folders(options.out.path())
  update_requests(decoder.assembler, ask_file)

  var buffer = List.filled(128 * 1024, u8(0)), backlog = Backlog()
  var next_report = Clock.monotonic() + options.report_every
  while not tasks.is_canceled() {
    backlog.keep_time(edit out)
    if out.first_failure() is not none { return }

    now = Clock.monotonic()
    if now >= next_report {
      report_progress(decoder, edit reporter, edit out, ask_file)

      // Many requests may take longer than a period to write, and reading must get its turn.
      next_report = Clock.monotonic() + options.report_every
    }

    size = read_input(edit buffer, backlog.limit(next_report, out) - now) else return
    backlog.note_read(size, edit out)
    kept = filter.keep(edit buffer[..size])
    decode(buffer[..kept], edit decoder, edit out)
  }
}

// Returns how many bytes came, which is 0 if the wait ended first, or none at the end of the input.
fn read_input(edit buffer: [u8], max_wait: Duration) -> Size? {
  match tasks.limit_waits(max_wait, () => Stdin.read_into(edit buffer)) {
    :ok(size) => size
    :closed => none
    :timed_out | :canceled => 0
    :failed(reason) => fail io.error("standard input", reason)
    :malformed => fail Failure.no_answer
  }
}

fn report_progress(
  decoder: Decoder,
  edit reporter: Reporter,
  edit out: Outbox,
  ask_file: AskFile?,
) {
  claim if succeeds { update_requests never failed }

  for message in reporter.next_report(decoder) { out.warn(message) }
  update_requests(decoder.assembler, ask_file)
}

fn update_requests(assembler: Assembler, ask_file: AskFile?) {
  if ask_file is some(file) { file.update(assembler) }
}

fn decode(input: [u8], edit decoder: Decoder, edit out: Outbox) {
  claim decoder.unended == channel.unended(old decoder.unended + input)

  decoder.feed(input, (outcome, closed) => pass_on(outcome, closed, edit out))
}

fn pass_on(outcome: Outcome, closed: Slot, edit out: Outbox) {
  proved require outcome is not :released or closed.is_whole()
  claim never panics except [counter.next]

  // Only a frame that's released is saved, and one that's given up is reported.
  claim Outbox.save.calls.size == Int(outcome is :released)
  claim before Outbox.save(_, name, bytes) {
    name == closed.header.name and bytes == closed.frame()
  }

  claim if outcome.is_news() and outcome is not :released { Outbox.warn called }

  match outcome {
    :stored | :ignored => {}
    :released => out.save(closed.header.name, closed.frame())
    :mismatched => out.warn(report.mismatched(closed.header))
    :evicted => out.warn(report.evicted(closed))
    :too_large(header) => out.warn(report.too_large(header))
  }
}
