// `chunker resend`: reads requests from standard input to the end, then reads each file once, and
// prints the answers.

import cli
import io
import ./answer { Source }
import ./assembler
import ./filter { Filter }
import ./frame
import ./inbox { Inbox }
import ./layout { Layout }
import ./line
import ./messages { Oversized }
import ./plan { Plan }
import ./report

pub type Files = List<cli.File> where it.size > 0

pub data Options {
  line_length: line.Length = 80,  // the longest line to print, counting its prefix and line feed
  slots: assembler.SlotCount = 64,  // the most answers to print
  prefix: cli.AnyText?,  // read only what follows this in a line, and put it in front of each line
}

pub Options is cli.Cli {
  line_length as "-l --line-length N", slots as "--slots N", prefix as "--prefix TEXT"
}

pub fn run(files: Files, options: Options) -> u8 {
  claim before resend(_, used, _) { used.length == options.line_length }

  layout = Layout.given(options.line_length, options.prefix)
  resend(files, layout, options.slots) catch e {
    match e {
      io.Error(reason) => messages.report_failure("{reason}")
      Oversized(file) => file.report()
    }
  }
}

fn resend(files: [cli.File], layout: Layout, slots: assembler.SlotCount) -> u8 {
  // Nothing is printed until every file has been read, and no file is read after that.
  claim before answer.Answer.write(_, _) {
    read_source.calls.size == files.size and read_source never failed
  }

  claim read_source.calls.size <= files.size

  // Every answer is held to the length that was given, and has the prefix.
  claim before answer.Answer.write(due, _) { due.layout == layout }

  var filter = Filter(layout.prefix), inbox = Inbox()
  loop {
    var chunk = io.read_stdin_chunk() else break
    kept = filter.keep(edit chunk)
    inbox.feed(chunk[..kept])
  }

  inbox.feed("\n")  // The last line may have no ending.

  var plan = Plan(inbox.merged(), layout, slots)
  for file in files { plan.offer(read_source(file)) }
  io.with_stdout(print => for due in plan.answers() { due.write(print) })

  shortfalls = plan.shortfalls()
  for message in shortfalls { io.print_error(messages.line(message)) }
  if inbox.damaged_count > 0 {
    io.print_error(messages.line(report.damaged(inbox.damaged_count)))
  }

  if shortfalls.is_empty() { 0 } else { 1 }
}

fn read_source(file: cli.File) -> Source {
  input = io.reader(file.path())
  source = copy input.name
  bytes = input.read_all(max_bytes: frame.max_size) catch io.Error { reason: :too_large, .. } {
    fail Oversized { source, max_size: frame.max_size, limit: "the limit for a frame" }
  }

  Source(bytes)
}
