// `decode`: which frames come through, and what it reports of the others.

import tasks
import server/scenarios { CommandResult, read_file, run_command, start_command, write_file }
import ../frame { Header, Name, Piece }
import ../line
import ./helpers {
  first_reading_lines, flood, flood_report, greeting, greeting_lines, greeting_name, ok_file,
  ok_line, printed, pump_1, pump_2, pump_file, readings, saved_names, valve_1, valve_2, valve_file,
  with_tool, wrong_pump_2,
}

test "decode saves each frame once, from lines that are reversed, repeated and unended"
    with scenarios {
  with_tool(() => {
    lines = run_command("encode -l 40 greeting empty").stdout.lines()
    expect run_command("decode -o out", input: (lines.reversed() + lines).join("\n"))
      == CommandResult { stdout: "00001-ef46db3751d8e999.bin\n{greeting_name}.bin\n" }
    expect read_file("out/{greeting_name}.bin") == greeting
    expect read_file("out/00001-ef46db3751d8e999.bin") == ""

    expect run_command("decode -o again", input: lines.join("\n")).stdout.lines().size == 2
  })
}

test "two readings that are sent by a run of encode each are both saved" with scenarios {
  with_tool(() => {
    input = readings.map(reading => run_command("encode", input: reading).stdout).join("")
    result = run_command("decode -o out", input: input)
    expect result.exit_code == 0 and result.stderr == ""
    expect result.stdout.lines().map(name => read_file("out/{name}")) == [readings[0], readings[1]]
  })
}

const second_reading_lines = """
  AAAnAAAAAAAC2f/uTm203yMyMDI3LTAxLTA4IDA0OjI2OjMxa/82GQ
  AAAnAAAAAQAC2f/uTm203yMgcHVtcCAzIGF0IDE2NS42IGtQYae9by4

  """

const reading_names: List<Text> = ["00000-48de70657f051e24.bin", "00000-d9ffee4e6db4df23.bin"]

// Expects these files to be named in order, to hold these frames, and to be all that's saved.
fn expect_saved(input: Str, names: [Text], frames: [Text]) {
  is_backlog = each(false, true)
  expect run_command("decode -o out", input: if is_backlog { flood + input } else { input })
    == CommandResult { stdout: printed(names), stderr: if is_backlog { flood_report } else { "" } }
  expect saved_names() == names.sorted()
  for at, name in names { expect read_file("out/{name}") == frames[at] }
}

test "a frame that comes again after another with its id is still one frame" with scenarios {
  with_tool(() => {
    input = first_reading_lines + second_reading_lines + first_reading_lines
    expect_saved(input, reading_names, readings)
  })
}

test "frames with one id are kept apart when their lines are mixed" with scenarios {
  with_tool(() => {
    input = """
      AAAnAAAAAAADSN5wZX8FHiQyMDI3LTAxLTA4IDAyBaRmYw
      AAAnAAAAAQAD2f/uTm203yM6MjY6MzEgcHVtcCAzT9+EUQ
      AAAnAAAAAAAD2f/uTm203yMyMDI3LTAxLTA4IDA0CxHXQQ
      AAAnAAAAAgADSN5wZX8FHiQgYXQgMTI0LjAga1BhEqg+Tg
      AAAnAAAAAQAD2f/uTm203yM6MjY6MzEgcHVtcCAzT9+EUQ
      AAAnAAAAAgAD2f/uTm203yMgYXQgMTY1LjYga1Bh48WnyQ
      AAAnAAAAAQADSN5wZX8FHiQ6NDA6MTEgcHVtcCAzUG5bzw
      AAAnAAAAAAADSN5wZX8FHiQyMDI3LTAxLTA4IDAyBaRmYw

      """
    expect_saved(input, reading_names.reversed(), readings.reversed())
  })
}

test "so are frames whose checksums have the same low half, or the same high half" with scenarios {
  with_tool(() => {
    input = """
      AAAnAAAAAAACmKqtRgZOac4yMDI3LTAxLTA5IDAwOjQ1OjI0TXHaDw
      AAAnAAAAAAACXclzfwZOac4yMDI3LTAxLTA5IDEzOjUwOjQ2NvY06g
      AAAnAAAAAAAC4MRE478Ugi0yMDI3LTAxLTA4IDA1OjA2OjE4ikiJgw
      AAAnAAAAAAAC4MRE43qwI1oyMDI3LTAxLTA4IDE5OjAzOjUwUTrzhQ
      AAAnAAAAAQACmKqtRgZOac4gcHVtcCAzIGF0IDE3My45IGtQYa/gHM8
      AAAnAAAAAQACXclzfwZOac4gcHVtcCAzIGF0IDExMy44IGtQYRzEHXU
      AAAnAAAAAQAC4MRE478Ugi0gcHVtcCAzIGF0IDE2Ny4wIGtQYU0e4OA
      AAAnAAAAAQAC4MRE43qwI1ogcHVtcCAzIGF0IDEyMy4yIGtQYdM9C9c

      """
    names: List<Text> = [
      "00000-98aaad46064e69ce.bin",
      "00000-5dc9737f064e69ce.bin",
      "00000-e0c444e3bf14822d.bin",
      "00000-e0c444e37ab0235a.bin",
    ]
    frames: List<Text> = [
      "2027-01-09 00:45:24 pump 3 at 173.9 kPa",
      "2027-01-09 13:50:46 pump 3 at 113.8 kPa",
      "2027-01-08 05:06:18 pump 3 at 167.0 kPa",
      "2027-01-08 19:03:50 pump 3 at 123.2 kPa",
    ]
    expect_saved(input, names, frames)
  })
}

test "a report gives a frame's whole name" with scenarios {
  with_tool(() => {
    input = """
      AAArAAAAAAADbji0vATx0h5IZWxsbyBmcm9tIHRoZY9tyss
      AAArAAAAAgADbji0vATx0h5hbHZlIDMgaXMgb3Blbi5gIo+A

      """
    expect run_command("decode -o out", input: input) == CommandResult {
      exit_code: 1,
      stderr: "chunker: frame 00000-6e38b4bc04f1d21e is missing 1 of 3 pieces: 2\n",
    }
  })
}

test "two cuts of a frame don't combine, and the first to finish settles both" with scenarios {
  with_tool(() => {
    input = """
      AAArAAAAAAADbji0vATx0h5IZWxsbyBmcm9tIHRoZY9tyss
      AAArAAAAAQACbji0vATx0h5vdXNlLCB2YWx2ZSAzIGlzIG9wZW4utDsGNw
      AAArAAAAAgADbji0vATx0h5hbHZlIDMgaXMgb3Blbi5gIo+A
      AAAGAAEAAAABKs3kCqkgAW9jbG9zZWTqiHvV
      AAArAAAAAAACbji0vATx0h5IZWxsbyBmcm9tIHRoZSBwdW1wIGiqfY/w
      AAArAAAAAQADbji0vATx0h4gcHVtcCBob3VzZSwgdj5CWmE

      """
    expect run_command("decode --out frames", input: input)
      == CommandResult { stdout: "00001-2acde40aa920016f.bin\n{greeting_name}.bin\n" }
  })
}

test "if two good lines disagree about a piece, the first is kept" with scenarios {
  with_tool(() => {
    input = """
      AAArAAAAAAACbji0vATx0h5IZWxsbyBmcm9tIHRoZSBwdW1wIGiqfY/w
      AAArAAAAAAACbji0vATx0h5KZWxsbyBmcm9tIHRoZSBwdW1wIGiwaXQq
      AAArAAAAAQACbji0vATx0h5vdXNlLCB2YWx2ZSAzIGlzIG9wZW4utDsGNw

      """
    expect run_command("decode --out frames --sync", input: input)
      == CommandResult { stdout: "{greeting_name}.bin\n" }
    expect read_file("frames/{greeting_name}.bin") == greeting
  })
}

test "decode reports missing pieces and damaged lines, and saves no part of the frame"
    with scenarios {
  with_tool(() => {
    lines = greeting_lines()
    expect run_command("decode -o out", input: lines[0] + lines[1][1..] + lines[2] + lines[3])
      == CommandResult {
        exit_code: 1,
        stderr: "chunker: frame {greeting_name} is missing 3 of 6 pieces: 2, 5-6\n"
          + "chunker: dropped 1 damaged line\n",
      }

    expect read_file("out/{greeting_name}.bin") is none
  })
}

// The greeting in three lines and the first reading in one, with 32-bit checksums.
const old_lines = [
  "AAArAAAAAAADGAYvvUhlbGxvIGZyb20gdGhl6p16zw\n",
  "AAArAAAAAQADGAYvvSBwdW1wIGhvdXNlLCB2eIxcFQ\n",
  "AAArAAAAAgADGAYvvWFsdmUgMyBpcyBvcGVuLhbWbgg\n",
  "AAAnAAAAAAAB96fXJDIwMjctMDEtMDggMDI6NDA6MTEgcHVtcCAzIGF0IDEyNC4wIGtQYdGEtxg\n",
]

test "the old format's lines count as damaged, and its files are left alone" with scenarios {
  with_tool(() => {
    write_file("out/00000-18062fbd.bin", "kept")
    input = old_lines.join("") + run_command("encode -l 50 greeting").stdout
    expect run_command("decode -o out", input: input) == CommandResult {
      stdout: "{greeting_name}.bin\n",
      stderr: "chunker: dropped 4 damaged lines\n",
    }

    expect saved_names() == ["00000-18062fbd.bin", "{greeting_name}.bin"]
    expect read_file("out/00000-18062fbd.bin") == "kept"
    expect read_file("out/{greeting_name}.bin") == greeting
  })
}

test "a line that a failed read cuts short counts as damaged" with scenarios {
  with_tool(() => {
    result = simulate(
      replay: "short_reads(stdin, 1), error(Stdin.read_into, 2, failed(other))",
      () => run_command("decode -o out", input: "AAAr\n"),
    )
    expect result == CommandResult {
      exit_code: 2,
      stderr: "chunker: dropped 1 damaged line\n"
        + "chunker: \"standard input\": the system reported an error\n",
    }
  })
}

test "a frame that's pushed out is reported, and counts as lost unless it comes again"
    with scenarios {
  with_tool(() => {
    input = greeting_lines()[0] + greeting_lines(id: 1).join("")
    warning =
      "chunker: frame {greeting_name} was dropped to free a slot, missing 5 of 6 pieces: 2-6\n"
    first = run_command("decode -o out --slots 1", input: input)
    expect first.exit_code == 1 and first.stderr == warning and first.stdout.lines().size == 1
    expect run_command("decode -o out --slots 1", input: input + greeting_lines().join(""))
      == CommandResult { stdout: "{first.stdout}{greeting_name}.bin\n", stderr: warning }
  })
}

test "a frame that's too large for a slot is reported once" with scenarios {
  with_tool(() => {
    input = greeting_lines().join("")
    expect run_command("decode -o out --slot-size 42", input: input) == CommandResult {
      exit_code: 1,
      stderr: "chunker: frame {greeting_name} was dropped, because it needs --slot-size 43\n",
    }

    expect run_command("decode -o out --slot-size 43", input: input).exit_code == 0
  })
}

test "a frame that just fits comes through beside one that's too large, in lines that end with CR"
    with scenarios {
  with_tool(() => {
    input = [
      "AAArAAAAAAADbji0vATx0h5IZWxsbyBmcm9tIHRoZY9tyss",
      " AAAYAAEAAQACJ6oOoIxfCJUgODEgcGVyY2VudC47GAlo  ",
      "AAArAAAAAQADbji0vATx0h4gcHVtcCBob3VzZSwgdj5CWmE",
      "",
      "AAArAAAAAgADbji0vATx0h5hbHZlIDMgaXMgb3Blbi5gIo+A",
      "AAAYAAEAAAACJ6oOoIxfCJVUYW5rIDIgaXMgYXSylUx7",
    ].join("\r")
    expect run_command("decode --out frames --slot-size 24", input: input) == CommandResult {
      exit_code: 1,
      stdout: "00001-27aa0ea08c5f0895.bin\n",
      stderr: "chunker: frame {greeting_name} was dropped, because it needs --slot-size 43\n",
    }
  })
}

test "a frame whose checksum is wrong is reported, and isn't saved" with scenarios {
  header = Header { name: Name { id: 9, checksum: 0xbad }, size: 1, count: 1 }
  var scratch = [u8(0); 22], text = [u8(0); 31]
  line.write(Piece { header, index: 0, bytes: "x" }, edit scratch, edit text)
  with_tool(() => {
    expect run_command("decode -o out", input: text) == CommandResult {
      exit_code: 1,
      stderr: "chunker: frame 00009-0000000000000bad was dropped, "
        + "because it doesn't match its checksum\n",
    }

    expect read_file("out/00009-0000000000000bad.bin") is none
  })
}

test "one release makes up for any number of losses" with scenarios {
  with_tool(() => {
    pushed_out = printed([pump_1, valve_1, pump_1, valve_1, valve_2, pump_2, pump_1, pump_1])
    first = run_command("decode --out frames --slots 1", input: pushed_out)
    expect first.exit_code == 0 and first.stdout == printed([valve_file, pump_file])
    expect first.stderr.contains("was dropped to free a slot")

    mismatched = printed([pump_1, wrong_pump_2, ok_line, pump_1, wrong_pump_2, pump_1, pump_2])
    second = run_command("decode --out frames", input: mismatched)
    expect second.exit_code == 0 and second.stdout == printed([ok_file, pump_file])
    expect second.stderr.contains("doesn't match its checksum")
  })
}

test "on a live line, a stalled frame is reported once, and saved when it can be" with scenarios {
  with_tool(() => {
    lines = greeting_lines()
    report = "chunker: frame {greeting_name} is missing 1 of 6 pieces: 6\n"
    process = start_command("decode -o out")
    process.type_text(lines[..5].join("") + lines[5][..10])
    _ = tasks.sleep(9s)
    expect process.stderr() == ""
    _ = tasks.sleep(1h)
    expect process.stderr() == report

    process.type_text(lines[5][10..])
    _ = tasks.sleep(1s)
    expect process.stdout() == "{greeting_name}.bin\n"
    expect read_file("out/{greeting_name}.bin") == greeting

    process.close_input()
    expect process.wait_for_exit(1s) == 0 and process.stderr() == report
  })
}

test "a stalled frame is reported while other lines keep coming" with scenarios {
  with_tool(() => {
    process = start_command("decode -o out --report-every 3s")
    process.type_text(greeting_lines()[1..].join("") + "noise\n")
    for text in greeting_lines(id: 1)[..5] {
      process.type_text(text)
      _ = tasks.sleep(2s)
    }

    expect process.stderr()
      == "chunker: dropped 1 damaged line\n"
        + "chunker: frame {greeting_name} is missing 1 of 6 pieces: 1\n"
  })
}
