// `--prefix`, in each command that takes it.

import tasks
import server/scenarios { CommandResult, read_file, run_command, start_command, write_file }
import ./helpers {
  flood, flood_report, greeting, greeting_name, patchy_lines, patchy_requests, printed, refusal,
  saved_names, with_tool, write_frames,
}

const box7 = `--prefix "@box7 "`

fn prefixed(prefix: Str, text: Str) -> Text {
  text.lines().map(rest => "{prefix}{rest}\n").join("")
}

// The lines in this test were made by another program.
test "encode puts the prefix in front of each line" with scenarios {
  with_tool(() => {
    expect run_command("encode {box7}", input: "valve 3 open")
      == CommandResult { stdout: "@box7 AAAMAAAAAAABk6hTvySZKh92YWx2ZSAzIG9wZW7d23Xp\n" }
    expect run_command("encode {box7} --first-id 7 greeting empty") == CommandResult {
      stdout: """
        @box7 AAArAAcAAAACbji0vATx0h5IZWxsbyBmcm9tIHRoZSBwdW1wIGjXXko2
        @box7 AAArAAcAAQACbji0vATx0h5vdXNlLCB2YWx2ZSAzIGlzIG9wZW4uUWrk3g
        @box7 AAAAAAgAAAAB70bbN1HY6Zn44Bv3

        """,
    }
  })
}

test "the prefix's bytes count toward the limit, however many files there are" with scenarios {
  with_tool(() => {
    prefix = each("@box7 ", "--to ", " → ")
    (names, lines) = write_frames(each(3, 40))
    expect run_command("encode -l {35 + prefix.size} --prefix '{prefix}' --first-id 7 {names}")
      == CommandResult { stdout: prefixed(prefix, lines.join("")) }
  })
}

test "a prefix lowers the size of the largest frame" with scenarios {
  with_tool(() => {
    write_file("large", List.filled(65_536, u8(0)))
    expect run_command("encode -l 37 {box7} large" + " empty".repeat(each(0, 20)))
      == refusal("large is over 65535 bytes, the limit at this line length")
  })
}

// Expects the command to be refused for this reason, having printed and saved nothing.
fn expect_refused(command: Str, reason: Str) {
  result = run_command(command, input: "valve 3 open")
  expect result.exit_code == 2 and result.stdout == "" and result.stderr.contains(reason)
  expect saved_names().is_empty()
}

test "a prefix that's empty or has a line ending is refused" with scenarios {
  with_tool(() => {
    prefix = each("", "@box7\n", "@\rbox7")
    command = each("encode", "decode -o out --ask out/asks", "resend greeting")
    expect_refused("{command} --prefix '{prefix}'", "--prefix can't be empty")
    expect_refused("measure {box7}", "unknown option")
  })
}

test "so is one that leaves too little room for a line" with scenarios {
  with_tool(() => {
    command = each("encode", "decode -o out --ask out/asks", "resend greeting")
    expect_refused("{command} -l 36 {box7}", "--line-length has to be at least 37")
    expect run_command("encode -l 37 {box7}", input: "on").stdout.lines().map(text => text.size)
      == [36, 36]
  })
}

test "the refusal gives the shortest length that would do" with scenarios {
  with_tool(() => {
    expect run_command("encode --line-length 36 {box7}", input: "on")
      == refusal("--line-length has to be at least 37 with this --prefix (see --help)")
  })
}

// The lines in the next few tests were made by another program.
test "decode reads what follows the prefix in a chat log, and ignores the other lines"
    with scenarios {
  with_tool(() => {
    log = """
      [12:00] <bob> @box7 AAArAAAAAQACbji0vATx0h5vdXNlLCB2YWx2ZSAzIGlzIG9wZW4utDsGNw
      [12:00] <ann> lunch?
      [12:01] <ann> @box9 AAAMAAEAAAABg6PBufnWDrl2YWx2ZSA5IHNodXRWeDRD
      AAAMAAEAAAABg6PBufnWDrl2YWx2ZSA5IHNodXRWeDRD
      [12:01] <ann> @BOX7 AAAMAAEAAAABg6PBufnWDrl2YWx2ZSA5IHNodXRWeDRD
      @box7  AAAMAAAAAAABk6hTvySZKh92YWx2ZSAzIG9wZW7d23Xp{" "}
      [12:02] <bob> @box7 AAArAAAAAQACbji0vATx0h5vdXNlLCB2YWx2ZSAzIGlzIG9wZW4utDsGNw
      [12:02] <bob> @box7 AAArAAAAAAACbji0vATx0h5IZWxsbyBmcm9tIHRoZSBwdW1wIGiqfY/w
      """.replace("\n", "\r\n")
    expect run_command("decode --out frames {box7}", input: each("", flood.bytes) + log)
      == CommandResult { stdout: "00000-93a853bf24992a1f.bin\n{greeting_name}.bin\n" }
    expect read_file("frames/{greeting_name}.bin") == greeting
  })
}

test "only what follows the prefix can be damaged, and the requests have it too" with scenarios {
  with_tool(() => {
    log = """
      [12:00] <bob> @box7 AAArAAAAAAACbji0vATx0h5IZWxsbyBmcm9tIHRoZSBwdW1wIGiqfY/w
      [12:00] <ann> lunch?
      [12:00] <bob> @box7 AAArAAAAAQACbji0vATx0h5vdXNlLCC2YWx2ZSAzIGlzIG9wZW4utDsGNw
      [12:01] <bob> @box7{" "}
      [12:01] <bob> AAArAAAAAQACbji0vATx0h5vdXNlLCB2YWx2ZSAzIGlzIG9wZW4utDsGNw

      """
    expect run_command("decode --out frames --ask asks {box7}", input: log) == CommandResult {
      exit_code: 1,
      stderr: "chunker: frame {greeting_name} is missing 1 of 2 pieces: 2\n"
        + "chunker: dropped 1 damaged line\n",
    }

    expect run_command("encode asks") == CommandResult {
      stdout: "AAAjAAAAAAABfmTKgY/STzZAYm94NyByQUFBQUFKdU9MUzhCUEhTSGdBQkFBRXRDL044Csla5K0\n",
    }
  })
}

test "a prefix may look like the start of the base64" with scenarios {
  with_tool(() => {
    input = """
      AAAAArAAAAAAACbji0vATx0h5IZWxsbyBmcm9tIHRoZSBwdW1wIGiqfY/w
      AAAAArAAAAAQACbji0vATx0h5vdXNlLCB2YWx2ZSAzIGlzIG9wZW4utDsGNw

      """
    expect run_command("decode --out frames --prefix AA", input: input)
      == CommandResult { stdout: "{greeting_name}.bin\n" }
  })
}

test "a request's runs make room for the prefix" with scenarios {
  with_tool(() => {
    command = "decode -o out --slots 1 --slot-size 64 --ask asks -l {each(37, 40)} {box7}"
    expect run_command(command, input: prefixed("@box7 ", patchy_lines)).exit_code == 1
    expect read_file("asks") == prefixed("@box7 ", patchy_requests)
  })
}

test "without --ask, decode takes a prefix that its length has no room for" with scenarios {
  with_tool(() => {
    option = "--prefix {"x".repeat(100)}"
    input = run_command("encode -l 140 {option} greeting").stdout
    expect run_command("decode -o out {option}", input: input)
      == CommandResult { stdout: "{greeting_name}.bin\n" }
  })
}

test "only what follows the prefix can make a line too long" with scenarios {
  with_tool(() => {
    (size, is_damaged) = each((65_536, false), (65_537, true))
    talk = "!".repeat(200_000)
    rest = run_command("encode -l 100 greeting").stdout.trim().pad_end(size)
    expect run_command("decode -o out {box7}", input: "{talk}\n{talk}@box7 {rest}\n{talk}@box")
      == if is_damaged {
        CommandResult { stderr: "chunker: dropped 1 damaged line\n" }
      } else {
        CommandResult { stdout: "{greeting_name}.bin\n" }
      }
  })
}

test "on a live line, the prefix may come a character at a time" with scenarios {
  with_tool(() => {
    process = start_command("decode -o out {box7}")
    for character in "<bob> @{run_command("encode {box7} greeting").stdout}".chars {
      process.type_text("{character}")
      _ = tasks.sleep(1s)
    }

    expect process.stdout() == "{greeting_name}.bin\n"
    process.close_input()
    expect process.wait_for_exit(1s) == 0 and not process.stderr().contains("damaged")
  })
}

// The lines in this test were made by another program.
test "resend answers only the requests that have the prefix, and puts it in front" with scenarios {
  with_tool(() => {
    write_file("short", "valve 3 open")
    log = """
      [12:03] <box> @box7 rAAFAACTqFO/JJkqHx3Kv1s
      [12:03] <box> @box9 rAAAAAJuOLS8BPHSHgAAAAB6IeIB
      rAAAAAJuOLS8BPHSHgAAAAB6IeIB
      [12:03] <box> @box7 rAAAAAJuOLS8BPHSHgABAAEtC/N8
      """
    (extra, report) = each(("\n", ""), ("", ""), ("\n@box7 \n@box7 lunch?\n{flood}", flood_report))
    expect run_command("resend {box7} short greeting", input: log + extra) == CommandResult {
      stdout: """
        @box7 AAArAAAAAQACbji0vATx0h5vdXNlLCB2YWx2ZSAzIGlzIG9wZW4utDsGNw
        @box7 AAAMAAUAAAABk6hTvySZKh92YWx2ZSAzIG9wZW5LPJAA

        """,
      stderr: report,
    }
  })
}

test "the length that a skipped answer needs counts the prefix" with scenarios {
  with_tool(() => {
    input = "@box7 rAAAAANuOLS8BPHSHgAAAABK89pk\n"
    expect run_command("resend -l 54 {box7} greeting", input: input) == CommandResult {
      exit_code: 1,
      stderr: "chunker: frame {greeting_name} was skipped, because it needs --line-length 55\n",
    }

    expect run_command("resend -l 55 {box7} greeting", input: input)
      == CommandResult { stdout: "@box7 AAArAAAAAAADbji0vATx0h5IZWxsbyBmcm9tIHRoZY9tyss\n" }
  })
}

// What the relay's log shows for these lines, among which someone else talks.
fn logged(text: Str) -> Text { prefixed("[12:00]\t<ann>\tlunch?\r\n[12:00]\t<bob>\t", text) }

// One frame is pushed out, and the other lacks pieces.
test "a round through a chat log is just as it is with no prefix and that much less room"
    with scenarios {
  with_tool(() => {
    prefix = each("@box7 ", " ", "A", "rAA", "-> ")
    options = "-l {35 + prefix.size} --prefix '{prefix}'"
    lines = run_command("encode {options} greeting tank").stdout.lines()
    heard = printed([lines[0], lines[12], lines[14]])
    plain = printed([lines[0], lines[12], lines[14]].map(text => copy text[prefix.size..]))
    expect run_command("decode -o out --slots 1 --ask asks {options}", input: logged(heard))
      == run_command("decode -o plain --slots 1 --ask plain/asks -l 35", input: plain)

    (requests, plain_requests) = (read_file("asks") else "", read_file("plain/asks") else "")
    expect requests == prefixed(prefix, plain_requests)
    answers = run_command("resend {options} greeting tank", input: logged(requests))
    plain_answers = run_command("resend -l 35 greeting tank", input: plain_requests)
    expect answers == CommandResult { stdout: prefixed(prefix, plain_answers.stdout) }

    result = run_command(
      "decode -o out --slots 1 --ask asks {options}",
      input: logged(heard + answers.stdout),
    )
    expect result.exit_code == 0 and read_file("asks") == ""
    expect result.stdout.lines().map(name => read_file("out/{name}"))
      == [read_file("tank"), read_file("greeting")]
  })
}
