// `resend`: its answers, their order, and what it skips. The lines that are written out here were
// made by another program.

import tasks
import server/scenarios { CommandResult, read_file, run_command, start_command, write_file }
import ../frame
import ./helpers { greeting, greeting_name, patchy_requests, printed, refusal, with_tool }

test "resend answers with pieces first, and then whole frames" with scenarios {
  with_tool(() => {
    input = patchy_requests
    expect run_command("resend greeting tank valve", input: input) == CommandResult {
      stdout: """
        AAAGAAUAAQAGKs3kCqkgAW9sN/4KpA
        AAAGAAUAAgAGKs3kCqkgAW9vdzyFAA
        AAAGAAUABAAGKs3kCqkgAW9lu/pVmA
        AAAGAAUABQAGKs3kCqkgAW9keOACqw
        AAArAAMAAAACbji0vATx0h5IZWxsbyBmcm9tIHRoZSBwdW1wIGgpYBOD
        AAArAAMAAQACbji0vATx0h5vdXNlLCB2YWx2ZSAzIGlzIG9wZW4u1nC8Ug

        """,
    }
  })
}

test "resend merges requests, and goes by the order of its files and then by id" with scenarios {
  with_tool(() => {
    input = """
       rAAIAAAnqg6gjF8IlXLmCtU
      rAAHAANuOLS8BPHSHgACAALX431o
      rAAIAAInqg6gjF8IlQABAAF1hhvm
      rAACAANuOLS8BPHSHgABAAHSxDEb
      rAAHAANuOLS8BPHSHgAAAAAAAgACmVtweA
      rAAJAAYqzeQKqSABbwAFAAVf+sOc
      rAAIAAAnqg6gjF8IlXLmCtU
      """.replace("\n", "\r\n")
    expect run_command("resend -l 50 tank valve greeting", input: input) == CommandResult {
      stdout: """
        AAAGAAkABQAGKs3kCqkgAW9khvNmkA
        AAArAAIAAQADbji0vATx0h4gcHVtcCBob3VzZSwgdoI/fyE
        AAArAAcAAAADbji0vATx0h5IZWxsbyBmcm9tIHRoZRA4QVo
        AAArAAcAAgADbji0vATx0h5hbHZlIDMgaXMgb3Blbi4AfqUf
        AAAYAAgAAAACJ6oOoIxfCJVUYW5rIDIgaXMgYXTo663/
        AAAYAAgAAQACJ6oOoIxfCJUgODEgcGVyY2VudC5hZujs

        """,
    }
  })
}

test "resend holds back the answers that there are no slots for" with scenarios {
  with_tool(() => {
    input = """
      rAAAAABuOLS8BPHSHoPOzWo
      rAABAAAnqg6gjF8IlUmpmNg
      rAACAAYqzeQKqSABbwAAAADLRJX8

      """
    expect run_command("resend --slots 2 greeting tank valve", input: input) == CommandResult {
      exit_code: 1,
      stdout: """
        AAAGAAIAAAAGKs3kCqkgAW9j8WQ+kw
        AAArAAAAAAACbji0vATx0h5IZWxsbyBmcm9tIHRoZSBwdW1wIGiqfY/w
        AAArAAAAAQACbji0vATx0h5vdXNlLCB2YWx2ZSAzIGlzIG9wZW4utDsGNw

        """,
      stderr: "chunker: held back 1 answer, to keep to --slots 2\n",
    }
  })
}

test "an answer whose lines are too long is skipped, and takes no slot" with scenarios {
  with_tool(() => {
    input = """
      rAAAAANuOLS8BPHSHgAAAABK89pk
      rAABAAYqzeQKqSABbwACAAM/6DMG

      """
    expect run_command("resend --line-length 48 --slots 1 greeting valve", input: input)
      == CommandResult {
        exit_code: 1,
        stdout: """
          AAAGAAEAAgAGKs3kCqkgAW9vIs2m6Q
          AAAGAAEAAwAGKs3kCqkgAW9zTqF6Zg

          """,
        stderr: "chunker: frame {greeting_name} was skipped, because it needs --line-length 49\n",
      }
  })
}

test "a frame whose file has changed is skipped" with scenarios {
  with_tool(() => {
    write_file("greeting", greeting.replace("open", "shut"))
    input = """
      rAAAAANuOLS8BPHSHgABAAEd2csZ
      rAABAAAqzeQKqSABb6jdbgE

      """
    expect run_command("resend greeting valve", input: input) == CommandResult {
      exit_code: 1,
      stdout: """
        AAAGAAEAAAABKs3kCqkgAW9jbG9zZWTqiHvV

        """,
      stderr: "chunker: frame {greeting_name} was skipped, "
        + "because no file has its checksum and can be cut in 3 pieces\n",
    }
  })
}

test "text that isn't a request is reported, and doesn't change the exit code" with scenarios {
  with_tool(() => {
    input = """
      AAArAAMAAAADbji0vATx0h5IZWxsbyBmcm9tIHRoZW0ufSs
      rAAAAANuOLS8BPHSHgAAAAEAAQACavCiAQ
      rAAAAANuOLS8BPHSHgACAAMWzHud
      rAAAAANuOLS8BPHSHpphwUM
      rAAAAABuOLS8BPHSHgAAAAAbhZLL
      rAAAAANuOBS8BPHSHgABAAEd2csZ

      rAAAAANuOLS8BPHSHgAAAAAAAQABQbE+WQ

      """
    expect run_command("resend greeting", input: input) == CommandResult {
      stdout: """
        AAArAAAAAAADbji0vATx0h5IZWxsbyBmcm9tIHRoZY9tyss
        AAArAAAAAQADbji0vATx0h4gcHVtcCBob3VzZSwgdj5CWmE

        """,
      stderr: "chunker: dropped 6 damaged lines\n",
    }
  })
}

test "resend prints nothing unless it can read every file" with scenarios {
  with_tool(() => {
    write_file("large", List.filled(frame.max_size + 1, u8(0)))
    expect run_command("resend greeting valve nothing", input: patchy_requests)
      == refusal("\"nothing\": no such file or folder")
    expect run_command("resend greeting valve large", input: patchy_requests)
      == refusal("large is over 8388608 bytes, the limit for a frame")
    without_files = run_command("resend", input: patchy_requests)
    expect without_files.exit_code == 2 and without_files.stdout == ""
    expect run_command("resend greeting") == CommandResult {}
  })
}

test "a missing file stops resend even if no request needs it" with scenarios {
  with_tool(() => {
    expect run_command("resend valve nothing", input: "rAAAAAAqzeQKqSABbz+smcA\n")
      == refusal("\"nothing\": no such file or folder")
  })
}

test "whatever fails, resend prints its answers or exits with 2" with scenarios {
  with_tool(() => {
    expected = run_command("resend greeting valve", input: patchy_requests)
    result = simulate(
      only: [:error, :slow],
      () => run_command("resend greeting valve", input: patchy_requests),
    )
    expect result == expected
      or (result.exit_code == 2 and expected.stdout.starts_with(result.stdout))
  })
}

test "a live decoder is supplied by rounds of resend, while another watches its requests"
    with scenarios {
  with_tool(() => {
    lines = run_command("encode -l 35 greeting tank valve").stdout.lines()
    process = start_command("decode -o out --slots 1 --ask asks --report-every 1s")
    process.type_text(printed([lines[0], lines[11], lines[17]]))
    _ = tasks.sleep(100ms)
    _ = tasks.map_index(
      2,
      task => for _ in 0..if task == 0 { 4 } else { 80 } {
        _ = tasks.sleep(if task == 0 { 2s } else { 100ms })
        requests = read_file("asks") else panic("the requests are always there")
        result = run_command("resend --slots 1 greeting tank valve", input: requests)
        expect not result.stderr.contains("damaged")
        if task == 0 { process.type_text(result.stdout) }
      },
    )

    process.close_input()
    expect process.wait_for_exit(1s) == 0 and read_file("asks") == ""
    expect process.stdout().lines().map(name => read_file("out/{name}"))
      == [read_file("valve"), read_file("greeting"), read_file("tank")]
  })
}
