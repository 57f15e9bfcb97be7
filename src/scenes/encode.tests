// `encode`: the lines that it prints, and what it refuses.

import server/scenarios { CommandResult, run_command, start_command, write_file }
import ./helpers { first_reading_lines, greeting, readings, refusal, with_tool, write_frames }

test "encode prints a frame for each file, or for standard input" with scenarios {
  with_tool(() => {
    first = run_command("encode -l 50", input: greeting)
    second = run_command("encode -l 50 --first-id 1")
    expect first.stdout.lines().map(text => text.size) == [47, 47, 48]
    expect second.stdout.lines().size == 1
    expect run_command("encode -l 50 greeting empty")
      == CommandResult { stdout: first.stdout + second.stdout }
  })
}

test "encode prints the same lines as another program, down to the shortest" with scenarios {
  with_tool(() => {
    write_file("valve", "on")
    expect run_command("encode", input: readings[0])
      == CommandResult { stdout: first_reading_lines }
    expect run_command("encode --line-length 31 --first-id 7 valve empty") == CommandResult {
      stdout: """
        AAACAAcAAAACcvk4j+zgcylvzNwmAQ
        AAACAAcAAQACcvk4j+zgcyluD8ZxMg
        AAAAAAgAAAAB70bbN1HY6Zn44Bv3

        """,
    }

    refused = run_command("encode --line-length 30", input: "on")
    expect refused.exit_code == 2 and refused.stdout == "" and refused.stderr.contains("31")
  })
}

test "encode refuses what it can't send" with scenarios {
  with_tool(() => {
    write_file("large", List.filled(65_536, u8(0)))
    expect run_command("encode -l 31 large")
      == refusal("large is over 65535 bytes, the limit at this line length")
    expect run_command("encode nothing") == refusal("\"nothing\": no such file or folder")
    expect run_command("encode --first-id 65535 empty empty")
      == refusal("the frames' ids would go past 65535")
    expect run_command("encode --first-id 65535 empty").exit_code == 0
    expect run_command("encode -l 30 empty").exit_code == 2
  })
}

test "encode stops at a missing file, having printed those before it" with scenarios {
  with_tool(() => {
    expect run_command("encode tank nothing valve") == CommandResult {
      ..refusal("\"nothing\": no such file or folder"),
      stdout: "AAAYAAAAAAABJ6oOoIxfCJVUYW5rIDIgaXMgYXQgODEgcGVyY2VudC6Op35X\n",
    }
  })
}

test "many files are printed in order, up to the first that can't be sent" with scenarios {
  with_tool(() => {
    (names, lines) = write_frames(40)
    command = "encode -l 35 --first-id 7 {names}"
    expect run_command(command) == CommandResult { stdout: lines.join("") }

    write_file("f35", List.filled(300_000, u8(0)))
    expect run_command(command) == CommandResult {
      ..refusal("f35 is over 262140 bytes, the limit at this line length"),
      stdout: lines[..35].join(""),
    }

    expect run_command(command.replace("f18", "nothing")) == CommandResult {
      ..refusal("\"nothing\": no such file or folder"),
      stdout: lines[..18].join(""),
    }
  })
}

test "a reader that goes away ends the tool with 141" with scenarios {
  with_tool(() => {
    process = start_command("encode greeting")
    process.close_output()
    expect process.wait_for_exit(1m) == 141
  })
}
