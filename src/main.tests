// These tests run the real main on a simulated machine.
import server/scenarios { CommandResult, run_command, start_command, write_file }

const greeting = "Hello from the pump house, valve 3 is open."

fn with_tool(scene: fn()) {
  scenarios.run(main, autostart: false, files: [("greeting", greeting), ("empty", "")], scene)
}

fn refusal(message: Str) -> CommandResult {
  CommandResult { exit_code: 2, stderr: "chunker: {message}\n" }
}

test "encode prints a frame for each file, or for standard input" with scenarios {
  with_tool(() => {
    first = run_command("encode -l 50", input: greeting)
    second = run_command("encode -l 50 --first-id 1")
    expect first.stdout.lines().map(text => text.size) == [42, 42, 43]
    expect second.stdout.lines().size == 1
    expect run_command("encode -l 50 greeting empty")
      == CommandResult { stdout: first.stdout + second.stdout }
  })
}

test "encode refuses what it can't send" with scenarios {
  with_tool(() => {
    write_file("large", List.filled(65_536, u8(0)))
    expect run_command("encode -l 25 large")
      == refusal("large is over 65535 bytes, the limit at this line length")
    expect run_command("encode nothing") == refusal("\"nothing\": no such file or folder")
    expect run_command("encode --first-id 65535 empty empty")
      == refusal("the frames' ids would go past 65535")
    expect run_command("encode --first-id 65535 empty").exit_code == 0
    expect run_command("encode -l 24 empty").exit_code == 2
  })
}

test "a reader that goes away ends the tool with 141" with scenarios {
  with_tool(() => {
    process = start_command("encode greeting")
    process.close_output()
    expect process.wait_for_exit(1m) == 141
  })
}
