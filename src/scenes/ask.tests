// `decode --ask`: the requests, and the file that they're kept in.

import file_details
import io
import tasks
import server/scenarios {
  CommandResult, read_file, read_file_bytes, run_command, start_command, write_file,
}
import ./helpers {
  flood, greeting_lines, greeting_name, greeting_request, ok_file, ok_line, patchy_lines,
  patchy_requests, printed, pump_1, pump_2, refusal, valve_1, valve_2, valve_file, with_tool,
}

test "decode asks for the missing pieces and the frame that was pushed out, and for nothing else"
    with scenarios {
  with_tool(() => {
    command = "decode --out frames --slots 1 --slot-size 64 --ask asks --line-length 31"
    is_backlog = each(false, true)
    result =
      run_command(command, input: if is_backlog { flood + patchy_lines } else { patchy_lines })
    expect result.exit_code == 1 and result.stdout == "00004-27aa0ea08c5f0895.bin\n"
    expect result.stderr.contains("dropped {1 + Int(is_backlog)} damaged line")
    expect read_file("asks") == patchy_requests
    expect run_command("encode --line-length 200 asks") == CommandResult {
      stdout: "AABSAAAAAAABl2BGPMzwvHpyQUFGQUFZcXplUUtxU0FCYndBQkFBSzhldktECnJBQUZBQVlxemVRS3FTQUJid0"
        + "FFQUFWVEw2QU0KckFBREFBQnVPTFM4QlBIU0hqK3dvOWcK40VJSg\n",
    }
  })
}

test "a frame that's pushed out again and again is asked for once" with scenarios {
  with_tool(() => {
    input = printed([ok_line, pump_1, valve_1, pump_1, valve_1, pump_2, valve_1, valve_2, ok_line])
    result = run_command("decode --out frames --slots 1 --ask asks", input: input)
    expect result.exit_code == 1 and result.stdout == printed([ok_file, valve_file])
    expect result.stderr.contains("was dropped to free a slot")
    expect run_command("encode --line-length 200 asks")
      == CommandResult { stdout: "AAAYAAAAAAABOqL4pq560YlyQUFCQUFEVVg0anFqOWZOdlBGaWViZwptROs0\n" }
  })
}

test "the requests are brought up to date at the start, at each report and at a signal"
    with scenarios {
  with_tool(() => {
    lines = greeting_lines()
    write_file("asks", "stale")
    process = start_command("decode -o out --ask asks")
    process.type_text(lines[0])
    _ = tasks.sleep(9s)
    expect read_file("asks") == ""

    // The frame hasn't been reported as stalled yet.
    _ = tasks.sleep(2s)
    expect read_file_bytes("asks") == greeting_request(1, 5) and process.stderr() == ""

    write_file("asks", "")  // Nothing has changed, but whoever read them has cleared them.
    _ = tasks.sleep(10s)
    expect read_file_bytes("asks") == greeting_request(1, 5)

    process.type_text(lines[5].trim_end())
    _ = tasks.sleep(1s)
    process.signal(:term)
    expect process.wait_for_exit(1s) == 143
    expect read_file_bytes("asks") == greeting_request(1, 4)
  })
}

test "the file is empty when nothing is wanted, and may be in the frames' new folder"
    with scenarios {
  with_tool(() => {
    expect run_command("decode -o out --ask out/asks", input: greeting_lines().join(""))
      == CommandResult { stdout: "{greeting_name}.bin\n" }
    expect read_file("out/asks") == ""
  })
}

test "the requests replace a file that only has the same bytes as the input" with scenarios {
  with_tool(() => {
    input = printed([ok_line, pump_1])
    write_file("frames/asks", input)
    result = run_command("decode --out frames --ask frames/asks", input: input)
    expect result.exit_code == 1 and result.stdout == printed([ok_file])
    expect result.stderr.contains("is missing 1 of 2 pieces: 2")
    expect run_command("encode --line-length 200 frames/asks") == CommandResult {
      stdout: "AAAdAAAAAAABO89t7K1pR6lyQUFCQUFMVVg0anFqOWZOdkFBQkFBSEJaRDI2CtTBg9I\n",
    }
  })
}

test "decode reads nothing if it can't write the requests" with scenarios {
  with_tool(() => {
    write_file("folder/other", "")
    input = greeting_lines().join("")
    expect run_command("decode -o out --ask folder", input: input)
      == refusal("\"folder\": it's a folder")
    expect run_command("decode -o out --ask nowhere/asks", input: input)
      == refusal("\"nowhere/asks\": no such file or folder")
  })
}

test "a folder is refused before the one for the frames is made" with scenarios {
  with_tool(() => {
    write_file("spool/other", "")
    input = "AAAGAAAAAAABKs3kCqkgAW9jbG9zZWRTszcy\n"
    expect run_command("decode --out frames --ask spool", input: input)
      == refusal("\"spool\": it's a folder")
    scenarios.main_host().run_function(() => { expect not io.exists("frames") })
  })
}

test "decode stops if its input is moved to where the requests are kept" with scenarios {
  with_tool(() => {
    write_file("log", "kept")

    // This stands for `< log`. test/ask_file.sh has the real thing.
    scenarios.main_host().run_function(() => {
      io.make_folders("/dev")
      file_details.make_symlink("/here/log", "/dev/stdin")
    })

    process = start_command("decode -o out --ask asks")
    _ = tasks.sleep(1s)
    scenarios.main_host().run_function(() => io.rename("log", "asks"))
    expect process.wait_for_exit(10s) == 2 and read_file("asks") == "kept"
    expect process.stderr() == "chunker: the --ask file is the same file as standard input\n"
  })
}

test "decode stops when the requests no longer fit on the disk, and still says what's missing"
    with scenarios {
  with_tool(() => {
    process = start_command("decode -o out --ask asks")
    process.type_text(greeting_lines()[0])
    _ = tasks.sleep(1s)
    scenarios.main_host().edit_disk(disk => { disk.free_bytes = 3 })
    if each(false, true) { process.close_input() }
    expect process.wait_for_exit(10s) == 2 and read_file("asks") == ""
    expect process.stderr()
      == "chunker: frame {greeting_name} is missing 5 of 6 pieces: 2-6\n"
        + "chunker: \"asks\": the disk is full\n"
  })
}

test "if neither a frame nor the requests can be saved, both are reported" with scenarios {
  with_tool(() => {
    input = greeting_lines(id: 1)[0] + greeting_lines().join("")
    write_file("out/other", "")
    scenarios.main_host().edit_disk(disk => { disk.free_bytes = 3 })
    result = run_command("decode -o out --ask asks", input: input)
    expect result.exit_code == 2
      and result.stderr.lines()[1..] == [
        "chunker: \"out/{greeting_name}.bin\": the disk is full",
        "chunker: \"asks\": the disk is full",
      ]
  })
}

test "whatever fails, a reader finds all of the requests or none" with scenarios {
  with_tool(() => {
    write_file("asks", "")
    command = "decode -o out --slots 1 --slot-size 64 --ask asks -l 31"
    result = simulate(only: [:error, :slow], () => run_command(command, input: patchy_lines))
    expect read_file("asks") == patchy_requests
      or (result.exit_code == 2 and read_file("asks") == "")
  })
}
