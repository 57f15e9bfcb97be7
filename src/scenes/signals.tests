// What `decode` does at a signal.

import sim
import tasks
import server/scenarios { read_file, read_file_bytes, run_command, start_command }
import ./helpers {
  backlog_count, flood, flood_report, greeting, greeting_lines, greeting_name, greeting_request,
  printed, saved_names, short_frames, with_tool,
}

test "a signal ends decode with a report of what's missing" with scenarios {
  with_tool(() => {
    process = start_command("decode -o out")
    process.type_text(greeting_lines()[1..].join(""))
    _ = tasks.sleep(1s)
    process.signal(:term)
    expect process.wait_for_exit(1s) == 143
    expect process.stderr() == "chunker: frame {greeting_name} is missing 1 of 6 pieces: 1\n"
  })
}

test "at a signal, a last line with no ending still completes its frame" with scenarios {
  with_tool(() => {
    input = run_command("encode -l {each(40, 100)} greeting").stdout.trim_end()
    process = start_command("decode -o out")
    process.type_text(input)
    _ = tasks.sleep(1s)
    process.signal(:term)
    expect process.wait_for_exit(1s) == 143
    expect process.stdout() == "{greeting_name}.bin\n" and process.stderr() == ""
    expect read_file("out/{greeting_name}.bin") == greeting
  })
}

test "a line that a signal cuts short counts as damaged" with scenarios {
  with_tool(() => {
    process = start_command("decode -o out")
    process.type_text(greeting_lines()[0][..20])
    _ = tasks.sleep(1s)
    process.signal(:term)
    expect process.wait_for_exit(1s) == 143
    expect process.stderr() == "chunker: dropped 1 damaged line\n"
  })
}

test "a backlog's frames don't wait for more input, and are saved at a signal" with scenarios {
  sim.set_max_delay(0ms)  // The signal has to come before the parcel is handed over.
  with_tool(() => {
    (lines, names) = short_frames(6)
    process = start_command("decode -o out")
    process.type_text(flood + lines[..2].join(""))
    _ = tasks.sleep(50ms)
    expect process.stdout() == printed(names[..2])

    process.type_text(lines[2])
    _ = tasks.sleep(1ms)
    expect process.stdout() == printed(names[..3])

    process.type_text(flood + lines[3..].join(""))
    _ = tasks.sleep(1ms)
    process.signal(:term)
    expect process.wait_for_exit(1s) == 143
    expect process.stdout() == printed(names) and saved_names() == names
  })
}

test "a signal at any point in a backlog's saves loses no frame" (delay: u8) with scenarios {
  sim.set_max_delay(0ms)  // The input has to be read before the signal comes.
  with_tool(() => {
    (lines, names) = short_frames(backlog_count)
    process = start_command("decode -o out")
    input = flood + lines.join("") + greeting_lines()[0]
    _ = tasks.sleep(50ms)
    process.type_text(input)
    _ = tasks.sleep(100us * (1 + Int(delay)))
    process.signal(:term)
    expect process.wait_for_exit(1s) == 143
    expect process.stdout() == printed(names) and saved_names() == names
    expect process.stderr()
      == "chunker: frame {greeting_name} is missing 5 of 6 pieces: 2-6\n" + flood_report
  })
}

type Millis = Int where 30 <= it <= 500

// Only syncs can be made slow here. test/slow_disk.py tries the other calls, and the savers.
test "whenever a signal comes on a slow disk, each frame is named or reported as dropped" (
  sync_time: Millis,
  delay: u8,
) with scenarios {
  sim.set_max_delay(0ms)  // The input has to be read before the signal comes.
  with_tool(() => {
    (lines, names) = short_frames(150)
    input = greeting_lines()[0] + lines.join("")
    process = start_command("decode -o out --sync --ask asks")
    _ = tasks.sleep(1s)
    scenarios.set_disk_fault(:slow(1ms * sync_time))
    process.type_text(input)
    _ = tasks.sleep(4ms * (1 + Int(delay)))
    process.signal(:term)
    expect process.wait_for_exit(9s) == 143

    saved_count = saved_names().size
    late_reports = names[saved_count..].map(name => {
      "chunker: frame {name.trim_suffix(".bin")} was dropped, because time ran out\n"
    })

    expect saved_count > 0 and saved_names() == names[..saved_count]
    expect process.stdout() == printed(names[..saved_count])
    expect process.stderr()
      == late_reports.join("")
        + "chunker: frame {greeting_name} is missing 5 of 6 pieces: 2-6\n"
        + "chunker: \"out\": it was stopped\n"
    expect read_file_bytes("asks") == greeting_request(1, 5)
  })
}
