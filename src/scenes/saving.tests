// How `decode` saves frames and prints their names, one at a time and in a backlog, and what it
// does when that fails.

import tasks
import server/scenarios { CommandResult, read_file, run_command, start_command, write_file }
import ../frame { Name }
import ../main
import ./helpers {
  backlog_count, flood, flood_report, greeting, greeting_lines, greeting_name, printed, pump_1,
  pump_file, saved_names, short_frames, unsaved_report, with_tool, wrong_pump_2,
}

test "decode stops if it can't save a frame, and still says what's missing" with scenarios {
  with_tool(() => {
    write_file("out/00001-ef46db3751d8e999.bin/in-the-way", "")
    input = greeting_lines()[..5].join("") + run_command("encode --first-id 1").stdout
    expect run_command("decode -o out", input: input) == CommandResult {
      exit_code: 2,
      stderr: "chunker: frame {greeting_name} is missing 1 of 6 pieces: 6\n"
        + "chunker: \"out/00001-ef46db3751d8e999.bin\": it's a folder\n",
    }
  })
}

test "frames before the one that can't be saved are named, and later ones are dropped"
    with scenarios {
  with_tool(() => {
    write_file("frames/00001-27aa0ea08c5f0895.bin/in-the-way", "")
    input = """
      AAAGAAAAAAABKs3kCqkgAW9jbG9zZWRTszcy
      AAAYAAEAAAABJ6oOoIxfCJVUYW5rIDIgaXMgYXQgODEgcGVyY2VudC5xwg/1
      AAAGAAIAAAABKs3kCqkgAW9jbG9zZWQkKdgN

      """
    expect run_command("decode --out frames", input: input) == CommandResult {
      exit_code: 2,
      stdout: "00000-2acde40aa920016f.bin\n",
      stderr: unsaved_report("00002-2acde40aa920016f")
        + "chunker: \"frames/00001-27aa0ea08c5f0895.bin\": it's a folder\n",
    }
  })
}

test "lines that were read along with a frame that can't be saved are still reported"
    with scenarios {
  with_tool(() => {
    (lines, names) = short_frames(3)
    write_file("out/{names[1]}/in-the-way", "")
    input = lines.join("") + greeting_lines()[0]
    expect run_command("decode -o out {each("", "--sync")}", input: input) == CommandResult {
      exit_code: 2,
      stdout: printed(names[..1]),
      stderr: unsaved_report(names[2])
        + "chunker: frame {greeting_name} is missing 5 of 6 pieces: 2-6\n"
        + "chunker: \"out/{names[1]}\": it's a folder\n",
    }

    expect saved_names() == [names[0], "{names[1]}/in-the-way"]
  })
}

test "after a failure, a last line with no ending is still reported" with scenarios {
  with_tool(() => {
    (lines, names) = short_frames(2)
    write_file("out/{names[0]}/in-the-way", "")
    expect run_command("decode -o out", input: lines.join("").trim_end()) == CommandResult {
      exit_code: 2,
      stderr: unsaved_report(names[1]) + "chunker: \"out/{names[0]}\": it's a folder\n",
    }
  })
}

test "decode stops if it can't print a frame's name" with scenarios {
  with_tool(() => {
    process = start_command("decode -o out")
    process.close_output()
    process.type_text(greeting_lines().join(""))
    expect process.wait_for_exit(1s) == 2
    expect read_file("out/{greeting_name}.bin") == greeting
  })
}

test "with --sync, a power cut or a failing disk leaves a whole frame or none" with scenarios {
  with_tool(() => {
    scenarios.check_all_or_nothing("decode -o out --sync", input: greeting_lines().join(""))
  })
}

test "two decoders may save to one folder at once" with scenarios {
  with_tool(() => {
    input = greeting_lines().join("")
    results = tasks.map_index(2, _ => run_command("decode -o out --sync", input: input))
    for result in results {
      expect result == CommandResult { stdout: "{greeting_name}.bin\n" }
    }

    expect read_file("out/{greeting_name}.bin") == greeting
  })
}

test "a backlog is saved and named in order, and replaces a file that's there" with scenarios {
  with_tool(() => {
    (lines, names) = short_frames(150)
    write_file("out/{names[70]}", "stale")
    expect run_command("decode -o out", input: flood + lines.join(""))
      == CommandResult { stdout: printed(names), stderr: flood_report }
    expect saved_names() == names and names.all(name => read_file("out/{name}") == "ok")
  })
}

test "in a backlog, nothing is saved after a frame that can't be, and the rest are reported"
    with scenarios {
  with_tool(() => {
    (lines, names) = short_frames(70)
    write_file("out/{names[60]}/in-the-way", "")
    reports = names[61..].map(name => unsaved_report(name))
    expect run_command("decode -o out", input: flood + lines.join("")) == CommandResult {
      exit_code: 2,
      stdout: printed(names[..60]),
      stderr: reports.join("") + flood_report + "chunker: \"out/{names[60]}\": it's a folder\n",
    }

    expect saved_names() == names[..60] + ["{names[60]}/in-the-way"]
  })
}

test "a frame that's too large for a parcel has its turn, and so do the reports around it"
    with scenarios {
  with_tool(() => {
    (lines, short_names) = short_frames(3)
    large = List.filled(270_000, u8(0))
    large_name = "{Name { id: 9, checksum: frame.checksum(large) }.text()}.bin"
    large_lines = run_command("encode -l 60000 --first-id 9", input: large).stdout
    mismatch = printed([pump_1, wrong_pump_2])
    input =
      flood + [lines[0], mismatch, large_lines, mismatch, lines[1], mismatch, lines[2]].join("")

    names: List<Text> = [short_names[0], large_name, short_names[1], short_names[2]]
    blocked = each(1, 2)
    write_file("out/{names[blocked]}/in-the-way", "")
    warning = "chunker: frame {pump_file.trim_suffix(".bin")} was dropped, "
      + "because it doesn't match its checksum\n"
    reports = List.filled_by(3, at => {
      if at < blocked { warning } else { warning + unsaved_report(names[at + 1]) }
    })

    expect run_command("decode -o out --slot-size 270000", input: input) == CommandResult {
      exit_code: 2,
      stdout: printed(names[..blocked]),
      stderr: reports.join("")
        + flood_report
        + "chunker: \"out/{names[blocked]}\": it's a folder\n",
    }

    expect saved_names() == (names[..blocked] + ["{names[blocked]}/in-the-way"]).sorted()
  })
}

test "nor is such a frame saved after one that failed in a parcel" with scenarios {
  with_tool(() => {
    (lines, names) = short_frames(2)
    large = List.filled(270_000, u8(0))
    large_name = Name { id: 9, checksum: frame.checksum(large) }.text()
    large_lines = run_command("encode --first-id 9", input: large).stdout
    first_end = large_lines.find_or_end('\n') + 1

    // The short frames come in the same read as the line that finishes the large one.
    input = large_lines[first_end..] + lines[0] + large_lines[..first_end] + lines[1]
    write_file("out/{names[0]}/in-the-way", "")
    expect run_command("decode -o out --slot-size 270000", input: input) == CommandResult {
      exit_code: 2,
      stderr: unsaved_report(large_name)
        + unsaved_report(names[1])
        + "chunker: \"out/{names[0]}\": it's a folder\n",
    }

    expect saved_names() == ["{names[0]}/in-the-way"]
  })
}

test "decode stops in a backlog if it can't print the names" with scenarios {
  with_tool(() => {
    (lines, _) = short_frames(3)
    process = start_command("decode -o out")
    process.close_output()
    process.type_text(flood + lines.join(""))
    expect process.wait_for_exit(1s) == 2
  })
}

test "a backlog stops at a full disk, and leaves no draft or part of a frame" with scenarios {
  with_tool(() => {
    (lines, names) = short_frames(3)
    write_file("out/other", "")
    scenarios.main_host().edit_disk(disk => { disk.free_bytes = 3 })
    result = run_command("decode -o out", input: flood + lines.join(""))
    expect result.exit_code == 2 and result.stdout == printed(names[..1])
    expect result.stderr.ends_with("\"out/{names[1]}\": the disk is full\n")
    expect saved_names() == [names[0], "other"]
  })
}

test "two decoders may save backlogs to one folder at once" with scenarios {
  with_tool(() => {
    (lines, names) = short_frames(5)
    for result in tasks.map_index(
      2,
      _ => run_command("decode -o out", input: flood + lines.join("")),
    ) {
      expect result == CommandResult { stdout: printed(names), stderr: flood_report }
    }

    expect saved_names() == names and names.all(name => read_file("out/{name}") == "ok")
  })
}

test "however the savers take turns, each frame is named or reported, once and in order"
    with scenarios {
  with_tool(() => {
    (lines, names) = short_frames(backlog_count)
    write_file("out/{names[130]}/in-the-way", "")
    result = simulate(only: [], () => run_command("decode -o out", input: flood + lines.join("")))
    expect result == CommandResult {
      exit_code: 2,
      stdout: printed(names[..130]),
      stderr: names[131..].map(name => unsaved_report(name)).join("")
        + flood_report
        + "chunker: \"out/{names[130]}\": it's a folder\n",
    }

    expect saved_names() == names[..130] + ["{names[130]}/in-the-way"]
  })
}

// A report that standard error refuses has nowhere else to go, so this takes that one fault away.
type SureStderr {}

SureStderr is Stderr {
  fn write(self, bytes: [u8]) -> Stderr.write {
    while Stderr.write(bytes) is not :done {}
    :done
  }
}

fn main_with_sure_stderr() -> u8 {
  with Stderr = SureStderr {} { main.main() }
}

test "whatever else fails in a backlog, each frame is named or reported once" with scenarios {
  scenarios.run(main_with_sure_stderr, autostart: false, () => {
    (lines, names) = short_frames(66)
    write_file("out/other", "")
    input = flood + lines.join("") + "!\n"  // A second damaged line shows that it read them all.
    result = simulate(only: [:error, :slow], () => run_command("decode -o out", input: input))
    reports = result.stderr
    named_count = result.stdout.lines().size
    expect result.stdout == printed(names[..named_count])
    expect names[..named_count].all(name => read_file("out/{name}") == "ok")
    could_not_read = reports.contains("standard input")
    expect result.exit_code == if named_count == names.size and not could_not_read { 0 } else { 2 }

    // It may have failed before it read anything, or when it had read only part of the flood.
    if named_count == 0 and not reports.contains("dropped 2 damaged lines") {
      expect could_not_read or reports.starts_with(`chunker: "out": `)
      expect reports.trim_prefix(flood_report).lines().size == 1 and saved_names() == ["other"]
      return
    }

    // If it was the printing that failed, up to 64 more are in place.
    var done_count = named_count
    if reports.contains("standard output") {
      done_count = names.count(name => read_file("out/{name}") == "ok")
      expect named_count < done_count <= named_count + 64
    }

    for at, name in names {
      expect reports.count(name.trim_suffix(".bin")) == Int(at >= done_count)
      if at > done_count { expect read_file("out/{name}") is none }
    }
  })
}
