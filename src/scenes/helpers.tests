// The tests in this folder run the real main on a simulated machine. This is what they share.

import server/scenarios { CommandResult, run_command, write_file }
import ../frame { Name }
import ../main
import ../request { Request, Run }

pub const greeting = "Hello from the pump house, valve 3 is open."
pub const greeting_name = "00000-6e38b4bc04f1d21e"

// Runs the scene on a machine that has a few small files to send.
pub fn with_tool(scene: fn()) {
  scenarios.run(
    main.main,
    autostart: false,
    files: [
      ("greeting", greeting),
      ("empty", ""),
      ("tank", "Tank 2 is at 81 percent."),
      ("valve", "closed"),
    ],
    scene,
  )
}

pub fn refusal(message: Str) -> CommandResult {
  CommandResult { exit_code: 2, stderr: "chunker: {message}\n" }
}

pub fn printed(names: [Text]) -> Text { names.map(name => "{name}\n").join("") }

// All that's in the folder `out`, hidden or not.
pub fn saved_names() -> List<Text> {
  paths = scenarios.main_host().edit_disk(disk => disk.files.keys())
  paths.filter_map(path => path.strip_prefix("out/").map(name => copy name)).sorted()
}

pub fn unsaved_report(name: Str) -> Text {
  "chunker: frame {name.trim_suffix(".bin")} was dropped, because of an earlier frame's failure\n"
}

// One damaged line, which is long enough to be taken for a backlog.
pub const flood = "!".repeat(40_000) + "\n"
pub const flood_report = "chunker: dropped 1 damaged line\n"

// Writes files f0, f1 and so on. Returns their names, and the lines of each when it's sent alone.
pub fn write_frames(count: Size) -> (Text, List<Text>) {
  lines = List.filled_by(count, id => {
    write_file("f{id}", greeting.first_bytes(id))
    run_command("encode -l 35 --first-id {7 + id} f{id}").stdout
  })

  (List.filled_by(count, id => "f{id}").join(" "), lines)
}

// The greeting's lines, of which there are six.
pub fn greeting_lines(id: Int = 0) -> List<Text> {
  run_command("encode -l 40 --first-id {id} greeting").stdout.lines().map(text => "{text}\n")
}

// The line that asks for one run of the greeting's six pieces.
pub fn greeting_request(first: u16, last: u16) -> List<u8> {
  name = Name { id: 0, checksum: frame.checksum(greeting) }
  Request { name, count: 6, runs: [Run { first, last }] }.line()
}

// Returns the one line of each of some frames, whose ids count up from 0, and its file's name.
pub fn short_frames(count: Size) -> (List<Text>, List<Text>) {
  write_file("short", "ok")
  lines = run_command("encode" + " short".repeat(count)).stdout.lines().map(text => "{text}\n")
  checksum = frame.checksum("ok")
  (lines, List.filled_by(count, id => "{Name { id: u16(id), checksum }.text()}.bin"))
}

// Four parcels' worth, so that every saver has one.
pub const backlog_count = 200

pub const readings: List<Text> = [
  "2027-01-08 02:40:11 pump 3 at 124.0 kPa",
  "2027-01-08 04:26:31 pump 3 at 165.6 kPa",
]

// These lines were made by another program.
pub const first_reading_lines = """
  AAAnAAAAAAACSN5wZX8FHiQyMDI3LTAxLTA4IDAyOjQwOjExp7+SRw
  AAAnAAAAAQACSN5wZX8FHiQgcHVtcCAzIGF0IDEyNC4wIGtQYYZBWUE

  """

// These lines, and the requests that they lead to, were made by another program.
pub const patchy_lines = """
  AAArAAMAAAADbji0vATx0h5IZWxsbyBmcm9tIHRoZW0ufSs
  AABkAAkAAAADkvDeWoijwJR4eHh4eHh4eHh4eHh4eHh4eHh4eHh4eHh4eHh4eHh4eHhGi5ys
  AAAGAAUAAAAGKs3kCqkgAW9jWJzisA
  AAAYAAQAAAABJ6oOoIxfCJVUYW5rIDIgaXMgYXQgODEgcGVyY2VudC59BiPM
  rAADAANuOLS8BPHSHgABAAKmGj/u
  AAAGAAUAAwAGKs3kCqkgAW9zG1BZjw
  AAAGAAUAAAAGKs3kCqkgAW9jWJzisA

  """

pub const patchy_requests = """
  rAAFAAYqzeQKqSABbwABAAK8evKD
  rAAFAAYqzeQKqSABbwAEAAVTL6AM
  rAADAABuOLS8BPHSHj+wo9g

  """

// These lines were made by another program. The last has a wrong byte, under a good CRC.
pub const ok_line = "AAACAAAAAAAB/G0kuRYUXPlva/LjJFM"
pub const pump_1 = "AAA4AAEAAAAC1F+I6o/XzbxQdW1wIDMgdHJpcHBlZCBhdCAwNDoyNiwgYW5kcCArkQ"
pub const pump_2 = "AAA4AAEAAQAC1F+I6o/Xzbwgd2FzIHJlc2V0IGJ5IGhhbmQgYXQgMDU6MTAuFnbYwQ"
pub const valve_1 = "AAA3AAIAAAACbrXo+ADkCN5WYWx2ZSA3IGlzIHN0dWNrIGhhbGYgb3BlbjusFhkD"
pub const valve_2 = "AAA3AAIAAQACbrXo+ADkCN4gYSBuZXcgYWN0dWF0b3IgaXMgb24gb3JkZXIut8C4GA"
pub const wrong_pump_2 = "AAA4AAEAAQAC1F+I6o/Xzbwgd2FzIHJlc2V0IGJ5IGhhbmQgYXQgMDU6MTAhSGXk5Q"

pub const ok_file = "00000-fc6d24b916145cf9.bin"
pub const pump_file = "00001-d45f88ea8fd7cdbc.bin"
pub const valve_file = "00002-6eb5e8f800e408de.bin"
