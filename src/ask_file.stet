// The `--ask` file: which files it may be, and how it's replaced with the latest requests.

import file_details
import io
import system
import tasks
import ./asks
import ./assembler { Assembler }
import ./failure { Failure }
import ./layout { Layout }
import ./messages

pub type AskFile {
  path: Path,
  layout: Layout,
  sync: Bool,
  input: io.Stat?,  // Standard input, which it mustn't replace.
}

// Fails as a wrong option if a link takes the path out of `folder`, where the frames are saved.
pub fn AskFile.new(path: Path, layout: Layout, sync: Bool, folder: Path) -> AskFile {
  if way_out(path, folder) is some(target) {
    fail messages.wrong_option(
      "--ask can't go through a link that leads out of the --out folder, so give it {target}"
    )
  }

  AskFile { path, layout, sync, input: input_stat() }
}

// A signal doesn't cut this short, since the last report comes after it.
pub fn AskFile.update(self, assembler: Assembler) {
  // The name is checked each time, since it may have come to stand for another file.
  claim before io.save_with(_, _, _) { AskFile.check returned _ }

  tasks.uncanceled(forever, () => {
    @check()
    io.save_with(@path, durable: @sync, add => asks.write(assembler, @layout, add))
  })
}

// Fails unless the file is missing, or is a plain file other than the input.
pub fn AskFile.check(self) {
  some(stat) = io.stat(@path) else return
  if stat.kind != :file {
    fail io.error(@path, if stat.kind is :folder { :is_folder } else { :not_file })
  }

  if @input is some(input) and input.is_same_file(stat) { fail Failure.ask_is_input }
}

// Returns none if the system won't say what standard input is.
fn input_stat() -> io.Stat? {
  if Stdin.stat_file() is :ok(stat) { return stat }

  // That leaves out a file that's partly read, or open for writing too.
  io.stat("/dev/stdin") catch _ { none }
}

// Linux follows no more than this many links in one path.
const max_links = 40

// Returns where the path leads, if a link in the folder takes it out of that folder.
//
// The limits in package.stet allow no such link, and refuse one in words that are meant for a
// programmer. This spots it first, by looking only inside the folder. So it misses one that's
// reached by way of another link outside, which is left to the limits.
fn way_out(path: Path, folder: Path) -> Text? {
  home = resolved(io.real_path(folder) catch _ { return none })
  home_as_given = resolved(absolute(folder))
  var at = List<Text>(), left = reversed_names(absolute(path)), link_count = 0
  while left.pop() is some(name) {
    step(edit at, name)
    if name != ".." and at == home_as_given { at = copy home }
    if not at.starts_with(home) { continue }
    inside = folder.inside(at[home.size..].join("/")) else continue
    target = system.decode_file_name(file_details.link_target(inside) catch _ { continue })
    link_count += 1
    if link_count > max_links { return none }
    at.truncate(if target.starts_with("/") { 0 } else { at.size - 1 })
    left.append(reversed_names(target))
  }

  if link_count > 0 and not at.starts_with(home) { "/{at.join("/")}" } else { none }
}

// The limits don't let it ask the system for the working folder. If both paths are relative, any
// name for that will do.
fn absolute(path: Path) -> Text {
  text = path.display()
  if text.starts_with("/") { text } else { "{Env.get("PWD") else "/unknown"}/{text}" }
}

fn reversed_names(path: Str) -> List<Text> { path.split('/').map(name => copy name).reversed() }

// The names that lead from the root to this path, if it has no links.
fn resolved(path: Str) -> List<Text> {
  var at = List<Text>()
  for name in path.split('/') { step(edit at, name) }
  at
}

fn step(edit at: List<Text>, name: Str) {
  match name {
    "" | "." => {}
    ".." => _ = at.pop()
    else => at.push(name)
  }
}

expect resolved("/a//./b/../c/") == ["a", "c"] and resolved("/..").is_empty()
