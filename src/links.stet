// The limits in package.stet let no link lead out of the --out folder, and refuse one in words that
// are meant for a programmer. This spots such a link first, by looking only inside that folder. So
// it misses one that's reached by way of another link outside, which is left to the limits.

import file_details
import io
import system

// Linux follows no more than this many links in one path.
const max_links = 40

// Returns where the path leads, if a link in the folder takes it out of that folder.
pub fn way_out(path: Path, folder: Path) -> Text? {
  home = resolved(io.real_path(folder) catch _ { return none })
  home_as_given = resolved(absolute(folder))
  var at = List<Text>(), left = reversed_names(absolute(path)), link_count = 0
  while left.pop() is some(name) {
    step(edit at, name)
    if name != ".." and at == home_as_given { at = copy home }
    if not at.starts_with(home) { continue }
    inside = folder.inside(at[home.size..].join("/")) else continue
    target = system.decode_file_name(file_details.link_target(inside) catch _ { continue })
    link_count += 1
    if link_count > max_links { return none }
    at.truncate(if target.starts_with("/") { 0 } else { at.size - 1 })
    left.append(reversed_names(target))
  }

  if link_count > 0 and not at.starts_with(home) { "/{at.join("/")}" } else { none }
}

// The limits don't let it ask the system for the working folder. If both paths are relative, any
// name for that will do.
fn absolute(path: Path) -> Text {
  text = path.display()
  if text.starts_with("/") { text } else { "{Env.get("PWD") else "/unknown"}/{text}" }
}

fn reversed_names(path: Str) -> List<Text> { path.split('/').map(name => copy name).reversed() }

// The names that lead from the root to this path, if it has no links.
fn resolved(path: Str) -> List<Text> {
  var at = List<Text>()
  for name in path.split('/') { step(edit at, name) }
  at
}

fn step(edit at: List<Text>, name: Str) {
  match name {
    "" | "." => {}
    ".." => _ = at.pop()
    else => at.push(name)
  }
}

expect resolved("/a//./b/../c/") == ["a", "c"] and resolved("/..").is_empty()
