// Finds where symbolic links lead. The limits in package.stet deny a look at any link that isn't on
// the command line or in a folder that is, and print a paragraph about it. So none is tried here.
import file_details
import io
import system

// The names that a file is reached by: the first, and then each link's target. Unless `is_whole`,
// there may be others that couldn't be read.
pub data Chain { names: List<Text>, is_whole: Bool }

// No system follows this many, so a chain that has more is taken for a loop.
const max_links = 256

fn is_link(path: Path) -> Bool { io.stat_no_follow(path)?.kind == :link }

fn target_of(link: Path) -> Text { system.decode_file_name(file_details.link_target(link)) }

fn steps(path: Str) -> List<Text> {
  path.split('/').filter(step => step != "" and step != ".").map(step => "{step}")
}

// The chain from a path on the command line. Only its first link and its end can be seen.
pub fn from_argument(path: Path) -> Chain {
  name = path.display()
  if not is_link(path) { return Chain { names: [name], is_whole: true } }
  target = target_of(path)

  // This is denied where a save wouldn't follow the link to a file, as with standard output.
  end = file_details.resolve_link(path).display() catch io.Error { reason: :denied, .. } {
    return Chain { names: [name, target], is_whole: true }
  }

  folder = if target.starts_with("/") { "" } else { name[..(name.find_last('/') else -1) + 1] }
  Chain { names: [name, target, end], is_whole: steps(folder + target) == steps(end) }
}

// The chain from one of a folder's entries. It goes a step at a time, as the system would, but
// takes any name outside the folder for what it seems.
pub fn from_entry(folder: Path, name: Str) -> Chain {
  entry: Path = "{folder}/{name}"
  if not is_link(entry) { return Chain { names: [name], is_whole: true } }
  walk(folder, name) catch e { fail io.error(entry, e.reason) }
}

fn walk(folder: Path, name: Str) -> Chain {
  top = steps(io.real_path(folder))
  var here = copy top, ahead: List<Text> = [name], names = List<Text>(), followed = 0
  while ahead.pop() is some(step) {
    if ahead.is_empty() { names.push(step) }
    if step == ".." { _ = here.pop() } else { here.push(step) }
    if not here.starts_with(top) { continue }
    path = folder.inside(here[top.size..].join("/")) else continue
    if not is_link(path) { continue }

    followed += 1
    if followed > max_links { fail io.error(path, :invalid) }
    target = target_of(path)
    if target.starts_with("/") { here.clear() } else { _ = here.pop() }
    ahead += steps(target).reversed()
  }

  Chain { names, is_whole: here.starts_with(top) }
}
