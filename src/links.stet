// Finds where symbolic links lead. The limits in package.stet deny a look at anything that isn't on
// the command line or in a folder that is, and print a paragraph that's meant for programmers. So a
// link is read before it's followed.
import file_details
import io
import system
import ./problem { Rejected, rejected }

// The names that a file is reached by from `start`: its own, and then each link's target. Unless
// `is_whole`, there may be others that couldn't be read.
pub type Chain {
  pub readonly start: Path,
  pub readonly names: List<Text>,
  pub readonly is_whole: Bool,
}

// Where a link in a folder goes, as far as can be told from inside that folder.
type Course =
  | stays
  | comes_back  // It leaves by `..`, and returns by the folder's own name.
  | leaves
  | elsewhere(List<Text>)  // An absolute path, which may lead back in by links outside.

// No system follows this many, so a chain that has more is taken for a loop.
const max_links = 256

fn is_link(path: Path) -> Bool { io.stat_no_follow(path)?.kind == :link }

fn target_of(link: Path) -> Text { system.decode_file_name(file_details.link_target(link)) }

// The file that a save would replace, or none if it wouldn't follow the link to one, as with a link
// to standard output.
fn end_of(link: Path) -> Text? {
  file_details.resolve_link(link).display() catch io.Error { reason: :denied, .. } { return none }
}

fn steps(path: Str) -> List<Text> {
  path.split('/').filter(step => step != "" and step != ".").map(step => "{step}")
}

// The chain from a path on the command line. Only its first link and its end can be seen.
pub fn from_argument(path: Path) -> Chain {
  claim if succeeds { result.start == path }

  name = path.display()
  end = end_of(path) else name

  // A save follows no link here. One such as /dev/fd/3 is written directly, and can't be read.
  if end == name { return Chain { start: path, names: [name], is_whole: true } }
  target = target_of(path)
  folder = if target.starts_with("/") { "" } else { name[..(name.find_last('/') else -1) + 1] }
  Chain { start: path, names: [name, target, end], is_whole: steps(folder + target) == steps(end) }
}

fn leaves_folder(link: Path) -> Rejected { rejected("{link}", "this link leaves its folder") }

// Whether the path leads to a folder. A link that's only now found to leave its own is refused.
pub fn leads_to_folder(path: Path) -> Bool {
  FileInfo.forget_causes()
  found = io.stat(path) catch e {
    // A denial that has a cause came from the system, and is about permissions.
    is_by_limits = e.reason == :denied and FileInfo.take_cause(:denied) is none
    if is_by_limits and is_link(path) { fail leaves_folder(path) }
    fail e
  }

  found?.kind == :folder
}

// The same, for an entry of a font's folder. Its link may not leave, even to come back.
pub fn is_subfolder(folder: Path, name: Str) -> Bool {
  entry: Path = "{folder}/{name}"
  kind = io.stat_no_follow(entry)?.kind
  if kind != :link { return kind == :folder }
  (_, course) = walk(folder, name) catch e { fail io.error(entry, e.reason) }
  may_stay = match course {
    :stays => true
    :comes_back | :leaves => false

    // It may spell the folder as the command line does, and that may be by a link.
    :elsewhere(place) => steps(folder.display()).last() is some(own) and place.has(own)
  }

  if not may_stay { fail leaves_folder(entry) }
  leads_to_folder(entry)
}

// An export follows links only to see where they lead. The limits refuse one that leaves the
// folder.
pub fn export_path(folder: Path, name: Str) -> Path {
  path: Path = "{folder}/{name}"
  path.any_links()
}

// The chain from an entry of an export's folder. Its link may leave only to come back.
pub fn from_entry(folder: Path, name: Str) -> Chain {
  claim if succeeds { result.start == export_path(folder, name) }

  entry: Path = "{folder}/{name}"
  start = export_path(folder, name)
  if not is_link(entry) { return Chain { start, names: [name], is_whole: true } }
  (names, course) = walk(folder, name) catch e { fail io.error(entry, e.reason) }
  if course == :leaves { fail leaves_folder(entry) }
  if course is :elsewhere(_) and end_of(start) is some(end) {
    return Chain { start, names: names + [end], is_whole: steps(end).last() == names.last() }
  }

  Chain { start, names, is_whole: true }
}

// Returns the names in an entry's chain, and its course. It goes a step at a time, as the system
// would, but takes no name outside the folder for a link.
fn walk(folder: Path, name: Str) -> (List<Text>, Course) {
  top = steps(io.real_path(folder))
  var here = copy top, ahead: List<Text> = [name], names = List<Text>(), followed = 0
  var has_climbed_out = false, is_absolute = false
  while ahead.pop() is some(step) {
    if ahead.is_empty() { names.push(step) }
    if step == ".." and here == top {
      has_climbed_out = true
      is_absolute = false
    }

    if step == ".." { _ = here.pop() } else { here.push(step) }
    if not here.starts_with(top) { continue }
    path = folder.inside(here[top.size..].join("/")) else continue
    if not is_link(path) { continue }

    followed += 1
    if followed > max_links { fail io.error(path, :invalid) }
    target = target_of(path)
    is_absolute = target.starts_with("/")
    if is_absolute { here.clear() } else { _ = here.pop() }
    ahead += steps(target).reversed()
  }

  if here.starts_with(top) {
    return (names, if has_climbed_out { :comes_back } else { :stays })
  }

  (names, if is_absolute { :elsewhere(here) } else { :leaves })
}
