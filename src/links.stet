// Finds where symbolic links lead. The limits in package.stet deny a look at anything that isn't on
// the command line or in a folder that is, and print a paragraph that's meant for programmers. So a
// link is read before it's followed, and one that leaves its folder is refused in plain words.
import file_details
import io
import system { FileKind }
import ./problem { Rejected, rejected }

// The names that a file is reached by from `start`: its own, and then each link's target. Unless
// `is_whole`, there may be others that couldn't be read.
pub type Chain {
  pub readonly start: Path,
  pub readonly names: List<Text>,
  pub readonly is_whole: Bool,
}

// The chain from a path on the command line. Only its first link and its end can be seen.
pub fn from_argument(path: Path) -> Chain {
  claim if succeeds { result.start == path }

  name = path.display()
  end = end_of(path) else name

  // A save follows no link here. One such as /dev/fd/3 is written directly, and can't be read.
  if end == name { return Chain { start: path, names: [name], is_whole: true } }
  target = target_of(path)
  folder = if target.starts_with("/") { "" } else { name[..(name.find_last('/') else -1) + 1] }
  is_whole = steps(folder + target) == steps(end)
  Chain { start: path, names: [name, target, end], is_whole }
}

// An export follows a link only to see where it leads. The limits deny one that leaves the folder.
pub fn export_path(folder: Path, name: Str) -> Path {
  path: Path = "{folder}/{name}"
  path.any_links()
}

// The chain from a file that an export would write. A link that leaves the folder is refused, so
// the caller can follow the chain's start without being denied.
pub fn from_export_or_refuse(folder: Path, name: Str) -> Chain {
  claim if succeeds { result.start == export_path(folder, name) }

  start = export_path(folder, name)
  if not is_link("{folder}/{name}") { return Chain { start, names: [name], is_whole: true } }
  route = walk_or_refuse(folder, name, :exported_file)
  var chain = Chain { start, names: route.names, is_whole: true }

  // Links outside the folder weren't read, so the chain may end at a name that the walk didn't see.
  if route.course is :absolute | :absolute_by_name and end_of(start) is some(end) {
    chain.is_whole = steps(end).last() == chain.names.last()
    chain.names.push(end)
  }

  _ = follow_or_refuse(start)
  chain
}

// Follows an entry of a font's folder, and returns the kind of what's there. A link that leaves the
// folder is refused.
pub fn follow_sheet_or_refuse(folder: Path, name: Str) -> FileKind? {
  entry: Path = "{folder}/{name}"
  kind = io.stat_no_follow(entry)?.kind
  if kind != :link { return kind }
  _ = walk_or_refuse(folder, name, :sheet)
  follow_or_refuse(entry)
}

// Follows the path, and returns the kind of what's there. If the limits deny that, a link has only
// now been found to leave its folder, and is refused.
pub fn follow_or_refuse(path: Path) -> FileKind? {
  FileInfo.forget_causes()
  found = io.stat(path) catch e {
    // A denial that has a cause came from the system, and is about permissions.
    is_by_limits = e.reason == :denied and FileInfo.take_cause(:denied) is none
    if is_by_limits and is_link(path) { fail leaves_folder(path) }
    fail e
  }

  found?.kind
}

// What a link in a folder stands in the place of.
type Role = sheet | exported_file

// Where a link in a folder goes, as far as can be told from inside that folder.
type Course =
  | stays
  | comes_back        // It leaves by `..`, and returns by the folder's real name.
  | leaves            // It leaves by `..`, and doesn't.
  | absolute          // It ends outside by an absolute path, but links there may lead back in.
  | absolute_by_name  // The same, and the path has the name that the command line gives the folder.

// Whether a link may be followed. An absolute one can still turn out to leave.
table may_follow(role: Role, course: Course) -> Bool {
  _              | :stays or :absolute_by_name => true
  _              | :leaves                     => false
  :exported_file | :comes_back or :absolute    => true
  :sheet         | :comes_back or :absolute    => false
}

data Route { names: List<Text>, course: Course }

fn walk_or_refuse(folder: Path, name: Str, role: Role) -> Route {
  entry: Path = "{folder}/{name}"
  route = walk(folder, name) catch e { fail io.error(entry, e.reason) }
  if not may_follow(role, route.course) { fail leaves_folder(entry) }
  route
}

// The two ways out of a folder are `..` at its top, and a link whose target is an absolute path.
type Exit = by_parent | by_root

// No system follows this many, so a chain that has more is taken for a loop.
const max_links = 256

// Goes from an entry of the folder a step at a time, as the system would, but takes no name outside
// the folder for a link.
fn walk(folder: Path, name: Str) -> Route {
  top = steps(io.real_path(folder))
  var here = copy top, ahead: List<Text> = [name], followed = 0
  var names = List<Text>(), exits = List<Exit>()
  while ahead.pop() is some(step) {
    if ahead.is_empty() { names.push(step) }
    if step == ".." and here == top { exits.push(:by_parent) }
    if step == ".." { _ = here.pop() } else { here.push(step) }
    if not here.starts_with(top) { continue }
    path = folder.inside(here[top.size..].join("/")) else continue
    if not is_link(path) { continue }

    followed += 1
    if followed > max_links { fail io.error(path, :invalid) }
    target = target_of(path)
    if target.starts_with("/") {
      exits.push(:by_root)
      here.clear()
    } else {
      _ = here.pop()
    }

    ahead += steps(target).reversed()
  }

  Route { names, course: course_of(folder, top, here, exits) }
}

// The course of a walk that began at `top`, which is the folder's real path, and stopped at `end`.
fn course_of(folder: Path, top: [Text], end: [Text], exits: [Exit]) -> Course {
  if end.starts_with(top) {
    return if exits.has(:by_parent) { :comes_back } else { :stays }
  }

  // It came back from any earlier exit, so just the last one counts.
  if exits.last() != :by_root { return :leaves }

  // The command line may name the folder by a link, and then an absolute path can too.
  has_name = steps(folder.display()).last() is some(own) and end.has(own)
  if has_name { :absolute_by_name } else { :absolute }
}

fn leaves_folder(link: Path) -> Rejected { rejected("{link}", "this link leaves its folder") }

fn is_link(path: Path) -> Bool { io.stat_no_follow(path)?.kind == :link }

fn target_of(link: Path) -> Text { system.decode_file_name(file_details.link_target(link)) }

// The file that a save would replace, or none if it wouldn't follow the link to one, as with a link
// to standard output.
fn end_of(link: Path) -> Text? {
  file_details.resolve_link(link).display() catch io.Error { reason: :denied, .. } { return none }
}

fn steps(path: Str) -> List<Text> {
  path.split('/').filter(step => step != "" and step != ".").map(step => "{step}")
}
