// Finds the program that the user means, and keeps it and its arguments from the original samples.
import error
import exec { any_argument }
import io
import system

// A path such as ./build/tool, or a folder in PATH such as build, means what it does in the user's
// shell, though the command runs in another folder. If there's no such program here, it's left to
// be found among the samples.
pub fn command_for(program: Str, arguments: [Text], samples: Path) -> exec.Command {
  found = locate(program, samples) else return exec.any_program(program, arguments)

  // A script may work in the folder that it's in, so a sample is never started from the original.
  if sample_program(samples, found) is some(path) { return exec.any_program(path, arguments) }

  if found.starts_with("/") { return exec.any_program(program, arguments) }
  exec.any_program("{io.real_path(".")}/{found.trim_prefix("./")}", arguments)
}

// Returns the path of the program that a shell would try to start, or none if the copy has one
// that comes first.
fn locate(program: Str, samples: Path) -> Text? {
  if program.contains("/") {
    return if why_unrunnable(program) is some(:missing) { none } else { program }
  }

  top = io.real_path(samples)
  for folder in (try Env.get("PATH")).split(':') {
    path: Text = "{if folder.is_empty() { "." } else { folder }}/{program}"
    if why_unrunnable(path) is none { return path }
    if stays_below(path) and why_unrunnable("{top}/{path}") is none { return none }
  }

  none
}

// Whether a path is relative, and never climbs above the folder that it starts from.
fn stays_below(path: Str) -> Bool {
  var depth = 0
  for name in path.split('/') {
    if name is "" | "." { continue }
    depth += if name == ".." { -1 } else { 1 }
    if depth < 0 { return false }
  }

  not path.starts_with("/")
}

fn why_unrunnable(path: Str) -> system.FsError? {
  exec.check_exists(exec.any_program(path)) catch reason { return reason }
  none
}

// Returns a program's path from the top of the copy, or none if it isn't a sample. A link among the
// samples keeps its name, since the program may go by that.
fn sample_program(samples: Path, program: Str) -> Text? {
  top = "{io.real_path(samples)}/"
  path: Text = if program.starts_with("/") { program } else { "{io.real_path(".")}/{program}" }
  (folder, name) = path.cut_last('/')
  places = resolve(["{folder}/", path])
  unfollowed = "{places[0]}/{name else ""}"
  "./{try (unfollowed.strip_prefix(top) else places[1].strip_prefix(top))}"
}

// Returns an argument that would lead the command to the original samples: one that's an absolute
// path to them or into them, whole or after its first `=`.
pub fn sample_argument(samples: Path, arguments: [Text]) -> Text? {
  top = "{io.real_path(samples)}/"
  first_within(top, arguments, as_a_whole) else first_within(top, arguments, after_equals_sign)
}

fn as_a_whole(argument: Str) -> Str { argument }
fn after_equals_sign(argument: Str) -> Str { argument.cut('=').1 else "" }

// Returns the first argument in which `path_in` finds an absolute path that leads to `top` or
// below.
fn first_within(top: Str, arguments: [Text], path_in: fn(Str) -> Str) -> Text? {
  suspects = arguments.filter(argument => path_in(argument).starts_with("/"))
  places = resolve(suspects.map(argument => copy path_in(argument)))
  suspects[try places.find_where(place => "{place}/".starts_with(top))]
}

// Tells where absolute paths lead, or would once their missing names were made.
//
// This starts readlink because they may be anywhere, and the tool itself reads few places. Like the
// command, it has its own descriptors and folder, so /dev/stdin and /proc/self/cwd aren't the
// tool's.
fn resolve(paths: [Text]) -> List<Text> {
  if paths.is_empty() { return [] }
  command: Command = "readlink -m -z -- {any_argument(paths)}"
  finished = exec.run(command, exec.Start { folder: "/proc" }, timeout: 10s) catch e {
    fail error.other("can't run readlink: {e}")
  }

  places = (finished.output_if_ok() else []).split(0).filter(place => not place.is_empty())
  if places.size != paths.size { fail error.other("readlink can't tell where a path leads") }
  places.map(place => system.decode_file_name(place))
}
