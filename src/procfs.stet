// Reads from /proc what the processes of a stalled run have open. They're still running, so a
// process or a descriptor may vanish at any point.
import exec { any_argument }
import io
import system
import unix

// `target` is none if it couldn't be read.
pub data Descriptor { number: Int, target: Text? }

// `wait_channel` is the kernel function that the process sleeps in. `descriptors` is none if they
// couldn't be listed, as for a set-user-ID program.
pub data Snapshot { status: Status, wait_channel: Text?, descriptors: List<Descriptor>? }

pub data Status { pid: Int, name: Text, state: Text, parent: Int, group: Int }

// Describes the run that was started as the process `leader`.
pub fn snapshot_run(leader: Int) -> List<Snapshot> {
  pids = numbers_in("/proc") else return []
  everyone = pids.filter_map(pid => status_of(pid))
  members(everyone, leader, tester: Process.pid()).map(status => {
    thread = live_thread(status.pid) else status
    Snapshot {
      status: Status { ..status, state: thread.state },
      wait_channel: wait_channel_of(thread.pid),
      descriptors: descriptors_of(thread.pid),
    }
  })
}

// A dead process that has yet to be reaped can do nothing more, so it doesn't count.
pub fn is_any_alive(processes: [Snapshot]) -> Bool {
  processes.any(one => live_thread(one.status.pid) is not none)
}

// Once its main thread has ended, /proc shows a process as dead and with nothing open, even if
// other threads go on. Each of those has a folder of its own there, by its ID.
fn live_thread(pid: Int) -> Status? {
  for id in [pid] + (numbers_in("/proc/{pid}/task") else []) {
    if status_of(id) is some(thread) and thread.state is not "Z" | "X" { return thread }
  }

  none
}

fn status_of(pid: Int) -> Status? { parse_status(try read_if_there("/proc/{pid}/stat")) }

fn read_if_there(path: Path) -> Text? {
  bytes = io.read(path) catch _ { return none }
  bytes.utf8_lossy()
}

fn numbers_in(folder: Path) -> List<Int>? {
  names = io.list_names(folder) catch _ { return none }
  names.filter_map(name => name.to_int()).sorted()
}

// The line begins "PID (NAME) STATE PARENT GROUP", and the name may have spaces and parentheses.
fn parse_status(line: Str) -> Status? {
  (head, some(tail)) = line.cut_last(')') else return none
  (pid, some(name)) = head.cut_text(" (") else return none
  [state, parent, group, ..] = tail.words().list() else return none
  Status {
    pid: try pid.to_int(),
    name,
    state,
    parent: try parent.to_int(),
    group: try group.to_int(),
  }
}

// The leader's parent is a helper that adopts the run's orphans. So all that's below that belongs
// to the run, even if it has left the group.
fn members(everyone: [Status], leader: Int, tester: Int) -> List<Status> {
  var family = Set.of(everyone.filter(one => one.group == leader).map(one => one.pid))
  helper = everyone.first_where(one => one.pid == leader and one.parent != tester)?.parent
  loop {
    known = family.size
    for one in everyone {
      if one.parent == helper or family.has(one.parent) { family.add(one.pid) }
    }

    if family.size == known { return everyone.filter(one => family.has(one.pid)) }
  }
}

fn wait_channel_of(pid: Int) -> Text? {
  name = try read_if_there("/proc/{pid}/wchan")
  if name == "0" or name.is_empty() { none } else { name }
}

fn descriptors_of(pid: Int) -> List<Descriptor>? {
  numbers = try numbers_in("/proc/{pid}/fd")
  links: List<Text> = numbers.map(number => "/proc/{pid}/fd/{number}")

  // If one has closed meanwhile, readlink doesn't say which, so each is then read by itself.
  targets = read_links(links)
  List.filled_by(numbers.size, at => {
    target: Text? = if targets is some(all) {
      all[at]
    } else {
      read_links(links[at..at + 1])?.first()
    }

    Descriptor { number: numbers[at], target }
  })
}

// Returns every link's target, or none. This starts readlink because file_details.link_target has
// to open the link's folder, and the runtime opens no private folder in /proc.
fn read_links(links: [Text]) -> List<Text>? {
  claim if result is some(targets) { targets.size == links.size }

  if links.is_empty() { return [] }
  finished = exec.run("readlink -z -- {any_argument(links)}", timeout: 10s) catch _ { return none }
  listing = try (try finished.output_if_ok()).strip_suffix([0])
  found = listing.split(0).map(target => target.utf8_lossy())
  if found.size == links.size { found } else { none }
}
