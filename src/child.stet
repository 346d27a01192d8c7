// Runs the command once, and sees that nothing of it is left running.
import exec
import net
import system
import tasks
import unix { SignalKind }
import ./outputs { Output }
import ./procfs
import ./runs { Ending, Run, Stall, StallCause }

// How long a killed process gets to go. A large one, or one that's in a disk call, takes a while.
const dying_time = 10s

pub data Launch {
  command: exec.Command,
  folder: Path,
  temp_folder: Text,  // an absolute path
  input: Path?,       // the file for its standard input, which is otherwise /dev/null
  limit: Int?,
  timeout: Duration,
  linger: Duration,  // how long the processes that it leaves behind get, within the timeout
  max_output_bytes: Int,
}

pub table Aborted | message: Str {
  interrupted     | "interrupted"
  unkillable      | "a run couldn't be killed, so no more were started"
}

spec fn is_limited_to(asked: exec.Start, limit: Int?) -> Bool {
  match limit {
    some(files) => asked.limits.any(one => one.resource == :files)
      and asked.limits.all(
        one => one.resource != :files or (one.soft == files and one.hard == files)
      )
    none => asked.limits.all(one => one.resource != :files)
  }
}

// A file that's given by its name is opened anew, so it shares no position with an earlier run.
spec fn has_input(asked: exec.Start, input: Path?) -> Bool {
  match input {
    some(file) => asked.input is :file(opened, :read) and identical(opened, file)
    none => asked.input is :discard
  }
}

fn Launch.start(self) -> exec.StartResult {
  claim before exec.start(_, asked) {
    asked.extra_fds.is_empty() and not asked.passes_inherited_fds and asked.group == :tree(@linger)
  }

  claim before exec.start(_, asked) { is_limited_to(asked, @limit) }
  claim before exec.start(_, asked) { has_input(asked, @input) }

  // A core file for each crash would be slow to write.
  var limits: List<exec.ResourceLimit> = [exec.ResourceLimit { resource: :core, soft: 0, hard: 0 }]

  // Go, Java and Node raise their soft limit to the hard one, so both have to be lowered.
  if @limit is some(limit) {
    limits.push(exec.ResourceLimit { resource: :files, soft: limit, hard: limit })
  }

  options = exec.Start {
    input: if @input is some(file) { :file(file, :read) } else { :discard },
    input_permit: exec.any_input(),
    output: :pipe,
    error: :pipe,
    folder: @folder,
    env: [exec.Variable { name: "TMPDIR", value: @temp_folder }],
    group: :tree(@linger),
    limits,
  }

  exec.start(@command, options)
}

// The result has what the command printed, but none of its files.
pub fn run(launch: Launch) -> Run {
  claim before Launch.start(started) {
    started.limit == launch.limit
      and started.linger == launch.linger
      and identical(started.input, launch.input)
  }

  claim Launch.start.calls.size <= 1

  // A run that started is only left once it has ended by itself, or been stopped and seen to go.
  claim if succeeds {
    after Launch.start(_) returned :started(_) {
      Running.stop returned _ or last Running.listen returned :exited(_) | :killed(_)
    }
  }

  // It only counts as a success if it exited with 0, and within the limit on its output.
  claim if succeeds and result.ending is :exited(0) {
    last Running.listen returned :exited(0)
      and result.output.stdout.size + result.output.stderr.size <= launch.max_output_bytes
  }

  // A success has killed work just when the runtime says that it killed some.
  claim if succeeds and result.ending is :exited(0) {
    last Exec.killed_leftovers returned was_killed
      and result.work_killed_after == if was_killed { some(launch.linger) } else { none }
  }

  // Death by a signal is never taken for anything harmless, and nor is a failure with a crash line.
  claim if succeeds and last Running.listen returned :killed(_) {
    result.ending is :killed(_) | :stopped(_)
  }

  claim if succeeds and runs.classify(result.ending, false) == :failed_honestly {
    not runs.has_crash_line(result.output.stderr)
  }

  started_at = Clock.monotonic()
  child = match take launch.start() {
    :started(child) => child
    :not_runnable => return not_started("it's neither a program nor a script with a #! line")
    :failed(:canceled) => fail Aborted.interrupted
    :failed(cause) => return not_started("{cause}")
  }

  var running = Running { stdout: Pipe.new(child, :output), stderr: Pipe.new(child, :error), child }
  ending = running.supervise(launch.timeout, launch.max_output_bytes)
  output = Output { stdout: take running.stdout.bytes, stderr: take running.stderr.bytes }
  Run {
    ending: if ending is :exited(code) { runs.ending_of_exit(code, output) } else { ending },
    output,
    elapsed: Clock.monotonic() - started_at,
    work_killed_after: if running.was_work_killed { launch.linger } else { none },
  }
}

fn not_started(reason: Str) -> Run { Run { ending: :not_started(reason) } }

// One of the child's streams, and all that has come from it.
type Pipe {
  conn: net.ConnId,
  is_open: Bool = true,
  bytes: List<u8> = [],
  chunk: List<u8> = [],  // Reading straight into `bytes` is slower, as its memory is new.
}

const max_read_bytes = 64 << 10
const max_reads_per_wait = 16

fn Pipe.new(child: exec.Child, stream: exec.Stream) -> Pipe {
  Pipe { conn: Exec.stream(child, stream) else panic("both streams are pipes") }
}

// Takes what has arrived, without waiting, and returns whether there was any.
fn Pipe.read(edit self) -> Bool {
  if not @is_open { return false }
  @chunk.clear()
  @is_open = Net.read_some(@conn, edit @chunk, max_read_bytes) is :ok(_)
  @bytes.extend(@chunk)
  not @chunk.is_empty()
}

// This doesn't use std/children, which kills a child that the terminal has stopped before /proc can
// be read.
type Running { child: exec.Child, stdout: Pipe, stderr: Pipe, was_work_killed: Bool = false }

fn Running.printed(self) -> Int { @stdout.bytes.size + @stderr.bytes.size }

fn Running.supervise(edit self, timeout: Duration, max_output_bytes: Int) -> Ending {
  deadline = Clock.monotonic() + timeout
  loop {
    news = @listen(deadline - Clock.monotonic())
    if news is :exited(_) | :killed(_) { @drain(max_output_bytes) }
    if @printed() > max_output_bytes { return @stop(:flooded(max_output_bytes)) }
    match news {
      :exited(code) => return :exited(code)
      :killed(signal) => return :killed(signal)
      :stopped(signal) if SignalKind.of_number(signal) is some(:ttin | :ttou) =>
        return @stop(:awaited_terminal)
      else => if Clock.monotonic() >= deadline { return @stop(:timed_out(timeout)) }
    }
  }
}

// Waits for the child to print, to end or to be stopped by the terminal.
fn Running.listen(edit self, patience: Duration) -> Exec.wait {
  claim if succeeds and result is :exited(_) {
    last Exec.killed_leftovers returned was_killed and @was_work_killed == was_killed
  }

  id = @child.id()
  var open = List<exec.Awaited>()
  if @stdout.is_open { open.push(:readable(@stdout.conn)) }
  if @stderr.is_open { open.push(:readable(@stderr.conn)) }

  // Once the child has been reaped, it's too late to ask what became of its background work.
  Exec.defer_reaping(@child, true)
  (_, news) =
    tasks.limit_waits(patience, () => tasks.race(() => await_any(open), () => Exec.wait(id)))
  has_ended = news is :exited(_) | :killed(_)
  @was_work_killed = has_ended and Exec.killed_leftovers(@child)
  Exec.defer_reaping(@child, false)
  if has_ended { _ = Exec.wait(@child) }  // Reaping logs a line if any of that work wouldn't die.

  if tasks.is_canceled() {
    _ = exec.stop(@child, :kill, 0s)
    fail Aborted.interrupted
  }

  for _ in 0..max_reads_per_wait {
    if not @read() { break }
  }

  news
}

fn Running.read(edit self) -> Bool {
  had_output = @stdout.read()
  @stderr.read() or had_output
}

const poll_time = 10ms

fn await_any(streams: [exec.Awaited]) {
  if streams.is_empty() {
    _ = tasks.sleep(forever)
  } else if Exec.wait_for_any(streams) is :unknown {
    _ = tasks.sleep(poll_time)
  }
}

// Takes what an ended child has left in its pipes.
fn Running.drain(edit self, max_output_bytes: Int) {
  while @printed() <= max_output_bytes and @read() {}
}

// Notes what the child and its descendants have open, kills them, and waits until they're gone.
fn Running.stop(self, cause: StallCause) -> Ending {
  claim if succeeds {
    result is :stopped(stall)
      and exec.stop(_, :kill, _) called
      and last Exec.has_ended returned true
      and last procfs.is_any_alive(seen) returned false
      and seen == stall.processes
  }

  pid = Exec.pid(@child)
  processes = if pid == 0 { [] } else { procfs.snapshot_run(pid) }  // It may have just ended.
  _ = exec.stop(@child, :kill, 0s)

  // The runtime soon gives up on a process that doesn't die, and says that the child has ended.
  deadline = Clock.monotonic() + dying_time
  while not Exec.has_ended(@child) or procfs.is_any_alive(processes) {
    if Clock.monotonic() >= deadline { fail Aborted.unkillable }
    if tasks.sleep(poll_time) is not :woke { fail Aborted.interrupted }
  }

  if tasks.is_canceled() { fail Aborted.interrupted }
  :stopped(Stall { cause, processes })
}
