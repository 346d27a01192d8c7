// Runs the command once, and sees that nothing of it is left running.
import children { Children }
import exec
import system
import tasks
import ./outputs { Output }
import ./procfs
import ./runs { Ending, Run, Stall, StallCause }

// How long the processes that a command leaves behind get to finish before they're killed.
const straggler_time = 500ms

pub data Launch {
  command: exec.Command,
  folder: Path,
  temp_folder: Text,  // an absolute path
  limit: Int?,
  timeout: Duration,
  max_output_bytes: Int,
}

pub table Aborted | message: Str {
  interrupted     | "interrupted"
  unkillable      | "a run couldn't be killed, so no more were started"
}

fn Launch.start(self) -> exec.StartResult {
  claim before exec.start(_, asked) {
    asked.extra_fds.is_empty() and not asked.passes_inherited_fds and asked.group is :tree(_)
  }

  claim before exec.start(_, asked) {
    match @limit {
      some(limit) =>
        asked.limits.any(one => one.resource == :files and one.soft == limit and one.hard == limit)
      none => asked.limits.all(one => one.resource != :files)
    }
  }

  // A core file for each crash would be slow to write.
  var limits: List<exec.ResourceLimit> = [exec.ResourceLimit { resource: :core, soft: 0, hard: 0 }]

  // Go, Java and Node raise their soft limit to the hard one, so both have to be lowered.
  if @limit is some(limit) {
    limits.push(exec.ResourceLimit { resource: :files, soft: limit, hard: limit })
  }

  options = exec.Start {
    input: :discard,
    output: :pipe,
    error: :pipe,
    folder: @folder,
    env: [exec.Variable { name: "TMPDIR", value: @temp_folder }],
    group: :tree(straggler_time),
    limits,
  }

  exec.start(@command, options)
}

// The result has what the command printed, but none of its files.
pub fn run(launch: Launch) -> Run {
  started_at = Clock.monotonic()
  var running = Running { set: Children<Int>.new(0) }
  started = launch.start()
  _ = running.set.add(key, started, stop: exec.StopOptions { signal: :kill })
  ending = running.supervise(launch.timeout, launch.max_output_bytes)
  Run { ending, output: take running.output, elapsed: Clock.monotonic() - started_at }
}

// `set` has a single child, under `key`.
type Running { set: Children<Int>, output: Output = Output {} }

const key = 0

fn Running.supervise(edit self, timeout: Duration, max_output_bytes: Int) -> Ending {
  deadline = Clock.monotonic() + timeout
  loop {
    if @listen(deadline - Clock.monotonic()) is some(ended) { return @ending_of(ended.status) }
    if @output.stdout.size + @output.stderr.size > max_output_bytes {
      return @stop(:flooded(max_output_bytes))
    }

    if Clock.monotonic() >= deadline { return @stop(:timed_out(timeout)) }
  }
}

// Waits for the child to print or to end, and returns its result if it has ended.
fn Running.listen(edit self, patience: Duration) -> exec.RunResult? {
  tasks.limit_waits(patience, () => @set.wait())
  if tasks.is_canceled() {
    @set.stop_all()
    fail Aborted.interrupted
  }

  while @set.next() is some(event) {
    match event {
      :output(_, bytes) => @output.stdout.extend(bytes)
      :error(_, bytes) => @output.stderr.extend(bytes)
      :exited(_, ended) => return ended
      :writable(_) => {}
    }
  }

  none
}

// Notes what the child and its descendants have open, kills them, and waits until they're gone.
fn Running.stop(edit self, cause: StallCause) -> Ending {
  processes: List<procfs.Snapshot> = match @set.child(key).map(id => Exec.pid(id)) {
    none | some(0) => []  // It has just ended.
    some(pid) => procfs.snapshot_run(pid)
  }

  @set.stop(key)
  loop {
    ended = @listen(forever) else continue
    if ended.stop_result is some(:timed_out) { fail Aborted.unkillable }
    return :stopped(Stall { cause, processes })
  }
}

fn Running.ending_of(self, status: exec.ExitStatus) -> Ending {
  match status {
    :exited(code) => runs.ending_of_exit(code, @output)
    :killed(signal) => :killed(signal)
    :not_runnable => :not_started("it's neither a program nor a script with a #! line")
    :failed(cause) => :not_started("{cause}")
    :needs_terminal => :stopped(Stall { cause: :awaited_terminal })
    :canceled => fail Aborted.interrupted
    :timed_out | :too_large => panic("the set of children was given no limits to enforce")
  }
}
