// One run of the command, and which of the six outcomes it had.
import unix { SignalKind }
import ./outputs { Output }
import ./procfs { Snapshot }

pub type Ending =
  | exited(code: Int)
  | reported_crash(code: Int)  // It exited, with a crash line on standard error.
  | killed(signal: Int)
  | not_started(reason: Text)
  | stopped(Stall)  // by the tester

// `processes` is what /proc showed just before the run was stopped.
pub data Stall { cause: StallCause, processes: List<Snapshot> = [] }
pub type StallCause = timed_out(Duration) | flooded(bytes: Int) | awaited_terminal

// Files are only read into `output` if the run exited with 0. If the processes that it left behind
// had to be killed, `work_killed_after` is how long they were given.
pub data Run {
  ending: Ending = :exited(0),
  output: Output = Output {},
  elapsed: Duration = 0s,
  work_killed_after: Duration? = none,
}

pub table Outcome | title: Str                | is_flaw: Bool {
  worked          | "Worked"                  | false
  never_started   | "Never started"           | false
  failed_honestly | "Failed honestly"         | false
  crashed         | "Crashed"                 | true
  hung            | "Hung"                    | true
  false_success   | "Falsely claimed success" | true
}

// The endings that go with each outcome, in the README's terms.
pub spec fn fits(ending: Ending, outcome: Outcome) -> Bool {
  match outcome {
    :worked | :false_success => ending is :exited(0)
    :never_started => ending is :not_started(_)
    :failed_honestly => ending is :exited(code) and code is not 0 | 132..=136 | 139
    :crashed => ending is :killed(_) | :reported_crash(_) | :exited(132..=136 | 139)
    :hung => ending is :stopped(_)
  }
}

pub fn classify(ending: Ending, is_damaged: Bool) -> Outcome {
  claim fits(ending, result)
  claim (result == :worked) == (ending is :exited(0) and not is_damaged)
  claim (result == :false_success) == (ending is :exited(0) and is_damaged)
  claim (result == :hung) == (ending is :stopped(_))
  claim if ending is :killed(_) | :reported_crash(_) { result == :crashed }

  match ending {
    :exited(0) => if is_damaged { :false_success } else { :worked }
    :exited(code) => if relayed_crash(code) is none { :failed_honestly } else { :crashed }
    :killed(_) | :reported_crash(_) => :crashed
    :not_started(_) => :never_started
    :stopped(_) => :hung
  }
}

// A shell whose command dies of a signal exits with 128 plus the signal's number.
pub table relayed_crash(exit_code: Int) -> SignalKind? {
  132  => :ill
  133  => :trap
  134  => :abrt
  135  => :bus
  136  => :fpe
  139  => :segv
  else => none
}

// The dynamic loader needs a descriptor of its own. Without one it exits with 127, before any of
// the program has run. These are glibc's words and musl's.
pub fn ending_of_exit(code: Int, output: Output) -> Ending {
  claim if code == 0 { result is :exited(0) } else { result is not :exited(0) }

  // A failure is never called honest if it has a crash line.
  claim if has_crash_line(output.stderr) { classify(result, false) != :failed_honestly }
  claim if result is :reported_crash(reported) {
    reported == code and code != 0 and has_crash_line(output.stderr)
  }

  (first_line, _) = output.stderr.cut('\n')
  is_loader = first_line.contains("error while loading shared libraries")
    or first_line.starts_with("Error loading shared library")
  if code == 127 and is_loader and output.stdout.is_empty() {
    return :not_started("its shared libraries couldn't be loaded")
  }

  if code != 0 and relayed_crash(code) is none and crash_line(output.stderr) is not none {
    return :reported_crash(code)
  }

  :exited(code)
}

spec fn is_crash_by_itself(line: [u8]) -> Bool {
  line.contains("ERROR: AddressSanitizer:")
    or (line.starts_with("thread '") and line.contains("panicked at"))
}

spec fn has_go_words(line: [u8]) -> Bool {
  line.starts_with("panic: ") or line.starts_with("fatal error: ")
}

// The README's three kinds of crash line.
pub spec fn has_crash_line(stderr: [u8]) -> Bool {
  lines = stderr.parts('\n')
  any at in 0..lines.size {
    is_crash_by_itself(lines[at])
      or (lines[at].starts_with("goroutine ")
        and any earlier in 0..at { has_go_words(lines[earlier]) })
  }
}

// AddressSanitizer, Rust and Go catch a crash, report it and exit with an ordinary code. This
// returns the first line that announces such a report. Any program may use Go's words for an
// ordinary error, so they only count if a goroutine's trace follows.
fn crash_line(stderr: [u8]) -> [u8]? {
  claim (result is not none) == has_crash_line(stderr)

  var first: [u8]? = none, go_line: [u8]? = none
  spec lines = stderr.parts('\n')
  spec var done = 0
  for line in stderr.split('\n') {
    invariant 0 <= done <= lines.size and _rest.remaining() == lines[done..]
    invariant if go_line is not none {
      any at in 0..done { has_go_words(lines[at]) }
    }

    invariant if first is none {
      every at in 0..done { not is_crash_by_itself(lines[at]) }
    }

    invariant if first is none and go_line is none {
      every at in 0..done { not has_go_words(lines[at]) }
    }

    invariant if first is none {
      every at in 0..done {
        if lines[at].starts_with("goroutine ") {
          every earlier in 0..at { not has_go_words(lines[earlier]) }
        }
      }
    }

    spec done += 1
    if go_line is not none and line.starts_with("goroutine ") { return go_line }
    if first is not none { continue }
    is_rust = line.starts_with("thread '") and line.contains("panicked at")
    if is_rust or line.contains("ERROR: AddressSanitizer:") {
      first = line
    } else if go_line is none
        and (line.starts_with("panic: ") or line.starts_with("fatal error: ")) {
      go_line = line
    }
  }

  first
}

const max_message_bytes = 200

// Returns the line of standard error that's likeliest to say what went wrong.
pub fn Run.message(self) -> Text? {
  stderr = @output.stderr
  line = try if @ending is :reported_crash(_) { crash_line(stderr) } else { error_line(stderr) }
  line.trim().first_items(max_message_bytes).trim_partial_char().utf8_lossy()
}

fn error_line(stderr: [u8]) -> [u8]? {
  var best: [u8]? = none
  for line in stderr.split('\n') {
    if not line.trim().is_empty() { best = line }
    if line.contains("oo many open files") { break }
  }

  best
}
