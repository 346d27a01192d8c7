import exec { FakeExec, FakeStreams, Script, ScriptStep, Scripts }
import io
import system { FakeDisk }
import unix { FakeProcess }

with Exec, Scripts = FakeExec.new(), Net = FakeStreams.new(), Process = FakeProcess.new()
with Fs, Disk, FileInfo, FileControl = FakeDisk.new()

fn run_script(
  script: Script,
  limit: Int? = 7,
  max_output_bytes: Int = 10,
  input: Path? = none,
) -> Run {
  Exec.register("job", script)
  command = exec.any_program("job")
  run(Launch {
    command,
    folder: "/work",
    temp_folder: "/tmp",
    input,
    limit,
    timeout: 2s,
    linger: 300ms,
    max_output_bytes,
  })
}

test "both streams and the exit code are captured" {
  made =
    run_script(Script { code: 3, steps: [:stdout("a"), :stderr("b"), :sleep(1s), :stdout("c")] })
  expect made.ending == :exited(3)
  expect made.output == Output { stdout: "ac".bytes, stderr: "b".bytes }
}

test "only a limited run has its limit set" {
  _ = run_script(Script {})
  _ = run_script(Script {}, limit: none)
  expect Exec.start_settings[0].limits.has(exec.ResourceLimit {
    resource: :files,
    soft: 7,
    hard: 7,
  })

  expect not Exec.start_settings[1].limits.any(limit => limit.resource == :files)
}

test "a run reads the file that it's given, or else nothing" {
  io.save("/lines", "one\n")
  _ = run_script(Script {}, input: "/lines")
  _ = run_script(Script {})
  expect Exec.start_settings[0].input is :file(path, :read) and path.display() == "/lines"
  expect Exec.start_settings[1].input is :discard
}

test "a run that hangs is killed at its timeout" {
  made = run_script(Script { steps: [:sleep(1h)], ignores_signals: true })
  expect made.ending is :stopped(stall) and stall.cause == :timed_out(2s)
  expect 2s <= made.elapsed < 3s
  expect Exec.signals.has(:kill)
}

test "a run that prints too much is killed at once" {
  made = run_script(Script { steps: [:stdout("123456"), :stderr("123456"), :sleep(1h)] })
  expect made.ending is :stopped(stall) and stall.cause == :flooded(10)
  expect made.elapsed < 1s
}

test "so is one that prints too much and ends at once, but not one that prints just enough" {
  expect run_script(Script { steps: [:stdout("12345"), :stderr("12345")] }).ending == :exited(0)
  made = run_script(Script { steps: [:stdout("12345"), :stderr("123456")] })
  expect made.ending is :stopped(stall) and stall.cause == :flooded(10)
}

test "a run that waits for the terminal is killed at once" {
  Exec.wait.answer_next(:stopped(each(SignalKind.ttin, :ttou).number))
  made = run_script(Script { steps: [:sleep(1h)] })
  expect made.ending is :stopped(stall) and stall.cause == :awaited_terminal
  expect made.elapsed < 1s
  expect Exec.signals.has(:kill)
}

test "a run that's only paused may still finish" {
  Exec.wait.answer_next(:stopped(SignalKind.stop.number))
  expect run_script(Script { code: 3, steps: [:sleep(1s)] }).ending == :exited(3)
}

test "a signal, a crash line and a failure to start are each told from an exit" {
  expect run_script(Script { runnable: false }).ending is :not_started(_)
  Exec.wait.answer_next(:killed(11))
  expect run_script(Script {}).ending == :killed(11)
  crash = Script { code: 1, steps: [:stderr("==8==ERROR: AddressSanitizer: SEGV")] }
  expect run_script(crash, max_output_bytes: 100).ending == :reported_crash(1)
}

test "a run says whether its background work had to be killed, and ends the same either way" {
  is_killed = each(false, true)
  code = each(0, 3)
  Exec.killed_leftovers.answer_next(is_killed)
  made = run_script(Script { code, steps: [:stdout("a"), :sleep(1s)] })
  expect made.ending == :exited(code)
  expect made.work_killed_after == if is_killed { some(300ms) } else { none }
}

// Puts a process of the run in /proc. The fake's signals don't reach it.
fn show_process(state: Str) {
  io.make_folders("/proc/8")
  io.save("/proc/8/stat", "8 (job) {state} 1 7")
}

fn run_stuck(script: Script) -> Run {
  show_process("D")
  Exec.pid.answer_next(7)
  run_script(script)
}

test "a run that can't be killed ends the test, whatever it was stopped for" {
  first = each(ScriptStep.stdout("too much output"), :sleep(1s))
  expect run_stuck(Script { steps: [first, :sleep(1h)] }) fails Aborted.unkillable
}

test "so does one that /proc doesn't show" {
  for _ in 0..3 { Exec.signal.answer_next(:done) }  // The signals of the kill are all lost.
  expect run_script(Script { steps: [:sleep(1h)] }) fails Aborted.unkillable
}

test "a run that's slow to die is waited for" {
  began = Clock.monotonic()
  (made, _) = tasks.all(
    () => run_stuck(Script { steps: [:sleep(1h)] }),
    () => {
      _ = tasks.sleep(9s)
      show_process("Z")
    },
  )

  expect made.ending is :stopped(stall) and stall.processes.size == 1
  expect 9s <= Clock.monotonic() - began < 10s
}

test "an interruption isn't taken for a hang" {
  expect tasks.cancel_when(
    () => run_script(Script { steps: [:sleep(1h)] }),
    () => { _ = tasks.sleep(1s) },
  ) fails Aborted.interrupted
  expect Exec.signals.has(:kill)
}
