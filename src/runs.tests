test classify {
  :exited(0), false                             => :worked
  :exited(0), true                              => :false_success
  :exited(1), true                              => :failed_honestly
  :exited(127), false                           => :failed_honestly
  :exited(139), false                           => :crashed
  :reported_crash(2), false                     => :crashed
  :killed(6), false                             => :crashed
  :not_started("why"), false                    => :never_started
  :stopped(Stall { cause: :flooded(9) }), false => :hung
}

test "a relayed crash has its signal's exit code" {
  for code in 0..256 {
    if relayed_crash(code) is some(signal) { expect code == 128 + signal.number }
  }
}

test "the loader's failure is only a failure to start if nothing ran before it" {
  stderr = "ls: error while loading shared libraries: libc.so.6: Error 24\n".bytes
  expect ending_of_exit(127, Output { stderr }) is :not_started(_)
  expect ending_of_exit(127, Output { stderr, stdout: "step 1\n".bytes }) == :exited(127)
  expect ending_of_exit(127, Output { stderr: "sh: x: not found\n".bytes }) == :exited(127)
  expect ending_of_exit(0, Output { stderr }) == :exited(0)
}

fn message_in(stderr: Str) -> Text? { Run { output: Output { stderr: stderr.bytes } }.message() }

test message_in {
  " \n"                                 => none
  "Traceback\n  oops\n\n"               => "oops"
  "a: Too many open files\ngiving up\n" => "a: Too many open files"
}

// Lines that a run may print. Those from `refusal` on only resemble a part of a crash report.
table Line       | text: Str {
  sanitizer      | "==8==ERROR: AddressSanitizer: SEGV"
  rust_panic     | "thread 'main' (8) panicked at a.rs:4:9:"
  go_panic       | "panic: nil map"
  go_fatal       | "fatal error: out of memory"
  goroutine      | "goroutine 1 [running]:"
  refusal        | "a.txt: Too many open files"
  blank          | ""
  leak_checker   | "==8==ERROR: LeakSanitizer: fatal error: no threads"
  idle_thread    | "thread 'main' gave up"
  quoted_rust    | " thread 'main' panicked at a.rs:4:9:"
  quoted_go      | " panic: nil map"
  panic_option   | "panic:off"
  fatal_option   | "fatal error:off"
  quoted_routine | " goroutine 1"
  routine_count  | "goroutines: 4"
}

fn first_crash_in(lines: [Line]) -> Line? {
  for at, line in lines {
    if line is :sanitizer | :rust_panic { return line }
    if line is :go_panic | :go_fatal and lines[at + 1..].has(:goroutine) { return line }
  }

  none
}

fn exiting(code: Int, stderr: Str) -> Run {
  output = Output { stderr: stderr.bytes }
  Run { ending: ending_of_exit(code, output), output }
}

test "a failure is a crash just when it has a crash line, and the first is quoted" (
  lines: List<Line>,
  last_break: Bool,
) {
  stderr = lines.map(line => line.text).join("\n") + if last_break { "\n" } else { "" }
  for code in [1, 2, 101, 127, 255] {
    run = exiting(code, stderr)
    if first_crash_in(lines) is some(line) {
      expect classify(run.ending, is_damaged: false) == :crashed
      expect run.message() == line.text
    } else {
      expect classify(run.ending, is_damaged: false) == :failed_honestly
    }
  }
}

test "a crash line changes nothing for a run that ended in another way" {
  stderr = "{Line.sanitizer.text}\nlast words\n"
  expect exiting(0, stderr).ending == :exited(0)
  expect exiting(134, stderr).ending == :exited(134)
  expect exiting(127, "Error loading shared library\n{stderr}").ending is :not_started(_)

  ending = each(
    Ending.exited(0),
    :exited(134),
    :killed(6),
    :not_started("why"),
    :stopped(Stall { cause: :flooded(9) }),
  )

  expect Run { ending, output: Output { stderr: stderr.bytes } }.message() == "last words"
}

test "a crash line is trimmed and shortened" {
  expect exiting(1, "  {Line.sanitizer.text}\r\n").message() == Line.sanitizer.text
  expect exiting(2, "panic: {"é".repeat(200)}\ngoroutine 1").message() == "panic: {"é".repeat(96)}"
}
