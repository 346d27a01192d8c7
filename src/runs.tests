test classify {
  :exited(0), false                             => :worked
  :exited(0), true                              => :false_success
  :exited(1), true                              => :failed_honestly
  :exited(127), false                           => :failed_honestly
  :exited(139), false                           => :crashed
  :killed(6), false                             => :crashed
  :not_started("why"), false                    => :never_started
  :stopped(Stall { cause: :flooded(9) }), false => :hung
}

test "a relayed crash has its signal's exit code" {
  for code in 0..256 {
    if relayed_crash(code) is some(signal) { expect code == 128 + signal.number }
  }
}

test "the loader's failure is only a failure to start if nothing ran before it" {
  stderr = "ls: error while loading shared libraries: libc.so.6: Error 24\n".bytes
  expect ending_of_exit(127, Output { stderr }) is :not_started(_)
  expect ending_of_exit(127, Output { stderr, stdout: "step 1\n".bytes }) == :exited(127)
  expect ending_of_exit(127, Output { stderr: "sh: x: not found\n".bytes }) == :exited(127)
  expect ending_of_exit(0, Output { stderr }) == :exited(0)
}

fn message_in(stderr: Str) -> Text? { Run { output: Output { stderr: stderr.bytes } }.message() }

test message_in {
  " \n"                                 => none
  "Traceback\n  oops\n\n"               => "oops"
  "a: Too many open files\ngiving up\n" => "a: Too many open files"
}
