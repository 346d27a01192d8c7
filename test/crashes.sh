#!/bin/sh
# Tests that a crash which a runtime reports on standard error is told from an honest failure.
set -eu
. "$(dirname "$0")/helpers.sh"

# Go exits with the same code after a panic as this program does after an error.
cat > in/job.sh <<'END'
if [ $(ulimit -n) = 20 ]; then
  printf '%s\n' "panic: runtime error: invalid memory address or nil pointer dereference" "" "goroutine 1 [running]:" "main.main()" >&2
  exit 2
fi
if [ $(ulimit -n) = 19 ]; then
  printf '%s\n' "open a.txt: too many open files" >&2
  exit 2
fi
END
try_job 1 21 19
expect_report <<'END'
Tried limits 21-19, with a timeout of 5s, against 8 healthy runs.
Healthy output never varied.

Worked: 21

Failed honestly: 19
  at 19: exited with 2
    it said: open a.txt: too many open files

Crashed: 20
  at 20: exited with 2, after reporting a crash (3 of 3 runs)
    it said: panic: runtime error: invalid memory address or nil pointer dereference

The command doesn't always fail cleanly when it runs out of descriptors.
END

# The crash line is quoted, rather than the last line or the one about open files.
cat > in/job.sh <<'END'
if [ $(ulimit -n) = 20 ]; then
  printf '%s\n' "a.txt: Too many open files" "AddressSanitizer:DEADLYSIGNAL" "==817==ERROR: AddressSanitizer: SEGV on unknown address 0x000000000000" "==817==ABORTING" >&2
  exit 1
fi
END
try_job 1 21 20
expect_report <<'END'
Tried limits 21-20, with a timeout of 5s, against 8 healthy runs.
Healthy output never varied.

Worked: 21

Crashed: 20
  at 20: exited with 1, after reporting a crash (3 of 3 runs)
    it said: ==817==ERROR: AddressSanitizer: SEGV on unknown address 0x000000000000

The command doesn't always fail cleanly when it runs out of descriptors.
END

# Go's fatal errors and Rust's panics are crashes too.
cat > in/job.sh <<'END'
if [ $(ulimit -n) = 20 ]; then
  printf '%s\n' "runtime: epollcreate failed with 24" "fatal error: runtime: netpollinit failed" "" "goroutine 1 [running]:" >&2
  exit 2
fi
if [ $(ulimit -n) = 19 ]; then
  printf '%s\n' "thread 'main' panicked at src/load:4:9:" "no file" >&2
  exit 101
fi
END
try_job 1 21 19
expect_report <<'END'
Tried limits 21-19, with a timeout of 5s, against 11 healthy runs.
Healthy output never varied.

Worked: 21

Crashed: 20-19
  at 20: exited with 2, after reporting a crash (3 of 3 runs)
    it said: fatal error: runtime: netpollinit failed
  at 19: exited with 101, after reporting a crash (3 of 3 runs)
    it said: thread 'main' panicked at src/load:4:9:

The command doesn't always fail cleanly when it runs out of descriptors.
END

# A panic that was survived isn't a crash, and nor is a line that only looks like one.
cat > in/job.sh <<'END'
if [ $(ulimit -n) = 21 ]; then
  printf '%s\n' "panic: recovered" "goroutine 1 [running]:" >&2
  exit 0
fi
if [ $(ulimit -n) = 20 ]; then
  printf '%s\n' "goroutine pool is full" "fatal error: can't open a.txt" >&2
  exit 2
fi
if [ $(ulimit -n) = 19 ]; then
  printf '%s\n' "a.txt: Too many open files" "==9==LeakSanitizer has encountered a fatal error." >&2
  exit 1
fi
END
try_job 0 21 19
expect_report <<'END'
Tried limits 21-19, with a timeout of 5s, against 5 healthy runs.
Healthy output never varied.

Worked: 21

Failed honestly: 20-19
  at 20: exited with 2
    it said: fatal error: can't open a.txt
  at 19: exited with 1
    it said: a.txt: Too many open files

No limit made the command crash, hang or falsely claim success.
END
