#!/bin/sh
# Tests the whole report for each way in which a run can end, and for some kinds of damage.
set -eu
. "$(dirname "$0")/helpers.sh"

# An exit code may stand for a crash, or for a loader's failure.
cat > in/job.sh <<'END'
case $(ulimit -n) in
  20) exit 139 ;;
  19) echo 'job: error while loading shared libraries: libc.so.6' >&2; exit 127 ;;
  18) echo 'helper: not found' >&2; exit 127 ;;
esac
END
try_job 1 21 18
expect_report <<'END'
Tried limits 21-18, with a timeout of 5s, against 8 healthy runs.
Healthy output never varied.

Worked: 21

Never started: 19
  at 19: didn't start: its shared libraries couldn't be loaded
    it said: job: error while loading shared libraries: libc.so.6

Failed honestly: 18
  at 18: exited with 127
    it said: helper: not found

Crashed: 20
  at 20: exited with 139, which is how a shell reports SIGSEGV (3 of 3 runs)

The command doesn't always fail cleanly when it runs out of descriptors.
END

# Only the first few honest failures are shown, and a command that never worked gets a hint.
cat > in/job.sh <<'END'
limit=$(ulimit -n)
if [ $limit -le 21 ]; then exit $limit; fi
END
try_job 0 21 15
expect_report <<'END'
Tried limits 21-15, with a timeout of 5s, against 5 healthy runs.
Healthy output never varied.

Failed honestly: 21-15
  at 21: exited with 21
    it said nothing on standard error
  at 20: exited with 20
    it said nothing on standard error
  at 19: exited with 19
    it said nothing on standard error
  at 18: exited with 18
    it said nothing on standard error
  at 17: exited with 17
    it said nothing on standard error
  and 2 more

It never worked, so try a higher --from.
No limit made the command crash, hang or falsely claim success.
END

# A crash that doesn't come back is unconfirmed.
write_counted_job <<'END'
if [ $n = 6 ]; then kill -SEGV $$; fi
END
try_job 3 21 20
expect_report <<'END'
Tried limits 21-20, with a timeout of 5s, against 6 healthy runs.
Healthy output never varied.

Worked: 21

Crashed (unconfirmed): 20
  at 20: killed by SIGSEGV (1 of 10 runs)

Something went wrong, but too seldom to blame on the limit.
END

# One that comes back in a healthy run ends the test.
write_counted_job <<'END'
if [ $n -ge 6 ]; then kill -SEGV $$; fi
END
try_job 2 21 20
expect_report < /dev/null
expect_text err flaky

# A file's mode and kind are checked, and so is what's left over.
cat > in/job.sh <<'END'
umask 022
echo one > a.out
if [ $(ulimit -n) = 20 ]; then chmod 600 a.out; mkdir b.out; echo x > c.tmp; else echo two > b.out; fi
END
try_job 1 21 20
expect_false_success_report 20 "$never_varied" <<'END'
a.out has mode 600 instead of 644
b.out is a folder instead of a file
the folder has c.tmp left over
END

# The report names the first few results that are empty, and counts the rest.
cat > in/job.sh <<'END'
for n in 1 2 3 4 5 6 7 8; do
  if [ $(ulimit -n) = 20 ] && [ $n != 1 ]; then :; else seq 200; fi > $n.out
done
END
try_job 1 21 20
expect_false_success_report 20 "$never_varied" <<'END'
2.out is empty
3.out is empty
4.out is empty
5.out is empty
6.out is empty
and 2 more
END

