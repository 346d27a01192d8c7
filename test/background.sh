#!/bin/sh
# Tests commands that exit while work that they started goes on.
set -eu
. "$(dirname "$0")/helpers.sh"

work_was_killed="Background work was killed after 100ms, so its later output wasn't compared."

# What a writer saves within --linger is compared.
cat > in/job.sh <<'END'
limit=$(ulimit -n)
(
  if [ $limit = 21 ] || [ $limit = 20 ]; then sleep 0.8; fi
  if [ $limit = 20 ]; then seq 3; else seq 50; fi > log.txt
) &
END
try_job 1 21 20 --linger 3s
expect_false_success_report 20 "$never_varied" <<'END'
log.txt has 3 lines instead of 50
END

# So is what it prints, even from a session of its own, and the wait ends when it does.
cat > in/job.sh <<'END'
setsid sh -c 'if [ $(ulimit -n) = 20 ]; then sleep 0.8; seq 30000; else seq 50000; fi' &
END
expect_exit 1 -s in --from 21 --to 20 --linger 1h bash job.sh
expect_line 'Worked: 21'
expect_line '    standard output has 30,000 lines instead of 50,000'

# Without --linger, a writer that's too slow can't be tested.
cat > in/job.sh <<'END'
limit=$(ulimit -n)
(
  sleep 0.8
  if [ $limit = 20 ]; then seq 3; else seq 50; fi > log.txt
) &
END
try_job 2 21 20
expect_report < /dev/null
expect_text err --linger

# With it, a daemon is only noted.
printf 'sleep 30 &\necho done\n' > in/job.sh
try_job 0 21 20 --linger 100ms
expect_clean_report 5 "$never_varied" "$work_was_killed"

# It hides no damage, and isn't variation, which would call for 100 healthy runs.
cat > in/job.sh <<'END'
limit=$(ulimit -n)
sleep 30 &
if [ $limit != 20 ]; then echo 'total 42' > out.txt; fi
END
try_job 1 21 20 --linger 100ms
expect_false_success_report 20 "$never_varied" "$work_was_killed" <<'END'
out.txt is missing
END

# A worker that's only stuck under a limit spoils a success, but not an honest failure.
cat > in/job.sh <<'END'
limit=$(ulimit -n)
if [ $limit = 20 ] || [ $limit = 19 ]; then sleep 30 & fi
if [ $limit = 19 ]; then echo 'no file' >&2; exit 1; fi
echo done
END
try_job 1 21 19
expect_report <<'END'
Tried limits 21-19, with a timeout of 5s, against 20 healthy runs.
Healthy output never varied.

Worked: 21

Failed honestly: 19
  at 19: exited with 1
    it said: no file

Falsely claimed success: 20
  at 20: exited with 0 (3 of 3 runs)
    background work was still running after 500ms

The command doesn't always fail cleanly when it runs out of descriptors.
END

# It's shown after the damage.
cat > in/job.sh <<'END'
limit=$(ulimit -n)
if [ $limit = 20 ]; then sleep 30 & else echo 'total 42' > out.txt; fi
END
try_job 1 21 20 --linger 100ms
expect_false_success_report 20 "$never_varied" <<'END'
out.txt is missing
background work was still running after 100ms
END

# It isn't blamed if some healthy runs leave one too.
cat > in/job.sh <<'END'
limit=$(ulimit -n)
if [ $limit = 20 ] || [ $((RANDOM % 2)) = 0 ]; then sleep 30 & fi
echo done
END
try_job 0 21 20 --linger 100ms --healthy-runs 30
expect_clean_report 30 "$never_varied" "$work_was_killed"
