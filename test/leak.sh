#!/bin/sh
# Tests the memory that it takes to report an ordinary descriptor leak.
set -eu
. "$(dirname "$0")/helpers.sh"
. "$(dirname "$0")/leak_helpers.sh"

# The report names the first few results that are empty, and counts the rest.
cat > in/job.sh <<'END'
for n in 1 2 3 4 5 6 7 8; do
  if [ $(ulimit -n) = 20 ] && [ $n != 1 ]; then :; else seq 200; fi > $n.out
done
END
try_job 1 21 20
expect_false_success_report 20 "$never_varied" <<'END'
2.out is empty
3.out is empty
4.out is empty
5.out is empty
6.out is empty
and 2 more
END

[ -x /usr/bin/time ] || { echo "this needs GNU time" > "$SKIP_FILE"; exit 0; }

start_leak 120 0 0 200

# No two files have a line in common, and each run cuts each of them somewhere else.
start_leak 120 1000 'rand 600' 200
expect_leaks_reported
