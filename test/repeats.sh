#!/bin/sh
# Tests that a repeated line is found in output whose length varies.
set -eu
. "$(dirname "$0")/helpers.sh"

# Every row is printed twice.
cat > in/job.sh <<'END'
limit=$(ulimit -n)
if [ $limit = 20 ] || [ $((RANDOM % 2)) = 0 ]; then echo 'cold cache'; fi
printf 'row %s\n' {1..10}
if [ $limit = 20 ]; then printf 'row %s\n' {1..10}; fi
END
try_job 1 21 20 --healthy-runs 40
expect_false_success_report 100 'Ignored the parts that varied in: standard output' <<'END'
standard output has more of "row 1"
END

# One row of a file is written twice.
cat > in/job.sh <<'END'
limit=$(ulimit -n)
exec > rows.txt
if [ $limit = 20 ] || [ $((RANDOM % 2)) = 0 ]; then echo 'cold cache'; fi
printf 'row %s\n' {1..10}
if [ $limit = 20 ]; then echo 'row 7'; fi
END
try_job 1 21 20 --healthy-runs 40
expect_false_success_report 100 'Ignored the parts that varied in: rows.txt' <<'END'
rows.txt has more of "row 7"
END

# A line whose count varies isn't blamed, and standard error may repeat itself.
cat > in/job.sh <<'END'
limit=$(ulimit -n)
echo waiting
if [ $limit = 20 ] || [ $((RANDOM % 2)) = 0 ]; then echo waiting; fi
printf 'row %s\n' {1..10}
echo loading >&2
if [ $limit = 20 ]; then echo loading >&2; fi
END
try_job 0 21 20 --healthy-runs 40
expect_clean_report 40 'Ignored the parts that varied in: standard output'
