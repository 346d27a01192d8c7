#!/bin/sh
# Tests that a repeated line is found in output whose length varies.
set -eu
. "$(dirname "$0")/helpers.sh"

# Every row is printed twice.
cat > in/job.sh <<'END'
limit=$(ulimit -n)
if [ $limit = 20 ] || [ $((RANDOM % 2)) = 0 ]; then echo 'cold cache'; fi
printf 'row %s\n' {1..10}
if [ $limit = 20 ]; then printf 'row %s\n' {1..10}; fi
END
expect_exit 1 -s in --from 21 --to 20 --timeout 5s --healthy-runs 40 bash job.sh
expect_report <<'END'
Tried limits 21-20, with a timeout of 5s, against 100 healthy runs.
Ignored the parts that varied in: standard output

Worked: 21

Falsely claimed success: 20
  at 20: exited with 0 (3 of 3 runs)
    standard output has more of "row 1"

The command doesn't always fail cleanly when it runs out of descriptors.
END

# One row of a file is written twice.
cat > in/job.sh <<'END'
limit=$(ulimit -n)
exec > rows.txt
if [ $limit = 20 ] || [ $((RANDOM % 2)) = 0 ]; then echo 'cold cache'; fi
printf 'row %s\n' {1..10}
if [ $limit = 20 ]; then echo 'row 7'; fi
END
expect_exit 1 -s in --from 21 --to 20 --timeout 5s --healthy-runs 40 bash job.sh
expect_report <<'END'
Tried limits 21-20, with a timeout of 5s, against 100 healthy runs.
Ignored the parts that varied in: rows.txt

Worked: 21

Falsely claimed success: 20
  at 20: exited with 0 (3 of 3 runs)
    rows.txt has more of "row 7"

The command doesn't always fail cleanly when it runs out of descriptors.
END

# A line whose count varies isn't blamed, and standard error may repeat itself.
cat > in/job.sh <<'END'
limit=$(ulimit -n)
echo waiting
if [ $limit = 20 ] || [ $((RANDOM % 2)) = 0 ]; then echo waiting; fi
printf 'row %s\n' {1..10}
echo loading >&2
if [ $limit = 20 ]; then echo loading >&2; fi
END
expect_exit 0 -s in --from 21 --to 20 --timeout 5s --healthy-runs 40 bash job.sh
expect_report <<'END'
Tried limits 21-20, with a timeout of 5s, against 40 healthy runs.
Ignored the parts that varied in: standard output

Worked: 21-20

No limit made the command crash, hang or falsely claim success.
END
