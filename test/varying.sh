#!/bin/sh
# Tests damage that's among names or words that vary.
set -eu
. "$(dirname "$0")/helpers.sh"

try() { expect_exit $1 --samples in --from 21 --to 20 --timeout 5s bash job.sh; }

# The two folders swap their order from run to run.
cat > in/job.sh <<'END'
count=$HERE/count
read -r n < $count
echo $((n + 1)) > $count
if [ $((n % 2)) = 0 ]; then x=a$n y=b$n; else x=b$n y=a$n; fi
rows=200
[ $(ulimit -n) = 20 ] && rows=100
mkdir job-$x job-$y
{ echo run$n; seq 100; } > job-$x/rows100.txt
{ echo run$n; seq $rows; } > job-$y/rows200.txt
END
echo 0 > count
try 1
expect_report <<'END'
Tried limits 21-20, with a timeout of 5s, against 100 healthy runs.
Ignored the parts that varied in: job-a0, job-a0/rows100.txt, job-b0, job-b0/rows200.txt

Worked: 21

Falsely claimed success: 20
  at 20: exited with 0 (3 of 3 runs)
    job-b0/rows200.txt has 101 lines instead of 201

The command doesn't always fail cleanly when it runs out of descriptors.
END

sed -i /ulimit/d in/job.sh
echo 0 > count
try 0
expect_report <<'END'
Tried limits 21-20, with a timeout of 5s, against 5 healthy runs.
Ignored the parts that varied in: job-a0, job-a0/rows100.txt, job-b0, job-b0/rows200.txt

Worked: 21-20

No limit made the command crash, hang or falsely claim success.
END

# One long word loses nearly all of its bytes.
cat > in/job.sh <<'END'
size=30000
[ $(ulimit -n) = 20 ] && size=0
printf '%s%0*d\n' $(date +%N) $size 0
END
try 1
expect_report <<'END'
Tried limits 21-20, with a timeout of 5s, against 100 healthy runs.
Ignored the parts that varied in: standard output

Worked: 21

Falsely claimed success: 20
  at 20: exited with 0 (3 of 3 runs)
    standard output has 11 bytes instead of 30,010

The command doesn't always fail cleanly when it runs out of descriptors.
END

# One in a file loses just over half.
cat > in/job.sh <<'END'
size=30000
[ $(ulimit -n) = 20 ] && size=14000
printf '{"data":"%s%0*d"}\n' $(date +%N) $size 0 > out.json
END
try 1
expect_report <<'END'
Tried limits 21-20, with a timeout of 5s, against 100 healthy runs.
Ignored the parts that varied in: out.json

Worked: 21

Falsely claimed success: 20
  at 20: exited with 0 (3 of 3 runs)
    out.json has 14,021 bytes instead of 30,021

The command doesn't always fail cleanly when it runs out of descriptors.
END

# One that keeps its length is fine.
cat > in/job.sh <<'END'
printf '%s%0*d\n' $(date +%N) 30000 0
END
try 0
expect_report <<'END'
Tried limits 21-20, with a timeout of 5s, against 5 healthy runs.
Ignored the parts that varied in: standard output

Worked: 21-20

No limit made the command crash, hang or falsely claim success.
END
