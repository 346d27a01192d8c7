#!/bin/sh
# Tests damage that's among names, words or bytes that vary.
set -eu
. "$(dirname "$0")/helpers.sh"

# The two folders swap their order from run to run.
names_varied='Ignored the parts that varied in: job-a0, job-a0/rows100.txt, job-b0, job-b0/rows200.txt'
write_counted_job <<'END'
if [ $((n % 2)) = 0 ]; then x=a$n y=b$n; else x=b$n y=a$n; fi
rows=200
[ $(ulimit -n) = 20 ] && rows=100
mkdir job-$x job-$y
{ echo run$n; seq 100; } > job-$x/rows100.txt
{ echo run$n; seq $rows; } > job-$y/rows200.txt
END
try_job 1 21 20
expect_false_success_report 100 "$names_varied" <<'END'
job-b0/rows200.txt has 101 lines instead of 201
END

sed -i /ulimit/d in/job.sh
echo 0 > count
try_job 0 21 20
expect_clean_report 5 "$names_varied"

# A result keeps its temporary extension, and its name has more parts in some runs than in others.
write_counted_job <<'END'
ending=json
if [ $(ulimit -n) = 20 ]; then ending=part; fi
if [ $((n % 2)) = 0 ]; then name=r$n; else name=r${n}_x$n; fi
echo 42 > $name.$ending
END
try_job 1 21 20
expect_false_success_report 100 'Ignored the parts that varied in: r0.json' <<'END'
r0.json is missing, and r6.part is there instead
END

# A late healthy run excuses the first sign of damage, so the next one is shown.
write_counted_job <<'END'
if [ $(ulimit -n) = 20 ]; then echo 'total 0'; exit 0; fi
if [ $n != 15 ]; then echo warm; fi
echo 'total 42'
END
try_job 1 21 20
expect_false_success_report 100 'Ignored the parts that varied in: standard output' <<'END'
standard output lacks "total 42"
END

# A binary file is damaged after a field that varies, and standard error loses a word.
cat > in/job.sh <<'END'
body=payload! passed=3
if [ $(ulimit -n) = 20 ]; then body=payXoad! passed=2; fi
printf '\0BIN%04d%s' $((RANDOM % 10000)) $body > data.bin
echo $passed passed >&2
END
try_job 1 21 20
expect_false_success_report 100 'Ignored the parts that varied in: data.bin' <<'END'
standard error lacks "3"
data.bin differs near byte 8
it said: 2 passed
END

# One long word loses nearly all of its bytes.
cat > in/job.sh <<'END'
size=30000
[ $(ulimit -n) = 20 ] && size=0
printf '%s%0*d\n' $(date +%N) $size 0
END
try_job 1 21 20
expect_false_success_report 100 'Ignored the parts that varied in: standard output' <<'END'
standard output has 11 bytes instead of 30,010
END

# One in a file loses just over half.
cat > in/job.sh <<'END'
size=30000
[ $(ulimit -n) = 20 ] && size=14000
printf '{"data":"%s%0*d"}\n' $(date +%N) $size 0 > out.json
END
try_job 1 21 20
expect_false_success_report 100 'Ignored the parts that varied in: out.json' <<'END'
out.json has 14,021 bytes instead of 30,021
END

# One that keeps its length is fine.
cat > in/job.sh <<'END'
printf '%s%0*d\n' $(date +%N) 30000 0
END
try_job 0 21 20
expect_clean_report 5 'Ignored the parts that varied in: standard output'
