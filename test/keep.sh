#!/bin/sh
# Tests what --keep saves.
set -eu
. "$(dirname "$0")/helpers.sh"

cat > in/job.sh <<'END'
limit=$(ulimit -n)
echo start
case $limit in
  20) seq 3 > out.txt; echo 'skipped some' >&2 ;;
  19) echo half > out.txt; mkfifo pipe; ln -s ../../elsewhere away; ln -s out.txt near
      printf 'first\nlast\n' >&2; kill -SEGV $$ ;;
  18) echo 'no file' >&2; exit 1 ;;
  *) seq 5 > out.txt ;;
esac
END
try_job 1 21 18 --keep ev
expect_report <<'END'
Tried limits 21-18, with a timeout of 5s, against 23 healthy runs.
Healthy output never varied.

Worked: 21

Failed honestly: 18
  at 18: exited with 1
    it said: no file

Crashed: 19
  at 19: killed by SIGSEGV (3 of 3 runs)
    it said: last

Falsely claimed success: 20
  at 20: exited with 0 (3 of 3 runs)
    out.txt has 3 lines instead of 5
    it said: skipped some

The command doesn't always fail cleanly when it runs out of descriptors.
Kept 3 runs in ev.
END
expect_report < ev/report.txt
expect_names ev '19-crashed 20-false-success healthy report.txt'
expect_names ev/healthy 'files stderr stdout'
expect_names ev/healthy/files 'job.sh out.txt'
seq 5 | cmp - ev/healthy/files/out.txt
seq 3 | cmp - ev/20-false-success/files/out.txt
echo 'skipped some' | cmp - ev/20-false-success/stderr
expect_names ev/19-crashed/files 'job.sh near out.txt'
[ "$(readlink ev/19-crashed/files/near)" = out.txt ] || fail "the link wasn't kept"
printf '%s\n' start first last half away pipe > expected
(cd ev/19-crashed; cat stdout stderr files/out.txt skipped.txt) | diff expected -

# A folder that's in use or among the samples is refused before any run.
ln -s in alias
describe in ev > before
for folder in ev ev/report.txt in in/../in/ev alias/new/ev; do
  expect_exit 2 -s in --keep $folder touch "$HERE/ran"
  expect_text err --keep
  [ ! -s out ] && [ ! -e ran ] || fail "$folder wasn't refused at once"
done
describe in ev | diff before -

# A healthy run that ends the test is kept, beside the first if that went well.
expect_exit 2 -s in --keep first sh -c 'echo begun > log.txt; echo bad setting >&2; exit 1'
[ ! -s out ] && [ "$(tail -n 1 err)" = 'Kept 1 run in first.' ] || fail "expected just a message"
expect_names first unhealthy
echo begun | cmp - first/unhealthy/files/log.txt
echo bad setting | cmp - first/unhealthy/stderr

expect_exit 2 -s in --from 20 --keep later sh -c '
  if [ $(ulimit -n) = 20 ]; then touch "$HERE/broken"; kill -SEGV $$; fi
  [ ! -e "$HERE/broken" ]'
expect_text err 'Kept 2 runs in later.'
expect_names later 'healthy unhealthy'

# Each flaw at each limit has the run that's quoted, even if it was stopped or never came back. What
# limit 21 loses is lost by a later healthy run too.
cat > in/job.sh <<'END'
limit=$(ulimit -n)
echo $limit >> "$HERE/tries"
try=$limit/$(grep -cx $limit "$HERE/tries")
[ $try = 21/1 ] || [ ${try#*/} = 15 ] || touch extra
[ $limit -gt 20 ] || echo $try >&2
case $try in
  20/1) rm extra; kill -ABRT $$ ;;
  20/2) rm extra ;;
  20/3 | 20/4) rm job.sh ;;
  20/5) printf unfinished | tee log; sleep 100 ;;
  19/* | 18/*) echo flooding >&2; yes ;;
esac
END
expect_exit 1 -s in --from 21 --to 18 --timeout 2s --max-output 1 --keep many bash job.sh
expect_line 'Worked: 21'
expect_line 'Kept 6 runs in many.'
expect_names many '18-hung 19-hung 20-crashed 20-false-success 20-hung healthy report.txt'
printf '%s\n' 18/1 flooding 19/1 flooding 20/1 20/3 20/5 > expected
cat many/*/stderr | diff expected -
printf unfinished | cmp - many/20-hung/stdout
printf unfinished | cmp - many/20-hung/files/log
[ "$(cat many/19-hung/std* | wc -c)" -gt 1048576 ] || fail "the flood was cut short"

# The command sees no sign of the option.
cat > in/job.sh <<'END'
{ ls -AR ..; ls /proc/self/fd; env | grep -v "$HERE/scratch" | sort; umask; } >> "$HERE/seen"
[ $(ulimit -n) -gt 20 ] || kill -SEGV $$
END
expect_exit 1 -s in --from 21 --to 19 bash job.sh
mv seen seen_without
{ cat out; echo 'Kept 3 runs in new/below/.'; } > expected
expect_exit 1 -s in --from 21 --to 19 --keep new/below/ bash job.sh
expect_report < expected
diff seen_without seen
expect_names new/below '19-crashed 20-crashed healthy report.txt'

# Files are kept as the run saw them last, far past what's compared, and on another disk too.
cat > in/job.sh <<'END'
[ $(ulimit -n) = 20 ] || exit 0
mkdir -p sub/empty
seq 3000000 > long
echo start > holes; truncate -s 1G holes; echo end >> holes
touch -d 2001-02-03 "$(printf 'odd\377')" sub/secret
ln -s .././long sub/link
chmod 200 sub/secret; chmod 500 sub; chmod 750 .
[ ! -e "$HERE/left" ] || exit 0
find . -printf '%p %y %m %T@ %l\n' | sort > "$HERE/left"
cksum long holes > "$HERE/sums"
END
elsewhere=$(mktemp -d -p /dev/shm || mktemp -d -p "$HERE")
trap 'chmod -R u+rwX "$elsewhere" .; rm -r "$elsewhere"' EXIT
for folder in whole "$elsewhere"; do
  rm -f left
  expect_exit 1 -s in --from 20 --to 20 --timeout 100s --keep "$folder" bash job.sh
  [ ! -s err ] || fail "expected no message"
  (cd "$folder/20-false-success/files"; find . -printf '%p %y %m %T@ %l\n') | sort | diff left -
  (cd "$folder/20-false-success/files"; cksum long holes) | diff sums -
  [ "$(du -sm "$folder" | cut -f 1)" -lt 100 ] || fail "the holes were filled in"
done
