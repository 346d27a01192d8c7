#!/bin/sh
# Tests that a run which doesn't end is described, and is gone before the next one begins.
set -eu
. "$(dirname "$0")/helpers.sh"

# Each run first notes any process that has survived from an earlier one. Under a low limit it then
# starts some that are hard to kill, and runs its argument.
cat > job <<'END'
#!/bin/sh
for pid in $(cat "$HERE/pids"); do
  if [ -e "/proc/$pid" ]; then echo "$pid" >> "$HERE/survivors"; fi
done
[ "$(ulimit -n)" -le 20 ] || exit 0
trap '' TERM INT HUP
sleep 100 &
echo $$ $! >> "$HERE/pids"
(setsid sleep 100 5< held & echo $! >> "$HERE/pids")
eval "$1"
END
chmod +x job
touch pids in/held

expect_no_survivors() {
  ./job
  [ ! -e survivors ] || fail "these outlived their run: $(cat survivors)"
  : > pids
}

for stall in wait 'kill -STOP $$'; do
  expect_exit 1 -s in --from 21 --to 20 --timeout 2s ./job "$stall"
  expect_line 'Worked: 21'
  expect_line 'Hung: 20'
  expect_line '  at 20: still running after 2s (3 of 3 runs)'
  grep -q ' 5 -> .*/work/held$' out || fail "the orphan's open file isn't shown"
  expect_no_survivors
done

# Closing its output doesn't hide a run that hangs, and nor does printing all the while.
for stall in 'exec >&- 2>&-; wait' 'while sleep 0.05; do echo tick; done'; do
  expect_exit 1 -s in --from 20 --to 20 --timeout 2s ./job "$stall"
  expect_line '  at 20: still running after 2s (3 of 3 runs)'
  expect_no_survivors
done

for flood in yes 'yes >&2'; do
  expect_exit 1 -s in --from 20 --to 20 --timeout 60s ./job "$flood"
  expect_line '  at 20: still printing after 67,108,864 bytes (3 of 3 runs)'
  expect_text out 'yes (process '
  expect_no_survivors
done

# A run that reads from the terminal, or changes its modes, is stopped without waiting for the
# timeout. `script` gives the tool a terminal.
for USE in 'read answer <&6' 'stty -echo <&6'; do
  export USE
  code=0
  SHELL=/bin/sh script -qec \
    '"$PROGRAM" -s in --from 21 --to 20 --timeout 60s ./job "exec 6< /dev/tty; $USE" > out 2> err' \
    /dev/null < /dev/null || code=$?
  [ "$code" = 1 ] || fail "$USE: expected exit code 1, but got $code"
  expect_line 'Worked: 21'
  expect_line '  at 20: waiting to use the terminal (3 of 3 runs)'
  expect_line '      6 -> /dev/tty'
  expect_tidy
  expect_no_survivors
done

# A program may end its main thread and leave the work to the others.
cat > threads.c <<'END'
#include <fcntl.h>
#include <pthread.h>
#include <unistd.h>
static void *work(void *unused) { sleep(100); return unused; }
int main(void) {
  pthread_t worker;
  dup2(open("held", O_RDONLY), 7);
  pthread_create(&worker, NULL, work, NULL);
  pthread_exit(NULL);
}
END
cc -pthread -o threads threads.c
expect_exit 1 -s in --from 20 --to 20 --timeout 2s ./job 'exec "$HERE/threads"'
grep -q 'threads (process [0-9]*) was sleeping' out || fail "the program isn't shown as alive"
grep -q '7 -> .*/work/held$' out || fail "its open file isn't shown"
expect_no_survivors

# What a run leaves behind is stopped too.
expect_exit 0 -s in --from 20 --to 19 ./job 'exit 1'
expect_line 'Failed honestly: 20-19'
expect_no_survivors

for linger in 0.001ms 100ms; do
  expect_exit 1 -s in --from 20 --to 20 --linger $linger ./job 'exit 0'
  expect_line "    background work was still running after $linger"
  expect_no_survivors
done

# The wait for it counts toward the timeout, and doesn't delay the stopping of a run.
for stall in 'sleep 1; exit 0' wait; do
  expect_exit 1 -s in --from 20 --to 20 --timeout 2s --linger 1900ms ./job "$stall"
  expect_line '  at 20: still running after 2s (3 of 3 runs)'
  expect_no_survivors
done

expect_exit 1 -s in --from 20 --to 20 --linger 1h ./job 'yes &'
expect_line '  at 20: still printing after 67,108,864 bytes (3 of 3 runs)'
expect_no_survivors

expect_exit 2 -s in --timeout 1s sleep 100
expect_text err 'healthy run 1 failed'
expect_text err '0 -> /dev/null'

# A signal to the tool ends the run, and leaves no report and no files.
"$PROGRAM" -s in --from 20 --timeout 60s ./job 'touch "$HERE/ready"; wait' > out 2> err &
tool=$!
while [ ! -e ready ] && kill -0 $tool; do sleep 0.1; done
kill $tool
code=0
wait $tool || code=$?
[ "$code" = 143 ] && [ ! -s out ] || fail "expected a quiet end by SIGTERM, but got $code"
expect_tidy
expect_no_survivors
