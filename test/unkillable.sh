#!/bin/sh
# Tests that no run begins while a process of a stopped one has outlived its SIGKILL.
set -eu
. "$(dirname "$0")/helpers.sh"

cc -o hold "$(dirname "$0")/hold.c"
mkfifo victims
holder=
trap 'kill $holder 2> /dev/null || true' EXIT

# The first limited run starts the victim. Each later run notes whether that's still there.
cat > job <<'END'
#!/bin/bash
if [ -s "$HERE/held" ]; then
  if grep -qs '^State:.[^ZX]' "/proc/$(cat "$HERE/held")/status"; then touch "$HERE/overlapped"; fi
  touch "$HERE/went_on"
elif [ "$(ulimit -n)" = 20 ]; then
  eval "$1"
fi
END
chmod +x job

hold_for() {
  rm -f held went_on
  ./hold "$1" < victims > held &
  holder=$!
}

hold_for 0
./hold victim > victims &
victim=$!
while [ ! -s held ] && kill -0 $holder 2> /dev/null; do sleep 0.1; done
kill -KILL $victim
wait
if [ ! -s held ]; then
  echo "this machine doesn't allow ptrace" > "$SKIP_FILE"
  exit 0
fi

# One that's slow to die is waited for, whether it's the command or has left the command's group.
for start in 'exec "$HERE/hold" victim' 'setsid --wait "$HERE/hold" victim'; do
  hold_for 3
  expect_exit 3 -s in --from 20 --to 20 --timeout 2s ./job "$start"' > "$HERE/victims"'
  wait
  expect_line 'Hung (unconfirmed): 20'
  [ -e went_on ] && [ ! -e overlapped ] || fail "$start: the next run didn't wait for the last"
done

# One that a finished command leaves gets a line, and counts as background work that was killed.
hold_for 50
expect_exit 3 -s in --from 20 --to 20 --timeout 30s ./job '
  "$HERE/hold" victim > "$HERE/victims" &
  until [ -s "$HERE/held" ]; do sleep 0.1; done'
kill $holder
wait
expect_line 'Falsely claimed success (unconfirmed): 20'
expect_line '    background work was still running after 500ms'
expect_text err "didn't exit in time after they were killed"

# If a stopped run's stays, that ends the test, with no report.
hold_for 50
expect_exit 2 -s in --from 20 --to 19 --timeout 2s ./job '"$HERE/hold" victim > "$HERE/victims"; :'
expect_text err "a run couldn't be killed, so no more were started"
[ ! -e went_on ] && [ ! -s out ] || fail "the test went on"
