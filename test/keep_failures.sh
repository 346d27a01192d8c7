#!/bin/sh
# Tests that the folder for --keep is left as it was found when things go wrong.
set -eu
. "$(dirname "$0")/helpers.sh"

expect_as_found() {
  [ ! -e absent ] || fail "the folder was left behind"
  expect_names empty ''
}

mkdir empty
for folder in absent empty; do
  # Under this limit on a file's size, long output can be captured but not saved.
  flawed='[ $(ulimit -n) != 21 ] || seq 100000'
  expect_exit 1 -s in --from 21 --to 20 sh -c "$flawed"
  mv out expected
  (ulimit -f 100; expect_exit 2 -s in --from 21 --to 20 --keep $folder sh -c "$flawed")
  expect_report < expected
  expect_text err "it's too large"
  expect_as_found

  # The report can't be printed.
  code=0
  "$PROGRAM" -s in --from 20 --to 20 --keep $folder true > /dev/full 2> err || code=$?
  [ $code = 101 ] || fail "expected the exit code for lost output, but got $code"
  expect_as_found

  # The tool is ended after it has seen a flaw. Only SIGKILL leaves its temporary folders.
  for signal in 15 9; do
    rm -f ready
    "$PROGRAM" -s in --from 21 --timeout 60s --keep $folder sh -c '
      [ $(ulimit -n) != 21 ] || kill -SEGV $$
      [ $(ulimit -n) != 20 ] || { touch "$HERE/ready"; exec sleep 100; }' > out 2> err &
    tool=$!
    while [ ! -e ready ] && kill -0 $tool; do sleep 0.1; done
    kill -$signal $tool
    code=0
    wait $tool || code=$?
    [ $code = $((128 + signal)) ] && [ ! -s out ] || fail "expected a quiet end, but got $code"
    expect_as_found
    [ $signal != 9 ] || rm -r scratch/*
    expect_tidy
  done
done

# A suspect run that couldn't be saved does no harm once it's excused.
(ulimit -f 100; expect_exit 0 -s in --from 20 --to 20 --keep ev sh -c '
  [ $(ulimit -n) != 20 ] || touch "$HERE/is_long"
  [ ! -e "$HERE/is_long" ] || seq 100000')
expect_names ev 'healthy report.txt'
