#!/bin/sh
# Tests that each flaw of the sample command is found, at exactly the limits where it shows.
set -eu
. "$(dirname "$0")/helpers.sh"

samples=$(dirname "$0")/../samples
cc -o merge "$samples/merge.c"

# It needs 8 descriptors: three standard streams, its output and four inputs.
sweep() {
  expect_exit "$1" -s "$samples/inputs" --from 10 --timeout 2s ./merge "$2" a.txt b.txt c.txt d.txt
  expect_line 'Ignored the parts that varied in: merged.txt'
  expect_line 'Worked: 10-8'
  expect_line 'Never started: 3'
}

sweep 0 none
expect_line 'Failed honestly: 7-4'

sweep 1 skip
expect_line 'Falsely claimed success: 7-4'
expect_text out 'merged.txt has 7 lines instead of 9'

sweep 1 crash
expect_line '  at 7-4: killed by SIGSEGV (3 of 3 runs)'

sweep 1 flood
expect_line 'Hung: 7-4'

sweep 1 mixed
expect_line 'Failed honestly: 4'
expect_line 'Crashed: 5'
expect_line 'Hung: 6'
expect_line 'Falsely claimed success: 7'
grep -q ' 5 -> .*/work/b.txt$' out || fail "the open files aren't shown"
