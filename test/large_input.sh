#!/bin/sh
# Tests an input of over 4 GiB. It's nearly all a hole, so that it takes no room.
set -eu
. "$(dirname "$0")/helpers.sh"

truncate -s 4G large
printf end >> large
expect_exit 0 -s in --input large --healthy-runs 2 --from 20 --to 20 sh -ec '
  [ $(stat -c %s -) = 4294967299 ]
  [ $(tail -c 3) = end ]'
expect_line 'Worked: 20'

# A signal ends a copy that would take many minutes.
truncate -s 1T large
code=0
timeout --preserve-status -k 10 1 "$PROGRAM" -s in --input large true > out 2> err || code=$?
[ $code = 143 ] && [ ! -s out ] && [ ! -s err ] || fail "expected a quiet end, but got $code"
expect_tidy
