#!/bin/sh
# Tests long output and a folder of many files.
set -eu
. "$(dirname "$0")/helpers.sh"

expect_exit 1 -s in --from 21 --to 20 sh -c 'if [ $(ulimit -n) = 20 ]; then seq 9; else seq 1000000; fi'
expect_line 'Worked: 21'
expect_text out 'standard output has 9 lines instead of 1,000,000'

expect_exit 1 -s in --from 21 --to 20 sh -c 'echo $$; seq 100000 | sed "s/^500$(ulimit -n)$/0/"'
expect_text out 'standard output has "0" instead of "50020" in line 50021'

# Every line is out of place, and none of those differences is damage until it has repeated.
timeout 100 "$PROGRAM" -s in --from 20 --to 20 sh -c '
  echo $$
  if [ $(ulimit -n) = 20 ]; then seq 300000 -1 1; else seq 300000; fi' > out 2> err || true
expect_text out 'standard output has "300000" instead of "1" in line 2'

# The first healthy run alone prints a line more.
expect_exit 1 -s in --from 20 --to 20 sh -c '
  if mkdir "$HERE/cache" 2> /dev/null; then echo cold; fi
  seq 20000
  [ $(ulimit -n) != 20 ] || seq 20000'
expect_text out 'standard output has more of "1"'

# Each of these lines would be a crash line if a goroutine's trace followed it.
expect_exit 0 -s in --from 20 --to 20 sh -c '[ $(ulimit -n) != 20 ] || ! yes "panic: x" | head -c 60M >&2'
expect_line 'Failed honestly: 20'

(cd in && seq 2000 | split -l 1 -a 4)
expect_exit 1 -s in --from 21 --to 20 sh -c '[ $(ulimit -n) != 20 ] || rm x*'
expect_line 'Worked: 21'
expect_text out 'and 1995 more'
