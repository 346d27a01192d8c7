#!/bin/sh
# Tests that a command isn't run if an argument names a sample by its absolute path.
set -eu
. "$(dirname "$0")/helpers.sh"

seq 9 > in/a.txt
expect_exit 2 --samples in sed -i 1d "$HERE/in/a.txt"
expect_text err "\"$HERE/in/a.txt\""
expect_text err 'name it relative to the samples'
seq 9 | cmp - in/a.txt || fail "the sample was changed"
