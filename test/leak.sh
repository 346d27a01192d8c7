#!/bin/sh
# Tests the memory that it takes to report an ordinary descriptor leak.
set -eu
. "$(dirname "$0")/helpers.sh"
. "$(dirname "$0")/leak_helpers.sh"

[ -x /usr/bin/time ] || { echo "this needs GNU time" > "$SKIP_FILE"; exit 0; }

start_leak 120 0 0 200

# No two files have a line in common, and each run cuts each of them somewhere else.
start_leak 120 1000 'rand 600' 200
expect_leaks_reported
