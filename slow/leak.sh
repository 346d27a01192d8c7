#!/bin/sh
# Like test/leak.sh, with 500 files. It takes some minutes. Run it in an empty folder, with the
# built tool's absolute path in PROGRAM.
set -eu
. "$(dirname "$0")/../test/helpers.sh"
. "$(dirname "$0")/../test/leak_helpers.sh"

start_leak 500 0 0 1024
start_leak 500 0 'length($text) / 2' 1024
start_leak 500 1000 'rand 600' 1024
expect_leaks_reported
