#!/bin/sh
# Tests the memory that it takes to report an ordinary descriptor leak.
set -eu
. "$(dirname "$0")/helpers.sh"

[ -x /usr/bin/time ] || { echo "this needs GNU time" > "$SKIP_FILE"; exit 0; }

# This leaks a descriptor for each file, and leaves an empty copy of those that it couldn't open.
for n in $(seq 120); do seq 200 > in/$n.in; done
/usr/bin/time -f %M -o peak "$PROGRAM" -s in perl -e '
  for (<*.in>) { $t{$_} = open($h{$_}, $_) ? join "", readline $h{$_} : "" }
  %h = (); for (keys %t) { open O, ">$_.out"; print O $t{$_} }' > out 2> err || true
expect_line 'Worked: 128-123'
expect_line '  at 122: exited with 0 (3 of 3 runs)'
expect_line '    99.in.out is empty'
expect_line '    and 98 more'
[ "$(tail -n 1 peak)" -lt $((200 * 1024)) ] || fail "it took $(tail -n 1 peak) KiB"
