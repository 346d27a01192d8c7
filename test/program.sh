#!/bin/sh
# Tests that a program among the samples is run from the copy.
set -eu
. "$(dirname "$0")/helpers.sh"

# Like many scripts, this one works in its own folder, wherever it was started.
mkdir in/bin
cat > in/bin/job <<'END'
#!/bin/bash
cd "$(dirname "$(readlink -f "$0")")"
if [ $(ulimit -n) = 20 ]; then : > result; else echo 42 > result; fi
END
chmod +x in/bin/job

expect_caught() {
  expect_exit 1 --from 21 --to 20 "$@"
  expect_line 'Worked: 21'
  expect_line '    bin/result is empty'
  [ ! -e in/bin/result ] || fail "$*: the samples were changed"
}

expect_caught -s in in/bin/job
