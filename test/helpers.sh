# Shared by the scripts here, which each run in an empty folder with the built tool in $PROGRAM.
mkdir in scratch
HERE=$PWD
TMPDIR=$PWD/scratch
export HERE TMPDIR

fail() {
  echo "$*"
  cat out err
  exit 1
}

# Runs the tool, saves what it prints in the files out and err, and checks its exit code.
expect_exit() {
  expected_code=$1
  shift
  code=0
  "$PROGRAM" "$@" > out 2> err || code=$?
  [ "$code" = "$expected_code" ] || fail "$*: expected exit code $expected_code, but got $code"
  expect_tidy
}

expect_tidy() {
  [ -z "$(ls -A scratch)" ] || fail "the tool left files behind"
}

expect_text() {
  grep -qF -- "$2" "$1" || fail "expected '$2' in $1"
}

expect_line() {
  grep -qxF -- "$1" out || fail "expected the line '$1'"
}

# Compares the whole report with standard input.
expect_report() {
  diff - out || fail "the report isn't as expected"
}

# Checks all the names in a folder, which are given in byte order.
expect_names() {
  [ -d "$1" ] && [ "$(echo $(LC_ALL=C ls -A "$1"))" = "$2" ] ||
    fail "expected '$2' in $1, but found '$(ls -A "$1")'"
}
