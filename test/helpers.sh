# Shared by the scripts here, which each run in an empty folder with the built tool in $PROGRAM.
mkdir in scratch
HERE=$PWD
TMPDIR=$PWD/scratch
export HERE TMPDIR

fail() {
  echo "$*"
  cat out err
  exit 1
}

# Runs the tool, saves what it prints in the files out and err, and checks its exit code.
expect_exit() {
  expected_code=$1
  shift
  code=0
  "$PROGRAM" "$@" > out 2> err || code=$?
  [ "$code" = "$expected_code" ] || fail "$*: expected exit code $expected_code, but got $code"
  expect_tidy
}

# Tries in/job.sh. Takes the exit code, the highest limit, the lowest limit and any more options.
try_job() {
  job_code=$1 highest=$2 lowest=$3
  shift 3
  expect_exit $job_code --samples in --from $highest --to $lowest --timeout 5s "$@" bash job.sh
}

# Takes the text of a job and any more options, and checks that it works with steady output.
expect_works() {
  printf '%s\n' "$1" > in/job.sh
  shift
  try_job 0 21 20 "$@"
  expect_clean_report 5 "$never_varied"
}

# Saves standard input as in/job.sh, in which $n is then the number of runs before this one.
write_counted_job() {
  echo 0 > count
  { echo 'read -r n < "$HERE/count"; echo $((n + 1)) > "$HERE/count"'; cat; } > in/job.sh
}

expect_tidy() {
  [ -z "$(ls -A scratch)" ] || fail "the tool left files behind"
}

expect_text() {
  grep -qF -- "$2" "$1" || fail "expected '$2' in $1"
}

expect_line() {
  grep -qxF -- "$1" out || fail "expected the line '$1'"
}

# Compares the whole report with standard input.
expect_report() {
  diff - out || fail "the report isn't as expected"
}

never_varied='Healthy output never varied.'

# Checks the whole report of a job that worked at limits 21 and 20. Takes the number of healthy
# runs, and then the lines that say what they showed.
expect_clean_report() {
  expect_report <<END
$(introduction "$@")

Worked: 21-20

No limit made the command crash, hang or falsely claim success.
END
}

# The same, for a job that always claims success falsely at 20. Standard input has the evidence.
expect_false_success_report() {
  evidence=$(sed 's/^/    /')
  expect_report <<END
$(introduction "$@")

Worked: 21

Falsely claimed success: 20
  at 20: exited with 0 (3 of 3 runs)
$evidence

The command doesn't always fail cleanly when it runs out of descriptors.
END
}

introduction() {
  echo "Tried limits 21-20, with a timeout of 5s, against $1 healthy runs."
  shift
  printf '%s\n' "$@"
}

# Lists all that's in these folders, with the details that any change would show in.
describe() { find "$@" -printf '%p %m %s %T@ %C@\n' | sort; }

# Checks all the names in a folder, which are given in byte order.
expect_names() {
  [ -d "$1" ] && [ "$(echo $(LC_ALL=C ls -A "$1"))" = "$2" ] ||
    fail "expected '$2' in $1, but found '$(ls -A "$1")'"
}
