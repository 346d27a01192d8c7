#!/bin/sh
# Tests what a run gets as its standard input.
set -eu
. "$(dirname "$0")/helpers.sh"

mkdir data
printf '%s\n' one two three four five > in/a.txt

# The tool has an input of its own, which no run should get or read from.
echo 'not this' > own_input
exec < own_input

echo 'if [ $(ulimit -n) = 20 ]; then head -n 3; else cat; fi' > in/job.sh
try_job 1 21 20 --input in/a.txt
expect_false_success_report 20 "$never_varied" <<'END'
standard output has 3 lines instead of 5
END

# Each run begins at the first byte, though the last one stopped partway.
cat > in/job.sh <<'END'
read -r first
[ "$first" = one ] || exit 9
if [ $(ulimit -n) = 20 ]; then echo "stopped after $first" >&2; exit 1; fi
END
try_job 0 21 20 --input in/a.txt
expect_report <<'END'
Tried limits 21-20, with a timeout of 5s, against 5 healthy runs.
Healthy output never varied.

Worked: 21

Failed honestly: 20
  at 20: exited with 1
    it said: stopped after one

No limit made the command crash, hang or falsely claim success.
END

# The sample of the same name is another file.
expect_works 'set -e
[ "$(wc -l < a.txt)" = 5 ]
sort > a.txt
[ "$(echo $(cat a.txt))" = "five four one three two" ]' --input in/a.txt
expect_works 'rm a.txt && [ "$(wc -l)" = 5 ]' --input in/a.txt

: > in/empty.txt
expect_works '[ "$(stat -c %F -)" = "regular empty file" ]' --input in/empty.txt

# Without the option, a run doesn't get the tool's own input.
expect_works '[ -c /dev/stdin ] && [ -z "$(cat)" ]'

# A file from elsewhere is in neither the copy nor a kept run.
rm in/*
printf 'no break' > data/b.txt
outside='set -e
[ "$(ls -A)" = job.sh ]
[ -z "$(ls -A "$TMPDIR")" ]
[ "$(stat -c "%F %s" -)" = "regular file 8" ]
[ "$(cat)" = "no break" ]'
expect_works "$outside" --input data/b.txt
try_job 0 21 20 --input data/b.txt --keep ev
expect_names ev 'healthy report.txt'
expect_names ev/healthy 'files stderr stdout'
expect_names ev/healthy/files job.sh

head -c 300000 /dev/urandom > data/binary
ln -s data/binary link
expect_works 'cmp - "$HERE/data/binary"' --input link

mkfifo pipe
ln -s nowhere dangling
echo 'touch "$HERE/ran"' > in/job.sh
for file in in/missing.txt data pipe dangling /dev/null -; do
  try_job 2 21 20 --input $file --keep unused
  expect_text err --input
  [ ! -s out ] && [ ! -e ran ] && [ ! -e unused ] || fail "$file wasn't refused at the start"
done

# The input adds no descriptor, so a filter that needs one to start works at exactly 4.
expect_works '[ "$(echo $(ls /proc/self/fd))" = "0 1 2 3" ]' --input data/b.txt
expect_exit 0 -s in --input data/b.txt --from 5 --to 0 cat
expect_line 'Worked: 5-4'
expect_line 'Never started: 3-0'

# Whatever a run does to its input, the original is untouched, and the next run can't tell.
chmod 640 data/b.txt
touch -d @1000 data/b.txt
cp -p data/b.txt in/b.txt
is_intact='set -e
[ "$(stat -c "%a %Y" -)" = "640 1000" ]
[ "$(cat)" = "no break" ]'
before=$(stat -c '%s %a %y %z' in/b.txt)
for damage in \
  'if echo more >&0; then exit 1; fi' \
  'echo more >> /dev/stdin' \
  ': > /dev/stdin; chmod 0 /dev/stdin' \
  'ln -sf "$HERE/in/b.txt" "$(readlink /proc/self/fd/0)"'
do
  expect_works "$is_intact; $damage" --input in/b.txt
  [ "$(stat -c '%s %a %y %z' in/b.txt)" = "$before" ] || fail "$damage changed the original"
done

# Nor does a change to the original reach a later run.
for damage in 'echo changed > "$HERE/original"' 'rm -f "$HERE/original"'; do
  cp -p data/b.txt original
  expect_works "$is_intact; $damage" --input original
done

# The file needn't be below the current folder, and the command may have an --input of its own.
mkdir below
(cd below && "$PROGRAM" -s ../in --input ../data/b.txt --from 20 --to 20 \
  bash -c "$is_intact" job --input other > ../out 2> ../err) || fail "the wrong --input was used"

[ "$(cat)" = 'not this' ] || fail "the tool's own input was read"
