#!/bin/sh
# Tests that a program among the samples is run from the copy.
set -eu
. "$(dirname "$0")/helpers.sh"

# Like many scripts, this one works in its own folder, wherever it was started.
mkdir in/bin
cat > in/bin/job <<'END'
#!/bin/bash
cd "$(dirname "$(readlink -f "$0")")"
if [ $(ulimit -n) = 20 ]; then : > result; else echo 42 > result; fi
END
chmod +x in/bin/job

expect_caught() {
  expect_exit 1 --from 21 --to 20 "$@"
  expect_line 'Worked: 21'
  expect_line '    bin/result is empty'
  [ ! -e in/bin/result ] || fail "$*: the samples were changed"
}

# It makes no difference how the folder or the program is named.
mkdir other
ln -s in alias
ln -s ../in/bin other/bin
ln -s ../in/bin/job other/shortcut
for samples in in "$HERE/in/" alias; do
  for program in in/bin/job ./in/bin/job other/../in/bin/job "$HERE/in/bin/job" alias/bin/job \
    other/bin/job other/shortcut bin/job
  do
    expect_caught -s "$samples" "$program"
  done

  for folder in "$HERE/in/bin" "$HERE/alias/bin/" bin; do
    (PATH=/missing:$folder:$PATH; expect_caught -s "$samples" job)
  done
done

# A link among the samples keeps its name, which the program may go by.
printf '#!/bin/sh\n[ "${0##*/}" = nickname ]\n' > in/tool
chmod +x in/tool
ln -s tool in/nickname
expect_exit 0 -s in --from 20 --to 20 in/nickname

# A folder whose name only begins like theirs isn't among them.
mkdir input
cp /bin/true input/
expect_exit 0 -s in --from 20 --to 20 input/true
(PATH=$HERE/input:$PATH; expect_exit 0 -s in --from 20 --to 20 true)

# The samples may be the current folder, and the program a binary.
mv input/true in/
(cd in; "$PROGRAM" -s . ./true > ../out 2> ../err) || fail "the binary didn't run"
expect_line 'Worked: 64-4'
(cd in/bin; "$PROGRAM" -s .. --from 21 --to 20 ./job > ../../out 2> ../../err) || true
expect_line '    bin/result is empty'
