#!/bin/sh
# Tests which program is run: by a relative path, from among the samples, and by way of PATH.
set -eu
. "$(dirname "$0")/helpers.sh"

# A relative program is looked for here, and then among the samples.
printf '#!/bin/sh\n' | tee outer > in/inner
chmod +x outer in/inner
expect_exit 0 -s in --from 20 --to 20 ./outer
expect_exit 0 -s in --from 20 --to 20 ./inner
expect_exit 2 -s in ./missing
expect_text err "didn't start"

# A program among the samples is run from the copy. Like many scripts, this one works in its own
# folder, wherever it was started.
mkdir in/bin
cat > in/bin/job <<'END'
#!/bin/bash
cd "$(dirname "$(readlink -f "$0")")"
if [ $(ulimit -n) = 20 ]; then : > result; else echo 42 > result; fi
END
chmod +x in/bin/job

expect_caught() {
  expect_exit 1 --from 21 --to 20 "$@"
  expect_line 'Worked: 21'
  expect_line '    bin/result is empty'
  [ ! -e in/bin/result ] || fail "$*: the samples were changed"
}

# It makes no difference how the folder or the program is named.
mkdir other
ln -s in alias
ln -s ../in/bin other/bin
ln -s ../in/bin/job other/shortcut
for samples in in "$HERE/in/" alias; do
  for program in in/bin/job ./in/bin/job other/../in/bin/job "$HERE/in/bin/job" alias/bin/job \
    other/bin/job other/shortcut bin/job
  do
    expect_caught -s "$samples" "$program"
  done

  for folder in "$HERE/in/bin" "$HERE/alias/bin/" bin; do
    (PATH=/missing:$folder:$PATH; expect_caught -s "$samples" job)
  done
done

# A link among the samples keeps its name, which the program may go by.
printf '#!/bin/sh\n[ "${0##*/}" = nickname ]\n' > in/tool
chmod +x in/tool
ln -s tool in/nickname
expect_exit 0 -s in --from 20 --to 20 in/nickname

# A folder whose name only begins like theirs isn't among them.
mkdir input
cp /bin/true input/
expect_exit 0 -s in --from 20 --to 20 input/true
(PATH=$HERE/input:$PATH; expect_exit 0 -s in --from 20 --to 20 true)

# The samples may be the current folder, and the program a binary.
mv input/true in/
(cd in; "$PROGRAM" -s . ./true > ../out 2> ../err) || fail "the binary didn't run"
expect_line 'Worked: 64-4'
(cd in/bin; "$PROGRAM" -s .. --from 21 --to 20 ./job > ../../out 2> ../../err) || true
expect_line '    bin/result is empty'

# A relative folder in PATH means what it does in the shell.
mkdir build
seq 9 > in/a.txt
printf '#!/bin/sh\n[ $(ulimit -n) = 20 ] || cat "$@"\n' > build/sort
chmod +x build/sort
(PATH=build:$PATH; expect_exit 1 --samples in --from 21 --to 20 sort a.txt)
expect_line 'Worked: 21'
expect_line 'Falsely claimed success: 20'

# The rest tries every order of two entries, and programs that say which they are.
mkdir top
cd top
mkdir in scratch
for folder in . here both locked ../above absolute in/only in/both in/locked in/climbs climbs; do
  mkdir -p $folder
  printf '#!/bin/sh\necho "%s $PATH" > "$HERE/ran"\n' $folder > $folder/job
  chmod +x $folder/job
done
chmod -x locked/job
mkdir -p folder/job
usual=$PATH

# An entry, and the program that it leads to.
cat > entries <<END
:.
.:.
here:here
./here/:here
../above:../above
$PWD/absolute:absolute
both:both
only:in/only
both/../only:in/only
locked:in/locked
folder:
missing:
../climbs:
../in/only:
END

while IFS=: read -r first first_program; do
  while IFS=: read -r second second_program; do
    path=$first:$second:$PWD/absolute:$usual
    (PATH=$path; expect_exit 0 -s in --from 20 --to 20 --healthy-runs 2 job)
    [ "$(cat ../ran)" = "${first_program:-${second_program:-absolute}} $path" ] ||
      fail "with PATH=$path, this ran: $(cat ../ran)"
  done < entries
done < entries

# A sample is still run from the copy, and a program in an absolute folder still sees its bare name.
printf '#!/bin/sh\ntouch "$0.ran"\n' > in/only/job
(PATH=in/only:$PATH; expect_exit 0 -s in --from 20 --to 20 job)
expect_names in/only job
(PATH=here:$PATH; expect_exit 0 -s in --from 20 --to 20 sh -c '[ "$0" = sh ]')

# If mine can't be started, no other takes its place.
echo true > here/job
(PATH=here:$PWD/absolute:$PATH; expect_exit 2 -s in job)
expect_text err "didn't start"
