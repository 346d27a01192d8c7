#!/bin/sh
# Tests what a run starts with: its descriptors, its limit and its folder.
set -eu
. "$(dirname "$0")/helpers.sh"

# Not even what the tool itself inherited gets through. Descriptor 3 is the one that ls lists with.
expect_exit 0 -s in --from 20 --to 19 sh -c 'echo $(ls /proc/self/fd) >> "$HERE/open"' 7< in 9< in
[ "$(sort -u open)" = "0 1 2 3" ] || fail "descriptors leaked: $(cat open)"

# So a program that needs one descriptor works at exactly 4.
echo one > in/a
expect_exit 0 -s in --to 0 cat a 3< in
expect_line 'Worked: 64-4'
expect_line 'Never started: 3-0'

expect_exit 0 -s in --from 21 --to 20 sh -c 'echo $(ulimit -Sn) $(ulimit -Hn) >> "$HERE/limits"'
printf '%s\n' "$(ulimit -Sn) $(ulimit -Hn)" '21 21' '20 20' > expected
uniq limits | diff expected -

# This only succeeds in a fresh folder, and its output only stays the same if the path does.
ln -s a in/link
expect_exit 0 -s in --from 21 --to 20 sh -ec 'pwd; mkdir new "$TMPDIR/lock"; echo x >> link; cat a'
expect_line 'Worked: 21-20'
expect_line 'Healthy output never varied.'
[ "$(cat in/a)" = one ] && [ ! -e in/new ] || fail "the samples were changed"

# Nor does tidying up follow the links that a run leaves, even one in place of its whole folder.
mkdir in/sub
echo two > in/sub/b
chmod 500 in/sub
describe in > samples_before
expect_same_samples() { describe in | diff samples_before - || fail "the samples were changed"; }
for trap in \
  'ln -s "$HERE/in" out; ln -s "$HERE/in/sub" "$TMPDIR/out"; ln -s "$HERE/in/a" ../out' \
  'chmod -R u+w .; cd ..; rm -r work tmp; ln -s "$HERE/in" work; ln -s "$HERE/in/sub" tmp'
do
  expect_exit 0 -s in --from 20 --to 20 sh -ec "$trap"
  expect_same_samples
done

# Samples that hold the temporary folder are refused before anything is made there.
(TMPDIR=$HERE/in; expect_exit 2 -s in true)
expect_text err 'copied into themselves'
expect_same_samples
chmod 700 in/sub

# A sample's zeros are written out, and the top of the copy has the samples' time but not their mode.
mkdir sparse
truncate -s 1M sparse/zeros
touch -d @1000 sparse
chmod 500 sparse
expect_exit 0 -s sparse --from 20 --to 20 sh -ec '
  [ "$(stat -c "%a %Y" .)" = "$(stat -c %a "$TMPDIR") 1000" ]
  head -c 1M /dev/zero > written
  [ $(stat -c %b zeros) = $(stat -c %b written) ]'
chmod 700 sparse

# A damaged file may be larger than memory.
expect_exit 1 -s in --from 20 --to 20 sh -c '[ $(ulimit -n) != 20 ] || truncate -s 100G a'
expect_line 'Falsely claimed success: 20'

(TMPDIR=scratch; expect_exit 0 -s in --from 20 --to 20 mktemp)

expect_exit 2 -s in --from 99999999999 true
expect_text err 'hard limit'
expect_exit 2 -s . true
expect_text err 'copied into themselves'
ln -s "$PWD/in/a" in/absolute
expect_exit 2 -s in true
expect_text err 'the sample absolute is a link'
