#!/bin/sh
# Tests that a command isn't run if an argument names a sample by its absolute path.
set -eu
. "$(dirname "$0")/helpers.sh"

seq 9 > in/a.txt
expect_exit 2 --samples in sed -i 1d "$HERE/in/a.txt"
expect_text err "\"$HERE/in/a.txt\""
expect_text err 'name it relative to the samples'
seq 9 | cmp - in/a.txt || fail "the sample was changed"

expect_exit 0 --samples in --from 21 --to 20 --timeout 5s cat a.txt /dev/null /dev/stdin
expect_clean_report 5 "$never_varied"

# The rest tries every way to a place. The command leaves a mark, with the arguments that it got.
mkdir in/sub other input
ln -s in alias
ln -s "$HERE/alias" chain
ln -s ../in/sub other/deep
ln -s ../in/a.txt other/shortcut
ln -s ../in/new.txt other/dangling
ln -s loop other/loop
printf '#!/bin/sh\nprintf "%%s\\n" "$@" > "$HERE/ran"\n' > in/mark
chmod +x in/mark
samples=in

expect_refused() {
  expect_exit 2 -s "$samples" --from 20 --to 20 --keep kept ./mark "$HERE/other" "$1" last
  grep -qF -- "\"$1\"" err || fail "$1 isn't quoted"
  [ ! -e ran ] && [ ! -e kept ] && [ ! -s out ] || fail "$1: the command was run"
}

expect_passed() {
  expect_exit 0 -s "$samples" --from 20 --to 20 --healthy-runs 2 "$HERE/in/mark" "$@"
  printf '%s\n' "$@" | cmp - ran || fail "$*: the arguments were changed"
  rm ran
}

for samples in in "$HERE/in/" alias; do
  for option in '' --out= of= =; do
    for way in in ./in/ alias chain other/../in other/deep/.. missing/../in; do
      for place in '' / /a.txt /sub/.. /new/deeper '/a b=c' /a.txt/below; do
        expect_refused "$option$HERE/$way$place"
      done

      expect_passed "$option$HERE/$way/.." "$option$HERE/$way/../input" "$option$way/a.txt"
    done

    for path in "$HERE/other/shortcut" "$HERE/other/dangling" "/$HERE/in" "/proc/self/root$HERE/in"
    do
      expect_refused "$option$path"
    done
  done
done

expect_refused "$HERE/other=$HERE/in"
expect_passed / '' = "$HERE/in.txt" "$HERE/other/loop/a" "a=b=$HERE/in" "/^$(seq -s '|' 9999)/d"

# A name may have any bytes.
samples=$(printf 'caf\351\nmenu')
cp -r in "$samples"
expect_exit 2 -s "$samples" ./mark "$HERE/$samples/a.txt"
expect_text err 'name it relative to the samples'

# These mean the command's own descriptors and folder, wherever the tester's lead.
ln -s /dev/stdin other/stdin
for path in /dev/stdin /dev/stdout /dev/stderr /dev/fd/0 /dev/fd/7 /proc/self/fd/1 \
  /proc/thread-self/fd/0 /proc/self/cwd /proc/self/cwd/a.txt "$HERE/other/stdin"
do
  (cd in; "$PROGRAM" -s . --input a.txt --from 20 --to 20 true "$path" "if=$path" \
    < a.txt > log 2>&1 7< sub) || fail "$path: $(cat in/log)"
done

# Nearly as many arguments as Linux allows.
expect_exit 2 -s in ./mark $(seq -f '/a%g=/b' 50000) "$HERE/in/a.txt"
expect_text err "\"$HERE/in/a.txt\""
