#!/bin/sh
# Tests that the program that's tested is the one that PATH names.
set -eu
. "$(dirname "$0")/helpers.sh"

mkdir build
seq 9 > in/a.txt
printf '#!/bin/sh\n[ $(ulimit -n) = 20 ] || cat "$@"\n' > build/sort
chmod +x build/sort
(PATH=build:$PATH; expect_exit 1 --samples in --from 21 --to 20 sort a.txt)
expect_line 'Worked: 21'
expect_line 'Falsely claimed success: 20'

# The rest tries every order of two entries, and programs that say which they are.
mkdir top
cd top
mkdir in scratch
for folder in . here both locked ../above absolute in/only in/both in/locked in/climbs climbs; do
  mkdir -p $folder
  printf '#!/bin/sh\necho "%s $PATH" > "$HERE/ran"\n' $folder > $folder/job
  chmod +x $folder/job
done
chmod -x locked/job
mkdir -p folder/job
usual=$PATH

# An entry, and the program that it leads to.
cat > entries <<END
:.
.:.
here:here
./here/:here
../above:../above
$PWD/absolute:absolute
both:both
only:in/only
both/../only:in/only
locked:in/locked
folder:
missing:
../climbs:
../in/only:
END

while IFS=: read -r first first_program; do
  while IFS=: read -r second second_program; do
    path=$first:$second:$PWD/absolute:$usual
    (PATH=$path; expect_exit 0 -s in --from 20 --to 20 --healthy-runs 2 job)
    [ "$(cat ../ran)" = "${first_program:-${second_program:-absolute}} $path" ] ||
      fail "with PATH=$path, this ran: $(cat ../ran)"
  done < entries
done < entries

# A sample is still run from the copy, and a program in an absolute folder still sees its bare name.
printf '#!/bin/sh\ntouch "$0.ran"\n' > in/only/job
(PATH=in/only:$PATH; expect_exit 0 -s in --from 20 --to 20 job)
expect_names in/only job
(PATH=here:$PATH; expect_exit 0 -s in --from 20 --to 20 sh -c '[ "$0" = sh ]')

# If mine can't be started, no other takes its place.
echo true > here/job
(PATH=here:$PWD/absolute:$PATH; expect_exit 2 -s in job)
expect_text err "didn't start"
