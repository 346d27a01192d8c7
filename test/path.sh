#!/bin/sh
# Tests that the program that's tested is the one that PATH names.
set -eu
. "$(dirname "$0")/helpers.sh"

mkdir build
seq 9 > in/a.txt
printf '#!/bin/sh\n[ $(ulimit -n) = 20 ] || cat "$@"\n' > build/sort
chmod +x build/sort
(PATH=build:$PATH; expect_exit 1 --samples in --from 21 --to 20 sort a.txt)
expect_line 'Worked: 21'
expect_line 'Falsely claimed success: 20'
