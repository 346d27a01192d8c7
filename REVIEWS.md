# Reviews

## 2027-01-06, at 73fd735

Four bugs were found, all in judging output that varies. None was found in `--input`.

Tried on the built tool, as root only, with nothing wrong:
- `--input` with a link, /dev/stdin, files in /proc and /sys, a pipe, a folder, a name that isn't
  UTF-8, a 2 GiB file, limits down to 0, and with `--keep` on a run that overwrites its input.
- An inherited descriptor, and runs that flood, stop themselves, kill their group or leave it.
- `nohup`, killing the tester, the tester under itself, odd file names and very deep folders.
- Sound commands with random, shuffled, parallel or compressed output, and `git commit`. No limit
  was blamed in 27 sweeps.

### Bugs, worst first

The first three use this, from the project's top. Each command does its damage in every run at
limit 20, and in no other. So each should list 20 as a false success and exit with 1, since SPEC.md
says that "a successful exit with missing or damaged output is always caught".

    try() {
      tmp/main -s samples/inputs --from 21 --to 20 sh -c 'low() { [ $(ulimit -n) = 20 ]; }; '"$1"
    }

**1. Files that are cut short pass, if each has a timestamp and a folder with a random name.**

    try 'for n in 100 200 300; do
      { date +%N; if low; then seq 100; else seq $n; fi; } > $(mktemp -d job-XXXXXX)/rows$n.txt
    done'

- Right: rows200.txt and rows300.txt have 101 lines, where every healthy run's had 201 and 301.
  README.md says that what's around a timestamp or a varying part of a name is still checked.
- Seen: exit code 0, with 20 listed as working, in 20 of 20 tests. With one random folder for all
  three files it's caught. Similar files named `XXXXXX-a.out` passed in 8 of 10 tests, and ones
  named `a-XXXXXX.out` in none.

**2. A missing result passes, if its name varies and so does the number of files beside it.**

    try 'for i in $(seq $(shuf -i 1-4 -n1)); do date +%N > $(mktemp log-XXXXXX.txt); done
      low || { date +%N; cat a.txt; } > result-$$.txt'

- Right: result-PID.txt is missing. Every healthy run made one, no run at 20 did, and NOTES.md says
  that the parts of a path that don't vary still have to match.
- Seen: of 20 tests, 11 exited with 0, 3 with 3 and 6 with 1. Several of those that found a flaw
  named a log as missing. It's caught if there's always one log, or if the logs end in `.log`.

**3. Binary output that's wiped passes, if it follows a field whose length varies.** This writes a
picture with a timing in its header. At limit 20 the picture is all black.

    try 'printf "P5\n# took %s ms\n64 64\n255\n" $(shuf -i 5-14 -n1)
      if low; then head -c 4096 /dev/zero; else seq 9999 | gzip | head -c 4096; fi'

- Right: standard output is damaged. Its last 4,096 bytes were the same in every healthy run, and
  README.md says that the blocks around what varies are still checked.
- Seen: exit code 0, with 20 listed as working, in 20 of 20 tests. With `10-19` for `5-14`, so that
  the timing always has two digits, it's caught.

**4. One timestamp in 7 MB of text makes a test take minutes.**

    seq 1000000 > tmp/rows
    tmp/main -s samples/inputs --input tmp/rows --to 20 \
      sh -c 'date +%N; cat; [ $(ulimit -n) = 20 ] || cat a.txt'

- Right: a report in seconds. With `date +%N > stamp` for `date +%N`, as many runs take 9 s.
- Seen: the right report, after 234 s.

### Gaps for the owner to decide

Each was seen. They're documented or may be deliberate, but could hurt a user.

- An argument with an absolute path to a sample names the original. With
  `sed -i 1d "$PWD/in/a.txt"`, the runs emptied the real sample, and the report was clean.
- A limit whose first run looks fine isn't run again. A command that lost two thirds of its output
  in half of its runs at one limit got exit code 0 in 5 of 10 tests. README.md doesn't warn of this.
- A printed path is one word, so a random folder hides the rest of it. Printing `$d/a.txt` three
  times, in place of `$d/a.txt`, `$d/b.txt` and `$d/c.txt`, passes if `d=$(mktemp -d)`.
- Where the number of lines varies, an added `error: too many open files` on standard output
  passes. So does `passed 0 failed 9` in place of `passed 9 failed 0`, in a line with a timestamp.
- A run that prints a crash line, such as a Rust thread's panic, but exits with 0 and has the right
  output is listed as working.
- A file that's missing from the command's TMPDIR isn't noticed.
- A link in /tmp that leads out of it is refused for `--input`, though the ticket says that a link
  will do (NOTES.md's open question). The message tells the user to edit package.stet.
- A sample that's a link to `sub/./f` or `sub/../a.txt`, where `sub` is a plain folder, is refused
  as one that "may lead out of the copy", though it can't.
- Time for which the tester is suspended counts against a run that's printing. A pause of 3 s, with
  `--timeout 2s`, had a sound limit listed as hung (unconfirmed), with exit code 3.
- Samples are held in memory even if no run changes them. A 2 GiB `--input` that was also a sample
  took 4 GiB.
- A filter that prints more than 64 MiB ends the test with "healthy run 1 failed" and "still
  printing". The message doesn't mention `--max-output`.

### What README.md calls proved

These said more than their claims do, and now say which part is proved:
- "A part counts as varying just when a healthy run has differed there" is only proved of what the
  comparison reports. No claim rules out a false report about a file whose name varies (bugs 1, 2).
- A "steady block" is one at a fixed offset (bug 3).
- "One run is enough" only covers standard output, standard error's words, and files that keep
  their names.
- No claim says which folder a run starts in, or that the refresh copies the samples.
- No claim takes `--from`, `--to`, `--linger` or `--max-output` from the command line to the code
  that's proved.
- The claim about survivors leaves out a run that ends the test, as after Ctrl-C.

## 2027-01-07, at c92cd0e

This looked where the review above didn't, and found five more bugs. The code hasn't changed since
that review, so its four are still open.

Tried on the built tool, as root only, with nothing wrong:
- Whole sweeps of make, zip, tar, zstd, sqlite3, git, jq, split, ls, Python, Node and Java.
- Real crashes from Rust, Go and AddressSanitizer, and a daemon with and without `--linger`.
- What a run inherits: `PWD`, signals, the umask, its pipes' flags, and arguments that look like the
  tester's options, are empty or aren't UTF-8.
- `--keep` on another file system, with locked files, pipes and links, with `..` in its path, and
  with two testers given one folder.
- 5,000 limits, times of centuries, samples dated 1960 and 2400, a sample edited midway, a 1 GiB
  output file, a relative TMPDIR, and starting the tester with its input and error closed.

### Bugs, worst first

Bugs 6 to 8 use `try` from the review above, and each should list 20 as a false success.

**5. A descriptor leak over a few hundred small files takes gigabytes.** This command leaks one for
each input, and writes an empty result for each that it couldn't open.

    mkdir tmp/many; for i in $(seq 120); do seq 200 > tmp/many/$i.in; done
    tmp/main -s tmp/many perl -e '
      for (<*.in>) { $t{$_} = open($h{$_}, $_) ? join "", readline $h{$_} : "" }
      %h = (); for (keys %t) { open O, ">$_.out"; print O $t{$_} }'

- Right: a report, in little memory. The samples are 83 KB in all, and NOTES.md says that the files
  of two runs are held. If those results are left out and not empty, as many runs take 7 MiB.
- Seen: the right report, with a peak of 3.0 GiB. 60 files took 0.7 GiB. With 500 (346 KB), the
  tester was at 14.4 GiB after five and a half minutes, with 145 limits to go and no report. It was
  stopped there, so take care in repeating that.

**6. A binary file of 1 MiB that's wiped passes, if each of its records has a field that varies.**
Each record here is three steady numbers and a process ID. At limit 20 all those numbers are 0.

    try 'v=7; low && v=0
      perl -e "print pack q(L4), (\$_ * $v) x 3, $$ for 1..65536" > log.bin'

- Right: log.bin is damaged. Three quarters of it had the same bytes at the same offsets in every
  healthy run, and README.md says that the blocks around what varies are still checked. Unlike in
  bug 3, nothing moves.
- Seen: exit code 0 in 10 of 10 tests, and in 5 of 5 with 100,000 records or 200,000. With 10,000
  it's caught in 10 of 10.

**7. Output that loses nearly all of its bytes passes, if it's one long word that varies.**

    try '{ date +%N; low || seq 9999; } | gzip | base64 -w0'

- Right: standard output has about 40 bytes, where healthy runs have about 30,000. SPEC.md says that
  missing output is always caught, and README.md lists "output that's much shorter" as tested.
- Seen: exit code 0 in 10 of 10 tests. So too with that text as a field in JSON, and with the output
  of `openssl enc` as one line of hex. It's caught if the text is wrapped, or isn't encoded.

**8. A result that keeps its temporary extension passes, if its random name may have `_` or `-`.**

    try 'e=json; low && e=part
      cat a.txt > r$(head -c 12 /dev/urandom | basenc --base64url).$e'

- Right: the .json file is missing, and a .part file is there instead. Every healthy run's name
  ended in `.json`, and NOTES.md says that the parts of a path that don't vary still have to match.
  Unlike in bugs 1 and 2, there's only ever one new file.
- Seen: exit code 0 in 10 of 10 tests, and the same with names from Python's `tempfile.mkstemp`.
  With `--base16`, or names from `mktemp`, it's caught in 10 of 10.

**9. With a relative folder in PATH, another program of the same name is tested, without warning.**

    mkdir tmp/build
    printf '#!/bin/sh\n[ $(ulimit -n) = 20 ] || cat "$@"\n' > tmp/build/sort
    chmod +x tmp/build/sort
    PATH=tmp/build:$PATH tmp/main -s samples/inputs --from 21 --to 20 sort a.txt

- Right: tmp/build/sort is tested, and 20 is a false success. That's the program that the shell
  runs, and NOTES.md says that a relative path to the program is looked for from the current folder.
- Seen: a clean report and exit code 0, from the system's `sort`. If there's no other program of
  that name, the first healthy run fails with "no such file or folder". With `$PWD/tmp/build` in
  PATH, it's caught.

### Gaps for the owner to decide

Each was seen. They're documented or may be deliberate, but could hurt a user.

- A limited run that spoils something outside its folder, such as a cache, can excuse itself. The
  next healthy run exits with 0 and has the same damage, which then counts as variation. A command
  that printed nothing from limit 20 on got exit code 0, with 20 listed as working.
- A relative path in the environment is taken from the copy. With `PYTHONPATH=lib`, the installed
  module was tested in place of the maintainer's own, and the report was clean.
- Healthy runs have the shell's soft limit, which the report doesn't give, and `--from` may be above
  it. With `ulimit -Sn 30` and a command that leaks over 40 files, 30 was listed as working though
  it lost 13 of them, and 45-43, whose output was whole, as false successes.
- Text that standard error gains in the middle of a word counts as losing that word. A warning
  between `Loading...` and `done` made a confirmed false success of a run whose output was right,
  though README.md says that standard error may gain text. With a blank after the dots it passes.
- A Go panic is an honest failure if the program had printed part of a line, such as `working... `.
- A crash in a process that the command started is an honest failure if the command then exits with
  1, even with `Segmentation fault` on standard error. In background work, it's listed as working.
- Where the length of binary output varies, any amount may be added. 100,000 bytes after about 1,000
  passed.
- Modification times aren't compared, so a copy that fails to keep one passes. A link whose target
  varies may point anywhere, so `latest -> /nowhere/x123` passes for `latest -> r123`.
- If the report can't be written, as to a full disk, the exit code is 101, which README.md lacks.
