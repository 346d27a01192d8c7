# Reviews

## 2027-01-06, at 73fd735

Four bugs were found, all in judging output that varies. None was found in `--input`.

Tried on the built tool, as root only, with nothing wrong:
- `--input` with a link, /dev/stdin, files in /proc and /sys, a pipe, a folder, a name that isn't
  UTF-8, a 2 GiB file, limits down to 0, and with `--keep` on a run that overwrites its input.
- An inherited descriptor, and runs that flood, stop themselves, kill their group or leave it.
- `nohup`, killing the tester, the tester under itself, odd file names and very deep folders.
- Sound commands with random, shuffled, parallel or compressed output, and `git commit`. No limit
  was blamed in 27 sweeps.

### Bugs, worst first

The first three use this, from the project's top. Each command does its damage in every run at
limit 20, and in no other. So each should list 20 as a false success and exit with 1, since SPEC.md
says that "a successful exit with missing or damaged output is always caught".

    try() {
      tmp/main -s samples/inputs --from 21 --to 20 sh -c 'low() { [ $(ulimit -n) = 20 ]; }; '"$1"
    }

**1. Files that are cut short pass, if each has a timestamp and a folder with a random name.**

    try 'for n in 100 200 300; do
      { date +%N; if low; then seq 100; else seq $n; fi; } > $(mktemp -d job-XXXXXX)/rows$n.txt
    done'

- Right: rows200.txt and rows300.txt have 101 lines, where every healthy run's had 201 and 301.
  README.md says that what's around a timestamp or a varying part of a name is still checked.
- Seen: exit code 0, with 20 listed as working, in 20 of 20 tests. With one random folder for all
  three files it's caught. Similar files named `XXXXXX-a.out` passed in 8 of 10 tests, and ones
  named `a-XXXXXX.out` in none.

**2. A missing result passes, if its name varies and so does the number of files beside it.**

    try 'for i in $(seq $(shuf -i 1-4 -n1)); do date +%N > $(mktemp log-XXXXXX.txt); done
      low || { date +%N; cat a.txt; } > result-$$.txt'

- Right: result-PID.txt is missing. Every healthy run made one, no run at 20 did, and NOTES.md says
  that the parts of a path that don't vary still have to match.
- Seen: of 20 tests, 11 exited with 0, 3 with 3 and 6 with 1. Several of those that found a flaw
  named a log as missing. It's caught if there's always one log, or if the logs end in `.log`.

**3. Binary output that's wiped passes, if it follows a field whose length varies.** This writes a
picture with a timing in its header. At limit 20 the picture is all black.

    try 'printf "P5\n# took %s ms\n64 64\n255\n" $(shuf -i 5-14 -n1)
      if low; then head -c 4096 /dev/zero; else seq 9999 | gzip | head -c 4096; fi'

- Right: standard output is damaged. Its last 4,096 bytes were the same in every healthy run, and
  README.md says that the blocks around what varies are still checked.
- Seen: exit code 0, with 20 listed as working, in 20 of 20 tests. With `10-19` for `5-14`, so that
  the timing always has two digits, it's caught.

**4. One timestamp in 7 MB of text makes a test take minutes.**

    seq 1000000 > tmp/rows
    tmp/main -s samples/inputs --input tmp/rows --to 20 \
      sh -c 'date +%N; cat; [ $(ulimit -n) = 20 ] || cat a.txt'

- Right: a report in seconds. With `date +%N > stamp` for `date +%N`, as many runs take 9 s.
- Seen: the right report, after 234 s.

### Gaps for the owner to decide

Each was seen. They're documented or may be deliberate, but could hurt a user.

- An argument with an absolute path to a sample names the original. With
  `sed -i 1d "$PWD/in/a.txt"`, the runs emptied the real sample, and the report was clean.
- A limit whose first run looks fine isn't run again. A command that lost two thirds of its output
  in half of its runs at one limit got exit code 0 in 5 of 10 tests. README.md doesn't warn of this.
- A printed path is one word, so a random folder hides the rest of it. Printing `$d/a.txt` three
  times, in place of `$d/a.txt`, `$d/b.txt` and `$d/c.txt`, passes if `d=$(mktemp -d)`.
- Where the number of lines varies, an added `error: too many open files` on standard output
  passes. So does `passed 0 failed 9` in place of `passed 9 failed 0`, in a line with a timestamp.
- A run that prints a crash line, such as a Rust thread's panic, but exits with 0 and has the right
  output is listed as working.
- A file that's missing from the command's TMPDIR isn't noticed.
- A link in /tmp that leads out of it is refused for `--input`, though the ticket says that a link
  will do (NOTES.md's open question). The message tells the user to edit package.stet.
- A sample that's a link to `sub/./f` or `sub/../a.txt`, where `sub` is a plain folder, is refused
  as one that "may lead out of the copy", though it can't.
- Time for which the tester is suspended counts against a run that's printing. A pause of 3 s, with
  `--timeout 2s`, had a sound limit listed as hung (unconfirmed), with exit code 3.
- Samples are held in memory even if no run changes them. A 2 GiB `--input` that was also a sample
  took 4 GiB.
- A filter that prints more than 64 MiB ends the test with "healthy run 1 failed" and "still
  printing". The message doesn't mention `--max-output`.

### What README.md calls proved

These said more than their claims do, and now say which part is proved:
- "A part counts as varying just when a healthy run has differed there" is only proved of what the
  comparison reports. No claim rules out a false report about a file whose name varies (bugs 1, 2).
- A "steady block" is one at a fixed offset (bug 3).
- "One run is enough" only covers standard output, standard error's words, and files that keep
  their names.
- No claim says which folder a run starts in, or that the refresh copies the samples.
- No claim takes `--from`, `--to`, `--linger` or `--max-output` from the command line to the code
  that's proved.
- The claim about survivors leaves out a run that ends the test, as after Ctrl-C.
