# fdlimit

fdlimit shows what your program does when it runs out of file descriptors. You give it a command and
a folder of sample inputs. It runs the command normally a few times, to learn what good output looks
like. Then it runs it again and again, with a lower limit on open files each time, and tells you
where it failed cleanly, crashed, hung, or claimed success with damaged output.

It needs Linux, /proc and `readlink`.

## Try it

samples/merge.c joins some files into merged.txt, and has flaws on purpose. Run this from the top of
the project. It takes about 15 seconds once it's built.

    stet build -o tmp/fdlimit
    cc -o tmp/merge samples/merge.c
    tmp/fdlimit --samples samples/inputs tmp/merge mixed a.txt b.txt c.txt d.txt

You get this report, with your own paths and process numbers:

    Tried limits 64-3, with a timeout of 5s, against 106 healthy runs.
    Ignored the parts that varied in: merged.txt

    Worked: 64-8

    Never started: 3
      at 3: didn't start: its shared libraries couldn't be loaded
        it said: .../tmp/merge: error while loading shared libraries: libc.so.6: ...

    Failed honestly: 4
      at 4: exited with 1
        it said: a.txt: Too many open files

    Crashed: 5
      at 5: killed by SIGSEGV (3 of 3 runs)

    Hung: 6
      at 6: still running after 5s (3 of 3 runs)
        merge (process 5180) was sleeping in hrtimer_nanosleep, with 6 open
          0 -> /dev/null
          1 -> pipe:[14177]
          2 -> pipe:[14178]
          3 -> .../work/merged.txt
          4 -> .../work/a.txt
          5 -> .../work/b.txt

    Falsely claimed success: 7
      at 7: exited with 0 (3 of 3 runs)
        merged.txt has 7 lines instead of 9

    The command doesn't always fail cleanly when it runs out of descriptors.

## Read the report

A *healthy run* is one whose limit wasn't lowered. What differs between healthy runs, like the
heading in merged.txt, is ignored. The numbers after each outcome are the limits that had it.

| Outcome | What the command did |
|-|-|
| Worked | It exited with 0, and no damage was found in its output. |
| Never started | It couldn't be loaded, so none of your code ran. |
| Failed honestly | It exited with an error code, as it should. |
| Crashed | It died of a signal, or reported a crash. |
| Hung | It ran too long or printed too much, and was killed. The report shows what it had open. |
| Falsely claimed success | It exited with 0, but its output was missing or damaged. |

The last three are *flaws*. A limit with a flaw is run again, up to ten runs in all, and the flaw is
*confirmed* once three of them have shown it. Otherwise it's listed as unconfirmed.

| Exit code | Meaning |
|-|-|
| 0 | No flaw was found. |
| 1 | A flaw was confirmed. |
| 2 | The command couldn't be tested, an option was wrong, or `--keep` couldn't save something. |
| 3 | There were flaws, but none was confirmed. |
| 101 | The report couldn't be written, as on a full disk, or fdlimit itself panicked. |

## Test your own command

    tmp/fdlimit --samples samples/inputs sort -o sorted.txt a.txt b.txt

Each run starts in a fresh copy of the samples folder, so name inputs and outputs relative to that.
The command has to exit with 0 when it isn't limited. It isn't sandboxed, and what it writes outside
the copy is neither reset nor compared. `--help` lists the options.

Name the real program, since a wrapper script may run out of descriptors before your code does. This
finds an easy mistake in a Python script:

    python=$(python3 -c 'import sys; print(sys.executable)')
    tmp/fdlimit --samples samples/inputs "$python" "$PWD/samples/count.py"

The command's standard input is /dev/null. To give it a file, use `--input`:

    tmp/fdlimit --samples samples/inputs --input samples/inputs/a.txt sort

To save the runs that went wrong, and compare one with a healthy run, use `--keep`:

    tmp/fdlimit --samples samples/inputs --keep tmp/ev tmp/merge mixed a.txt b.txt c.txt d.txt
    diff -r --no-dereference tmp/ev/healthy tmp/ev/7-false-success

## What's proved

The proofs follow a run from its captured output to the findings that the report is written from.
They don't rule out a panic in fdlimit, or show that a test ends.

- Every limit from the highest to the lowest is tried and listed. A limit with a flaw is never also
  listed as harmless.
- A run that hung or died of a signal is always listed as hung or crashed. A failure with a
  [crash line](#crashes) is never called honest.
- The comparison notices any change to standard output, and any file that's missing or has other
  contents. A part counts as varying just when the comparison found it to differ in a healthy run.
- If a run exits with 0, and fdlimit has recorded a missing file or changed bytes that no healthy
  run had, its limit is a false success. That leaves out the [allowances for
  chance](#allowances-for-chance).
- With the same allowances, one run that exits with 0 is enough for a false success if it does any
  of the following, whatever else varies. This covers standard output, files that keep their path,
  and words lost from standard error.
  - Its text has another number of lines, where all healthy runs had the same number.
  - Its text loses a word or repeats a line that all healthy runs had equally often.
  - Its text has under half the bytes of the first healthy run's, as no healthy run's did.
  - Its binary output changes a block that all healthy runs had at the same offset.
- Every false success has evidence, and none of it is in a part that was seen to vary. It stands
  against at least 20 healthy runs, or 100 if output varies or the damage comes and goes.
- The count for each outcome is right, and a flaw is only left unconfirmed after ten runs. The exit
  code that's chosen for a report is 0 just when it has no flaw, and 1 just when one is confirmed.
- If a limited run exits with 0 and its background work is killed, that's a false success, unless a
  healthy run's was killed too. Without `--linger`, such a healthy run is never accepted.
- The runs that are chosen for `--keep` are the healthy one and the one behind each flaw's evidence.
- No run starts until the step that refreshes its folder has succeeded, and the search for absolute
  paths to the samples has found none.
- The runtime is asked to start each run with no extra descriptors, under the chosen limit, with its
  own copy of any input, and so that all of its processes can be killed.
- A run that's stopped isn't judged until the check for surviving processes has found none.
  A run only counts as a success if it exited with 0 and printed no more than `--max-output`.

## What's only tested

- That your options reach the proved code, and that the report's text and fdlimit's exit code match
  the findings.
- Telling which file is which where names vary, and reporting all other kinds of damage, such as
  lines that are out of order, changed modes and leftover files.
- Telling damage from chance. That's statistical, so variation that's rarer than about one run in
  100, or one in 20 if it moves about, can be reported as unconfirmed, or with bad luck as
  confirmed.
- The order of runs, the timeout, finding the highest limit and recognizing a loader's failure.
- Finding the program, and finding absolute paths to the samples among the arguments.
- All that happens to real processes and files. No descriptor leaks, the limit takes effect, output
  is captured whole, and /proc is read correctly. Each run starts in a faithful copy with its whole
  input, and the originals are untouched. A stalled run is stopped, and nothing of it survives.
- That background work gets its time and its killing is noticed, and that the first healthy run
  counts for this as the later ones do.
- That `--keep` saves the chosen runs whole, and leaves its folder as it was if it can't.
- That a leak which damages 120 results of 200 lines is reported in under 200 MiB, and 500 in under
  1 GiB, and that the way this saves memory changes no finding.

Where fdlimit may read and write is checked as it runs, against the limits in package.stet.

`stet prove --thorough` checks the proofs, and `stet test --thorough --scripts` runs the tests. The
scripts need `cc`, `perl` and `script`. test/leak.sh skips itself without GNU time, and so does
test/unkillable.sh where ptrace isn't allowed. slow/leak.sh, which tries 500 files, is run by hand.

## Known limits

- **A limit whose first run looks fine isn't run again.** So a flaw that only shows in half of the
  runs at one limit is missed about half the time.
- Binary output can be wiped unnoticed if it follows a field whose length varies, or if it's large,
  such as 1 MiB, and each of its records has a field that varies. If its length varies, any amount
  may be added.
- A printed path is one word, so a random folder in it hides the rest. Where the number of lines
  varies, words can change places unnoticed in a line that has a timestamp.
- Modification times and files in the command's TMPDIR aren't compared. A link whose target varies
  may point anywhere.
- If a limited run spoils something outside its folder, such as a cache, later healthy runs may show
  the same damage, which is then ignored.
- A crash isn't recognized if the command still exits with 0, if only a process that it started
  crashes and it exits with an ordinary code, or if a Go panic begins in the middle of a line.
- Healthy runs have your shell's soft limit, which the report doesn't give. If that's too low for
  the command, damaged output is taken as good, and good output at a higher `--from` as damaged.
- A warning that lands in the middle of a word on standard error counts as losing that word.
- If you suspend fdlimit, a run that's printing may be listed as hung.
- A healthy run that prints over 64 MiB fails as "still printing". Raise `--max-output` for that.
- A sample that's a link to `sub/./f` or `sub/../a.txt` is refused, though it can't lead out.
- One timestamp in 7 MB of text makes a test take minutes.
- Samples are held in memory twice, even if no run changes them.

## Fine points

### Paths

A relative path to the program is looked for from the current folder, and then in the copy. PATH is
searched in order, and each relative or empty entry is looked for in the same two places. A program
that's among the samples is run from the copy. The command's environment is passed on unchanged, so
the command takes a relative path in it, as in `PYTHONPATH=lib`, from the copy.

If an argument, whole or after its first `=`, is an absolute path to the samples or into them,
fdlimit exits with 2 before any run. That holds even if the path goes through a link, or doesn't
exist yet. Other absolute paths, and /dev/stdin and its kind, are passed as they are. A path isn't
noticed inside a script or the environment, or joined to an option, as in `-o/path`.

The `--input` file is named from the current folder, and has to be a readable regular file, or
fdlimit exits with 2 before any run. A link to one will do, unless the link is in /tmp or TMPDIR and
leads out of it. Each run reads its own copy of what the file held when the test began. That copy is
outside the run's folder, and making it isn't timed. TMPDIR needs room for two copies.

### Crashes

A run has crashed if it dies of a signal, or exits with a shell's code for a crash, such as 139. It
has also crashed if it exits with another nonzero code and its standard error has a *crash line*:

- a line that contains `ERROR: AddressSanitizer:`
- a line that begins with `panic: ` or `fatal error: `, if a later line begins with `goroutine `
- a line that begins with `thread '` and contains `panicked at`

The report quotes the first such line. Anything else, such as an uncaught exception, is an honest
failure.

### Background work

Processes that a command leaves running get up to `--linger TIME` to finish, which is 500ms by
default, and are then killed. What they print or write until then is compared like other output. The
wait counts toward the timeout. So the default timeout is at least twice `--linger`, and if you give
both, `--timeout` has to be the longer.

If a healthy run's background work has to be killed, the test ends with exit code 2, unless you gave
`--linger`. Then the test goes on, the report's third line says that work was killed, and no limit
is blamed for leaving work running. If only a limited run's has to be killed, and that run exits
with 0, it's a false success.

A process that's left behind and can't be killed gets a line on standard error. It counts as killed
work, and the next run starts beside it.

### Kept runs

The folder for `--keep` has to be new or empty, and outside the samples. The report gains a last
line, such as `Kept 4 runs in tmp/ev.` The folder gets `report.txt`, the first healthy run as
`healthy`, and the run behind each flaw, confirmed or not, under a name like `6-hung`.

Each run has its `stdout`, its `stderr`, and in `files` the copy of the samples as it left them,
with their modes and times. Pipes, sockets, devices and links that may lead out are left out, and
are listed in `skipped.txt`, in byte order.

If a healthy run ends the test, there's no report. That run is kept as `unhealthy`, beside `healthy`
if it wasn't the first. After any other ending without a report, or if something can't be saved, the
folder is left as it was. If saving fails, the report is still printed, and standard error says why.
Runs are held in TMPDIR until the test is over, so that needs room for them.

### How output is judged

Standard output and every file are compared with the first healthy run's. One that was the same in
all healthy runs has to match byte for byte. Where a part varies, the words and lines around it are
still checked, and so are the blocks of binary output that were always the same at the same offset.
A block is four bytes, or more above 256 KiB. A wrong value in a part that varies can't be seen, and
nor can a change to the blanks in a line that varies. Standard error may gain text, but may not lose
words that every healthy run printed.

Text on standard output or in a file is damaged if it has under half the bytes of the first healthy
run's, unless another healthy run's had under half too.

A line that appears equally often in every healthy run has to appear just that often. One run is
enough to show a repeated line. It's enough to show a lost one too, if the number of lines never
varied, or if a word whose count never varied went with it. Otherwise the line has to be lost in
three runs at a limit. A line that's out of order also has to be seen in three, and is ignored if it
ever changed places with another in a healthy run.

A line whose count varies may appear more often. It's only reported as lost if the first healthy run
had it least often, and a limited run has it less often still. Where the number of lines varies, a
new line isn't caught, even if it's an error message.

A file whose path varies is compared with the one that shares the parts that don't vary, and is
missing if there's none. Parts end at `/`, `.`, `-` and `_`, and are counted from either end of a
name. Where names can't tell files apart, fdlimit guesses, first by equal contents and then by the
order of the names, so it can miss damage. That also happens if the fixed part has no fixed place
from either end, or if varying parts, such as small numbers, match as many files by chance.

### Allowances for chance

A run that looks wrong is repeated, with a healthy run after each try. Anything that those show to
vary is ignored at every limit. There are three further allowances:

1. Healthy runs may keep repeating different lines, as when a process ID matches one of a list of
   numbers. Once three have done so in a stream or file, a repeat there only counts if three runs at
   a limit have the same one.
2. Variation may move about, as when a few of many timings are slow in each run. If three healthy
   runs after the twentieth each show one kind of difference in a new place, that kind only counts
   when five runs at a limit have it in the same place. That holds for the one stream or file, or
   for all files if the new places were in three different ones. So real damage of that kind is
   missed if it moves too, or is rare.
3. For each stream or file, fdlimit remembers a run's first 200 differences of each kind, and 200
   more that were among the previous limited run's first 100,000. Damage behind that many chance
   differences can be missed, above all if it comes and goes.
