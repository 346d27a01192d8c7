# fdlimit

Reruns a command with fewer and fewer file descriptors, and shows where it fails cleanly, crashes,
hangs, or claims success with damaged output. It needs Linux, /proc and `readlink`.

    stet build -o tmp/fdlimit
    tmp/fdlimit --samples samples/inputs sort -o sorted.txt a.txt b.txt

Each run starts in a fresh copy of the samples folder, so name inputs and outputs relative to that.
A program that's among the samples is run from the copy too.
The command has to exit with 0 when it isn't limited. It isn't sandboxed, and what it writes outside
the copy is neither reset nor compared. `--help` lists the options.

An absolute path would lead the command to your original samples. So if an argument after the
program, whole or after its first `=`, is an absolute path to the samples folder or to something
inside it, the tester exits with 2 before any run. That holds even if the path goes through a link,
or doesn't exist yet. Other absolute paths are passed as they are, and /dev/stdin and its kind
always are. A path inside a script or the environment isn't noticed, and nor is one that's joined to
an option, as in `-o/path`.

A relative path to the program is looked for from the current folder, and then in the copy. PATH is
searched in order, and each relative or empty entry is looked for in the same two places. The
command's environment is passed on unchanged, so the command itself takes any relative path in it,
as in `PATH=build:$PATH` or `PYTHONPATH=lib`, from the copy.

| Exit code | Meaning |
|-|-|
| 0 | At every limit the command worked, never started or failed honestly |
| 1 | It crashed, hung or falsely claimed success, at least three times at one limit |
| 2 | It couldn't be tested, the command line was wrong, or `--keep` couldn't save something |
| 3 | It went wrong, but too seldom to blame on the limit |

## Try it on a flawed command

samples/merge.c has several flaws to choose from, and `mixed` shows one of each kind:

    cc -o tmp/merge samples/merge.c
    tmp/fdlimit --samples samples/inputs tmp/merge mixed a.txt b.txt c.txt d.txt

The report, a little shortened:

    Tried limits 64-3, with a timeout of 5s, against 106 healthy runs.
    Ignored the parts that varied in: merged.txt

    Worked: 64-8

    Never started: 3
      at 3: didn't start: its shared libraries couldn't be loaded

    Failed honestly: 4
      at 4: exited with 1
        it said: a.txt: Too many open files

    Crashed: 5
      at 5: killed by SIGSEGV (3 of 3 runs)

    Hung: 6
      at 6: still running after 5s (3 of 3 runs)
        merge (process 5180) was sleeping in hrtimer_nanosleep, with 6 open
          0 -> /dev/null
          1 -> pipe:[14177]
          2 -> pipe:[14178]
          3 -> .../work/merged.txt
          4 -> .../work/a.txt
          5 -> .../work/b.txt

    Falsely claimed success: 7
      at 7: exited with 0 (3 of 3 runs)
        merged.txt has 7 lines instead of 9

samples/count.py has a flaw that's easy to write by accident:

    python=$(python3 -c 'import sys; print(sys.executable)')
    tmp/fdlimit --samples samples/inputs "$python" "$PWD/samples/count.py"

Name the real program, as that does. A wrapper script may need more descriptors than your code, and
then it fails first.

## Test a filter

The command's standard input is /dev/null, and never the tester's own. `--input FILE` gives it a
file instead, with no shell around it that would run out of descriptors first:

    tmp/fdlimit --samples samples/inputs --input samples/inputs/a.txt sort

Every run, healthy or limited, gets a regular file, open for reading at its first byte, with the
contents that FILE had when the test began. If FILE is one of the samples, overwriting or removing
it in the run's folder doesn't change what the run reads. A FILE from elsewhere isn't added to that
folder, or to a kept run.

FILE is named from the current folder. It may be a link to a file, unless that link is in /tmp or
TMPDIR and leads out of it. If FILE is missing, can't be read or isn't a regular file, the tester
exits with 2 before any run.

The file is copied for each run, as the samples are, and that isn't counted in the run's time. So
TMPDIR needs room for two copies of it.

## Keep the runs that went wrong

`--keep FOLDER` saves the runs behind the report, so that you can compare one with a healthy run:

    tmp/fdlimit --samples samples/inputs --keep tmp/ev tmp/merge mixed a.txt b.txt c.txt d.txt
    diff -r --no-dereference tmp/ev/healthy tmp/ev/7-false-success

The folder has to be new or empty, and neither the samples folder nor inside it. The report gains a
last line, such as `Kept 4 runs in tmp/ev.`, and the folder gets:

- `report.txt`, the report as it's printed.
- `healthy`, the first healthy run.
- One run for each flaw at each limit, confirmed or not, named like `7-false-success`, `6-hung` or
  `5-crashed`. It's the run whose evidence the report shows, or if that draws on several, the one
  whose damage it shows.

Each run is a folder with:

- `stdout` and `stderr`. A run that was stopped has what was captured until then.
- `files`, the copy of the samples as the run left it, with whole files, modes, modification times,
  empty folders and the links that stay inside.
- `skipped.txt`, if pipes, sockets, devices or links that may lead out were left out of `files`. It
  has their paths, one to a line, in byte order.

If a healthy run fails, or its background work ends the test, there's no report. That run is kept as
`unhealthy`, beside `healthy` if it wasn't the first, and the message ends with the `Kept` line.

If something can't be saved, the report is printed without that line, standard error says why, and
the exit code is 2. Then, as after Ctrl-C or any other ending without a report, the folder is left
absent or empty, as it was. Until the test is over, runs that may be wanted are held in the
temporary folder, so set TMPDIR to a disk that has room for them.

## How a crash is recognized

A run has crashed if it dies of a signal, or exits with a shell's code for a crash, such as 139. It
has also crashed if it exits with another nonzero code and its standard error has a crash line:

- a line that contains `ERROR: AddressSanitizer:`
- a line that begins with `panic: ` or `fatal error: `, if a later line begins with `goroutine `
- a line that begins with `thread '` and contains `panicked at`

The report quotes the first such line. Other ways of reporting a crash aren't recognized, so an
uncaught exception, for example, is an honest failure.

## Background work

The processes that a command leaves behind get `--linger TIME` to finish, in healthy and limited
runs alike, and are then killed. It's 500ms by default, and has to be more than 0s. The wait ends as
soon as they're all gone, and what they print or write until then is compared like any other output.
It counts toward the timeout, so a run that's still waited for by then is stopped as hung. The
default timeout is at least twice `--linger`. If you give both, `--timeout` has to be the longer.

If any healthy run's background work has to be killed, even midway through the test:

- Without `--linger`, the test ends with exit code 2 and no report.
- With it, the test goes on, since the command may start a daemon on purpose. The report's third
  line is then `Background work was killed after 100ms, so its later output wasn't compared.`, with
  your time. No limit is blamed for leaving work running, and that doesn't count as output that
  varies. Other damage is judged as usual.

If no healthy run's has to be, a limited run that exits with 0 and has its own killed is a false
success, confirmed as a missing file is. Its evidence, after any lines about damaged output, is
`background work was still running after 500ms`. Killed work makes no difference to a run that exits
with another code, dies of a signal or is stopped.

If a finished command leaves a process that can't be killed, that gets a line on standard error, and
any next run starts beside it. Otherwise it counts as background work that had to be killed.

## How output is judged

Standard output and every file are compared with the first healthy run's. One that was the same in
all healthy runs has to match byte for byte. Where something varies, such as a timestamp, the order
of lines or a part of a file's name, the words, lines and blocks around it are still checked. A
wrong value in a part that varies can't be seen, and nor can a change to the blanks in a line that
varies.

Text on standard output or in a file is damaged if it has under half the bytes of the first healthy
run's, unless another healthy run's had under half too. That holds even if it's all one word that
varies. If nothing else shows the damage, the evidence is like
`out.json has 14,021 bytes instead of 30,021`.

A file whose path varies is compared with the one whose path has the same steady parts, and is
missing if there's none. Parts end at `/`, `.`, `-` and `_`, and are counted from either end of a
name. Where the names can't tell files apart, the tester guesses: it matches equal contents, and
then goes by the order of the names. So among such files, damage can be missed if their contents
vary too. That includes files whose steady part has no fixed place from either end, and files whose
varying parts, such as small numbers, happen to match as many of them as the steady ones do.

A line that appears equally often in every healthy run's standard output or text file has to appear
just that often, whatever else varies there. A line whose count varies may appear more often, and
standard error may gain text. Where the number of lines varies, an added line that no healthy run
printed can't be told from variation, and isn't caught.

One run with a repeated line is enough to be reported. But if healthy runs keep repeating different
lines, as when a process ID matches one of a list of numbers, the same line has to be repeated in
three runs at a limit.

A lost line is reported at once if that changes a steady number of lines, or if a steady word went
with it. Otherwise it has to be lost in three runs at a limit. A line that's out of order also has
to be seen in three, and is excused if it has ever changed places with another in a healthy run.

Even a line whose count varies may be reported as lost, if the first healthy run had it least often
and a limited run has it less often still. If another healthy run had it less often than the first,
its loss is excused.

Variation may wander, as when a few of many timings are slow in each run. If three healthy runs
after the twentieth each show one kind of difference in a new place, that kind only counts when five
runs at a limit have it in the same place. That holds for the one stream or file, or for all files
if the new places were in three different ones. So real damage of that kind is missed if it moves
too, or is rare.

A suspect run is repeated, with a healthy run after each try. Anything that those show to vary is
excused at every limit. A false success only stands against at least 20 healthy runs, or 100 if
output varies or the damage comes and goes. A run keeps its first 200 differences of a kind, and
200 more that the limited run before it had among its first 100,000. So behind that many chance
differences, damage can be missed, above all if it comes and goes.

## What's proved

The proofs follow a run from the output that was captured to the findings that the report is written
from. They're about calls that return, so they don't rule out a panic or show that a sweep ends.

Something is *steady* if it was the same in every healthy run. A *sweep* is the whole series of
runs, and a run's *record* is what the tester remembers of it. Two jobs that these rules rely on are
only tested:

- Passing your options, such as `--to`, `--linger` and `--input`, to the proved code.
- Telling which file is which, where names vary. So the rules about damage only cover a file if it
  keeps its whole path.

**Comparing output**
- The comparison reports any change to standard output, and any expected file that's missing or has
  other contents. A part counts as varying just when the comparison has reported it in a healthy
  run.
- In text, whatever else varies, it reports more or fewer of a line, or fewer of a word, that every
  healthy run had equally often, and a change to a steady number of lines. In standard error, it
  only looks for lost words.
- It reports text on standard output or in a file that has under half the bytes of the first healthy
  run's, if every healthy run had at least half.
- In binary output, it reports a change to a block that every healthy run had at the same offset.
  That doesn't cover bytes that move, as they do after a field whose length varies.
- A stream or file only counts as repeating lines by chance once three healthy runs have each
  repeated a line there that hadn't varied. A kind of difference only counts as wandering once three
  late healthy runs have each shown it in a new place.

**From runs to findings**

Where these say that one run is enough to show damage, that's for kinds of difference that don't
wander (see "How output is judged"). One that does is reported just when five of a limit's records
have it in the same place.

- A finished sweep has tried every limit from its highest down to `--to`. Each limited run is on
  record once, with its own ending, under the limit that it was given.
- A run's record has just those of its differences that no healthy run has shown. If there are too
  many, it keeps at least the first 200 of each kind, and is marked as incomplete.
- The record of a damaged run is packed to save memory. Unpacking it gives back just the differences
  that haven't been excused meanwhile, and a run only stays packed while it counts as a false
  success. That packing changes no finding's count or evidence is only tested.
- Every limit that was tried is listed: under each flaw that it showed, or else under each harmless
  outcome. So a run that hung or died of a signal is always listed as hung or crashed.
- A failure with one of the three kinds of crash line is never called honest.
- If a limit's record has a run that exited with 0, and a missing file or changed bytes that nothing
  excuses, the limit is a false success, and is never said to have worked.
- One run that exits with 0 is enough for a false success if it changed a steady number of lines or
  a steady block, lost a steady word or over half of a text's bytes as above, or repeated a steady
  line where that doesn't happen by chance. The exception is a run with too many differences to
  keep, if one of that kind was excused later.
- Every false success has evidence, and none of it is in a part that has varied. It stands against
  at least 20 healthy runs, or 100 if output varies or the damage comes and goes.
- A finding's count is the number of the limit's runs that had that outcome. A flaw is confirmed
  just when that's three or more, and is only left unconfirmed after ten runs.
- The exit code for a report is 0 just when none of its findings is a flaw, and 1 just when a flaw
  is counted three times.

**Background work**
- A run that exits with 0 is marked as cut short just when the runtime says that it killed processes
  that were left behind.
- Without `--linger`, no healthy run that was cut short is accepted.
- If no healthy run was cut short, any limit with a run that was cut short is listed as a false
  success, with that as evidence. Otherwise no finding has that evidence. That the first healthy run
  counts here, as the later ones do, is only tested.

**Keeping runs**
- A finding names one of its limit's runs. That run had the outcome, and the ending, the message and
  the damage in the finding are its own.
- The runs that are chosen for a report are the healthy one and, for each flaw, the one that it
  names. That they're then held and saved is only tested.
- A limited run is only set aside with its own output, and under its own place in the record.
- Checking the `--keep` folder changes no file.

**Starting and stopping a run**
- A run only starts after the step that refreshes its folder has succeeded. That this step copies
  the samples, and that the run starts in that copy, is only tested.
- No run starts until the search for an absolute path to the samples has found none. That it's given
  all of the arguments, and finds every such path, is only tested.
- The runtime is asked to start a run with no extra descriptors, with both the soft and the hard
  limit that the sweep chose, and as a process tree that can be killed whole.
- For standard input, it's asked to open the copy of the input that was just made, anew and only for
  reading, or /dev/null if there's no input. That the copy has the file's contents is only tested.
- A run is only judged once it has ended by itself, or has been killed and the check for survivors
  has found none. That check itself is only tested, and isn't made after a run that ends by itself.
- A run only counts as a success if it exited with 0 and what was captured is within `--max-output`.

## What's only tested

- Other damage inside output that varies, such as a changed word whose old value appears a varying
  number of times, or output that's shorter than healthy runs' in other ways. Also that a line lost
  in three runs is confirmed.
- Telling damage from chance, and noticing which kinds of difference wander. That's statistical, so
  a variation that's rarer than about one run in 100, or one in 20 if it wanders, can be reported as
  unconfirmed, or with very bad luck as confirmed.
- The order of lines, leftover files, modes, and the names and contents of files whose names vary.
- That a leak which empties or cuts short 120 results of 200 lines is reported in under 200 MiB, and
  500 in under 1 GiB.
- The order of runs, the timeout, the search for the highest limit, and recognizing a loader's
  failure.
- The text of the report, which is read back and compared with a model of the runs, and that the
  tool prints it and exits with its code.
- Which program a relative path or PATH leads to.
- On real processes: that no descriptor leaks, that the limit takes effect, that output is captured
  whole, what's read from /proc, and that the copy is faithful and the original untouched, even if
  the program is one of the samples.
- Also on real processes: that a run is stopped if it hangs, floods or waits for the terminal, that
  nothing of it survives, and that no run follows one that can't be killed. The survivors that are
  looked for are the processes that /proc showed just before the kill.
- That background work gets the time that `--linger` gives, that its killing is noticed, even if it
  won't die, and that all the rest of it is gone before the next run.
- With `--input`: that every run reads all of the file from its first byte, whatever an earlier run
  did to its own input or to the original, and that an unusable file is refused before any run.
- With `--keep`: that a chosen run is still held at the end, whatever was excused meanwhile, that
  it's saved whole under the right name, and that the samples and all else that was there are left
  alone. Also that the folder is left as it was found, wherever the disk fails, and after a signal.

Where the tool may read and write is checked at run time, against the limits in package.stet.

`stet prove --thorough` checks the proofs, and `stet test --thorough --scripts` runs the tests. The
scripts need `cc`, `perl` and `script`. test/leak.sh skips itself without GNU time, and so does
test/unkillable.sh where ptrace isn't allowed. slow/leak.sh, which tries 500 files, is run by hand.
