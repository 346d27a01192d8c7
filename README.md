# fdlimit

Reruns a command with fewer and fewer file descriptors, and shows where it fails cleanly, crashes,
hangs, or claims success with damaged output. It needs Linux, /proc and `readlink`.

    stet build -o tmp/fdlimit
    tmp/fdlimit --samples samples/inputs sort -o sorted.txt a.txt b.txt

Each run starts in a fresh copy of the samples folder, so name inputs and outputs relative to that.
The command has to exit with 0 when it isn't limited. It isn't sandboxed, and what it writes outside
the copy is neither reset nor compared. `--help` lists the options.

| Exit code | Meaning |
|-|-|
| 0 | At every limit the command worked, never started or failed honestly |
| 1 | It crashed, hung or falsely claimed success, at least three times at one limit |
| 2 | It couldn't be tested, or the command line was wrong |
| 3 | It went wrong, but too seldom to blame on the limit |

## Try it on a flawed command

samples/merge.c has several flaws to choose from, and `mixed` shows one of each kind:

    cc -o tmp/merge samples/merge.c
    tmp/fdlimit --samples samples/inputs tmp/merge mixed a.txt b.txt c.txt d.txt

The report, a little shortened:

    Tried limits 64-3, with a timeout of 5s, against 106 healthy runs.
    Ignored the parts that varied in: merged.txt

    Worked: 64-8

    Never started: 3
      at 3: didn't start: its shared libraries couldn't be loaded

    Failed honestly: 4
      at 4: exited with 1
        it said: a.txt: Too many open files

    Crashed: 5
      at 5: killed by SIGSEGV (3 of 3 runs)

    Hung: 6
      at 6: still running after 5s (3 of 3 runs)
        merge (process 5180) was sleeping in hrtimer_nanosleep, with 6 open
          0 -> /dev/null
          1 -> pipe:[14177]
          2 -> pipe:[14178]
          3 -> .../work/merged.txt
          4 -> .../work/a.txt
          5 -> .../work/b.txt

    Falsely claimed success: 7
      at 7: exited with 0 (3 of 3 runs)
        merged.txt has 7 lines instead of 9

samples/count.py has a flaw that's easy to write by accident:

    python=$(python3 -c 'import sys; print(sys.executable)')
    tmp/fdlimit --samples samples/inputs "$python" "$PWD/samples/count.py"

Name the real program, as that does. A wrapper script may need more descriptors than your code, and
then it fails first.

## How a crash is recognized

A run has crashed if it dies of a signal, or exits with a shell's code for a crash, such as 139. It
has also crashed if it exits with another nonzero code and its standard error has a crash line:

- a line that contains `ERROR: AddressSanitizer:`
- a line that begins with `panic: ` or `fatal error: `, if a later line begins with `goroutine `
- a line that begins with `thread '` and contains `panicked at`

The report quotes the first such line. Other ways of reporting a crash aren't recognized, so an
uncaught exception, for example, is an honest failure.

## How output is judged

Standard output and every file are compared with the first healthy run's. Whatever was the same in
all healthy runs has to match byte for byte. Where something varies, such as a timestamp, the order
of lines or a file's name, only that is ignored, and the words, lines and blocks around it are still
checked. A wrong value in a part that varies can't be seen.

A line that appears equally often in every healthy run's standard output or text file has to appear
just that often, whatever else varies there. A line whose count varies may appear more often, and
standard error may gain text. Where the number of lines varies, an added line that no healthy run
printed can't be told from variation, and isn't caught.

One run with a repeated line is enough to be reported. But if healthy runs keep repeating different
lines, as when a process ID matches one of a list of numbers, the same line has to be repeated in
three runs at a limit.

A suspect run is repeated, with a healthy run after each try. Anything that those show to vary is
excused at every limit. A false success only stands against at least 20 healthy runs, or 100 if
output varies or the damage comes and goes. Only a run's first 200 differences of a kind are kept, so
damage can be missed in a run that has that many chance differences ahead of it.

## What's proved

- The comparison reports any change to standard output, and any expected file that's missing or has
  other contents.
- A part of the output counts as varying just when a healthy run has differed there. Differences in
  such a part are left out when a run is compared.
- If a limit's record has a run that exited with 0 and an unexcused difference of that kind, the
  limit is classed as a false success, and never as having worked.
- The same goes for a line that's on record as repeated, unless the record says that healthy runs
  keep repeating lines there.
- An exit is never classed as an honest failure if a crash line was found in its standard error. If
  a limit's record has a run that reported a crash, the limit is classed as crashed, and never as
  having failed honestly.
- The exit code for a report is 0 just when none of its findings is a flaw, and 1 just when a flaw is
  counted three times.
- A run only starts after its folder has been refreshed. It's asked for with no extra descriptors,
  with both the soft and the hard limit set, and as a process tree that can be killed whole.

## What's only tested

- Finding damage inside output that varies, such as a lost or repeated line, and telling it from
  chance. That's statistical, so a variation that's rarer than about one run in 100 can be reported
  as unconfirmed, or with very bad luck as confirmed.
- Finding the crash lines in standard error.
- Leftover files, modes, varying file names and standard error.
- The order of runs, and carrying each run's differences through its record to the report.
- On real processes: that no descriptor leaks, that the limit takes effect, that nothing of a stopped
  run survives, what's read from /proc, and that the copy is faithful and the original untouched.
