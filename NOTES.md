# Notes

## Open questions
None.

## Rules that must always hold
1. If my command exits with 0 and its output is missing or damaged, I'm told. That includes a line
   that it repeats more often than every healthy run steadily did. It also includes background work
   that the tester cuts short, which I'm told of by a refusal, a finding or the report's third line.
2. Output that already varies between healthy runs is never blamed on the limit, and nor is
   background work that a healthy run also left running.
3. My command starts with descriptors 0, 1 and 2 and no others, under the limit that's reported.
4. A run that hangs or prints without end is stopped. Whatever `--linger` is, all of a run that can
   be killed is gone before the next begins.
5. Every run gets a fresh copy of my samples, and the tester never changes the originals. Nor does
   `--keep` overwrite or remove anything that was there before. If I name a sample by its absolute
   path, as an argument or after its first `=`, my command isn't run.
6. Every run is given the same input, whole and from its first byte, however much of it an earlier
   run read.
7. A flaw is only called confirmed if it happened again.
8. If my command fails with a crash line, that limit is never listed as an honest failure.
9. When the report says that runs were kept, each flaw in it has just one, which is the run behind
   its evidence, byte for byte, and no other limited run is there.

Where damage can't be told from variation, the owner has set limits on rules 1 and 2. They're in
README.md, under "How output is judged" and "Allowances for chance". Its "Known limits" says where
the program still falls short.

## Other rules
- A file that's left over is damage. If healthy runs leave some too, it counts when three runs at a
  limit leave one that's named like none of theirs. Parts of a name that have a digit all look
  alike.
- A missing file whose path varies is shown with a new file of its depth that's "there instead", if
  one is left over.
- A path that varies has to keep its number of parts, unless a healthy run's had another number.
- If files whose paths vary swap their contents in healthy runs, but those contents are steady, each
  still has to be in one of them.
- A repeated line is only named if there's nothing else to show for its stream or file but a halved
  size, and it's the one that came first in the first healthy run. Repeats are looked for in
  standard output even if that isn't text.
- A last line is counted with or without its break. Gaining or losing that break is damage, unless
  healthy runs do so too.
- If later healthy runs excuse all the differences that were kept of a run with too many, the limit
  is tried again, within its ten runs.
- A healthy run that fails ends the test with no report, even midway. Unless `--timeout` is given,
  healthy runs get five minutes, or twice `--linger` if that's longer.
- The wait for background work ends as soon as it's all gone, and a run that's still waited for at
  the timeout is hung. Killed work isn't variation, and makes no difference to a run that doesn't
  exit with 0.
- A default timeout that's twice `--linger` isn't rounded to whole seconds.
- "Never started" means that the program couldn't be executed, or that it exited with 127 and the
  first thing it printed was the dynamic loader's complaint.
- The shell's exit codes that count as a crash are those for SIGILL, SIGTRAP, SIGABRT, SIGBUS,
  SIGFPE and SIGSEGV. A failure is honest whatever files it left.
- `--max-output` is for both streams together.
- A run that the terminal stops, for reading it or changing its modes, is listed as hung at once.
- If a process of a hung run is still alive ten seconds after it was killed, the test ends with no
  report.
- A false success shows the damage of its first run, and then killed work if any of its runs had
  some. That first run is the one that `--keep` saves.
- The report spells times its own way, so `--linger 1500ms` is shown as `1.5s`.
- A command gets an empty TMPDIR of its own, and no core files.
- If there's no room to copy the `--input` file, that's refused as an unreadable file is.
- A run's copy of the input has the original's modification time and mode, except that its owner can
  always read it. A hung run shows it as `input`, beside the copy of the samples.
- `--input -` is refused.
- A relative entry in PATH that has the program in the copy comes before any later entry, even
  though a shell would pass over it. A program that's found from the current folder sees its
  absolute path as its name.
- An absolute path in an argument is judged by where it ends up, so one that only passes through the
  samples is allowed. If several lead there, the message quotes one.
- The copy keeps modes, modification times and links that stay inside it. Hard links become separate
  files. Samples with a pipe, a socket, a device or a link that may lead out are refused.
- `--samples`, `--input` and `--keep` can't name a link that's in the temporary folder and leads out
  of it, or go by way of one.
- Output that depends on the limit by design, as that of `ulimit -n` does, counts as damaged.
- The files of two runs are held in memory, and comparing text that differs takes some hundreds of
  bytes for each line. A file is read only to 16 MiB past the size of the largest healthy one.
- Until the report, each file that a run emptied or cut short takes one or two kilobytes more.
- Ctrl-C kills the current run and removes the copy. No report is printed.
- With `--keep`, a suspect run that couldn't be saved does no harm if it's excused later.
- The `--keep` folder isn't made or touched until the test is over. Missing folders above it are
  made with it, and those stay even if it then has to be removed.
- A `--keep` folder that's new but can't be made counts as something that can't be saved. So does a
  name in it that something else has taken meanwhile. A link to nothing, or a path that can't be
  looked up, is refused at the start.
- A kept run has its files whole, and its empty folders. If it was stopped, it has what it printed
  until then. If it ended the test, the message about that ends with the `Kept` line.
- Nothing is kept if the report can't be printed, or if a run can't be killed, even a healthy one.
- In a kept run, a link may lead out if it's absolute, climbs above the copy, goes by way of a link
  that does either, or has `..` after a name that isn't a folder. Hard links become separate files.
- If a run removed its whole copy, `files` is empty. If it put anything but a folder in its place,
  skipped.txt has `.`. A line break in a skipped name is written as `\n`.
