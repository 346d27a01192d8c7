# Notes

## Open questions
- **What is damage that doesn't repeat?** The spec wants damage always caught, and natural variation
  never blamed. A difference that shows up once could be either. It's reported as unconfirmed, with
  an exit code of its own, so the limit is neither said to work nor blamed.
- **Is standard error output?** Here it may gain text, since a warning beside a correct result does
  no harm. It may not lose words that every healthy run printed.
- **Is a file that's left over damage?** Here it is, since removing it may have been the job.

## Rules that must always hold
1. If my command exits with 0 and its output is missing or damaged, I'm told.
2. Output that already varies between healthy runs is never blamed on the limit.
3. My command starts with descriptors 0, 1 and 2 and no others, under the limit that's reported.
4. A run that hangs or prints without end is stopped, with all that it started, before the next begins.
5. Every run gets a fresh copy of my folder, and the tester never changes the original.
6. A flaw is only called confirmed if it happened again.
