// merge FLAW FILE...
//
// Joins the files into merged.txt, under a heading that's different in every run. It opens them all
// at once, as a merge sort would. FLAW chooses what it does, on purpose, when one won't open:
//
//   none    says so, and exits with 1
//   skip    leaves the file out, and exits with 0
//   crash   uses the null pointer
//   hang    waits for a descriptor that nobody will free
//   flood   tries again forever, and complains each time
//   mixed   none for the first file, crash for the second, hang for the third, and then skip
#include <stdio.h>
#include <stdlib.h>
#include <string.h>
#include <time.h>
#include <unistd.h>

static void give_up(const char *path) {
  perror(path);
  exit(1);
}

static FILE *open_input(const char *path, const char *flaw, int position) {
  static const char *mixture[] = {"none", "crash", "hang"};
  if (strcmp(flaw, "mixed") == 0) flaw = position < 3 ? mixture[position] : "skip";

  for (;;) {
    FILE *file = fopen(path, "r");
    if (file != NULL || strcmp(flaw, "skip") == 0) return file;

    if (strcmp(flaw, "crash") == 0) rewind(file);
    else if (strcmp(flaw, "hang") == 0) sleep(1);
    else if (strcmp(flaw, "flood") == 0) printf("can't open %s, so trying again\n", path);
    else give_up(path);
  }
}

int main(int argc, char **argv) {
  if (argc < 3) {
    fputs("usage: merge none|skip|crash|hang|flood|mixed FILE...\n", stderr);
    return 2;
  }

  FILE *merged = fopen("merged.txt", "w");
  if (merged == NULL) give_up("merged.txt");
  fprintf(merged, "# merged at %ld by process %d\n", (long)time(NULL), (int)getpid());

  int count = argc - 2;
  FILE *inputs[count];
  for (int i = 0; i < count; i++) inputs[i] = open_input(argv[i + 2], argv[1], i);

  for (int i = 0; i < count; i++) {
    if (inputs[i] == NULL) continue;
    for (int byte; (byte = getc(inputs[i])) != EOF;) putc(byte, merged);
  }

  if (fclose(merged) != 0) give_up("merged.txt");
  return 0;
}
