// Makes a process that SIGKILL can't end for a while, like one that's stuck in a disk call.
//
//   hold victim    prints its process ID, and waits to be killed
//   hold SECONDS   reads that ID, and holds the process at its exit for that long
#include <stdio.h>
#include <stdlib.h>
#include <string.h>
#include <sys/prctl.h>
#include <sys/ptrace.h>
#include <sys/wait.h>
#include <unistd.h>

int main(int argc, char **argv) {
  if (argc != 2) return 2;
  if (strcmp(argv[1], "victim") == 0) {
    prctl(PR_SET_PTRACER, PR_SET_PTRACER_ANY);
    printf("%d\n", getpid());
    fflush(stdout);
    return sleep(60);
  }

  int pid;
  alarm(60);
  if (scanf("%d", &pid) != 1) return 2;
  if (ptrace(PTRACE_SEIZE, pid, 0, PTRACE_O_TRACEEXIT) != 0) return 1;
  printf("%d\n", pid);
  fflush(stdout);
  waitpid(pid, NULL, 0);
  return sleep(atoi(argv[1]));
}
