// The command line. The comments on Options are printed by --help.
import cli
import error
import unix
import ./sweep { Plan }

// Reruns a command with fewer and fewer file descriptors, and reports where it fails cleanly,
// crashes, hangs or claims success with damaged output.
//
// Name inputs and outputs relative to the samples. An argument that's an absolute path to them or
// into them, whole or after its first =, is refused.
//
// The command's standard input is /dev/null, unless --input names a regular file. Then every run
// gets a fresh copy of that, open for reading at its first byte.
//
// Background work that the command leaves behind gets up to --linger, which has to be more than 0s.
// What it prints or writes in that time is compared. If any healthy run's has to be killed, the
// test ends with exit code 2, unless --linger was given. Then the report says so, and blames no
// limit for leaving work running. If only a limited run's has to be killed, and that run exits with
// 0, it's a false success. A --timeout has to be longer than a given --linger, and the default one
// is at least twice as long.
//
// The folder for --keep has to be new or empty, and outside the samples. It gets report.txt, the
// first healthy run as `healthy`, and the run behind each flaw, named like `19-crashed`. A healthy
// run that ends the test is kept as `unhealthy`. Each has its stdout, stderr and files.
pub data Options {
  samples: cli.File,  // the inputs; each run starts in a fresh copy of this folder
  input: cli.File?,  // the command's standard input (default: /dev/null)
  from: Limit?,  // the highest limit to try (default: 64, doubled until the command works)
  to: Limit = 3,  // the lowest limit to try
  healthy_runs: HealthyRuns = 5,  // how many normal runs to learn from first
  timeout: Wait?,  // when a run counts as hung (default: 10 times a healthy run, at least 5s)
  linger: Wait?,  // how long background work gets to finish, within the timeout (default: 500ms)
  max_output: Mebibytes = 64,  // how much a run may print before it counts as endless
  keep: cli.File?,  // where to save the report and the runs that went wrong
  verbose: Bool,  // log each run as it begins
  program: cli.Setting,
  arguments: cli.Rest,
}
  where (from else to) >= to, "--from is below --to",
    outlasts(timeout, linger), "--timeout has to be longer than --linger"

fn outlasts(timeout: Wait?, linger: Wait?) -> Bool {
  (some(whole), some(wait)) = (timeout, linger) else return true
  whole > wait
}

pub Options is cli.Cli {
  samples as "-s --samples FOLDER"
  input as "--input FILE"
  max_output as "--max-output MIB"
  keep as "--keep FOLDER"
  verbose as "-v --verbose"
  program as "PROGRAM"
  arguments as "ARG"
}

pub type Limit = Int where it >= 0, "can't be negative"
pub type HealthyRuns = Int where it >= 2, "has to be at least 2, to show what varies"
pub type Wait = Duration where it > 0s, "has to be more than 0s"
pub type Mebibytes = u32 where it >= 1, "has to be at least 1"

// This is the usual soft limit, so a command that needs more has to ask for it with --from.
const highest_searched_limit = 1024

pub fn Options.plan(self) -> Plan {
  :ok(_, hard) =
    Process.resource_limit(:files) else fail error.other("can't read the open-file limit")
  if (@from else @to) > hard {
    fail error.other("no limit can be above this session's hard limit of {hard}")
  }

  ceiling = max(min(highest_searched_limit, hard), @to)
  Plan {
    top: if @from is some(limit) { :given(limit) } else { :searched(ceiling) },
    bottom: @to,
    healthy_runs: @healthy_runs,
    timeout: @timeout,
    linger: @linger,
  }
}
