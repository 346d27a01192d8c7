// fdlimit --samples FOLDER [OPTIONS] PROGRAM [ARG...]
import cli
import error
import exec
import io
import sockets
import unix
import ./child { Launch }
import ./commands
import ./conclusions { Conclusion, complain }
import ./delivery { Destination }
import ./inputs
import ./keeper
import ./runs { Run }
import ./shelf { Shelf }
import ./sweep { Plan, Request }
import ./trees
import ./workspace { Workspace }

// Reruns a command with fewer and fewer file descriptors, and reports where it fails cleanly,
// crashes, hangs or claims success with damaged output.
//
// Name inputs and outputs relative to the samples. An argument that's an absolute path to them or
// into them, whole or after its first =, is refused.
//
// The command's standard input is /dev/null, unless --input names a regular file. Then every run
// gets a fresh copy of that, open for reading at its first byte.
//
// Background work that the command leaves behind gets up to --linger, which has to be more than 0s.
// What it prints or writes in that time is compared. If any healthy run's has to be killed, the
// test ends with exit code 2, unless --linger was given. Then the report says so, and blames no
// limit for leaving work running. If only a limited run's has to be killed, and that run exits with
// 0, it's a false success. A --timeout has to be longer than a given --linger, and the default one
// is at least twice as long.
//
// The folder for --keep has to be new or empty, and outside the samples. It gets report.txt, the
// first healthy run as `healthy`, and the run behind each flaw, named like `19-crashed`. A healthy
// run that ends the test is kept as `unhealthy`. Each has its stdout, stderr and files.
data Options {
  samples: cli.File,  // the inputs; each run starts in a fresh copy of this folder
  input: cli.File?,  // the command's standard input (default: /dev/null)
  from: Limit?,  // the highest limit to try (default: 64, doubled until the command works)
  to: Limit = 3,  // the lowest limit to try
  healthy_runs: HealthyRuns = 5,  // how many normal runs to learn from first
  timeout: Wait?,  // when a run counts as hung (default: 10 times a healthy run, at least 5s)
  linger: Wait?,  // how long background work gets to finish, within the timeout (default: 500ms)
  max_output: Mebibytes = 64,  // how much a run may print before it counts as endless
  keep: cli.File?,  // where to save the report and the runs that went wrong
  verbose: Bool,  // log each run as it begins
  program: cli.Setting,
  arguments: cli.Rest,
}
  where (from else to) >= to, "--from is below --to",
    outlasts(timeout, linger), "--timeout has to be longer than --linger"

fn outlasts(timeout: Wait?, linger: Wait?) -> Bool {
  (some(whole), some(wait)) = (timeout, linger) else return true
  whole > wait
}

Options is cli.Cli {
  samples as "-s --samples FOLDER"
  input as "--input FILE"
  max_output as "--max-output MIB"
  keep as "--keep FOLDER"
  verbose as "-v --verbose"
  program as "PROGRAM"
  arguments as "ARG"
}

type Limit = Int where it >= 0, "can't be negative"
type HealthyRuns = Int where it >= 2, "has to be at least 2, to show what varies"
type Wait = Duration where it > 0s, "has to be more than 0s"
type Mebibytes = u32 where it >= 1, "has to be at least 1"

// No run starts unless its folder has just been refreshed.
claim before child.run(_) inside run_afresh {
  Workspace.refresh returned _ and not child.run called
}

// Nor does one start until the arguments have been searched for a path to the original samples.
claim before child.run(_) inside test_command { commands.sample_argument returned none }

// Nothing else starts a program. The other two only look where paths lead.
claim never uses programs except [child.run, commands.command_for, commands.sample_argument]

// This is the usual soft limit, so a command that needs more has to ask for it with --from.
const highest_searched_limit = 1024

fn plan_for(options: Options) -> Plan {
  :ok(_, hard) =
    Process.resource_limit(:files) else fail error.other("can't read the open-file limit")
  if (options.from else options.to) > hard {
    fail error.other("no limit can be above this session's hard limit of {hard}")
  }

  ceiling = max(min(highest_searched_limit, hard), options.to)
  Plan {
    top: if options.from is some(limit) { :given(limit) } else { :searched(ceiling) },
    bottom: options.to,
    healthy_runs: options.healthy_runs,
    timeout: options.timeout,
    linger: options.linger,
  }
}

fn run_afresh(options: Options, command: exec.Command, space: Workspace, request: Request) -> Run {
  claim before child.run(launch) {
    launch.limit == request.limit
      and launch.timeout == request.timeout
      and launch.linger == request.linger
  }

  // Healthy or limited, it reads the copy that `refresh` makes.
  claim before child.run(launch) {
    if space.input is none {
      launch.input is none
    } else {
      launch.input is some(file) and identical(file, space.input_copy())
    }
  }

  // What's returned is that run's, with the files that it left if it claimed success.
  claim if succeeds {
    last child.run returned made
      and result.ending == made.ending
      and result.work_killed_after == made.work_killed_after
      and result.output.stdout == made.output.stdout
      and result.output.stderr == made.output.stderr
  }

  claim before Workspace.entries(_, _) { child.run returned _ }
  claim if succeeds and result.ending is :exited(0) {
    last Workspace.entries returned entries and identical(result.output.entries, entries)
  }

  if options.verbose {
    if request.limit is some(limit) { Log.line("limit {limit}") } else { Log.line("healthy run") }
  }

  space.refresh()
  var made = child.run(Launch {
    command,
    folder: space.work_folder(),
    temp_folder: io.real_path(space.temp_folder()),
    input: if space.input is none { none } else { space.input_copy() },
    limit: request.limit,
    timeout: request.timeout,
    linger: request.linger,
    max_output_bytes: Int(options.max_output) << 20,
  })

  if made.ending is :exited(0) { made.output.entries = space.entries(request.max_file_bytes) }
  made
}

fn conclude(options: Options, plan: Plan, command: exec.Command, space: Workspace) -> Conclusion {
  done = space.clearing_after(
    () => sweep.perform(plan, request => run_afresh(options, command, space, request))
  ) catch e {
    return match e {
      sweep.Unhealthy(run) => Conclusion.of_unhealthy(run)
      sweep.UnfinishedWork(run) => Conclusion.of_unfinished_work(run)
      else => fail e
    }
  }

  Conclusion.of_sweep(done)
}

fn test_command(options: Options) -> u8 {
  plan = plan_for(options)
  samples = options.samples.path()
  if options.keep is some(folder) {
    Destination { folder: folder.path(), samples }.check() catch e {
      return complain("--keep {folder.text()}: {e}")
    }
  }

  if io.is_within(io.temp_folder(), samples) {
    fail error.other("the samples would be copied into themselves, so set TMPDIR to another folder")
  }

  arguments = options.arguments.texts()
  if commands.sample_argument(samples, arguments) is some(argument) {
    return complain(
      "\"{argument}\" leads to the original samples and not a run's copy, so name it relative to the samples"
    )
  }

  command = commands.command_for(options.program.text(), arguments, samples)
  inputs.with_snapshot(options.input?.path(), input => io.with_temp_folder(scratch => {
    space = Workspace { samples, scratch, input }
    folder = options.keep else return conclude(options, plan, command, space).tell()
    keeper.with_keeper(space, (edit held) => {
      conclusion = with Shelf = edit held { conclude(options, plan, command, space) }
      conclusion.keep_and_tell(held, Destination { folder: folder.path(), samples }, folder.text())
    })
  }))
}

fn test_and_report(options: Options) -> u8 {
  test_command(options) catch e {
    message: Text = match e {
      trees.Uncopyable(sample) => "the sample {sample.path} {sample.reason}"
      inputs.Unusable(input) => "--input: {input.cause.unquoted()}"
      child.Aborted(reason) => reason.message
      io.Error(failure) => failure.unquoted()
      error.Error(failure) => "{failure}"
    }

    complain(message)
  }
}

fn main() -> u8 {
  options = cli.read<Options>("fdlimit") catch e { return cli.report(e) }

  // A signal cancels the work, which then kills the run and removes its folder.
  (exit_code, received) =
    sockets.until_signal([:int, :term, :hup], 15s, () => test_and_report(options))
  if received is some(signal) { Signals.exit_with_signal(signal) }
  exit_code
}
