// fdlimit --samples FOLDER [OPTIONS] PROGRAM [ARG...]
import cli
import error
import io
import sockets
import ./child
import ./commands
import ./conclusions { Conclusion, complain }
import ./delivery { Destination }
import ./inputs
import ./keeper
import ./options { Options }
import ./runner { Runner }
import ./shelf { Shelf }
import ./sweep { Plan }
import ./trees
import ./workspace { Workspace }

// No run starts unless its folder has just been refreshed.
claim before child.run(_) inside Runner.run_afresh {
  Workspace.refresh returned _ and not child.run called
}

// Nor does one start until the arguments have been searched for a path to the original samples.
claim before child.run(_) inside test_command { commands.sample_argument returned none }

// Nothing else starts a program. The other two only look where paths lead.
claim never uses programs except [child.run, commands.command_for, commands.sample_argument]

fn conclude(plan: Plan, runner: Runner) -> Conclusion {
  done = runner.space.clearing_after(
    () => sweep.perform(plan, request => runner.run_afresh(request))
  ) catch e {
    return match e {
      sweep.Unhealthy(run) => Conclusion.of_unhealthy(run)
      sweep.UnfinishedWork(run) => Conclusion.of_unfinished_work(run)
      else => fail e
    }
  }

  Conclusion.of_sweep(done)
}

fn test_command(options: Options) -> u8 {
  plan = options.plan()
  samples = options.samples.path()
  if options.keep is some(folder) {
    Destination { folder: folder.path(), samples }.check() catch e {
      return complain("--keep {folder.text()}: {e}")
    }
  }

  if io.is_within(io.temp_folder(), samples) {
    fail error.other("the samples would be copied into themselves, so set TMPDIR to another folder")
  }

  arguments = options.arguments.texts()
  if commands.sample_argument(samples, arguments) is some(argument) {
    return complain(
      "\"{argument}\" leads to the original samples and not a run's copy, so name it relative to the samples"
    )
  }

  command = commands.command_for(options.program.text(), arguments, samples)
  inputs.with_snapshot(options.input?.path(), input => io.with_temp_folder(scratch => {
    space = Workspace { samples, scratch, input }
    max_output_bytes = Int(options.max_output) << 20
    runner = Runner { command, space, max_output_bytes, is_verbose: options.verbose }
    folder = options.keep else return conclude(plan, runner).tell()
    keeper.with_keeper(space, (edit held) => {
      conclusion = with Shelf = edit held { conclude(plan, runner) }
      conclusion.keep_and_tell(held, Destination { folder: folder.path(), samples }, folder.text())
    })
  }))
}

fn test_and_report(options: Options) -> u8 {
  test_command(options) catch e {
    message: Text = match e {
      trees.Uncopyable(sample) => "the sample {sample.path} {sample.reason}"
      inputs.Unusable(input) => "--input: {input.cause.unquoted()}"
      child.Aborted(reason) => reason.message
      io.Error(failure) => failure.unquoted()
      error.Error(failure) => "{failure}"
    }

    complain(message)
  }
}

fn main() -> u8 {
  options = cli.read<Options>("fdlimit") catch e { return cli.report(e) }

  // A signal cancels the work, which then kills the run and removes its folder.
  (exit_code, received) =
    sockets.until_signal([:int, :term, :hup], 15s, () => test_and_report(options))
  if received is some(signal) { Signals.exit_with_signal(signal) }
  exit_code
}
