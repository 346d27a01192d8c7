// Makes the runs that a sweep asks for, each in a fresh copy of the samples.
import exec
import io
import ./child { Launch }
import ./runs { Run }
import ./sweep { Request }
import ./workspace { Workspace }

// What's the same in every run.
pub data Runner { command: exec.Command, space: Workspace, max_output_bytes: Int, is_verbose: Bool }

pub fn Runner.run_afresh(self, request: Request) -> Run {
  claim before child.run(launch) {
    launch.limit == request.limit
      and launch.timeout == request.timeout
      and launch.linger == request.linger
  }

  // Healthy or limited, it reads the copy that `refresh` makes.
  claim before child.run(launch) {
    if @space.input is none {
      launch.input is none
    } else {
      launch.input is some(file) and identical(file, @space.input_copy())
    }
  }

  // What's returned is that run's, with the files that it left if it claimed success.
  claim if succeeds {
    last child.run returned made
      and result.ending == made.ending
      and result.work_killed_after == made.work_killed_after
      and result.output.stdout == made.output.stdout
      and result.output.stderr == made.output.stderr
  }

  claim before Workspace.entries(_, _) { child.run returned _ }
  claim if succeeds and result.ending is :exited(0) {
    last Workspace.entries returned entries and identical(result.output.entries, entries)
  }

  if @is_verbose {
    if request.limit is some(limit) { Log.line("limit {limit}") } else { Log.line("healthy run") }
  }

  @space.refresh()
  var made = child.run(Launch {
    command: @command,
    folder: @space.work_folder(),
    temp_folder: io.real_path(@space.temp_folder()),
    input: if @space.input is none { none } else { @space.input_copy() },
    limit: request.limit,
    timeout: request.timeout,
    linger: request.linger,
    max_output_bytes: @max_output_bytes,
  })

  if made.ending is :exited(0) { made.output.entries = @space.entries(request.max_file_bytes) }
  made
}
