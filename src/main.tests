// These tests run the real main on a simulated machine. The scripts in test/ use real processes.
import exec { Script }
import server/scenarios { CommandResult, main_host, read_file, run_command }

fn with_tool(scene: fn()) {
  scenarios.run(main, autostart: false, files: [("in/a", "a\n")], scene)
}

test "a command that always works" with scenarios {
  with_tool(() => {
    Exec.register("job", Script { steps: [:stdout("done\n")] })
    expect run_command("-s in --from 5 job --to x") == CommandResult {
      stdout: """
        Tried limits 5-3, with a timeout of 5s, against 5 healthy runs.
        Healthy output never varied.

        Worked: 5-3

        No limit made the command crash, hang or falsely claim success.

        """,
    }

    expect Exec.calls[0] == ["job", "--to", "x"]
  })
}

test "a command that fails with no limit can't be tested" with scenarios {
  with_tool(() => {
    Exec.register("job", Script { code: 4, steps: [:stderr("bad input\n")] })
    stderr = "fdlimit: healthy run 1 failed, so no limit can be judged\n  exited with 4\n  it said: bad input\n"
    expect run_command("-s in job") == CommandResult { exit_code: 2, stderr }
  })
}

test "background work gets the same time in healthy and limited runs" with scenarios {
  (option, linger) = each(
    ("", 500ms),
    ("--timeout 100ms", 500ms),
    ("--linger 3s", 3s),
    ("--linger 3s --timeout 3001ms", 3s),
  )
  with_tool(() => {
    Exec.register("job", Script {})
    expect run_command("-s in --from 4 {option} job").exit_code == 0
    expect Exec.start_settings.count(asked => asked.group == :tree(linger)) == 5 + 2
  })
}

test "the help gives --linger and its rules" with scenarios {
  with_tool(() => {
    help = run_command("--help").stdout
    expect help.contains("--linger TIME") and help.contains("unless --linger was given")
  })
}

test "with --input, healthy and limited runs read a file, and the report is the same"
    with scenarios {
  with_tool(() => {
    Exec.register("job", Script {})
    plain = run_command("-s in --from 4 job")
    expect Exec.start_settings.count(asked => asked.input is :discard) == 5 + 2
    expect run_command("-s in --from 4 --input in/a job") == plain
    expect Exec.start_settings.count(asked => asked.input is :file(_, :read)) == 5 + 2
    expect run_command("--help").stdout.contains("--input FILE")
  })
}

test "a mistake on the command line runs nothing" with scenarios {
  with_tool(() => {
    for (arguments, message) in [
      ("-s nowhere job", "nowhere: no such file or folder"),
      ("-s in --from 2 job", "--from is below --to"),
      ("-s in --to=-1 job", "can't be negative"),
      ("-s in --healthy-runs 1 job", "at least 2"),
      ("-s in --timeout 0s job", "more than 0s"),
      ("-s in --linger 0s job", "more than 0s"),
      ("-s in --timeout 2s --linger 2s job", "--timeout has to be longer than --linger"),
      ("-s in --linger 1h --timeout 5s job", "--timeout has to be longer than --linger"),
      ("-s in --keep . job", "--keep .: it has to be a new or empty folder"),
      ("-s in --keep in/../in/ev job", "--keep in/../in/ev: it can't be the samples folder"),
      ("-s in --input in/b job", "--input: in/b: no such file or folder"),
      ("-s in --input a job", "--input: ./a: no such file or folder"),
      ("-s in --input in job", "--input: ./in: it's a folder"),
      ("-s in --max-output 0 job", "at least 1"),
    ] {
      refused = run_command(arguments)
      expect refused.exit_code == 2
      expect refused.stderr.contains(message)
    }

    expect Exec.calls.is_empty()
  })
}

// `kills` says of each run in turn whether its background work has to be killed. The first two are
// healthy, and are drawn apart so that most cases get past them.
test "work that's cut short is always told of, and only blamed if no healthy run's was" (
  starts_well: Bool,
  later: List<Bool>,
  has_linger: Bool,
) with scenarios {
  with_tool(() => {
    kills = List.filled(if starts_well { 2 } else { 0 }, false) + later
    Exec.register("job", Script { steps: [:stdout("done\n")] })
    for is_killed in kills { Exec.killed_leftovers.answer_next(is_killed) }
    option = if has_linger { "--linger 500ms" } else { "" }
    told = run_command("-s in --from 5 --healthy-runs 2 {option} job")

    var cut_short = List<Int?>()  // the limit of each such run
    for at, asked in Exec.start_settings {
      limit = asked.limits.first_where(one => one.resource == :files)?.soft
      if kills.get(at) == true { cut_short.push(limit) }
    }

    if cut_short.has(none) and not has_linger {
      expect told.exit_code == 2 and told.stdout == "" and told.stderr.contains("--linger")
      return
    }

    lines = told.stdout.lines()
    expect lines[1] == "Healthy output never varied."
    expect lines[2]
      == if cut_short.has(none) {
        "Background work was killed after 500ms, so its later output wasn't compared."
      } else {
        ""
      }

    is_blamed = not cut_short.is_empty() and not cut_short.has(none)
    is_confirmed = cut_short.any(limit => cut_short.count(other => other == limit) >= 3)
    expect lines.has("    background work was still running after 500ms") == is_blamed
    expect lines.has("Worked: 5-3") == not is_blamed
    expect told.exit_code == if not is_blamed { 0 } else if is_confirmed { 1 } else { 3 }
  })
}

test "--keep adds a last line to the report, and saves that and the healthy run" with scenarios {
  with_tool(() => {
    Exec.register("job", Script { steps: [:stdout("done\n")] })
    plain = run_command("-s in --from 5 --linger 4s job").stdout
    expect plain.starts_with("Tried limits 5-3, with a timeout of 8s,")
    stdout = "{plain}Kept 1 run in ./ev/.\n"
    expect run_command("-s in --from 5 --linger 4s --keep ./ev/ job") == CommandResult { stdout }
    saved = ["report.txt", "healthy/stdout", "healthy/stderr", "healthy/files/a"]
    expect saved.filter_map(path => read_file("ev/{path}")) == [stdout, "done\n", "", "a\n"]
    expect run_command("--help").stdout.contains("--keep FOLDER")
  })
}

test "a healthy run whose background work ends the test is kept" with scenarios {
  (number, count) = each((1, "1 run"), (3, "2 runs"))
  with_tool(() => {
    for run in 1..=number {
      Exec.register_once("job", Script { steps: [:stdout("{run}")] })
      Exec.killed_leftovers.answer_next(run == number)
    }

    told = run_command("-s in --keep ev job")
    expect told.exit_code == 2 and told.stdout == ""
    expect told.stderr.ends_with("lets the test go on.\nKept {count} in ev.\n")
    expect read_file("ev/unhealthy/stdout") == "{number}"
    expect read_file("ev/healthy/stdout") == if number == 1 { none } else { some("1") }
    expect read_file("ev/report.txt") is none
  })
}

test "on a full disk, the test ends as without --keep, and then says why" with scenarios {
  code = each(0, 1)
  with_tool(() => {
    Exec.register("job", Script { code, steps: [:stdout("x".repeat(50_000))] })
    main_host().edit_disk(disk => { disk.free_bytes = 20_000 })
    plain = run_command("-s in --from 4 job")
    told = run_command("-s in --from 4 --keep ev job")
    expect told.exit_code == 2 and told.stdout == plain.stdout
    expect told.stderr.contains("{plain.stderr}fdlimit: --keep ev: nothing was saved: ")
    expect told.stderr.ends_with("healthy/stdout\": the disk is full\n")
    expect not main_host().edit_disk(disk => disk.is_folder("ev"))
  })
}
