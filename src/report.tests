import ./helpers { printing, with_files }
import ./outputs { Output }
import ./procfs { Descriptor, Status }
import ./runs { Run, Stall }
import ./sweep { Plan }

const plan = Plan { top: :given(10), bottom: 3, healthy_runs: 2 }

test ranges {
  []                 => ""
  [4]                => "4"
  [9, 8, 7, 5, 3, 2] => "9-7, 5, 3-2"
  [0, 1, 3]          => "0-1, 3"
}

fn one_of_each(limit: Int?) -> Run {
  match limit {
    some(3) => Run { ending: :not_started("no loader") }
    some(4) => Run { ending: :exited(1), output: Output { stderr: "no\u{1b}[2J\n".bytes } }
    some(5) => Run { ending: :killed(11) }
    some(6) => Run { ending: :exited(134) }
    some(7) => Run { ending: :stopped(Stall { cause: :timed_out(5s) }) }
    some(8) => Run { output: with_files([("a", "")]) }
    else => Run { output: with_files([("a", "1"), ("b", "2")]) }
  }
}

test "limits are grouped by outcome" {
  expect of_sweep(sweep.perform(plan, request => one_of_each(request.limit))) == """
    Tried limits 10-3, with a timeout of 5s, against 29 healthy runs.
    Healthy output never varied.

    Worked: 10-9

    Never started: 3
      at 3: didn't start: no loader

    Failed honestly: 4
      at 4: exited with 1
        it said: no\u{fffd}[2J

    Crashed: 6-5
      at 6: exited with 134, which is how a shell reports SIGABRT (3 of 3 runs)
      at 5: killed by SIGSEGV (3 of 3 runs)

    Hung: 7
      at 7: still running after 5s (3 of 3 runs)
        nothing was read from /proc

    Falsely claimed success: 8
      at 8: exited with 0 (3 of 3 runs)
        a is empty
        b is missing

    The command doesn't always fail cleanly when it runs out of descriptors.
    """
}

test "a flaw that didn't repeat is set apart, and so is what varies" {
  var count = 0
  done = sweep.perform(plan, _ => {
    count += 1
    Run { ending: if count == 4 { :killed(9) } else { :exited(0) }, output: printing("{count}") }
  })

  expect verdict(done.findings()).exit_code == 3
  expect of_sweep(done) == """
    Tried limits 10-3, with a timeout of 5s, against 3 healthy runs.
    Ignored the parts that varied in: standard output

    Worked: 10, 8-3

    Crashed (unconfirmed): 9
      at 9: killed by SIGKILL (1 of 10 runs)

    Something went wrong, but too seldom to blame on the limit.
    """
}

test "harmless failures are cut short, and never working is pointed out" {
  text = of_sweep(sweep.perform(plan, request => Run { ending: :exited(request.limit else 0) }))
  expect text.contains("at 6: exited with 6\n    it said nothing on standard error\n  and 3 more\n")
  expect text.contains("It never worked")
}

test "a stalled process is shown with its descriptors" {
  status = Status { pid: 9, name: "job", state: "S", parent: 1, group: 9 }
  targets: List<Text?> = ["/dev/null", "/a", "/a", none]
  descriptors = List.filled_by(4, number => Descriptor { number, target: targets[number] })
  expect process_lines(Snapshot { status, wait_channel: "do_wait", descriptors }) == [
    "job (process 9) was sleeping in do_wait, with 4 open",
    "  0 -> /dev/null",
    "  1-2 -> /a",
    "  3 -> (couldn't be read)",
  ]
}
