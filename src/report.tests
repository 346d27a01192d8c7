import ./helpers { printing, with_files }
import ./outputs { Output }
import ./procfs { Descriptor, Status }
import ./runs { Ending, Run, Stall }
import ./sweep { Plan }

const plan = Plan { top: :given(10), bottom: 3, healthy_runs: 2 }

test ranges {
  []                 => ""
  [4]                => "4"
  [9, 8, 7, 5, 3, 2] => "9-7, 5, 3-2"
  [0, 1, 3]          => "0-1, 3"
}

fn one_of_each(limit: Int?) -> Run {
  match limit {
    some(3) => Run { ending: :not_started("no loader") }
    some(4) => Run { ending: :exited(1), output: Output { stderr: "no\u{1b}[2J\n".bytes } }
    some(5) => Run { ending: :killed(11) }
    some(6) => Run { ending: :exited(134) }
    some(7) => Run { ending: :stopped(Stall { cause: :timed_out(5s) }) }
    some(8) => Run { output: with_files([("a", "")]) }
    else => Run { output: with_files([("a", "1"), ("b", "2")]) }
  }
}

test "limits are grouped by outcome" {
  expect of_sweep(sweep.perform(plan, request => one_of_each(request.limit))) == """
    Tried limits 10-3, with a timeout of 5s, against 29 healthy runs.
    Healthy output never varied.

    Worked: 10-9

    Never started: 3
      at 3: didn't start: no loader

    Failed honestly: 4
      at 4: exited with 1
        it said: no\u{fffd}[2J

    Crashed: 6-5
      at 6: exited with 134, which is how a shell reports SIGABRT (3 of 3 runs)
      at 5: killed by SIGSEGV (3 of 3 runs)

    Hung: 7
      at 7: still running after 5s (3 of 3 runs)
        nothing was read from /proc

    Falsely claimed success: 8
      at 8: exited with 0 (3 of 3 runs)
        a is empty
        b is missing

    The command doesn't always fail cleanly when it runs out of descriptors.
    """
}

test "a flaw that didn't repeat is set apart, and so is what varies" {
  var count = 0
  done = sweep.perform(plan, _ => {
    count += 1
    Run { ending: if count == 4 { :killed(9) } else { :exited(0) }, output: printing("{count}") }
  })

  expect verdict(done.ledger.findings()).exit_code == 3
  expect of_sweep(done) == """
    Tried limits 10-3, with a timeout of 5s, against 3 healthy runs.
    Ignored the parts that varied in: standard output

    Worked: 10, 8-3

    Crashed (unconfirmed): 9
      at 9: killed by SIGKILL (1 of 10 runs)

    Something went wrong, but too seldom to blame on the limit.
    """
}

test "harmless failures are cut short, and never working is pointed out" {
  text = of_sweep(sweep.perform(plan, request => Run { ending: :exited(request.limit else 0) }))
  expect text.contains("at 6: exited with 6\n    it said nothing on standard error\n  and 3 more\n")
  expect text.contains("It never worked")
}

test "killed work is shown after all the damage, even if the limit's first run had none" {
  first_kill = each(1, 3)
  var tries = 0
  done = sweep.perform(plan, request => {
    if request.limit != 3 {
      return Run { output: with_files("a b c d e f".words().map(name => (name, ""))) }
    }

    tries += 1
    Run {
      output: Output { stderr: "oops".bytes },
      work_killed_after: if tries >= first_kill { request.linger } else { none },
    }
  })

  expect of_sweep(done).lines()[11..15] == [
    "    e is missing",
    "    and 1 more",
    "    background work was still running after 500ms",
    "    it said: oops",
  ]
}

test "killed work changes nothing for a run that didn't claim success" {
  done = sweep.perform(plan, request => {
    var made = one_of_each(request.limit)
    if made.ending is not :exited(0) { made.work_killed_after = request.linger }
    made
  })

  expect of_sweep(done) == of_sweep(sweep.perform(plan, request => one_of_each(request.limit)))
}

test "a stalled process is shown with its descriptors" {
  status = Status { pid: 9, name: "job", state: "S", parent: 1, group: 9 }
  targets: List<Text?> = ["/dev/null", "/a", "/a", none]
  descriptors = List.filled_by(4, number => Descriptor { number, target: targets[number] })
  expect process_lines(Snapshot { status, wait_channel: "do_wait", descriptors }) == [
    "job (process 9) was sleeping in do_wait, with 4 open",
    "  0 -> /dev/null",
    "  1-2 -> /a",
    "  3 -> (couldn't be read)",
  ]
}

// What a command does in one run. Each prints a counter, so that the whole bytes prove nothing.
table Act       | title: Str                | is_flaw: Bool {
  works         | "Worked"                  | false
  cannot_start  | "Never started"           | false
  refuses       | "Failed honestly"         | false
  dies          | "Crashed"                 | true
  panics        | "Crashed"                 | true
  hangs         | "Hung"                    | true
  floods        | "Hung"                    | true
  loses_a_row   | "Falsely claimed success" | true
  repeats_a_row | "Falsely claimed success" | true
  loses_a_file  | "Falsely claimed success" | true
  leaves_work   | "Falsely claimed success" | true
}

fn Act.run(self, count: Int) -> Run {
  rows = if self is :loses_a_row { 0 } else if self is :repeats_a_row { 2 } else { 1 }
  var output = with_files(if self is :loses_a_file { [] } else { [("out", "done")] })
  output.stdout = concat(["run {count}\n", "cold\n".repeat(count % 2), "row\n".repeat(rows)])
  ending: Ending = match self {
    :works | :loses_a_row | :repeats_a_row | :loses_a_file | :leaves_work => :exited(0)
    :cannot_start => :not_started("no loader")
    :refuses => :exited(1)
    :dies => :killed(11)
    :panics => :reported_crash(101)
    :hangs => :stopped(Stall { cause: :timed_out(5s) })
    :floods => :stopped(Stall { cause: :flooded(9) })
  }

  Run { ending, output, work_killed_after: if self is :leaves_work { 500ms } else { none } }
}

// What the report should say of a limit whose runs did these things. It shares no code with it.
fn expected_entries(limit: Int, acts: [Act]) -> List<Text> {
  shown = acts.filter(act => act.is_flaw or not acts.any(other => other.is_flaw))
  shown.map(act => {
    times = acts.count(other => other.title == act.title)
    doubt = if act.is_flaw and times < 3 { " (unconfirmed)" } else { "" }
    tally: Text = if acts.size > 1 and act != :works { "{times} of {acts.size} runs)" } else { "" }
    "{limit} {act.title}{doubt} {tally}"
  })
}

fn limits_in(listing: Str) -> List<Int> {
  listing.split_text(", ").list().flat_map(range => {
    (first, last) = range.cut('-')
    high = first.to_int() else panic("not a limit")
    low = (last else first).to_int() else panic("not a limit")
    List.filled_by(high - low + 1, step => high - step)
  })
}

// Reads a report back, as an entry for each limit under each heading.
fn entries_in(report: Str) -> List<Text> {
  var entries = List<Text>()
  for paragraph in report.split_text("\n\n").list()[1..] {
    lines = paragraph.lines()
    (heading, some(listing)) = lines[0].cut_text(": ") else continue
    for limit in limits_in(listing) {
      detail = lines.first_where(
        line => line.strip_prefix("  at ") is some(rest) and limits_in(rest.cut(':').0).has(limit)
      )

      entries.push("{limit} {heading} {(detail else "").cut_last('(').1 else ""}")
    }
  }

  entries
}

// Each limit's runs do the acts of its script in turn, and then work.
test "the report and the exit code say just what the runs did" (scripts: [List<Act>; 3]) {
  var count = 0, acted = List.filled(3, List<Act>())
  done = sweep.perform(Plan { ..plan, top: :given(5) }, request => {
    count += 1
    at = (request.limit else return Act.works.run(count)) - 3
    act = scripts[at].get(acted[at].size) else :works
    acted[at].push(act)
    act.run(count)
  })

  var expected = Set<Text>(), most_times = 0
  for at, acts in acted {
    expect 1 <= acts.size <= 10
    expected.extend(expected_entries(at + 3, acts))
    for flaw in acts.filter(act => act.is_flaw) {
      times = acts.count(act => act.title == flaw.title)
      expect times >= 3 or acts.size == 10
      most_times = max(most_times, times)
    }
  }

  expect entries_in(of_sweep(done)).sorted() == expected.keys().sorted()
  expect verdict(done.ledger.findings()).exit_code
    == if most_times >= 3 { 1 } else if most_times > 0 { 3 } else { 0 }
}
