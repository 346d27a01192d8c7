// Words the results for a person.
import printf
import unix { SignalKind }
import ./outputs { Difference, Subject }
import ./procfs { Snapshot }
import ./runs { Ending, Outcome }
import ./sweep { Sweep, UnfinishedWork, Unhealthy }
import ./trials { Example, Finding }

// How many files, or harmless failures, are listed before the rest are only counted.
const max_examples = 5

pub table Verdict | exit_code: u8 | summary: Str {
  clean           | 0             | "No limit made the command crash, hang or falsely claim success."
  flawed          | 1             | "The command doesn't always fail cleanly when it runs out of descriptors."
  doubtful        | 3             | "Something went wrong, but too seldom to blame on the limit."
}

pub fn verdict(findings: [Finding]) -> Verdict {
  claim (result.exit_code == 0)
    == findings.all(one => one.outcome is :worked | :never_started | :failed_honestly)
  claim (result.exit_code == 1)
    == findings.any(one => one.outcome is :crashed | :hung | :false_success and one.times >= 3)

  if findings.any(one => one.outcome.is_flaw and not one.is_unconfirmed()) { return :flawed }
  if findings.any(one => one.outcome.is_flaw) { :doubtful } else { :clean }
}

pub fn of_sweep(done: Sweep) -> Text {
  var lines = introduction(done)
  findings = done.ledger.findings()
  for is_unconfirmed in [false, true] {
    for outcome in Outcome.all {
      group =
        findings.filter(one => one.outcome == outcome and one.is_unconfirmed() == is_unconfirmed)
      if group.is_empty() { continue }
      doubt = if is_unconfirmed { " (unconfirmed)" } else { "" }
      lines.push("")
      lines.push("{outcome.title}{doubt}: {ranges(group.map(one => one.limit))}")
      if outcome is not :worked { lines.append(evidence_by_limit(group, outcome)) }
    }
  }

  lines.push("")
  if not findings.any(one => one.outcome is :worked) {
    lines.push("It never worked, so try a higher --from.")
  }

  lines.push(verdict(findings).summary)
  printable(lines)
}

pub fn of_unhealthy(failure: Unhealthy) -> Text {
  var lines: List<Text> = ["healthy run {failure.number} failed, so no limit can be judged"]
  for line in evidence(failure.example) { lines.push("  {line}") }
  if failure.after_limit is some(limit) {
    lines.push(
      "Either the command is flaky, or the run at limit {limit} broke something outside its folder."
    )
  }

  printable(lines)
}

pub fn of_unfinished_work(failure: UnfinishedWork) -> Text {
  printable([
    "healthy run {failure.number} was cut short, so no limit can be judged",
    "  {describe_killed_work(failure.killed_after)}, and was killed",
    "Give it longer with --linger TIME. If it's a daemon, a short --linger lets the test go on.",
  ])
}

pub fn of_kept(count: Int, folder: Str) -> Text {
  "Kept {count} {if count == 1 { "run" } else { "runs" }} in {folder}."
}

// The lines quote what the command printed, which mustn't control the reader's terminal.
fn printable(lines: [Text]) -> Text {
  lines.map(line => printf.replace_control_chars(line)).join("\n")
}

fn introduction(done: Sweep) -> List<Text> {
  limits = ranges(done.ledger.trials.map(trial => trial.limit))
  subjects = Set.of(done.ledger.baseline.varying.map(aspect => aspect.subject.label())).keys()
  var varied = subjects.first_items(max_examples).join(", ")
  if subjects.size > max_examples { varied.add(" and {subjects.size - max_examples} more") }
  var lines: List<Text> = [
    "Tried limits {limits}, with a timeout of {done.timeout()}, against {done.ledger.healthy_runs} healthy runs.",
    if subjects.is_empty() {
      "Healthy output never varied."
    } else {
      "Ignored the parts that varied in: {varied}"
    },
  ]

  if done.ledger.work_killed_after is some(time) {
    lines.push("Background work was killed after {time}, so its later output wasn't compared.")
  }

  lines
}

// Limits with the same evidence share one entry.
fn evidence_by_limit(group: [Finding], outcome: Outcome) -> List<Text> {
  var entries = Map<List<Text>, List<Int>>()
  for finding in group {
    var shown = evidence(finding.example)
    if finding.out_of > 1 { shown[0].add(" ({finding.times} of {finding.out_of} runs)") }
    entries.get_or_insert(shown, []).push(finding.limit)
  }

  var lines = List<Text>(), listed = 0
  for shown, limits in entries {
    if listed == max_examples and not outcome.is_flaw {
      lines.push("  and {entries.size - listed} more")
      break
    }

    lines.push("  at {ranges(limits)}: {shown[0]}")
    for line in shown[1..] { lines.push("    {line}") }
    listed += 1
  }

  lines
}

// The first line says how the run ended.
fn evidence(example: Example) -> List<Text> {
  var lines: List<Text> = [describe(example.ending)]
  lines.append(damage_lines(example.damage))
  if example.work_killed_after is some(time) { lines.push(describe_killed_work(time)) }
  if example.message is some(message) {
    lines.push("it said: {message}")
  } else if runs.classify(example.ending, is_damaged: false) is :failed_honestly {
    lines.push("it said nothing on standard error")
  }

  if example.ending is :stopped(stall) {
    if stall.processes.is_empty() { lines.push("nothing was read from /proc") }
    for process in stall.processes { lines.append(process_lines(process)) }
  }

  lines
}

table state_name(letter: Str) -> Str {
  "R"        => "running"
  "S"        => "sleeping"
  "D"        => "blocked"
  "T" or "t" => "stopped"
  "Z" or "X" => "dead"
  else       => "idle"
}

fn process_lines(process: Snapshot) -> List<Text> {
  status = process.status
  var heading = "{status.name} (process {status.pid}) was {state_name(status.state)}"
  if process.wait_channel is some(function) { heading.add(" in {function}") }
  descriptors =
    process.descriptors else return ["{heading}, and its descriptors couldn't be listed"]
  var lines: List<Text> = ["{heading}, with {descriptors.size} open"]
  for alike in descriptors.chunks_by(one => one.target) {
    lines.push(
      "  {ranges(alike.map(one => one.number))} -> {alike[0].target else "(couldn't be read)"}"
    )
  }

  lines
}

fn describe(ending: Ending) -> Text {
  match ending {
    :exited(code) if runs.relayed_crash(code) is some(signal) =>
      "exited with {code}, which is how a shell reports {signal_name(signal.number)}"
    :exited(code) => "exited with {code}"
    :reported_crash(code) => "exited with {code}, after reporting a crash"
    :killed(signal) => "killed by {signal_name(signal)}"
    :not_started(reason) => "didn't start: {reason}"
    :stopped(stall) => match stall.cause {
      :timed_out(timeout) => "still running after {timeout}"
      :flooded(bytes) => "still printing after {bytes.with_commas()} bytes"
      :awaited_terminal => "waiting to use the terminal"
    }
  }
}

fn describe_killed_work(time: Duration) -> Text { "background work was still running after {time}" }

fn signal_name(number: Int) -> Text {
  signal = SignalKind.of_number(number) else return "signal {number}"
  "SIG{signal.name.upper_ascii()}"
}

// Shows the first difference in each file or stream, which is its most telling.
fn damage_lines(damage: [Difference]) -> List<Text> {
  var seen = Set<Subject>(), lines = List<Text>()
  for one in damage {
    if seen.add(one.aspect.subject) and seen.size <= max_examples { lines.push(one.sentence()) }
  }

  if seen.size > max_examples { lines.push("and {seen.size - max_examples} more") }
  lines
}

// Writes numbers that only rise, or only fall, as in "9-7, 5".
fn ranges(numbers: [Int]) -> Text {
  var parts = List<Text>(), start = 0
  for at, number in numbers {
    if numbers.get(at + 1) is some(next) and (next - number).abs() == 1 { continue }
    parts.push(if start == at { "{number}" } else { "{numbers[start]}-{number}" })
    start = at + 1
  }

  parts.join(", ")
}
