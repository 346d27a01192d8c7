import random
import ./helpers { numbered_rows, printing, with_files }
import ./outputs { Entry, Output }
import ./runs { Outcome }

const plan = Plan { top: :given(6), bottom: 3, healthy_runs: 3 }

fn prints(text: Str) -> Run { Run { output: printing(text) } }

fn Request.is_below(self, needed: Int) -> Bool { @limit is some(limit) and limit < needed }

fn Sweep.limits(self, outcome: Outcome) -> List<Int> {
  @ledger.trials.filter_map(trial => trial.finding(outcome)?.limit)
}

// --- Which runs are made ---

test "healthy runs come first, then each limit, with a healthy run after each flaw" {
  var asked = List<Int?>()
  sweep = perform(plan, request => {
    asked.push(request.limit)
    Run { ending: if request.limit == 4 { :killed(11) } else { :exited(0) } }
  })

  expect asked == [none, none, none, 6, 5, 4, none, 4, none, 4, none, 3]
  expect sweep.limits(:worked) == [6, 5, 3]
  expect sweep.limits(:crashed) == [4]
}

test "the top doubles until the command works, and no limit is tried twice" {
  sweep = perform(Plan { ..plan, top: :searched(1024) }, request => {
    Run { ending: :exited(if request.is_below(130) { 1 } else { 0 }) }
  })

  expect sweep.ledger.trials.map(trial => trial.limit) == List.filled_by(254, step => 256 - step)
  expect sweep.limits(:worked).last() == 130
}

test "the search stops at its ceiling" {
  ceiling = each(10, 100)
  sweep = perform(Plan { ..plan, top: :searched(ceiling) }, request => {
    Run { ending: :exited(if request.limit is none { 0 } else { 1 }) }
  })

  expect sweep.ledger.trials[0].limit == ceiling
}

test "a healthy run that fails ends the sweep" {
  var is_broken = false
  expect perform(plan, request => {
    is_broken = is_broken or request.limit == 5
    Run { ending: if is_broken { :killed(6) } else { :exited(0) } }
  }) fails Unhealthy { number: 4, after_limit: some(5), .. }
}

test "a limit is reopened if a later healthy run excuses some of its flaws" {
  var tries = 0, has_reached_bottom = false
  sweep = perform(Plan { ..plan, top: :given(4) }, request => {
    if request.limit == 3 {
      has_reached_bottom = true
      return Run { ending: :killed(11) }
    }

    if request.limit == 4 { tries += 1 }
    is_cold = if request.limit == 4 { tries <= 2 } else { has_reached_bottom }
    is_lost = request.limit == 4 and tries > 2
    prints("{if is_lost { "" } else { "row\n" }}{if is_cold { "cold\n" } else { "" }}")
  })

  expect sweep.ledger.trials[0].finding(:false_success) is some(found)
    and found.times == 3
    and found.out_of == 5
}

// --- Timeouts ---

test "the timeout follows the slowest healthy run, unless it's given" {
  expect perform(plan, _ => Run { elapsed: 1ms }).timeout() == 5s
  expect perform(plan, _ => Run { elapsed: 2s }).timeout() == 20s
  expect perform(Plan { ..plan, timeout: 3s }, _ => Run { elapsed: 2s }).timeout() == 3s
}

fn timeouts_with_linger(linger: Duration, elapsed: Duration) -> (Duration, Duration) {
  var healthy = 0s, limited = 0s
  _ = perform(Plan { ..plan, linger }, request => {
    if request.limit is none { healthy = request.timeout } else { limited = request.timeout }
    Run { elapsed }
  })

  (healthy, limited)
}

test timeouts_with_linger {
  2500ms, 1ms => (5m, 5s)
  2600ms, 1ms => (5m, 5200ms)
  4s, 1ms     => (5m, 8s)
  4s, 2s      => (5m, 20s)
  10m, 1ms    => (20m, 20m)
}

// --- Background work ---

test "killed work in any healthy run ends the sweep, if no time was chosen for it" {
  struck = each(1, 3, 4, 20)
  var count = 0
  expect perform(plan, request => {
    if request.limit is not none { return prints("damaged") }
    count += 1
    Run { work_killed_after: if count == struck { request.linger } else { none } }
  }) fails UnfinishedWork { .. }

  expect count == struck
}

test "killed work is confirmed as a missing file is" (strikes: List<Bool>, has_counter: Bool) {
  sweeps = [true, false].map(kills_work => {
    var count = 0, limited = 0
    perform(plan, request => {
      count += 1
      var made = Run { output: with_files([("out", "done")]) }
      if has_counter { made.output.stdout.extend("{count}") }
      if request.limit is none { return made }
      limited += 1
      if strikes.get(limited - 1) != true { return made }
      if kills_work { made.work_killed_after = request.linger } else { made.output.entries = Map() }
      made
    })
  })

  found = sweeps.map(
    sweep => sweep.ledger.findings().map(one => (one.limit, one.outcome, one.times, one.out_of))
  )

  expect found[0] == found[1]
  expect sweeps[0].ledger.healthy_runs == sweeps[1].ledger.healthy_runs
}

test "a late healthy run that leaves work running clears every limit of that, and of nothing else" {
  struck = each(4..=20)
  var count = 0
  sweep = perform(Plan { ..plan, linger: 100ms }, request => {
    if request.limit is none { count += 1 }
    var made = prints(if request.limit == 5 { "" } else { "done\n" })
    if request.limit is not none or count == struck { made.work_killed_after = request.linger }
    made
  })

  expect sweep.limits(:worked) == [6, 4, 3]
  expect sweep.limits(:false_success) == [5]
  expect sweep.ledger.findings().all(found => found.example.work_killed_after is none)
}

// --- Damage beside output that varies ---

test "a date that changes at any point isn't blamed" {
  midnight = each(1..10)
  var count = 0
  sweep = perform(plan, _ => {
    count += 1
    prints(if count <= midnight { "Monday\n" } else { "Tuesday\n" })
  })

  expect sweep.limits(:worked) == [6, 5, 4, 3]
}

test "nor is something that happens in one run of many" {
  period = each(2..60)
  var count = 0
  sweep = perform(Plan { ..plan, top: :given(64) }, _ => {
    count += 1
    prints(if count % period == 0 { "b\na\n" } else { "a\nb\n" })
  })

  expect sweep.limits(:worked).size == 62
}

test "damage beside a counter is caught" {
  var count = 0
  sweep = perform(plan, request => {
    count += 1
    prints("run {count} found {if request.is_below(5) { 2 } else { 3 }} files\n")
  })

  expect sweep.limits(:false_success) == [4, 3]

  // Each run at the second limit is followed by one more.
  expect sweep.ledger.healthy_runs == 100 + 3
}

test "damage in a single run is reported, as unconfirmed" {
  var has_struck = false
  sweep = perform(plan, request => {
    if request.limit != 5 or has_struck { return prints("all\n") }
    has_struck = true
    prints("")
  })

  expect sweep.limits(:worked) == [6, 4, 3]
  expect sweep.ledger.trials[1].finding(:false_success)?.is_unconfirmed() == true
  expect sweep.ledger.healthy_runs == 100
}

type Noise = shuffled | dice | timings | progress | token

fn Noise.text(self, edit rng: random.Rng) -> Text {
  var lines = List.filled_by(20, job => "job {job} done")
  match self {
    :shuffled => rng.shuffle(edit lines)
    :dice => for edit line in lines { line.add(" {rng.below(10)} {rng.below(10)} {rng.below(10)}") }
    :timings => for edit line in lines {
      line.add(if rng.below(50) == 0 { " 1ms" } else { " 0ms" })
    }
    :progress => lines.grow_by(rng.below(30), "waiting")
    :token => lines.push(rng.below(1 << 24).hex(6))
  }

  lines.join("\n")
}

test "random output hides no missing line, and isn't blamed" {
  noise = each(Noise.all)
  var rng = random.new(each(1, 2, 3, 4, 5, 6, 7, 8))
  sweep = perform(Plan { top: :given(40), bottom: 3, healthy_runs: 5 }, request => {
    prints("{if request.is_below(4) { "" } else { "summary\n" }}{noise.text(edit rng)}")
  })

  expect sweep.limits(:false_success) == [3]
}

test "files that are cut short are caught, though their folders have random names" {
  var rng = random.new(each(1, 2, 3))
  sweep = perform(plan, request => {
    files = [100, 200, 300].map(count => {
      rows = numbered_rows("", if request.limit == 3 { 100 } else { count })
      ("job-{rng.below(1 << 24).hex(6)}/rows{count}.txt", "{rng.below(1 << 30)}\n{rows.join("")}")
    })

    Run { output: with_files(files.sorted().map(((path, text)) => (path[..], text[..]))) }
  })

  expect sweep.limits(:false_success) == [3]
  damage = sweep.ledger.findings()[3].example.damage.map(one => one.sentence())
  expect Set.of(damage.filter_map(sentence => sentence.cut('/').1)) == Set.of([
    "rows200.txt has 101 lines instead of 201",
    "rows300.txt has 101 lines instead of 301",
  ])
}

// --- Repeated lines ---

test "random output hides no repeated line" {
  noise = each(Noise.all)
  var rng = random.new(each(1, 2, 3, 4))
  sweep = perform(plan, request => {
    prints("{"summary\n".repeat(if request.is_below(4) { 2 } else { 1 })}{noise.text(edit rng)}")
  })

  expect sweep.limits(:false_success) == [3]
}

test "a line that's repeated in a single run is reported as unconfirmed, as a lost one is" {
  damaged = each("row 1\nrow 2\nrow 2\n", "row 1\n")
  var count = 0, has_struck = false
  sweep = perform(plan, request => {
    count += 1
    strikes = request.limit == 5 and not has_struck
    has_struck = has_struck or strikes
    prints(
      "cold\n".repeat(count % 2)
        + "wait\n".repeat(count % 3)
        + if strikes { damaged } else { "row 1\nrow 2\n" }
    )
  })

  expect sweep.limits(:worked) == [6, 4, 3]
  expect sweep.ledger.trials[1].finding(:false_success)?.is_unconfirmed() == true
}

test "a repeated line is excused once a later healthy run has more or fewer of it" {
  rare_copies = each(0, 2)
  var count = 0
  sweep = perform(plan, request => {
    count += 1
    copies = if request.limit == 5 { 3 } else if count == 50 { rare_copies } else { 1 }
    prints("cold\n".repeat(count % 2) + "row\n".repeat(copies))
  })

  expect sweep.limits(:worked) == [6, 5, 4, 3]
}

test "a counter that matches another steady line each time isn't blamed, and hides no repeat" {
  healthy_runs = each(2, 5)
  rows = numbered_rows("", 300).join("")
  var count = 0
  sweep = perform(Plan { ..plan, healthy_runs }, request => {
    count += 1
    prints(
      "{count}\n{"cold\n".repeat(count % 2)}{rows}{if request.limit == 3 { "299\n" } else { "" }}"
    )
  })

  expect sweep.limits(:worked) == [6, 5, 4]
  expect sweep.limits(:false_success) == [3]
}

test "a different line that's repeated in each limited run is confirmed" {
  rows = numbered_rows("row ", 20)
  var count = 0
  sweep = perform(plan, request => {
    count += 1
    extra = if request.limit == 3 { rows[count % 20][..] } else { "" }
    prints("cold\n".repeat(count % 2) + rows.join("") + extra)
  })

  expect sweep.ledger.trials[3].finding(:false_success)?.times == 3
}

// --- Variation that is in another place in each run ---

test "a timing that varies in every run, but in another record each time, isn't blamed" {
  var rng = random.new(1)
  sweep = perform(Plan { ..plan, top: :given(12) }, _ => {
    Run { output: printing(List.filled_by(4000, _ => u8(Int(rng.below(1000) == 0)))) }
  })

  expect sweep.limits(:worked).size == 10
}

// Ways to report on many jobs, of which a few are slow by chance.
type Layout = records | lines | retries | files | unnamed_files

fn Layout.output(self, slow: [Bool], total: Int, edit rng: random.Rng) -> Output {
  var output = Output {}, names = List.filled_by(slow.size, job => job)
  if self is :unnamed_files { rng.shuffle(edit names) }
  for job, is_slow in slow {
    line: Text = "job{job} {Int(is_slow)}ms\n"
    match self {
      :records => output.stdout.put_le32(u32(Int(is_slow)))
      :lines => output.stdout.extend(line)
      :retries => output.stdout.extend("job{job}\n".repeat(1 + Int(is_slow)))
      :files => output.entries["{job}"] = Entry { bytes: line.bytes }
      :unnamed_files => output.entries["{rng.below(1 << 40)}.txt"] = Entry {
        bytes: "{rng.below(1 << 40)}\n{if slow[names[job]] { "slow\n" } else { "" }}".bytes,
      }
    }
  }

  output.stdout.extend("total {total}\n")
  output
}

test "wherever chance differences fall, they aren't blamed, and steady damage among them is" {
  layout = each(Layout.all)
  (jobs, odds) = each((1000, 40), (300, 100), (300, 1000))
  var rng = random.new(each(1, 2))
  sweep = perform(Plan { ..plan, top: :given(10) }, request => {
    slow = List.filled_by(jobs, _ => rng.below(odds) == 0)
    Run { output: layout.output(slow, if request.limit == 3 { 0 } else { 7 }, edit rng) }
  })

  expect sweep.limits(:worked) == [10, 9, 8, 7, 6, 5, 4]
  expect sweep.ledger.trials[7].finding(:false_success)?.is_unconfirmed() == false
}

test "damage that moves is still confirmed, beside a clock and a log that never settles" {
  var rng = random.new(each(1, 2)), count = 0
  sweep = perform(plan, request => {
    count += 1
    struck = if request.limit == 3 { count % 20 } else { -1 }
    rows = List.filled_by(20, row => "size {if row == struck { 0 } else { 1000 + row }}\n")
    log = List.filled_by(300, job => if rng.below(100) == 0 { "slow\n" } else { "job{job}\n" })
    files = [("log", log.join("")), ("sizes", "at 10:{count / 30}\n{rows.join("")}")]
    Run { output: with_files(files.map(((name, text)) => (name[..], text[..]))) }
  })

  expect sweep.limits(:worked) == [6, 5, 4]
  expect sweep.ledger.trials[3].finding(:false_success)?.is_unconfirmed() == false
}

// --- Damage behind many other differences ---

test "a new date on every line doesn't crowd out damage in the last" {
  var day = 1
  sweep = perform(Plan { ..plan, top: :given(3) }, request => {
    is_damaged = request.limit == 3 and day == 1
    if is_damaged { day = 2 }
    prints(numbered_rows("{day}/", 300).join("") + if is_damaged { "bad" } else { "good" })
  })

  expect sweep.limits(:false_success) == [3]
}

test "nor do many lines that a later healthy run explains" {
  rows = numbered_rows("row ", 300).join("")
  var count = 0
  sweep = perform(Plan { ..plan, top: :given(3) }, request => {
    count += 1
    is_limited = request.limit == 3
    retried = rows.repeat(if is_limited or count == 30 { 2 } else { 1 })
    prints("cold\n".repeat(count % 2) + retried + "total\n".repeat(if is_limited { 2 } else { 1 }))
  })

  expect sweep.limits(:false_success) == [3]
}

test "one run's damage is still found behind what a healthy run excuses at a later limit" {
  rows = numbered_rows("row", 150)
  var tries = 0, has_moved_on = false
  sweep = perform(Plan { ..plan, top: :given(4) }, request => {
    if request.limit == 3 {
      has_moved_on = true
      return Run { ending: :killed(11) }
    }

    if request.limit == 4 { tries += 1 }
    is_brief = has_moved_on or (request.limit == 4 and tries <= 3)
    body = if is_brief { rows[100..] } else { rows[..] }
    prints(body.join("") + if request.limit == 4 and tries == 2 { "other\n" } else { "total\n" })
  })

  expect sweep.ledger.trials[0].finding(:false_success) is some(found)
    and found.example_index == 1
    and found.example.damage[0].detail == `lacks "total"`
}

type Slip = lost | repeated | reworded

fn Slip.applied_to(self, line: Str) -> Text {
  match self {
    :lost => ""
    :repeated => line.repeat(2)
    :reworded => line.upper_ascii()
  }
}

test "steady damage is confirmed, however many like differences are excused, and whenever" {
  slip = each(Slip.all)
  rows = numbered_rows("row", each(1, 199, 200, 450))
  rare_run = each(5, 9, 15, 40)
  var count = 0
  sweep = perform(Plan { ..plan, top: :given(3) }, request => {
    count += 1
    is_limited = request.limit == 3
    is_rare = is_limited or count == rare_run
    body = rows.map(row => if is_rare { slip.applied_to(row) } else { copy row }).join("")
    total: Text = if is_limited { slip.applied_to("total\n") } else { "total\n" }
    prints("{body}{total}{"cold\n".repeat(count % 2)}")
  })

  expect sweep.ledger.trials[0].finding(:false_success)?.is_unconfirmed() == false
}

// Each of `jobs` lines has a timing, and the last line has its numbers swapped if it's damaged.
fn timings_then_totals(jobs: Int, odds: Int, is_damaged: Bool, edit rng: random.Rng) -> Run {
  lines = List.filled_by(jobs, _ => if rng.below(odds) == 0 { "1ms\n" } else { "0ms\n" })
  prints("{lines.join("")}{rng.below(1 << 40)} {if is_damaged { "2 1" } else { "1 2" }}\n")
}

test "hundreds of slow timings in each run don't hide the damage after them" {
  var rng = random.new(1)
  sweep = perform(Plan { ..plan, top: :given(3) }, request => {
    timings_then_totals(30_000, 50, request.limit == 3, edit rng)
  })

  expect sweep.limits(:false_success) == [3]
}

test "steady damage is confirmed wherever it lies among chance differences of its kind" {
  set_time_limit(120s)
  size = 16_000
  struck = each(0, size / 2, size - 1)
  has_progress = each(false, true)  // Then lines can't be compared in place.
  var rng = random.new(1), count = 0
  sweep = perform(Plan { ..plan, top: :given(3) }, request => {
    count += 1
    rows = List.filled_by(size, row => {
      is_swapped = if row == struck { request.limit == 3 } else { rng.below(40) == 0 }
      if is_swapped { "b a {row}\n" } else { "a b {row}\n" }
    })

    prints("{count}.\n{"tick\n".repeat(if has_progress { count } else { 0 })}{rows.join("")}")
  })

  expect sweep.limits(:false_success) == [3]
  found = sweep.ledger.findings()[0]
  expect not found.is_unconfirmed()
  expect found.example.damage.all(
    one => one.detail.contains("line {struck + 2}") or one.detail.contains("a b {struck}\"")
  )
}
