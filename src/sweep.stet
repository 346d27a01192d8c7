// Decides which runs to make, and in what order. The caller supplies the function that makes one.
import system
import ./ledger { Ledger, has_distinct_limits, has_same_runs, limits_of, stay_unpacked }
import ./packing { is_unpacked }
import ./runs { Run }
import ./shelf { Shelf }
import ./trials { Example, Trial }

const first_probe = 64
const healthy_timeout = 5m
const min_timeout = 5s
const timeout_factor = 10
const default_linger = 500ms

// A file that outgrows every healthy one by this much is plainly different, and may not fit in
// memory.
const spare_file_bytes = 16 << 20

// How many healthy runs have to agree before a false success is reported. It takes more if chance
// is at work, because healthy output varies or only some of the limit's runs were damaged.
const witnesses = 20
const witnesses_against_chance = 100

// The highest limit to try is either given, or found by doubling until the command works.
pub type Top = given(Int) | searched(ceiling: Int)

pub data Plan {
  top: Top,
  bottom: Int,
  healthy_runs: Int,
  timeout: Duration? = none,
  linger: Duration? = none,
}

fn Plan.linger_time(self) -> Duration { @linger else default_linger }

fn Plan.timeout_or(self, usual: Duration) -> Duration {
  @timeout else max(usual, @linger_time() * 2)
}

// A healthy run has no `limit`. Only the first `max_file_bytes` of each file need to be read.
pub data Request {
  limit: Int?,
  timeout: Duration,
  linger: Duration,
  max_file_bytes: Size = system.no_limit,
}

// A run failed with its limit left alone, so nothing can be blamed on the limit.
pub data Unhealthy { number: Int, after_limit: Int?, example: Example }

// A healthy run's background work had to be killed, and the user hasn't chosen a time for it.
pub data UnfinishedWork { number: Int, killed_after: Duration }

pub type Sweep {
  plan: Plan,
  pub readonly ledger: Ledger,
  slowest: Duration,   // of the healthy runs
  largest_file: Size,  // in any healthy run
  latest_limit: Int? = none,
}
  claim if @plan.linger is none { @ledger.work_killed_after is none }

// Returns the finished sweep, whose trials go from the highest limit to the lowest.
pub fn perform<E>(plan: Plan, run: fn(Request) -> Run fails E) -> Sweep {
  // Every limit from the top down is tried, and has one trial.
  claim if succeeds and plan.top is :given(highest) {
    has_tried(result.ledger.trials, plan.bottom, highest)
  }

  claim if succeeds {
    limits_of(result.ledger.trials)
      .all(limit => has_tried(result.ledger.trials, plan.bottom, limit))
  }

  claim if succeeds { has_distinct_limits(result.ledger.trials) }
  claim if succeeds { result.ledger.trials.all(trial => result.is_settled(trial)) }
  claim if succeeds { result.ledger.healthy_runs >= plan.healthy_runs }

  // A sweep only outlasts a healthy run that was cut short if the user chose the time.
  claim if succeeds and plan.linger is none { result.ledger.work_killed_after is none }

  // The record has as many runs as were made.
  claim if succeeds { ask.calls.size == result.ledger.runs_on_record() }

  first = healthy_run(plan, 1, none, run)
  _ = Shelf.hold(:healthy, first.output)
  var sweep = Sweep {
    plan,
    slowest: first.elapsed,
    largest_file: first.output.largest_file(),
    ledger: Ledger.new(first),
  }

  while sweep.ledger.healthy_runs < plan.healthy_runs { sweep.learn(run) }

  top = match plan.top {
    :given(limit) => limit
    :searched(ceiling) => sweep.find_top(ceiling, run)
  }

  sweep.try_range(plan.bottom, top, run)
  sweep.settle(run)
  sweep.ledger.sort_trials()
  sweep
}

spec fn has_tried(trials: [Trial], bottom: Int, top: Int) -> Bool {
  every limit in bottom..=top { limits_of(trials).has(limit) }
}

// A limit has been run, its flaws have been seen three times or sought in ten runs, and a false
// success stands against enough healthy runs.
spec fn Sweep.is_settled(self, trial: Trial) -> Bool {
  damaged = trial.attempts.count(attempt => trial.had(attempt, :false_success))
  is_chancy = damaged < trial.attempts.size or @ledger.baseline.varying.size > 0
  trial.attempts.size > 0
    and not trial.needs_attempt()
    and (damaged == 0 or @ledger.healthy_runs >= if is_chancy { 100 } else { 20 })
}

// Whether the record has gained as many runs as this call has made, and has lost no healthy one.
spec fn Sweep.has_every_run_since(self, earlier: Sweep) -> Bool {
  ask.calls.size == @ledger.runs_on_record() - earlier.ledger.runs_on_record()
    and @ledger.healthy_runs >= earlier.ledger.healthy_runs
}

pub fn Sweep.timeout(self) -> Duration {
  @plan.timeout_or(max(min_timeout, (@slowest * timeout_factor).round_up(1s)))
}

// Every run is made through this, so that claims can speak of them.
fn ask<E>(request: Request, run: fn(Request) -> Run fails E) -> Run { run(request) }

fn healthy_run<E>(
  plan: Plan,
  number: Int,
  after_limit: Int?,
  run: fn(Request) -> Run fails E,
) -> Run {
  claim if succeeds { result.ending is :exited(0) }
  claim if succeeds and plan.linger is none { result.work_killed_after is none }
  claim before ask(request, _) { request.limit is none }
  claim if succeeds {
    ask.calls.size == 1 and last ask returned made and identical(result, made)
  }

  timeout = plan.timeout_or(healthy_timeout)
  made = ask(Request { limit: none, timeout, linger: plan.linger_time() }, run)
  if made.ending is not :exited(0) {
    _ = Shelf.hold(:unhealthy, made.output)
    fail Unhealthy {
      number,
      after_limit,
      example: Example { ending: made.ending, message: made.message() },
    }
  }

  if plan.linger is none and made.work_killed_after is some(killed_after) {
    _ = Shelf.hold(:unhealthy, made.output)
    fail UnfinishedWork { number, killed_after }
  }

  made
}

fn Sweep.learn<E>(edit self, run: fn(Request) -> Run fails E) {
  claim has_same_runs(@ledger.trials, old @ledger.trials)
    and stay_unpacked(@ledger.trials, old @ledger.trials)
  claim if succeeds {
    ask.calls.size == 1 and @ledger.healthy_runs == old @ledger.healthy_runs + 1
  }

  claim if succeeds {
    last healthy_run returned made
      and identical(@ledger.baseline.others, old @ledger.baseline.others + [made.output])
      and @ledger.work_killed_after == (made.work_killed_after else old @ledger.work_killed_after)
  }

  made = healthy_run(@plan, @ledger.healthy_runs + 1, @latest_limit, run)
  @slowest = max(@slowest, made.elapsed)
  @largest_file = max(@largest_file, made.output.largest_file())
  @ledger.add_healthy(made)
}

fn Sweep.find_top<E>(edit self, ceiling: Int, run: fn(Request) -> Run fails E) -> Int {
  claim if succeeds { @has_every_run_since(old self) }
  claim if succeeds and (old @ledger.trials).is_empty() {
    has_distinct_limits(@ledger.trials) and limits_of(@ledger.trials).all(tried => tried <= result)
  }

  var limit = min(max(first_probe, @plan.bottom), ceiling)
  loop {
    // The prover doesn't always find this one by itself.
    invariant @has_every_run_since(old self)
    invariant limit > 0 or limit == ceiling
    invariant if (old @ledger.trials).is_empty() {
      has_distinct_limits(@ledger.trials) and limits_of(@ledger.trials).all(tried => tried < limit)
    }

    if @try_limit(limit, run) or limit >= ceiling { return limit }
    limit = min(limit * 2, ceiling)
  }
}

// Tries each limit that hasn't been tried yet, from the top down.
fn Sweep.try_range<E>(edit self, bottom: Int, top: Int, run: fn(Request) -> Run fails E) {
  claim if succeeds { @has_every_run_since(old self) }
  claim if succeeds { has_tried(@ledger.trials, bottom, top) }
  claim if succeeds {
    limits_of(@ledger.trials).all(tried => tried <= top or limits_of(old @ledger.trials).has(tried))
  }

  claim if succeeds and has_distinct_limits(old @ledger.trials) {
    has_distinct_limits(@ledger.trials)
  }

  probed = @ledger.trials.map(trial => trial.limit)
  for limit in reverse bottom..top + 1 {
    invariant every other: Int {
      limits_of(@ledger.trials).count_of(other)
        == probed.count_of(other)
          + Int(limit <= other <= top and other >= bottom and not probed.has(other))
    }

    if not probed.has(limit) { _ = @try_limit(limit, run) }
  }
}

// Returns whether the command worked every time.
fn Sweep.try_limit<E>(edit self, limit: Int, run: fn(Request) -> Run fails E) -> Bool {
  claim if succeeds { @has_every_run_since(old self) }
  claim if succeeds {
    limits_of(@ledger.trials) == limits_of(old @ledger.trials) + [limit]
  }

  at = @ledger.trials.size
  @ledger.add_trial(limit)
  while @is_open(at) { @advance(at, run) }
  release_if_cleared(@ledger.trials[at])
  @ledger.trials[at].times(:worked) == @ledger.trials[at].attempts.size
}

// Where output varies, most runs may be suspect, which is too many to hold. Healthy runs only ever
// excuse, so a limit that's settled with no false success never comes to have one.
fn release_if_cleared(settled: Trial) {
  if settled.times(:false_success) > 0 { return }
  for index, attempt in settled.attempts {
    if attempt.ending is :exited(0) { _ = Shelf.release(:limited(settled.limit, index)) }
  }
}

// A later healthy run can explain some of a trial's flaws, and leave the others unconfirmed again.
fn Sweep.settle<E>(edit self, run: fn(Request) -> Run fails E) {
  claim limits_of(@ledger.trials) == limits_of(old @ledger.trials)
  claim if succeeds { @has_every_run_since(old self) }
  claim if succeeds { @ledger.trials.all(trial => @is_settled(trial)) }

  var at = 0
  while at < @ledger.trials.size {
    if @is_open(at) {
      @advance(at, run)
      at = 0
    } else {
      at += 1
    }
  }
}

fn Sweep.is_open(self, at: Int) -> Bool {
  claim result or @is_settled(@ledger.trials[at])

  @ledger.trials[at].needs_attempt() or @ledger.healthy_runs < @witnesses_needed(@ledger.trials[at])
}

fn Sweep.witnesses_needed(self, trial: Trial) -> Int {
  times = trial.times(:false_success)
  if times == 0 { return 0 }
  is_steady = times == trial.attempts.size and @ledger.baseline.varying.is_empty()
  if is_steady { witnesses } else { witnesses_against_chance }
}

fn Sweep.advance<E>(edit self, at: Int, run: fn(Request) -> Run fails E) {
  claim limits_of(@ledger.trials) == limits_of(old @ledger.trials)
  claim if succeeds { @has_every_run_since(old self) }

  if @ledger.trials[at].needs_attempt() { @attempt(at, run) } else { @learn(run) }
}

fn Sweep.attempt<E>(edit self, at: Int, run: fn(Request) -> Run fails E) {
  claim limits_of(@ledger.trials) == limits_of(old @ledger.trials)
  claim if succeeds { @has_every_run_since(old self) }
  claim before Sweep.add_limited(_, place, made) {
    place == at
      and last ask(request, _) returned answer
      and request.limit == (old @ledger.trials)[at].limit
      and identical(made, answer)
  }

  claim if succeeds { Sweep.add_limited.calls.size == 1 }

  limit = @ledger.trials[at].limit
  request = Request {
    limit,
    timeout: @timeout(),
    linger: @plan.linger_time(),
    max_file_bytes: @largest_file + spare_file_bytes,
  }

  @add_limited(at, ask(request, run))

  // If the cause is the date or a slow machine and not the limit, a healthy run now will show it
  // too.
  if @ledger.trials[at].is_suspect() { @learn(run) }

  // This comes last, so that what that run has excused can't crowd out real damage.
  @ledger.compact(at)
}

fn Sweep.add_limited(edit self, at: Int, made: Run) {
  proved require 0 <= at < @ledger.trials.size
  claim is_unpacked(@ledger.trials[at])
    and limits_of(@ledger.trials) == limits_of(old @ledger.trials)
  claim @ledger.runs_on_record() == (old @ledger).runs_on_record() + 1
    and @ledger.healthy_runs == old @ledger.healthy_runs
  claim @ledger.trials[at].attempts.last() is some(added) and identical(added.origin.run, made)

  // A run is set aside with its own output, under the place that it has in the record.
  claim before Shelf.hold(id, output) {
    id == :limited((old @ledger.trials)[at].limit, (old @ledger.trials)[at].attempts.size)
      and identical(output, made.output)
  }

  limit = @ledger.trials[at].limit
  index = @ledger.trials[at].attempts.size
  @latest_limit = limit
  @ledger.add_limited(at, made)
  if @ledger.trials[at].may_be_example(index) {
    _ = Shelf.hold(:limited(limit, index), made.output)
  }
}
