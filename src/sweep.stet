// Decides which runs to make, and in what order. The caller supplies the function that makes one.
import system
import ./baseline { Baseline }
import ./outputs { Aspect }
import ./runs { Outcome, Run }
import ./trials { Attempt, Finding, Origin, Trial }

const first_probe = 64
const healthy_timeout = 5m
const min_timeout = 5s
const timeout_factor = 10

// A file that outgrows every healthy one by this much is plainly different, and may not fit in
// memory.
const spare_file_bytes = 16 << 20

// How many healthy runs have to agree before a false success is reported. It takes more if chance
// is at work, because healthy output varies or only some of the limit's runs were damaged.
const witnesses = 20
const witnesses_against_chance = 100

// The highest limit to try is either given, or found by doubling until the command works.
pub type Top = given(Int) | searched(ceiling: Int)

pub data Plan { top: Top, bottom: Int, healthy_runs: Int, timeout: Duration? = none }

// A healthy run has no `limit`. Only the first `max_file_bytes` of each file need to be read.
pub data Request { limit: Int?, timeout: Duration, max_file_bytes: Size = system.no_limit }

// A run failed with its limit left alone, so nothing can be blamed on the limit.
pub data Unhealthy { number: Int, after_limit: Int?, attempt: Attempt }

pub type Sweep {
  plan: Plan,
  pub readonly baseline: Baseline,
  pub readonly healthy_runs: Int = 1,
  slowest: Duration,
  largest_file: Size,
  latest_limit: Int? = none,
  pub readonly trials: List<Trial> = [],
}
  claim @healthy_runs == 1 + @baseline.others.size
  claim every trial in @trials { is_faithful(trial, @baseline) }

spec fn is_faithful(trial: Trial, baseline: Baseline) -> Bool {
  (every subject in trial.erratic { baseline.surprises_in(subject) >= 3 })
    and trial.attempts.all(
      attempt => attempt.origin.limit == trial.limit and is_true_record(attempt, baseline)
    )
}

// Whether an attempt has its run's ending and just those of its differences that aren't excused, or
// else is marked as abridged.
spec fn is_true_record(attempt: Attempt, baseline: Baseline) -> Bool {
  origin = attempt.origin
  attempt.ending == origin.run.ending
    and attempt.differences.all(
      one => origin.differences.has(one) and not baseline.varying.has(one.aspect)
    )
    and (attempt.is_abridged
      or origin.differences.all(
        one => attempt.differences.has(one) or baseline.varying.has(one.aspect)
      ))
    and has_steady_damage(origin, baseline)
}

spec fn has_steady_damage(origin: Origin, baseline: Baseline) -> Bool {
  every aspect: Aspect {
    if origin.run.ending is :exited(0)
        and outputs.is_damaged_in(baseline.reference, origin.run.output, aspect)
        and baseline.is_steady(aspect) {
      origin.differences.any(one => one.aspect == aspect)
    }
  }
}

// Returns the finished sweep, whose trials go from the highest limit to the lowest.
pub fn perform<E>(plan: Plan, run: fn(Request) -> Run fails E) -> Sweep {
  first = healthy_run(plan, 1, none, run)
  var sweep = Sweep {
    plan,
    slowest: first.elapsed,
    largest_file: first.output.largest_file(),
    baseline: Baseline.new(first.output),
  }

  while sweep.healthy_runs < plan.healthy_runs { sweep.learn(run) }

  top = match plan.top {
    :given(limit) => limit
    :searched(ceiling) => sweep.find_top(ceiling, run)
  }

  probed = sweep.trials.map(trial => trial.limit)
  for limit in reverse plan.bottom..=top {
    if not probed.has(limit) { _ = sweep.try_limit(limit, run) }
  }

  sweep.settle(run)
  sweep.trials.sort_by(trial => -trial.limit)
  sweep
}

pub fn Sweep.findings(self) -> List<Finding> {
  claim every found in result { @trials.any(trial => trial.bears_out(found)) }
  claim every trial in @trials {
    every outcome: Outcome {
      if trial.belongs_under(outcome) {
        result.any(found => found.limit == trial.limit and found.outcome == outcome)
      }
    }
  }

  claim every trial in @trials {
    trial.attempts.is_empty() or result.any(found => found.limit == trial.limit)
  }

  @trials.flat_map(trial => trial.findings())
}

pub fn Sweep.timeout(self) -> Duration {
  @plan.timeout else max(min_timeout, (@slowest * timeout_factor).round_up(1s))
}

fn healthy_run<E>(
  plan: Plan,
  number: Int,
  after_limit: Int?,
  run: fn(Request) -> Run fails E,
) -> Run {
  claim if succeeds { result.ending is :exited(0) }

  made = run(Request { limit: none, timeout: plan.timeout else healthy_timeout })
  if made.ending is not :exited(0) {
    fail Unhealthy {
      number,
      after_limit,
      attempt: Attempt { ending: made.ending, message: made.message() },
    }
  }

  made
}

fn Sweep.learn<E>(edit self, run: fn(Request) -> Run fails E) {
  @add_healthy(healthy_run(@plan, @healthy_runs + 1, @latest_limit, run))
}

// What a healthy run shows to vary is excused in earlier trials too.
fn Sweep.add_healthy(edit self, made: Run) {
  claim identical(@baseline.others, old @baseline.others + [made.output])
  claim has_same_runs(@trials, old @trials)

  @healthy_runs += 1
  @slowest = max(@slowest, made.elapsed)
  @largest_file = max(@largest_file, made.output.largest_file())
  known = @baseline.varying.size
  spec earlier = @baseline
  @baseline.learn(made.output)
  prove every aspect: Aspect {
    if @baseline.is_steady(aspect) { earlier.is_steady(aspect) }
  }

  prove every trial in @trials {
    every attempt in trial.attempts { has_steady_damage(attempt.origin, @baseline) }
  }

  if @baseline.varying.size == known { return }
  for edit trial in @trials {
    trial.excuse(@baseline.varying)
    trial.erratic = @baseline.erratic()
  }
}

spec fn has_same_runs(trials: [Trial], earlier: [Trial]) -> Bool {
  trials.size == earlier.size and every at, trial in trials {
    trial.limit == earlier[at].limit
      and trial.attempts.size == earlier[at].attempts.size
      and every index, attempt in trial.attempts {
        identical(attempt.origin, earlier[at].attempts[index].origin)
      }
  }
}

fn Sweep.find_top<E>(edit self, ceiling: Int, run: fn(Request) -> Run fails E) -> Int {
  var limit = min(max(first_probe, @plan.bottom), ceiling)
  while not @try_limit(limit, run) and limit < ceiling { limit = min(limit * 2, ceiling) }
  limit
}

// Returns whether the command worked every time.
fn Sweep.try_limit<E>(edit self, limit: Int, run: fn(Request) -> Run fails E) -> Bool {
  at = @trials.size
  @trials.push(Trial { limit, erratic: @baseline.erratic() })
  while @is_open(at) { @advance(at, run) }
  @trials[at].times(:worked) == @trials[at].attempts.size
}

// A later healthy run can explain some of a trial's flaws, and leave the others unconfirmed again.
fn Sweep.settle<E>(edit self, run: fn(Request) -> Run fails E) {
  var at = 0
  while at < @trials.size {
    if @is_open(at) {
      @advance(at, run)
      at = 0
    } else {
      at += 1
    }
  }
}

fn Sweep.is_open(self, at: Int) -> Bool {
  @trials[at].needs_attempt() or @healthy_runs < @witnesses_needed(@trials[at])
}

fn Sweep.witnesses_needed(self, trial: Trial) -> Int {
  times = trial.times(:false_success)
  if times == 0 { return 0 }
  is_steady = times == trial.attempts.size and @baseline.varying.is_empty()
  if is_steady { witnesses } else { witnesses_against_chance }
}

fn Sweep.advance<E>(edit self, at: Int, run: fn(Request) -> Run fails E) {
  if @trials[at].needs_attempt() { @attempt(at, run) } else { @learn(run) }
}

fn Sweep.attempt<E>(edit self, at: Int, run: fn(Request) -> Run fails E) {
  limit = @trials[at].limit
  request = Request { limit, timeout: @timeout(), max_file_bytes: @largest_file + spare_file_bytes }
  @add_limited(at, run(request))

  // If the cause is the date or a slow machine and not the limit, a healthy run now will show it
  // too.
  if @trials[at].is_suspect() { @learn(run) }

  // This comes last, so that what that run has excused can't crowd out real damage.
  @abridge(at)
}

fn Sweep.add_limited(edit self, at: Int, made: Run) {
  limit = @trials[at].limit
  @latest_limit = limit
  differences = if made.ending is :exited(0) { @baseline.unexplained(made.output) } else { [] }
  spec origin = Origin { limit, run: made, differences }
  @trials[at].attempts.push(Attempt {
    ending: made.ending,
    message: made.message(),
    differences,
    origin: proof_only(origin),
  })
}

fn Sweep.abridge(edit self, at: Int) {
  claim has_same_runs(@trials, old @trials)

  for edit attempt in @trials[at].attempts { attempt.abridge() }
}
