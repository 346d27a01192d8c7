// Decides which runs to make, and in what order. The caller supplies the function that makes one.
import system
import ./attempts { Attempt, Origin, are_alike, aspects_of, is_from }
import ./baseline { Baseline }
import ./bundles { Store }
import ./outputs { Aspect, Difference }
import ./packing { hides_nothing, is_unpacked }
import ./runs { Outcome, Run }
import ./shelf { Shelf }
import ./trials { Example, Finding, Trial }

const first_probe = 64
const healthy_timeout = 5m
const min_timeout = 5s
const timeout_factor = 10
const default_linger = 500ms

// A file that outgrows every healthy one by this much is plainly different, and may not fit in
// memory.
const spare_file_bytes = 16 << 20

// To remember every difference of a badly damaged run would double the memory that it takes.
const max_remembered_aspects = 100_000

// How many healthy runs have to agree before a false success is reported. It takes more if chance
// is at work, because healthy output varies or only some of the limit's runs were damaged.
const witnesses = 20
const witnesses_against_chance = 100

// The highest limit to try is either given, or found by doubling until the command works.
pub type Top = given(Int) | searched(ceiling: Int)

pub data Plan {
  top: Top,
  bottom: Int,
  healthy_runs: Int,
  timeout: Duration? = none,
  linger: Duration? = none,
}

fn Plan.linger_time(self) -> Duration { @linger else default_linger }

fn Plan.timeout_or(self, usual: Duration) -> Duration {
  @timeout else max(usual, @linger_time() * 2)
}

// A healthy run has no `limit`. Only the first `max_file_bytes` of each file need to be read.
pub data Request {
  limit: Int?,
  timeout: Duration,
  linger: Duration,
  max_file_bytes: Size = system.no_limit,
}

// A run failed with its limit left alone, so nothing can be blamed on the limit.
pub data Unhealthy { number: Int, after_limit: Int?, example: Example }

// A healthy run's background work had to be killed, and the user hasn't chosen a time for it.
pub data UnfinishedWork { number: Int, killed_after: Duration }

pub type Sweep {
  plan: Plan,
  pub readonly baseline: Baseline,
  pub readonly healthy_runs: Int = 1,
  pub readonly work_killed_after: Duration?,  // none unless some healthy run's work was killed
  slowest: Duration,
  largest_file: Size,
  latest_limit: Int? = none,
  // in which that limited run differed, before it was abridged
  latest_aspects: Set<Aspect> = Set(),
  pub readonly trials: List<Trial> = [],
  store: Store = Store.new(),  // for the trials, which are packed between their runs
}
  claim @healthy_runs == 1 + @baseline.others.size
  claim every trial in @trials { is_faithful(trial, @baseline) }
  claim if @plan.linger is none { @work_killed_after is none }
  // Killed work is held against just the runs that exited with 0, until a healthy run has some.
  claim every trial in @trials {
    every attempt in trial.attempts {
      (attempt.work_killed_after is not none)
        == (@work_killed_after is none and is_cut_short(attempt.origin.run))
    }
  }

spec fn is_cut_short(made: Run) -> Bool {
  made.ending is :exited(0) and made.work_killed_after is not none
}

spec fn is_faithful(trial: Trial, baseline: Baseline) -> Bool {
  (every subject in trial.erratic { baseline.surprises_in(subject) >= 3 })
    and (every family in trial.wandering { baseline.wanderings_of(family) >= 3 })
    and trial.attempts.all(
      attempt => attempt.origin.limit == trial.limit and is_true_record(attempt, baseline)
    )
    and hides_nothing(trial)
}

// Whether an attempt has its run's ending and just those of its differences that aren't excused,
// apart from any that were dropped behind others like them.
spec fn is_true_record(attempt: Attempt, baseline: Baseline) -> Bool {
  origin = attempt.origin
  attempt.ending == origin.run.ending
    and attempt.at_hand()
      .all(one => origin.differences.has(one) and not baseline.varying.has(one.aspect))
    and attempt.in_full().all(one => origin.differences.has(one))
    and origin.differences.all(
      one => attempt.in_full().has(one)
        or baseline.varying.has(one.aspect)
        or is_crowded_out(one, attempt, baseline)
    )
    and has_steady_damage(origin, baseline)
}

spec fn is_crowded_out(one: Difference, attempt: Attempt, baseline: Baseline) -> Bool {
  attempt.is_abridged
    and attempt.origin.differences.any(
      other => are_alike(other, one)
        and (attempt.in_full().has(other) or baseline.varying.has(other.aspect))
    )
}

spec fn has_steady_damage(origin: Origin, baseline: Baseline) -> Bool {
  every aspect: Aspect {
    if origin.run.ending is :exited(0)
        and outputs.is_damaged_in(baseline.reference, origin.run.output, aspect)
        and baseline.is_steady(aspect) {
      origin.differences.any(one => one.aspect == aspect)
    }
  }
}

// Returns the finished sweep, whose trials go from the highest limit to the lowest.
pub fn perform<E>(plan: Plan, run: fn(Request) -> Run fails E) -> Sweep {
  // Every limit from the top down is tried, and has one trial.
  claim if succeeds and plan.top is :given(highest) {
    has_tried(result.trials, plan.bottom, highest)
  }

  claim if succeeds {
    limits_of(result.trials).all(limit => has_tried(result.trials, plan.bottom, limit))
  }

  claim if succeeds { has_distinct_limits(result.trials) }
  claim if succeeds { result.trials.all(trial => result.is_settled(trial)) }
  claim if succeeds { result.healthy_runs >= plan.healthy_runs }

  // A sweep only outlasts a healthy run that was cut short if the user chose the time.
  claim if succeeds and plan.linger is none { result.work_killed_after is none }

  // The record has as many runs as were made.
  claim if succeeds { ask.calls.size == result.runs_on_record() }

  first = healthy_run(plan, 1, none, run)
  _ = Shelf.hold(:healthy, first.output)
  var sweep = Sweep {
    plan,
    work_killed_after: first.work_killed_after,
    slowest: first.elapsed,
    largest_file: first.output.largest_file(),
    baseline: Baseline.new(first.output),
  }

  while sweep.healthy_runs < plan.healthy_runs { sweep.learn(run) }

  top = match plan.top {
    :given(limit) => limit
    :searched(ceiling) => sweep.find_top(ceiling, run)
  }

  sweep.try_range(plan.bottom, top, run)
  sweep.settle(run)
  sweep.sort_trials()
  sweep
}

spec fn has_tried(trials: [Trial], bottom: Int, top: Int) -> Bool {
  every limit in bottom..=top { limits_of(trials).has(limit) }
}

spec fn has_distinct_limits(trials: [Trial]) -> Bool {
  every limit: Int { limits_of(trials).count_of(limit) <= 1 }
}

// A limit has been run, its flaws have been seen three times or sought in ten runs, and a false
// success stands against enough healthy runs.
spec fn Sweep.is_settled(self, trial: Trial) -> Bool {
  damaged = trial.attempts.count(attempt => trial.had(attempt, :false_success))
  is_chancy = damaged < trial.attempts.size or @baseline.varying.size > 0
  trial.attempts.size > 0
    and not trial.needs_attempt()
    and (damaged == 0 or @healthy_runs >= if is_chancy { 100 } else { 20 })
}

spec fn Sweep.runs_on_record(self) -> Int {
  @healthy_runs + @trials.sum(trial => trial.attempts.size)
}

// Whether the record has gained as many runs as this call has made, and has lost no healthy one.
spec fn Sweep.has_every_run_since(self, earlier: Sweep) -> Bool {
  ask.calls.size == @runs_on_record() - earlier.runs_on_record()
    and @healthy_runs >= earlier.healthy_runs
}

spec fn lists(findings: [Finding], limit: Int, outcome: Outcome) -> Bool {
  findings.any(found => found.limit == limit and found.outcome == outcome)
}

// Whether this one run is enough to show a false success.
spec fn Sweep.is_plainly_damaged(self, made: Run, aspect: Aspect) -> Bool {
  made.ending is :exited(0)
    and outputs.is_damaged_in(@baseline.reference, made.output, aspect)
    and @baseline.is_steady(aspect)
    and @baseline.wanderings_of(aspect.family()) < 3
    and (aspect.family_across_files() is not some(wider) or @baseline.wanderings_of(wider) < 3)
    and (aspect.property is :contents(:line_count | :word_tally | :block | :halved_text_bytes, _)
      or (aspect.property is :contents(:line_tally, _)
        and @baseline.surprises_in(aspect.subject) < 3))
}

// Whether the run had too many differences to keep, and one of this kind has since been excused.
spec fn Sweep.may_have_lost(self, attempt: Attempt, aspect: Aspect) -> Bool {
  attempt.is_abridged
    and aspect.property is :contents(check, _)
    and attempt.origin.differences.any(
      one => is_from(one, aspect.subject, check) and @baseline.varying.has(one.aspect)
    )
}

proof fn damage_is_on_record(sweep: Sweep, trial: Trial, attempt: Attempt, aspect: Aspect) {
  require is_faithful(trial, sweep.baseline), trial.attempts.any(one => identical(one, attempt))
  require sweep.is_plainly_damaged(attempt.origin.run, aspect),
    not sweep.may_have_lost(attempt, aspect)
  claim trial.belongs_under(:false_success)

  prove attempt.origin.differences.any(one => one.aspect == aspect)

  // A packed run is known to be damaged, and any other has damage of this kind at hand.
  prove attempt.is_packed() or attempt.at_hand().any(one => one.aspect.family() == aspect.family())
  prove trial.is_damaged(attempt)
}

proof fn limits_differ(trials: [Trial]) {
  claim if has_distinct_limits(trials) {
    every at in 0..trials.size {
      every earlier in 0..at { trials[earlier].limit != trials[at].limit }
    }
  }
}

pub fn Sweep.findings(self) -> List<Finding> {
  claim every found in result { @trials.any(trial => trial.bears_out(found)) }
  claim every trial in @trials {
    every outcome: Outcome {
      if trial.belongs_under(outcome) { lists(result, trial.limit, outcome) }
    }
  }

  claim every trial in @trials {
    trial.attempts.is_empty() or result.any(found => found.limit == trial.limit)
  }

  // A run that claimed success with damage to a steady part is reported, and so is one that hung or
  // died. These speak of the run itself, and not of what was kept of it.
  claim every trial in @trials {
    every attempt in trial.attempts {
      every aspect: Aspect {
        if @is_plainly_damaged(attempt.origin.run, aspect) and not @may_have_lost(attempt, aspect) {
          lists(result, trial.limit, :false_success)
        }
      }
    }
  }

  claim every trial in @trials {
    every attempt in trial.attempts {
      (attempt.origin.run.ending is not :stopped(_) or lists(result, trial.limit, :hung))
        and (attempt.origin.run.ending is not :killed(_) | :reported_crash(_)
          or lists(result, trial.limit, :crashed))
    }
  }

  // Work that was cut short is never passed over, and never blamed if a healthy run's was too.
  claim if @work_killed_after is none {
    every trial in @trials {
      if trial.attempts.any(attempt => is_cut_short(attempt.origin.run)) {
        result.any(
          found => found.limit == trial.limit
            and found.outcome == :false_success
            and found.example.work_killed_after is not none
        )
      }
    }
  } else {
    result.all(found => found.example.work_killed_after is none)
  }

  // A limit with a flaw is listed under nothing harmless.
  claim if has_distinct_limits(@trials) {
    every one in result {
      every other in result {
        one.limit != other.limit or one.outcome.is_flaw == other.outcome.is_flaw
      }
    }
  }

  // Every false success has evidence, and none of it is in a part that has varied.
  claim every found in result {
    (found.outcome != :false_success or found.example.has_evidence())
      and found.example.damage.all(one => not @baseline.varying.has(one.aspect))
  }

  proof limits_differ(@trials)
  prove every trial in @trials {
    every attempt in trial.attempts {
      every aspect: Aspect {
        if @is_plainly_damaged(attempt.origin.run, aspect) and not @may_have_lost(attempt, aspect) {
          trial.belongs_under(:false_success)
        }
      }
    }
  } by {
    damage_is_on_record(self, trial, attempt, aspect)
  }

  @trials.flat_map(trial => trial.findings())
}

pub fn Sweep.timeout(self) -> Duration {
  @plan.timeout_or(max(min_timeout, (@slowest * timeout_factor).round_up(1s)))
}

// Every run is made through this, so that claims can speak of them.
fn ask<E>(request: Request, run: fn(Request) -> Run fails E) -> Run { run(request) }

fn healthy_run<E>(
  plan: Plan,
  number: Int,
  after_limit: Int?,
  run: fn(Request) -> Run fails E,
) -> Run {
  claim if succeeds { result.ending is :exited(0) }
  claim if succeeds and plan.linger is none { result.work_killed_after is none }
  claim before ask(request, _) { request.limit is none }
  claim if succeeds {
    ask.calls.size == 1 and last ask returned made and identical(result, made)
  }

  timeout = plan.timeout_or(healthy_timeout)
  made = ask(Request { limit: none, timeout, linger: plan.linger_time() }, run)
  if made.ending is not :exited(0) {
    _ = Shelf.hold(:unhealthy, made.output)
    fail Unhealthy {
      number,
      after_limit,
      example: Example { ending: made.ending, message: made.message() },
    }
  }

  if plan.linger is none and made.work_killed_after is some(killed_after) {
    _ = Shelf.hold(:unhealthy, made.output)
    fail UnfinishedWork { number, killed_after }
  }

  made
}

fn Sweep.learn<E>(edit self, run: fn(Request) -> Run fails E) {
  claim has_same_runs(@trials, old @trials) and stay_unpacked(@trials, old @trials)
  claim if succeeds {
    ask.calls.size == 1 and @healthy_runs == old @healthy_runs + 1
  }

  claim if succeeds {
    last healthy_run returned made
      and identical(@baseline.others, old @baseline.others + [made.output])
      and @work_killed_after == (made.work_killed_after else old @work_killed_after)
  }

  made = healthy_run(@plan, @healthy_runs + 1, @latest_limit, run)
  if made.work_killed_after is some(time) { @excuse_killed_work(time) }
  @add_healthy(made)
}

// What a healthy run shows to vary is excused in earlier trials too.
fn Sweep.add_healthy(edit self, made: Run) {
  claim identical(@baseline.others, old @baseline.others + [made.output])
  claim has_same_runs(@trials, old @trials) and stay_unpacked(@trials, old @trials)
  claim @work_killed_after == old @work_killed_after

  @healthy_runs += 1
  @slowest = max(@slowest, made.elapsed)
  @largest_file = max(@largest_file, made.output.largest_file())
  known = @baseline.varying.size
  spec earlier = @baseline
  @baseline.learn(made.output)
  prove every aspect: Aspect {
    if @baseline.is_steady(aspect) { earlier.is_steady(aspect) }
  }

  prove every trial in @trials {
    every attempt in trial.attempts { has_steady_damage(attempt.origin, @baseline) }
  }

  prove every trial in @trials {
    every family in trial.wandering { @baseline.wanderings_of(family) >= 3 }
  }

  if @baseline.varying.size == known { return }
  for edit trial in @trials {
    catch_up(edit trial, proof_only(earlier), @baseline, edit @store)
  }
}

// Applies to a trial what `baseline` has learned since it was `known`.
fn catch_up(edit trial: Trial, known: ProofOnly<Baseline>, baseline: Baseline, edit store: Store) {
  proved require is_faithful(trial, known)
  proved require every aspect in known.varying { baseline.varying.has(aspect) }
  proved require every attempt in trial.attempts { has_steady_damage(attempt.origin, baseline) }
  claim is_faithful(trial, baseline)
  claim trial.limit == old trial.limit and trial.attempts.size == old trial.attempts.size
  claim is_unpacked(trial) or not is_unpacked(old trial)
  claim every index, attempt in trial.attempts {
    attempt.follows((old trial).attempts[index], baseline.varying)
  }

  spec outdated = trial
  trial.erratic = baseline.erratic()
  trial.wandering = baseline.wandering()
  packing.excuse(edit trial, baseline.varying, edit store)
  prove every index, attempt in trial.attempts { is_true_record(attempt, baseline) } by {
    record_stays_true(outdated.attempts[index], known, attempt, baseline)
  }
}

proof fn record_stays_true(before: Attempt, known: Baseline, after: Attempt, baseline: Baseline) {
  require is_true_record(before, known), after.follows(before, baseline.varying)
  require has_steady_damage(before.origin, baseline)
  require every aspect in known.varying { baseline.varying.has(aspect) }
  claim is_true_record(after, baseline)
}

fn Sweep.excuse_killed_work(edit self, time: Duration) {
  proved require @plan.linger is not none
  claim has_same_runs(@trials, old @trials) and stay_unpacked(@trials, old @trials)
  claim @work_killed_after == time

  @work_killed_after = time
  for edit trial in @trials { trial.excuse_killed_work() }
}

spec fn limits_of(trials: [Trial]) -> [Int] { trials.map(trial => trial.limit) }

spec fn has_same_runs(trials: [Trial], earlier: [Trial]) -> Bool {
  claim if result { limits_of(trials) == limits_of(earlier) }
  claim if result {
    trials.sum(trial => trial.attempts.size) == earlier.sum(trial => trial.attempts.size)
  }

  trials.size == earlier.size and every at, trial in trials {
    trial.limit == earlier[at].limit
      and trial.attempts.size == earlier[at].attempts.size
      and every index, attempt in trial.attempts {
        identical(attempt.origin, earlier[at].attempts[index].origin)
      }
  }
}

// Whether each trial that was unpacked still is.
spec fn stay_unpacked(trials: [Trial], earlier: [Trial]) -> Bool {
  trials.size == earlier.size
    and every at, trial in trials { is_unpacked(trial) or not is_unpacked(earlier[at]) }
}

fn Sweep.find_top<E>(edit self, ceiling: Int, run: fn(Request) -> Run fails E) -> Int {
  claim if succeeds { @has_every_run_since(old self) }
  claim if succeeds and (old @trials).is_empty() {
    has_distinct_limits(@trials) and limits_of(@trials).all(tried => tried <= result)
  }

  var limit = min(max(first_probe, @plan.bottom), ceiling)
  loop {
    // The prover doesn't always find this one by itself.
    invariant @has_every_run_since(old self)
    invariant limit > 0 or limit == ceiling
    invariant if (old @trials).is_empty() {
      has_distinct_limits(@trials) and limits_of(@trials).all(tried => tried < limit)
    }

    if @try_limit(limit, run) or limit >= ceiling { return limit }
    limit = min(limit * 2, ceiling)
  }
}

// Tries each limit that hasn't been tried yet, from the top down.
fn Sweep.try_range<E>(edit self, bottom: Int, top: Int, run: fn(Request) -> Run fails E) {
  claim if succeeds { @has_every_run_since(old self) }
  claim if succeeds { has_tried(@trials, bottom, top) }
  claim if succeeds {
    limits_of(@trials).all(tried => tried <= top or limits_of(old @trials).has(tried))
  }

  claim if succeeds and has_distinct_limits(old @trials) { has_distinct_limits(@trials) }

  probed = @trials.map(trial => trial.limit)
  for limit in reverse bottom..top + 1 {
    invariant every other: Int {
      limits_of(@trials).count_of(other)
        == probed.count_of(other)
          + Int(limit <= other <= top and other >= bottom and not probed.has(other))
    }

    if not probed.has(limit) { _ = @try_limit(limit, run) }
  }
}

fn Sweep.sort_trials(edit self) {
  claim is_permutation(limits_of(@trials), limits_of(old @trials))
  claim @runs_on_record() == (old self).runs_on_record() and @healthy_runs == old @healthy_runs
  claim if (old @trials).all(trial => (old self).is_settled(trial)) {
    @trials.all(trial => @is_settled(trial))
  }

  @trials.sort_by(trial => -trial.limit)
}

// Returns whether the command worked every time.
fn Sweep.try_limit<E>(edit self, limit: Int, run: fn(Request) -> Run fails E) -> Bool {
  claim if succeeds { @has_every_run_since(old self) }
  claim if succeeds { limits_of(@trials) == limits_of(old @trials) + [limit] }

  at = @trials.size
  @trials.push(Trial { limit, erratic: @baseline.erratic(), wandering: @baseline.wandering() })
  while @is_open(at) { @advance(at, run) }
  release_if_cleared(@trials[at])
  @trials[at].times(:worked) == @trials[at].attempts.size
}

// Where output varies, most runs may be suspect, which is too many to hold. Healthy runs only ever
// excuse, so a limit that's settled with no false success never comes to have one.
fn release_if_cleared(settled: Trial) {
  if settled.times(:false_success) > 0 { return }
  for index, attempt in settled.attempts {
    if attempt.ending is :exited(0) { _ = Shelf.release(:limited(settled.limit, index)) }
  }
}

// A later healthy run can explain some of a trial's flaws, and leave the others unconfirmed again.
fn Sweep.settle<E>(edit self, run: fn(Request) -> Run fails E) {
  claim limits_of(@trials) == limits_of(old @trials)
  claim if succeeds { @has_every_run_since(old self) }
  claim if succeeds { @trials.all(trial => @is_settled(trial)) }

  var at = 0
  while at < @trials.size {
    if @is_open(at) {
      @advance(at, run)
      at = 0
    } else {
      at += 1
    }
  }
}

fn Sweep.is_open(self, at: Int) -> Bool {
  claim result or @is_settled(@trials[at])

  @trials[at].needs_attempt() or @healthy_runs < @witnesses_needed(@trials[at])
}

fn Sweep.witnesses_needed(self, trial: Trial) -> Int {
  times = trial.times(:false_success)
  if times == 0 { return 0 }
  is_steady = times == trial.attempts.size and @baseline.varying.is_empty()
  if is_steady { witnesses } else { witnesses_against_chance }
}

fn Sweep.advance<E>(edit self, at: Int, run: fn(Request) -> Run fails E) {
  claim limits_of(@trials) == limits_of(old @trials)
  claim if succeeds { @has_every_run_since(old self) }

  if @trials[at].needs_attempt() { @attempt(at, run) } else { @learn(run) }
}

fn Sweep.attempt<E>(edit self, at: Int, run: fn(Request) -> Run fails E) {
  claim limits_of(@trials) == limits_of(old @trials)
  claim if succeeds { @has_every_run_since(old self) }
  claim before Sweep.add_limited(_, place, made) {
    place == at
      and last ask(request, _) returned answer
      and request.limit == (old @trials)[at].limit
      and identical(made, answer)
  }

  claim if succeeds { Sweep.add_limited.calls.size == 1 }

  limit = @trials[at].limit
  request = Request {
    limit,
    timeout: @timeout(),
    linger: @plan.linger_time(),
    max_file_bytes: @largest_file + spare_file_bytes,
  }

  @unpack(at)
  @add_limited(at, ask(request, run))

  // If the cause is the date or a slow machine and not the limit, a healthy run now will show it
  // too.
  if @trials[at].is_suspect() { @learn(run) }

  // This comes last, so that what that run has excused can't crowd out real damage.
  @abridge_latest(at)
  @pack(at)
}

fn Sweep.unpack(edit self, at: Int) {
  claim has_same_runs(@trials, old @trials) and stay_unpacked(@trials, old @trials)
  claim is_unpacked(@trials[at])

  packing.unpack(edit @trials[at])
  packing.excuse(edit @trials[at], @baseline.varying, edit @store)
}

fn Sweep.pack(edit self, at: Int) {
  proved require 0 <= at < @trials.size and is_unpacked(@trials[at])
  claim limits_of(@trials) == limits_of(old @trials)
  claim @runs_on_record() == (old self).runs_on_record()

  spec whole = @trials[at]
  packing.pack(edit @trials[at], edit @store)
  prove every index, attempt in @trials[at].attempts {
    attempt.in_full() == whole.attempts[index].at_hand() and is_true_record(attempt, @baseline)
  }
}

fn Sweep.add_limited(edit self, at: Int, made: Run) {
  proved require 0 <= at < @trials.size and is_unpacked(@trials[at])
  claim is_unpacked(@trials[at])
  claim limits_of(@trials) == limits_of(old @trials)
  claim @runs_on_record() == (old self).runs_on_record() + 1 and @healthy_runs == old @healthy_runs
  claim @trials[at].attempts.last() is some(added)
    and identical(added.origin.run, made)
    and added.origin.differences
      == if made.ending is :exited(0) { (old @baseline).unexplained(made.output) } else { [] }

  // A run is set aside with its own output, under the place that it has in the record.
  claim before Shelf.hold(id, output) {
    id == :limited((old @trials)[at].limit, (old @trials)[at].attempts.size)
      and identical(output, made.output)
  }

  limit = @trials[at].limit
  @latest_limit = limit
  differences = if made.ending is :exited(0) { @baseline.unexplained(made.output) } else { [] }
  should_finish = made.ending is :exited(0) and @work_killed_after is none
  spec origin = Origin { limit, run: made, differences }
  @trials[at].attempts.push(Attempt {
    ending: made.ending,
    message: made.message(),
    differences: :unpacked(differences),
    work_killed_after: if should_finish { made.work_killed_after } else { none },
    origin: proof_only(origin),
  })

  index = @trials[at].attempts.size - 1
  if @trials[at].may_be_example(index) { _ = Shelf.hold(:limited(limit, index), made.output) }
}

fn Sweep.abridge_latest(edit self, at: Int) {
  proved require 0 <= at < @trials.size and is_unpacked(@trials[at])
  claim has_same_runs(@trials, old @trials) and stay_unpacked(@trials, old @trials)

  latest = @trials[at].attempts.size - 1
  edit attempt = @trials[at].attempts[latest]
  aspects = aspects_of(attempt.at_hand().first_items(max_remembered_aspects))
  earlier = replace(edit @latest_aspects, aspects)
  spec whole = attempt
  prove is_true_record(whole, @baseline)
  attempt.abridge(earlier)

  prove every one in whole.at_hand() {
    attempt.at_hand().has(one) or is_crowded_out(one, attempt, @baseline)
  }

  prove is_true_record(attempt, @baseline)
}
