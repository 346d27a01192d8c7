// All that a sweep remembers of its runs, and the findings that follow from that.
//
// The baseline learns from each healthy run, so what's kept of the limited runs keeps changing. The
// claims here say that it stays true to those runs, however it's excused, abridged and packed.
import ./attempts { Attempt, Origin, are_alike, aspects_of, is_from }
import ./baseline { Baseline }
import ./bundles { Store }
import ./outputs { Aspect, Difference, Output }
import ./packing { hides_nothing, is_unpacked }
import ./runs { Outcome, Run }
import ./trials { Finding, Trial }

// To remember every difference of a badly damaged run would double the memory that it takes.
const max_remembered_aspects = 100_000

pub type Ledger {
  pub readonly baseline: Baseline,
  pub readonly healthy_runs: Int = 1,
  pub readonly work_killed_after: Duration?,  // none unless some healthy run's work was killed
  pub readonly trials: List<Trial> = [],
  latest_aspects: Set<Aspect> = Set(),  // in which the latest limited run differed, unabridged
  store: Store = Store.new(),           // for the trials that are packed
}
  claim @healthy_runs == 1 + @baseline.others.size
  claim every trial in @trials { is_faithful(trial, @baseline) }
  // Killed work is held against just the runs that exited with 0, until a healthy run has some.
  claim every trial in @trials {
    every attempt in trial.attempts {
      (attempt.work_killed_after is not none)
        == (@work_killed_after is none and is_cut_short(attempt.origin.run))
    }
  }

pub fn Ledger.new(take first_healthy: Run) -> Ledger {
  claim result.trials.is_empty() and result.healthy_runs == 1
  claim result.work_killed_after == (old first_healthy).work_killed_after

  Ledger {
    work_killed_after: first_healthy.work_killed_after,
    baseline: Baseline.new(take first_healthy.output),
  }
}

// What a healthy run shows to vary is excused in earlier trials too.
pub fn Ledger.add_healthy(edit self, made: Run) {
  claim identical(@baseline.others, old @baseline.others + [made.output])
  claim has_same_runs(@trials, old @trials) and stay_unpacked(@trials, old @trials)
  claim @work_killed_after == (made.work_killed_after else old @work_killed_after)

  if made.work_killed_after is some(time) { @allow_killed_work(time) }
  @learn(made.output)
}

fn Ledger.allow_killed_work(edit self, time: Duration) {
  claim has_same_runs(@trials, old @trials) and stay_unpacked(@trials, old @trials)
  claim @work_killed_after == time

  @work_killed_after = time
  for edit trial in @trials { clear_killed_work(edit trial) }
}

fn clear_killed_work(edit trial: Trial) {
  claim identical(trial, Trial { ..old trial, attempts: trial.attempts })
  claim trial.attempts.size == old trial.attempts.size
  claim every at, attempt in old trial.attempts {
    identical(trial.attempts[at], Attempt { ..attempt, work_killed_after: none })
  }

  for edit attempt in trial.attempts { attempt.work_killed_after = none }
}

fn Ledger.learn(edit self, healthy: Output) {
  claim identical(@baseline.others, old @baseline.others + [healthy])
  claim has_same_runs(@trials, old @trials) and stay_unpacked(@trials, old @trials)
  claim @work_killed_after == old @work_killed_after
  claim every at, trial in @trials {
    every index, attempt in trial.attempts {
      attempt.follows((old @trials)[at].attempts[index], @baseline.varying)
    }
  }

  @healthy_runs += 1
  known = @baseline.varying.size
  spec earlier = @baseline
  @baseline.learn(healthy)
  prove every aspect: Aspect {
    if @baseline.is_steady(aspect) { earlier.is_steady(aspect) }
  }

  prove every trial in @trials {
    every attempt in trial.attempts { has_steady_damage(attempt.origin, @baseline) }
  }

  prove every trial in @trials {
    every family in trial.wandering { @baseline.wanderings_of(family) >= 3 }
  }

  if @baseline.varying.size == known { return }
  for edit trial in @trials {
    spec outdated = trial
    trial.erratic = @baseline.erratic()
    trial.wandering = @baseline.wandering()
    packing.excuse(edit trial, @baseline.varying, edit @store)
    prove every index, attempt in trial.attempts { is_true_record(attempt, @baseline) } by {
      record_stays_true(outdated.attempts[index], earlier, attempt, @baseline)
    }
  }
}

pub fn Ledger.add_trial(edit self, limit: Int) {
  claim limits_of(@trials) == limits_of(old @trials) + [limit]
  claim @runs_on_record() == (old self).runs_on_record()

  @trials.push(Trial { limit, erratic: @baseline.erratic(), wandering: @baseline.wandering() })
}

// Adds a run to the trial at `at`, and leaves that unpacked until `compact` is called.
pub fn Ledger.add_limited(edit self, at: Int, made: Run) {
  proved require 0 <= at < @trials.size
  claim is_unpacked(@trials[at])
  claim limits_of(@trials) == limits_of(old @trials)
  claim @runs_on_record() == (old self).runs_on_record() + 1 and @healthy_runs == old @healthy_runs
  claim @trials[at].attempts.last() is some(added)
    and identical(added.origin.run, made)
    and added.origin.differences
      == if made.ending is :exited(0) { (old @baseline).unexplained(made.output) } else { [] }

  @unpack(at)
  differences = if made.ending is :exited(0) { @baseline.unexplained(made.output) } else { [] }
  should_finish = made.ending is :exited(0) and @work_killed_after is none
  spec origin = Origin { limit: @trials[at].limit, run: made, differences }
  @trials[at].attempts.push(Attempt {
    ending: made.ending,
    message: made.message(),
    differences: :unpacked(differences),
    work_killed_after: if should_finish { made.work_killed_after } else { none },
    origin: proof_only(origin),
  })
}

fn Ledger.unpack(edit self, at: Int) {
  proved require 0 <= at < @trials.size
  claim has_same_runs(@trials, old @trials) and stay_unpacked(@trials, old @trials)
  claim is_unpacked(@trials[at])

  spec packed = @trials[at]
  packing.unpack(edit @trials[at])
  packing.excuse(edit @trials[at], @baseline.varying, edit @store)
  prove every index, attempt in @trials[at].attempts { is_true_record(attempt, @baseline) } by {
    record_stays_true(packed.attempts[index], @baseline, attempt, @baseline)
  }
}

// Abridges the run that was last added to the trial at `at`, and packs the trial.
pub fn Ledger.compact(edit self, at: Int) {
  proved require 0 <= at < @trials.size and is_unpacked(@trials[at])
  claim limits_of(@trials) == limits_of(old @trials)
  claim @runs_on_record() == (old self).runs_on_record()

  @abridge_latest(at)
  spec whole = @trials[at]
  packing.pack(edit @trials[at], edit @store)
  prove every index, attempt in @trials[at].attempts {
    attempt.in_full() == whole.attempts[index].at_hand() and is_true_record(attempt, @baseline)
  }
}

fn Ledger.abridge_latest(edit self, at: Int) {
  proved require 0 <= at < @trials.size and is_unpacked(@trials[at])
  claim has_same_runs(@trials, old @trials) and stay_unpacked(@trials, old @trials)

  latest = @trials[at].attempts.size - 1
  edit attempt = @trials[at].attempts[latest]
  aspects = aspects_of(attempt.at_hand().first_items(max_remembered_aspects))
  earlier = replace(edit @latest_aspects, aspects)
  spec whole = attempt
  prove is_true_record(whole, @baseline)
  attempt.abridge(earlier)

  prove every one in whole.at_hand() {
    attempt.at_hand().has(one) or is_crowded_out(one, attempt, @baseline)
  }

  prove is_true_record(attempt, @baseline)
}

// Puts the highest limit first.
pub fn Ledger.sort_trials(edit self) {
  claim is_permutation(limits_of(@trials), limits_of(old @trials))
  claim @runs_on_record() == (old self).runs_on_record()
  claim identical(self, Ledger { ..old self, trials: @trials })
  claim every trial in @trials { (old @trials).any(other => identical(other, trial)) }

  @trials.sort_by(trial => -trial.limit)
}

pub fn Ledger.findings(self) -> List<Finding> {
  claim every found in result { @trials.any(trial => trial.bears_out(found)) }
  claim every trial in @trials {
    every outcome: Outcome {
      if trial.belongs_under(outcome) { lists(result, trial.limit, outcome) }
    }
  }

  claim every trial in @trials {
    trial.attempts.is_empty() or result.any(found => found.limit == trial.limit)
  }

  // A run that claimed success with damage to a steady part is reported, and so is one that hung or
  // died. These speak of the run itself, and not of what was kept of it.
  claim every trial in @trials {
    every attempt in trial.attempts {
      every aspect: Aspect {
        if @is_plainly_damaged(attempt.origin.run, aspect) and not @may_have_lost(attempt, aspect) {
          lists(result, trial.limit, :false_success)
        }
      }
    }
  }

  claim every trial in @trials {
    every attempt in trial.attempts {
      (attempt.origin.run.ending is not :stopped(_) or lists(result, trial.limit, :hung))
        and (attempt.origin.run.ending is not :killed(_) | :reported_crash(_)
          or lists(result, trial.limit, :crashed))
    }
  }

  // Work that was cut short is never passed over, and never blamed if a healthy run's was too.
  claim if @work_killed_after is none {
    every trial in @trials {
      if trial.attempts.any(attempt => is_cut_short(attempt.origin.run)) {
        result.any(
          found => found.limit == trial.limit
            and found.outcome == :false_success
            and found.example.work_killed_after is not none
        )
      }
    }
  } else {
    result.all(found => found.example.work_killed_after is none)
  }

  // A limit with a flaw is listed under nothing harmless.
  claim if has_distinct_limits(@trials) {
    every one in result {
      every other in result {
        one.limit != other.limit or one.outcome.is_flaw == other.outcome.is_flaw
      }
    }
  }

  // Every false success has evidence, and none of it is in a part that has varied.
  claim every found in result {
    (found.outcome != :false_success or found.example.has_evidence())
      and found.example.damage.all(one => not @baseline.varying.has(one.aspect))
  }

  proof limits_differ(@trials)
  prove every trial in @trials {
    every attempt in trial.attempts {
      every aspect: Aspect {
        if @is_plainly_damaged(attempt.origin.run, aspect) and not @may_have_lost(attempt, aspect) {
          trial.belongs_under(:false_success)
        }
      }
    }
  } by {
    damage_is_on_record(self, trial, attempt, aspect)
  }

  @trials.flat_map(trial => trial.findings())
}

// --- The terms that the claims use ---

spec fn is_cut_short(made: Run) -> Bool {
  made.ending is :exited(0) and made.work_killed_after is not none
}

spec fn is_faithful(trial: Trial, baseline: Baseline) -> Bool {
  (every subject in trial.erratic { baseline.surprises_in(subject) >= 3 })
    and (every family in trial.wandering { baseline.wanderings_of(family) >= 3 })
    and trial.attempts.all(
      attempt => attempt.origin.limit == trial.limit and is_true_record(attempt, baseline)
    )
    and hides_nothing(trial)
}

// Whether an attempt has its run's ending and just those of its differences that aren't excused,
// apart from any that were dropped behind others like them.
spec fn is_true_record(attempt: Attempt, baseline: Baseline) -> Bool {
  origin = attempt.origin
  attempt.ending == origin.run.ending
    and attempt.at_hand()
      .all(one => origin.differences.has(one) and not baseline.varying.has(one.aspect))
    and attempt.in_full().all(one => origin.differences.has(one))
    and origin.differences.all(
      one => attempt.in_full().has(one)
        or baseline.varying.has(one.aspect)
        or is_crowded_out(one, attempt, baseline)
    )
    and has_steady_damage(origin, baseline)
}

spec fn is_crowded_out(one: Difference, attempt: Attempt, baseline: Baseline) -> Bool {
  attempt.is_abridged
    and attempt.origin.differences.any(
      other => are_alike(other, one)
        and (attempt.in_full().has(other) or baseline.varying.has(other.aspect))
    )
}

spec fn has_steady_damage(origin: Origin, baseline: Baseline) -> Bool {
  every aspect: Aspect {
    if origin.run.ending is :exited(0)
        and outputs.is_damaged_in(baseline.reference, origin.run.output, aspect)
        and baseline.is_steady(aspect) {
      origin.differences.any(one => one.aspect == aspect)
    }
  }
}

spec fn lists(findings: [Finding], limit: Int, outcome: Outcome) -> Bool {
  findings.any(found => found.limit == limit and found.outcome == outcome)
}

// Whether this one run is enough to show a false success.
spec fn Ledger.is_plainly_damaged(self, made: Run, aspect: Aspect) -> Bool {
  made.ending is :exited(0)
    and outputs.is_damaged_in(@baseline.reference, made.output, aspect)
    and @baseline.is_steady(aspect)
    and @baseline.wanderings_of(aspect.family()) < 3
    and (aspect.family_across_files() is not some(wider) or @baseline.wanderings_of(wider) < 3)
    and (aspect.property is :contents(:line_count | :word_tally | :block | :halved_text_bytes, _)
      or (aspect.property is :contents(:line_tally, _)
        and @baseline.surprises_in(aspect.subject) < 3))
}

// Whether the run had too many differences to keep, and one of this kind has since been excused.
spec fn Ledger.may_have_lost(self, attempt: Attempt, aspect: Aspect) -> Bool {
  attempt.is_abridged
    and aspect.property is :contents(check, _)
    and attempt.origin.differences.any(
      one => is_from(one, aspect.subject, check) and @baseline.varying.has(one.aspect)
    )
}

pub spec fn Ledger.runs_on_record(self) -> Int {
  @healthy_runs + @trials.sum(trial => trial.attempts.size)
}

pub spec fn limits_of(trials: [Trial]) -> [Int] { trials.map(trial => trial.limit) }

pub spec fn has_same_runs(trials: [Trial], earlier: [Trial]) -> Bool {
  claim if result { limits_of(trials) == limits_of(earlier) }
  claim if result {
    trials.sum(trial => trial.attempts.size) == earlier.sum(trial => trial.attempts.size)
  }

  trials.size == earlier.size and every at, trial in trials {
    trial.limit == earlier[at].limit
      and trial.attempts.size == earlier[at].attempts.size
      and every index, attempt in trial.attempts {
        identical(attempt.origin, earlier[at].attempts[index].origin)
      }
  }
}

// Whether each trial that was unpacked still is.
pub spec fn stay_unpacked(trials: [Trial], earlier: [Trial]) -> Bool {
  trials.size == earlier.size
    and every at, trial in trials { is_unpacked(trial) or not is_unpacked(earlier[at]) }
}

pub spec fn has_distinct_limits(trials: [Trial]) -> Bool {
  every limit: Int { limits_of(trials).count_of(limit) <= 1 }
}

// --- Lemmas ---

proof fn record_stays_true(before: Attempt, known: Baseline, after: Attempt, baseline: Baseline) {
  require is_true_record(before, known), after.follows(before, baseline.varying)
  require has_steady_damage(before.origin, baseline)
  require every aspect in known.varying { baseline.varying.has(aspect) }
  claim is_true_record(after, baseline)
}

proof fn damage_is_on_record(ledger: Ledger, trial: Trial, attempt: Attempt, aspect: Aspect) {
  require is_faithful(trial, ledger.baseline), trial.attempts.any(one => identical(one, attempt))
  require ledger.is_plainly_damaged(attempt.origin.run, aspect),
    not ledger.may_have_lost(attempt, aspect)
  claim trial.belongs_under(:false_success)

  prove attempt.origin.differences.any(one => one.aspect == aspect)

  // A packed run is known to be damaged, and any other has damage of this kind at hand.
  prove attempt.is_packed() or attempt.at_hand().any(one => one.aspect.family() == aspect.family())
  prove trial.is_damaged(attempt)
}

proof fn limits_differ(trials: [Trial]) {
  claim if has_distinct_limits(trials) {
    every at in 0..trials.size {
      every earlier in 0..at { trials[earlier].limit != trials[at].limit }
    }
  }
}
