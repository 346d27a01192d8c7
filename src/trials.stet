// All the runs at one limit, and what they show together.
import ./bundles { Bundle, Store }
import ./contents { Check }
import ./outputs { Aspect, Difference, Family, Subject }
import ./runs { Ending, Outcome, Run }

pub const sightings_to_confirm = 3
pub const max_attempts = 10

// With thousands of places to fall in, a chance difference can hit one of them three times in ten.
const sightings_if_wandering = 5

// What's kept of one run. `differences` has those that no healthy run has shown so far. Likewise,
// `work_killed_after` is only kept for a success, and while no healthy run's work has been killed.
pub data Attempt {
  ending: Ending,
  message: Text? = none,
  differences: List<Difference> = [],
  work_killed_after: Duration? = none,
  is_abridged: Bool = false,  // Some were dropped, so excusing the rest doesn't clear the run.
  packed: Bundle? = none,     // If it's packed, this has them all, and `differences` just a few.
  origin: ProofOnly<Origin> = proof_only(Origin {}),
}

// All of the differences that are kept. A bundle still has those that were excused after it was
// made.
pub spec fn Attempt.record(self) -> [Difference] {
  if @packed is some(bundle) { bundle.contents() } else { @differences }
}

pub fn Attempt.has_evidence(self) -> Bool {
  not @differences.is_empty() or @work_killed_after is not none
}

// For proofs, the run that an attempt stands for, and its unexplained differences when it was made.
pub data Origin { limit: Int? = none, run: Run = Run {}, differences: List<Difference> = [] }

const max_kept_per_check = 200

pub spec fn is_from(one: Difference, subject: Subject, check: Check) -> Bool {
  one.aspect.subject == subject and one.aspect.property is :contents(its, _) and its == check
}

// Whether two differences come from the same check of the same stream or file.
pub spec fn are_alike(one: Difference, other: Difference) -> Bool {
  other.aspect.property is :contents(check, _) and is_from(one, other.aspect.subject, check)
}

// Differences compete to be kept if they have the same subject and check, and either both or
// neither are in `earlier`.
spec fn is_in_group(one: Difference, group: (Subject, Check, Bool), earlier: Set<Aspect>) -> Bool {
  is_from(one, group.0, group.1) and earlier.has(one.aspect) == group.2
}

spec fn are_rivals(one: Difference, other: Difference, earlier: Set<Aspect>) -> Bool {
  other.aspect.property is :contents(check, _)
    and is_in_group(one, (other.aspect.subject, check, earlier.has(other.aspect)), earlier)
}

// The differences that have fewer than 200 rivals ahead of them.
spec fn first_of_each_kind(all: [Difference], earlier: Set<Aspect>) -> [Difference] {
  claim every one in result { all.has(one) }
  claim every one in all {
    result.has(one) or result.count(other => are_rivals(other, one, earlier)) >= 200
  }

  last = all.last() else return []
  before = first_of_each_kind(all[..all.size - 1], earlier)
  if before.count(one => are_rivals(one, last, earlier)) < 200 { before + [last] } else { before }
}

pub fn aspects_of(differences: [Difference]) -> Set<Aspect> {
  Set.of(differences.map(one => one.aspect))
}

// A million missing lines say no more than the first few hundred do, and take far more memory.
// `earlier` has the aspects in which the run before differed. Chance seldom strikes the same place
// twice, so there's separate room for those.
pub fn Attempt.abridge(edit self, earlier: Set<Aspect>) {
  claim @ending == old @ending and @message == old @message and identical(@origin, old @origin)
  claim @work_killed_after == old @work_killed_after and identical(@packed, old @packed)
  claim @differences == first_of_each_kind(old @differences, earlier)
  claim @is_abridged == (old @is_abridged or @differences != old @differences)

  // No kind of damage to any stream or file is lost, and nothing new crowds out what has recurred.
  claim every one in old @differences {
    @differences.has(one) or @differences.count(other => are_rivals(other, one, earlier)) >= 200
  }

  claim every one in old @differences {
    @differences.has(one) or (@is_abridged and @differences.any(other => are_alike(other, one)))
  }

  var counts = Map<(Subject, Check, Bool), Int>(), kept = List<Difference>()
  for at, one in @differences {
    invariant kept == first_of_each_kind(@differences[..at], earlier)
    invariant kept.size <= at and (kept.size < at or kept == @differences[..at])
    invariant every group: (Subject, Check, Bool) {
      (counts.get(group) else 0) == kept.count(other => is_in_group(other, group, earlier))
        and (counts.get(group) else 0) <= 200
    }

    if one.aspect.property is :contents(check, _) {
      edit count = counts.get_or_insert((one.aspect.subject, check, earlier.has(one.aspect)), 0)
      if count == max_kept_per_check { continue }
      count += 1
    }

    kept.push(one)
  }

  if kept.size < @differences.size { @is_abridged = true }
  @differences = kept
}

// `erratic` has the streams and files in which a line may be repeated by chance, and `wandering`
// has the checks that may fail anywhere by chance.
pub data Trial {
  limit: Int,
  attempts: List<Attempt> = [],
  erratic: Set<Subject> = Set(),
  wandering: Set<Family> = Set(),
}

// What a report shows of one run.
pub data Example {
  ending: Ending,
  message: Text? = none,
  damage: List<Difference> = [],
  work_killed_after: Duration? = none,
}

pub spec fn Example.has_evidence(self) -> Bool {
  not @damage.is_empty() or @work_killed_after is not none
}

// An outcome that `times` of a limit's runs had.
pub data Finding {
  limit: Int,
  outcome: Outcome,
  times: Int,
  out_of: Int,
  example: Example,
  example_index: Int,  // which of the limit's runs that is
}

pub fn Finding.is_unconfirmed(self) -> Bool {
  claim result == (@outcome is :crashed | :hung | :false_success and @times < 3)

  @outcome.is_flaw and @times < sightings_to_confirm
}

spec fn Trial.sightings(self, aspect: Aspect) -> Int {
  @attempts.count(attempt => attempt.shows(aspect))
}

// Whether a run's output counts as damaged, given the limit's other runs.
pub spec fn Trial.is_damaged(self, attempt: Attempt) -> Bool {
  attempt.differences.any(one => @counts(one.aspect))
}

spec fn Trial.counts(self, aspect: Aspect) -> Bool {
  if aspect.is_among(@wandering) {
    @sightings(aspect) >= 5
  } else {
    aspect.is_conclusive()
      or (aspect.property is :contents(:line_tally, _) and not @erratic.has(aspect.subject))
      or @sightings(aspect) >= 3
  }
}

pub spec fn Trial.had(self, attempt: Attempt, outcome: Outcome) -> Bool {
  is_spoiled = @is_damaged(attempt) or attempt.work_killed_after is not none
  runs.fits(attempt.ending, outcome)
    and (attempt.ending is not :exited(0) or is_spoiled == (outcome == :false_success))
}

pub spec fn Trial.has_flaw(self) -> Bool {
  @attempts.any(one => @had(one, :crashed) or @had(one, :hung) or @had(one, :false_success))
}

// A limit belongs under each flaw that it showed, or else under each harmless outcome.
pub spec fn Trial.belongs_under(self, outcome: Outcome) -> Bool {
  @attempts.any(attempt => @had(attempt, outcome))
    and (outcome is :crashed | :hung | :false_success or not @has_flaw())
}

// Whether all that a finding says is true of this limit's runs.
pub spec fn Trial.bears_out(self, found: Finding) -> Bool {
  found.limit == @limit
    and @belongs_under(found.outcome)
    and found.times == @attempts.count(attempt => @had(attempt, found.outcome))
    and found.out_of == @attempts.size
    and (found.outcome != :false_success or found.example.has_evidence())
    and (found.example.work_killed_after is not none)
      == (found.outcome == :false_success
        and @attempts.any(one => one.work_killed_after is not none))
    and @attempts.get(found.example_index) is some(shown)
    and @had(shown, found.outcome)
    and found.example.ending == shown.ending
    and found.example.message == shown.message
    and found.example.damage.all(one => shown.differences.has(one))
}

// The aspects in which each run differed. A run may have thousands, too many to search for each.
fn Trial.index(self) -> List<Set<Aspect>> {
  claim @is_indexed_by(result)

  @attempts.map(attempt => aspects_of(attempt.differences))
}

spec fn Trial.is_indexed_by(self, index: [Set<Aspect>]) -> Bool {
  every aspect: Aspect {
    index.count(aspects => aspects.has(aspect)) == @sightings(aspect)
  }
}

// A repeated line is only put down to chance where healthy runs keep repeating lines too.
fn Trial.is_damage(self, aspect: Aspect, index: [Set<Aspect>]) -> Bool {
  sightings = index.count(aspects => aspects.has(aspect))
  if aspect.is_among(@wandering) { return sightings >= sightings_if_wandering }
  aspect.is_conclusive()
    or (aspect.is_line_tally() and not @erratic.has(aspect.subject))
    or sightings >= sightings_to_confirm
}

// Returns the outcome of each run, in order.
fn Trial.outcomes(self) -> List<Outcome> {
  claim result.size == @attempts.size
  claim every at, attempt in @attempts {
    every outcome: Outcome { (result[at] == outcome) == @had(attempt, outcome) }
  }

  claim every outcome: Outcome {
    result.count(one => one == outcome) == @attempts.count(attempt => @had(attempt, outcome))
  }

  index = @index()
  @attempts.map(
    attempt => runs.classify(
      attempt.ending,
      attempt.work_killed_after is not none
        or attempt.differences.any(one => @is_damage(one.aspect, index)),
    )
  )
}

pub fn Trial.times(self, outcome: Outcome) -> Int {
  claim result == @attempts.count(attempt => @had(attempt, outcome))

  @outcomes().count(one => one == outcome)
}

// Returns none if the limit isn't to be listed under this outcome. One flawed run is enough to keep
// it from being listed as harmless.
pub fn Trial.finding(self, outcome: Outcome) -> Finding? {
  claim if result is some(found) { found.limit == @limit and found.outcome == outcome }
  claim (result is not none) == @belongs_under(outcome)
  claim if result is some(found) { @bears_out(found) }

  // A single run that hung, or died of a signal, is listed, and the limit never as harmless.
  claim if @attempts.any(attempt => attempt.ending is :stopped(_)) {
    (outcome != :hung or result is not none) and (outcome.is_flaw or result is none)
  }

  claim if @attempts.any(attempt => attempt.ending is :killed(_)) {
    (outcome != :crashed or result is not none) and (outcome.is_flaw or result is none)
  }

  // A single success with damaged output is reported, and the limit is never said to have worked.
  claim every attempt in @attempts {
    if attempt.ending is :exited(0)
        and attempt.differences.any(
          one => one.aspect.is_conclusive() and not one.aspect.is_among(@wandering)
        ) {
      (outcome != :false_success or result is not none) and (outcome != :worked or result is none)
    }
  }

  // So is one that repeated a steady line, unless that happens by chance there.
  claim every attempt in @attempts {
    every one in attempt.differences {
      if attempt.ending is :exited(0)
          and one.aspect.property is :contents(:line_tally, _)
          and not @erratic.has(one.aspect.subject)
          and not one.aspect.is_among(@wandering) {
        (outcome != :false_success or result is not none) and (outcome != :worked or result is none)
      }
    }
  }

  // The same damage in five runs is reported, whatever healthy runs do elsewhere.
  claim every attempt in @attempts {
    if attempt.ending is :exited(0)
        and attempt.differences.any(one => @sightings(one.aspect) >= 5) {
      (outcome != :false_success or result is not none) and (outcome != :worked or result is none)
    }
  }

  // And it takes that to blame the limit for what healthy runs keep doing in one place or another.
  claim if result is some(found) {
    every one in found.example.damage {
      not one.aspect.is_among(@wandering) or @sightings(one.aspect) >= 5
    }
  }

  // A single run that reported a crash is listed as one, and the limit never as an honest failure.
  claim if @attempts.any(attempt => attempt.ending is :reported_crash(_)) {
    (outcome != :crashed or result is not none) and (outcome != :failed_honestly or result is none)
  }

  // A false success takes a difference, or killed work, that no healthy run has explained.
  claim if result is some(found) and outcome == :false_success {
    found.example.ending is :exited(0) and @attempts.any(attempt => attempt.has_evidence())
  }

  outcomes = @outcomes()
  if not outcome.is_flaw and outcomes.any(one => one.is_flaw) { return none }
  example_index = try outcomes.find(outcome)
  first = @attempts[example_index]
  index = @index()
  damage = first.differences.filter(one => @is_damage(one.aspect, index))

  // Work that was cut short is always shown, even if the first of these runs had none.
  killed = @attempts.first_where(one => one.work_killed_after is not none)
  example = Example {
    ending: first.ending,
    message: first.message,
    damage,
    work_killed_after: if outcome is :false_success { killed?.work_killed_after } else { none },
  }

  Finding {
    limit: @limit,
    outcome,
    times: @times(outcome),
    out_of: @attempts.size,
    example,
    example_index,
  }
}

pub fn Trial.findings(self) -> List<Finding> {
  claim every found in result { @bears_out(found) }
  claim every outcome: Outcome {
    if @belongs_under(outcome) { result.any(found => found.outcome == outcome) }
  }

  // A limit that was tried is never left out.
  claim if not @attempts.is_empty() { not result.is_empty() }

  Outcome.all.filter_map(outcome => @finding(outcome))
}

// Whether the latest run had a flaw, or a difference that may turn out to be one.
pub fn Trial.is_suspect(self) -> Bool {
  latest = @attempts.last() else return false
  runs.classify(latest.ending, is_damaged: latest.has_evidence()).is_flaw
}

// Whether this run is, or may come to be, the example of a flaw. That's the first run to have the
// flaw, but a false success may be excused later, and then the next takes its place.
pub fn Trial.may_be_example(self, index: Int) -> Bool {
  attempt = @attempts[index]
  if attempt.ending is :exited(0) { return attempt.has_evidence() }
  outcome = runs.classify(attempt.ending, is_damaged: false)
  outcome.is_flaw
    and @attempts[..index].all(one => runs.classify(one.ending, is_damaged: false) != outcome)
}

pub fn Trial.needs_attempt(self) -> Bool {
  claim if @attempts.is_empty() { result }
  claim if result { @attempts.size < max_attempts }

  // A flaw is only left unconfirmed after ten runs.
  claim every outcome: Outcome {
    if outcome.is_flaw and 0 < @times(outcome) < 3 and @attempts.size < 10 { result }
  }

  // Nor does a limit pass before then on a run with a difference, even one that has been dropped.
  claim if @attempts.last() is some(last) and @had(last, :worked) and @attempts.size < 10 {
    result or (last.differences.is_empty() and not last.is_abridged)
  }

  latest = @attempts.last() else return true
  if @attempts.size >= max_attempts { return false }
  outcomes = @outcomes()
  may_repeat =
    outcomes.last() == :worked and (latest.is_abridged or not latest.differences.is_empty())
  may_repeat
    or Outcome.all.any(
      outcome => outcome.is_flaw
        and 0 < outcomes.count(one => one == outcome) < sightings_to_confirm
    )
}

// Forgets the differences that healthy runs have shown since.
pub fn Trial.excuse(edit self, varying: Set<Aspect>) {
  claim every attempt in @attempts {
    every one in attempt.differences { not varying.has(one.aspect) }
  }

  // Every other difference stays.
  claim @attempts.size == old @attempts.size
  claim every at, attempt in old @attempts {
    every one in attempt.differences {
      varying.has(one.aspect) or @attempts[at].differences.has(one)
    }
  }

  // And nothing else changes.
  claim @limit == old @limit
    and identical(@erratic, old @erratic)
    and identical(@wandering, old @wandering)
  claim every at, attempt in old @attempts {
    @attempts[at].ending == attempt.ending
      and identical(@attempts[at].origin, attempt.origin)
      and @attempts[at].is_abridged == attempt.is_abridged
      and @attempts[at].work_killed_after == attempt.work_killed_after
      and identical(@attempts[at].packed, attempt.packed)
      and @attempts[at].differences.all(one => attempt.differences.has(one))
  }

  for edit attempt in @attempts {
    attempt.differences.retain(one => not varying.has(one.aspect))
  }
}

// A healthy run has left work running too.
pub fn Trial.excuse_killed_work(edit self) {
  claim identical(self, Trial { ..old self, attempts: @attempts })
  claim @attempts.size == old @attempts.size
  claim every at, attempt in old @attempts {
    identical(@attempts[at], Attempt { ..attempt, work_killed_after: none })
  }

  for edit attempt in @attempts { attempt.work_killed_after = none }
}

pub spec fn Trial.is_unpacked(self) -> Bool { @attempts.all(attempt => attempt.packed is none) }

// Whether each packed run is still seen to be damaged, so that its bundle hides no false success.
pub spec fn Trial.hides_nothing(self) -> Bool {
  @attempts.all(attempt => attempt.packed is none or @is_damaged(attempt))
}

// Whether a trial has the same runs as before, and their records have lost nothing but what varies.
pub spec fn Trial.follows(self, earlier: Trial, varying: Set<Aspect>) -> Bool {
  identical(self, Trial { ..earlier, attempts: @attempts })
    and @attempts.size == earlier.attempts.size
    and every at, attempt in @attempts { attempt.follows(earlier.attempts[at], varying) }
}

pub spec fn Attempt.follows(self, earlier: Attempt, varying: Set<Aspect>) -> Bool {
  identical(self, Attempt { ..earlier, differences: @differences, packed: @packed })
    and earlier.record().all(one => varying.has(one.aspect) or @record().has(one))
    and @record().all(one => earlier.record().has(one))
    and @differences.all(
      one => (earlier.record().has(one) or earlier.differences.has(one))
        and not varying.has(one.aspect)
    )
}

// Packs the records of the damaged runs. What stays at hand is all that a report needs: the first
// damage to each stream or file, in every run that has it, so that it's seen as often as before.
pub fn Trial.pack(edit self, edit store: Store) {
  proved require @is_unpacked()
  claim @follows(old self, Set()) and @hides_nothing()
  claim every at, attempt in @attempts { attempt.record() == (old @attempts)[at].differences }

  leading = @leading_damage()
  spec whole = self
  for edit attempt in @attempts { attempt.pack(leading, edit store) }
  prove every aspect in leading { @sightings(aspect) == whole.sightings(aspect) } by {
    sightings_agree(@attempts, whole.attempts, aspect)
  }

  prove every aspect in leading { @counts(aspect) }
}

spec fn Attempt.shows(self, aspect: Aspect) -> Bool {
  @differences.any(one => one.aspect == aspect)
}

proof fn sightings_agree(left: [Attempt], right: [Attempt], aspect: Aspect) {
  require left.size == right.size
  require every at in 0..left.size { left[at].shows(aspect) == right[at].shows(aspect) }
  claim left.count(attempt => attempt.shows(aspect))
    == right.count(attempt => attempt.shows(aspect))
}

// A run with none of the leading damage is left as it is.
fn Attempt.pack(edit self, leading: Set<Aspect>, edit store: Store) {
  proved require @packed is none
  claim @follows(old self, Set()) and @record() == old @differences
  claim every aspect in leading { @shows(aspect) == (old self).shows(aspect) }
  claim @packed is none or @differences.any(one => leading.has(one.aspect))

  at_hand = @differences.filter(one => leading.has(one.aspect))
  if at_hand.is_empty() { return }
  @packed = store.bundle(@differences)
  @differences = at_hand
}

fn Trial.leading_damage(self) -> Set<Aspect> {
  claim every aspect in result { @counts(aspect) }

  index = @index()
  var leading = Set<Aspect>()
  for attempt in @attempts {
    var damaged = Set<Subject>()
    for one in attempt.differences {
      if not damaged.has(one.aspect.subject) and @is_damage(one.aspect, index) {
        damaged.add(one.aspect.subject)
        leading.add(one.aspect)
      }
    }
  }

  leading
}

pub fn Trial.unpack(edit self, varying: Set<Aspect>) {
  claim @follows(old self, varying) and @is_unpacked()

  for edit attempt in @attempts {
    if attempt.packed.take() is some(bundle) { attempt.differences = bundle.unpack() }
  }

  @excuse(varying)
}

// Like `excuse`, for a trial that may be packed. If some damage that's at hand no longer counts,
// what's behind it in the bundle takes its place.
pub fn Trial.reconsider(edit self, varying: Set<Aspect>, edit store: Store) {
  claim @follows(old self, varying) and @hides_nothing()
  claim if (old self).is_unpacked() { @is_unpacked() }

  sizes = @attempts.map(attempt => attempt.differences.size)
  @excuse(varying)
  if @is_still_damaged(sizes) { return }
  @unpack(varying)
  @pack(edit store)
}

// Whether each packed run still has damage at hand, and as much as `sizes` says that it had.
fn Trial.is_still_damaged(self, sizes: [Int]) -> Bool {
  claim if result { @hides_nothing() }
  claim result or not @is_unpacked()

  index = @index()
  for at, attempt in @attempts {
    if attempt.packed is none { continue }
    damage = attempt.differences.count(one => @is_damage(one.aspect, index))
    if damage == 0 or damage < sizes[at] { return false }
  }

  true
}
