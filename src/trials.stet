// All the runs at one limit, and what they show together.
import ./attempts { Attempt, aspects_of }
import ./outputs { Aspect, Difference, Family, Subject }
import ./runs { Ending, Outcome }

pub const sightings_to_confirm = 3
pub const max_attempts = 10

// With thousands of places to fall in, a chance difference can hit one of them three times in ten.
const sightings_if_wandering = 5

// `erratic` has the streams and files in which a line may be repeated by chance, and `wandering`
// has the checks that may fail anywhere by chance.
pub data Trial {
  limit: Int,
  attempts: List<Attempt> = [],
  erratic: Set<Subject> = Set(),
  wandering: Set<Family> = Set(),
}

// What a report shows of one run.
pub data Example {
  ending: Ending,
  message: Text? = none,
  damage: List<Difference> = [],
  work_killed_after: Duration? = none,
}

pub spec fn Example.has_evidence(self) -> Bool {
  not @damage.is_empty() or @work_killed_after is not none
}

// An outcome that `times` of a limit's runs had.
pub data Finding {
  limit: Int,
  outcome: Outcome,
  times: Int,
  out_of: Int,
  example: Example,
  example_index: Int,  // which of the limit's runs that is
}

pub fn Finding.is_unconfirmed(self) -> Bool {
  claim result == (@outcome is :crashed | :hung | :false_success and @times < 3)

  @outcome.is_flaw and @times < sightings_to_confirm
}

pub spec fn Trial.sightings(self, aspect: Aspect) -> Int {
  @attempts.count(attempt => attempt.shows(aspect))
}

// Whether a run's output counts as damaged, given the limit's other runs.
pub spec fn Trial.is_damaged(self, attempt: Attempt) -> Bool {
  attempt.at_hand().any(one => @counts(one.aspect))
}

pub spec fn Trial.counts(self, aspect: Aspect) -> Bool {
  if aspect.is_among(@wandering) {
    @sightings(aspect) >= 5
  } else {
    aspect.is_conclusive()
      or (aspect.property is :contents(:line_tally, _) and not @erratic.has(aspect.subject))
      or @sightings(aspect) >= 3
  }
}

pub spec fn Trial.had(self, attempt: Attempt, outcome: Outcome) -> Bool {
  is_spoiled = @is_damaged(attempt) or attempt.work_killed_after is not none
  runs.fits(attempt.ending, outcome)
    and (attempt.ending is not :exited(0) or is_spoiled == (outcome == :false_success))
}

pub spec fn Trial.has_flaw(self) -> Bool {
  @attempts.any(one => @had(one, :crashed) or @had(one, :hung) or @had(one, :false_success))
}

// A limit belongs under each flaw that it showed, or else under each harmless outcome.
pub spec fn Trial.belongs_under(self, outcome: Outcome) -> Bool {
  @attempts.any(attempt => @had(attempt, outcome))
    and (outcome is :crashed | :hung | :false_success or not @has_flaw())
}

// Whether all that a finding says is true of this limit's runs.
pub spec fn Trial.bears_out(self, found: Finding) -> Bool {
  found.limit == @limit
    and @belongs_under(found.outcome)
    and found.times == @attempts.count(attempt => @had(attempt, found.outcome))
    and found.out_of == @attempts.size
    and (found.outcome != :false_success or found.example.has_evidence())
    and (found.example.work_killed_after is not none)
      == (found.outcome == :false_success
        and @attempts.any(one => one.work_killed_after is not none))
    and @attempts.get(found.example_index) is some(shown)
    and @had(shown, found.outcome)
    and found.example.ending == shown.ending
    and found.example.message == shown.message
    and found.example.damage.all(one => shown.at_hand().has(one))
}

// The aspects in which each run differed. A run may have thousands, too many to search for each.
pub fn Trial.index(self) -> List<Set<Aspect>> {
  claim @is_indexed_by(result)

  @attempts.map(attempt => aspects_of(attempt.at_hand()))
}

pub spec fn Trial.is_indexed_by(self, index: [Set<Aspect>]) -> Bool {
  every aspect: Aspect {
    index.count(aspects => aspects.has(aspect)) == @sightings(aspect)
  }
}

// A repeated line is only put down to chance where healthy runs keep repeating lines too.
pub fn Trial.is_damage(self, aspect: Aspect, index: [Set<Aspect>]) -> Bool {
  sightings = index.count(aspects => aspects.has(aspect))
  if aspect.is_among(@wandering) { return sightings >= sightings_if_wandering }
  aspect.is_conclusive()
    or (aspect.is_line_tally() and not @erratic.has(aspect.subject))
    or sightings >= sightings_to_confirm
}

// Returns the outcome of each run, in order.
fn Trial.outcomes(self) -> List<Outcome> {
  claim result.size == @attempts.size
  claim every at, attempt in @attempts {
    every outcome: Outcome { (result[at] == outcome) == @had(attempt, outcome) }
  }

  claim every outcome: Outcome {
    result.count(one => one == outcome) == @attempts.count(attempt => @had(attempt, outcome))
  }

  index = @index()
  @attempts.map(
    attempt => runs.classify(
      attempt.ending,
      attempt.work_killed_after is not none
        or attempt.at_hand().any(one => @is_damage(one.aspect, index)),
    )
  )
}

pub fn Trial.times(self, outcome: Outcome) -> Int {
  claim result == @attempts.count(attempt => @had(attempt, outcome))

  @outcomes().count(one => one == outcome)
}

// Returns none if the limit isn't to be listed under this outcome. One flawed run is enough to keep
// it from being listed as harmless.
pub fn Trial.finding(self, outcome: Outcome) -> Finding? {
  claim if result is some(found) { found.limit == @limit and found.outcome == outcome }
  claim (result is not none) == @belongs_under(outcome)
  claim if result is some(found) { @bears_out(found) }

  // A single run that hung, or died of a signal, is listed, and the limit never as harmless.
  claim if @attempts.any(attempt => attempt.ending is :stopped(_)) {
    (outcome != :hung or result is not none) and (outcome.is_flaw or result is none)
  }

  claim if @attempts.any(attempt => attempt.ending is :killed(_)) {
    (outcome != :crashed or result is not none) and (outcome.is_flaw or result is none)
  }

  // A single success with damaged output is reported, and the limit is never said to have worked.
  claim every attempt in @attempts {
    if attempt.ending is :exited(0)
        and attempt.at_hand()
          .any(one => one.aspect.is_conclusive() and not one.aspect.is_among(@wandering)) {
      (outcome != :false_success or result is not none) and (outcome != :worked or result is none)
    }
  }

  // So is one that repeated a steady line, unless that happens by chance there.
  claim every attempt in @attempts {
    every one in attempt.at_hand() {
      if attempt.ending is :exited(0)
          and one.aspect.property is :contents(:line_tally, _)
          and not @erratic.has(one.aspect.subject)
          and not one.aspect.is_among(@wandering) {
        (outcome != :false_success or result is not none) and (outcome != :worked or result is none)
      }
    }
  }

  // The same damage in five runs is reported, whatever healthy runs do elsewhere.
  claim every attempt in @attempts {
    if attempt.ending is :exited(0) and attempt.at_hand().any(one => @sightings(one.aspect) >= 5) {
      (outcome != :false_success or result is not none) and (outcome != :worked or result is none)
    }
  }

  // And it takes that to blame the limit for what healthy runs keep doing in one place or another.
  claim if result is some(found) {
    every one in found.example.damage {
      not one.aspect.is_among(@wandering) or @sightings(one.aspect) >= 5
    }
  }

  // A single run that reported a crash is listed as one, and the limit never as an honest failure.
  claim if @attempts.any(attempt => attempt.ending is :reported_crash(_)) {
    (outcome != :crashed or result is not none) and (outcome != :failed_honestly or result is none)
  }

  // A false success takes a difference, or killed work, that no healthy run has explained.
  claim if result is some(found) and outcome == :false_success {
    found.example.ending is :exited(0) and @attempts.any(attempt => attempt.has_evidence())
  }

  outcomes = @outcomes()
  if not outcome.is_flaw and outcomes.any(one => one.is_flaw) { return none }
  example_index = try outcomes.find(outcome)
  first = @attempts[example_index]
  index = @index()
  damage = first.at_hand().filter(one => @is_damage(one.aspect, index))

  // Work that was cut short is always shown, even if the first of these runs had none.
  killed = @attempts.first_where(one => one.work_killed_after is not none)
  example = Example {
    ending: first.ending,
    message: first.message,
    damage,
    work_killed_after: if outcome is :false_success { killed?.work_killed_after } else { none },
  }

  Finding {
    limit: @limit,
    outcome,
    times: @times(outcome),
    out_of: @attempts.size,
    example,
    example_index,
  }
}

pub fn Trial.findings(self) -> List<Finding> {
  claim every found in result { @bears_out(found) }
  claim every outcome: Outcome {
    if @belongs_under(outcome) { result.any(found => found.outcome == outcome) }
  }

  // A limit that was tried is never left out.
  claim if not @attempts.is_empty() { not result.is_empty() }

  Outcome.all.filter_map(outcome => @finding(outcome))
}

// Whether the latest run had a flaw, or a difference that may turn out to be one.
pub fn Trial.is_suspect(self) -> Bool {
  latest = @attempts.last() else return false
  runs.classify(latest.ending, is_damaged: latest.has_evidence()).is_flaw
}

// Whether this run is, or may come to be, the example of a flaw. That's the first run to have the
// flaw, but a false success may be excused later, and then the next takes its place.
pub fn Trial.may_be_example(self, index: Int) -> Bool {
  attempt = @attempts[index]
  if attempt.ending is :exited(0) { return attempt.has_evidence() }
  outcome = runs.classify(attempt.ending, is_damaged: false)
  outcome.is_flaw
    and @attempts[..index].all(one => runs.classify(one.ending, is_damaged: false) != outcome)
}

pub fn Trial.needs_attempt(self) -> Bool {
  claim if @attempts.is_empty() { result }
  claim if result { @attempts.size < max_attempts }

  // A flaw is only left unconfirmed after ten runs.
  claim every outcome: Outcome {
    if outcome.is_flaw and 0 < @times(outcome) < 3 and @attempts.size < 10 { result }
  }

  // Nor does a limit pass before then on a run with a difference, even one that has been dropped.
  claim if @attempts.last() is some(last) and @had(last, :worked) and @attempts.size < 10 {
    result or (last.at_hand().is_empty() and not last.is_abridged)
  }

  latest = @attempts.last() else return true
  if @attempts.size >= max_attempts { return false }
  outcomes = @outcomes()
  may_repeat =
    outcomes.last() == :worked and (latest.is_abridged or not latest.at_hand().is_empty())
  may_repeat
    or Outcome.all.any(
      outcome => outcome.is_flaw
        and 0 < outcomes.count(one => one == outcome) < sightings_to_confirm
    )
}
