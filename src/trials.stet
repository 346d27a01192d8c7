// All the runs at one limit, and what they show together.
import ./contents { Check }
import ./outputs { Aspect, Difference, Subject }
import ./runs { Ending, Outcome }

pub const sightings_to_confirm = 3
pub const max_attempts = 10

// What's kept of one run. `differences` has those that no healthy run has shown so far.
pub data Attempt {
  ending: Ending,
  message: Text? = none,
  differences: List<Difference> = [],
  is_abridged: Bool = false,  // Some were dropped, so excusing the rest doesn't clear the run.
}

const max_kept_per_check = 200

// A million missing lines say no more than the first few hundred do, and take far more memory.
pub fn Attempt.abridge(edit self) {
  var counts = Map<(Subject, Check), Int>(), kept = List<Difference>()
  for one in @differences {
    if one.aspect.property is :contents(check, _) {
      edit count = counts.get_or_insert((one.aspect.subject, check), 0)
      if count == max_kept_per_check { continue }
      count += 1
    }

    kept.push(one)
  }

  if kept.size < @differences.size { @is_abridged = true }
  @differences = kept
}

// `erratic` has the streams and files in which a line may be repeated by chance.
pub data Trial { limit: Int, attempts: List<Attempt> = [], erratic: Set<Subject> = Set() }

// An outcome that `times` of a limit's runs had. The differences in `example` are all damage.
pub data Finding { limit: Int, outcome: Outcome, times: Int, out_of: Int, example: Attempt }

pub fn Finding.is_unconfirmed(self) -> Bool { @outcome.is_flaw and @times < sightings_to_confirm }

fn Trial.sightings(self, aspect: Aspect) -> Int {
  @attempts.count(attempt => attempt.differences.any(one => one.aspect == aspect))
}

// A repeated line is only put down to chance where healthy runs keep repeating lines too.
fn Trial.is_damage(self, aspect: Aspect) -> Bool {
  aspect.is_conclusive()
    or (aspect.is_line_tally() and not @erratic.has(aspect.subject))
    or @sightings(aspect) >= sightings_to_confirm
}

fn Trial.outcome_of(self, attempt: Attempt) -> Outcome {
  runs.classify(attempt.ending, attempt.differences.any(one => @is_damage(one.aspect)))
}

pub fn Trial.times(self, outcome: Outcome) -> Int {
  @attempts.count(attempt => @outcome_of(attempt) == outcome)
}

// Returns none if the limit isn't to be listed under this outcome. One flawed run is enough to keep
// it from being listed as harmless.
pub fn Trial.finding(self, outcome: Outcome) -> Finding? {
  claim if result is some(found) { found.limit == @limit and found.outcome == outcome }

  // A single success with damaged output is reported, and the limit is never said to have worked.
  claim every attempt in @attempts {
    if attempt.ending is :exited(0) and attempt.differences.any(one => one.aspect.is_conclusive()) {
      (outcome != :false_success or result is not none) and (outcome != :worked or result is none)
    }
  }

  // So is one that repeated a steady line, unless that happens by chance there.
  claim every attempt in @attempts {
    every one in attempt.differences {
      if attempt.ending is :exited(0)
          and one.aspect.property is :contents(:line_tally, _)
          and not @erratic.has(one.aspect.subject) {
        (outcome != :false_success or result is not none) and (outcome != :worked or result is none)
      }
    }
  }

  // A single run that reported a crash is listed as one, and the limit never as an honest failure.
  claim if @attempts.any(attempt => attempt.ending is :reported_crash(_)) {
    (outcome != :crashed or result is not none) and (outcome != :failed_honestly or result is none)
  }

  // Nothing is called a false success without a difference that no healthy run has explained.
  claim if result is some(found) and outcome == :false_success {
    found.example.ending is :exited(0) and @attempts.any(attempt => attempt.differences.size > 0)
  }

  if not outcome.is_flaw and @attempts.any(attempt => @outcome_of(attempt).is_flaw) { return none }
  first = try @attempts.first_where(attempt => @outcome_of(attempt) == outcome)
  damage = first.differences.filter(one => @is_damage(one.aspect))
  example = Attempt { ending: first.ending, message: first.message, differences: damage }
  Finding { limit: @limit, outcome, times: @times(outcome), out_of: @attempts.size, example }
}

// Whether the latest run had a flaw, or a difference that may turn out to be one.
pub fn Trial.is_suspect(self) -> Bool {
  latest = @attempts.last() else return false
  @outcome_of(latest).is_flaw or not latest.differences.is_empty()
}

pub fn Trial.needs_attempt(self) -> Bool {
  claim if @attempts.is_empty() { result }
  claim if result { @attempts.size < max_attempts }

  latest = @attempts.last() else return true
  if @attempts.size >= max_attempts { return false }
  may_repeat =
    @outcome_of(latest) == :worked and (latest.is_abridged or not latest.differences.is_empty())
  may_repeat
    or Outcome.all.any(outcome => outcome.is_flaw and 0 < @times(outcome) < sightings_to_confirm)
}

// Forgets the differences that healthy runs have shown since.
pub fn Trial.excuse(edit self, varying: Set<Aspect>) {
  claim every attempt in @attempts {
    every one in attempt.differences { not varying.has(one.aspect) }
  }

  // Every other difference stays.
  claim @attempts.size == old @attempts.size
  claim every at, attempt in old @attempts {
    every one in attempt.differences {
      varying.has(one.aspect) or @attempts[at].differences.has(one)
    }
  }

  for edit attempt in @attempts {
    attempt.differences.retain(one => not varying.has(one.aspect))
  }
}
