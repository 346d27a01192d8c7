// The record of one limited run, which keeps as much as it takes to judge it.
import ./bundles { Bundle }
import ./contents { Check }
import ./outputs { Aspect, Difference, Subject }
import ./runs { Ending, Run }

// `differences` has those that no healthy run has shown so far. Likewise, `work_killed_after` is
// only kept for a success, and while no healthy run's work has been killed.
pub data Attempt {
  ending: Ending,
  message: Text? = none,
  differences: Kept = :unpacked([]),
  work_killed_after: Duration? = none,
  is_abridged: Bool = false,  // Some were dropped, so excusing the rest doesn't clear the run.
  origin: ProofOnly<Origin> = proof_only(Origin {}),
}

// How a run's differences are kept. `leading` has just the few that a report needs. The bundle has
// them all, along with any that were excused after it was made.
pub type Kept = unpacked(List<Difference>) | packed(leading: List<Difference>, bundle: Bundle)

// For proofs, the run that an attempt stands for, and its unexplained differences when it was made.
pub data Origin { limit: Int? = none, run: Run = Run {}, differences: List<Difference> = [] }

pub fn Attempt.is_packed(self) -> Bool { @differences is :packed(_, _) }

// The differences that can be read without unpacking, which are those that the run is judged by.
pub fn Attempt.at_hand(self) -> [Difference] {
  match @differences {
    :unpacked(all) => all
    :packed(leading, _) => leading
  }
}

// All of the differences that are kept, whether or not they're at hand.
pub spec fn Attempt.in_full(self) -> [Difference] {
  match @differences {
    :unpacked(all) => all
    :packed(_, bundle) => bundle.contents()
  }
}

pub spec fn Attempt.shows(self, aspect: Aspect) -> Bool {
  @at_hand().any(one => one.aspect == aspect)
}

pub fn Attempt.has_evidence(self) -> Bool {
  not @at_hand().is_empty() or @work_killed_after is not none
}

// Whether this is the same run as before, and has lost no difference but those that vary.
pub spec fn Attempt.follows(self, earlier: Attempt, varying: Set<Aspect>) -> Bool {
  identical(self, Attempt { ..earlier, differences: @differences })
    and earlier.in_full().all(one => varying.has(one.aspect) or @in_full().has(one))
    and @in_full().all(one => earlier.in_full().has(one))
    and @at_hand().all(
      one => (earlier.in_full().has(one) or earlier.at_hand().has(one))
        and not varying.has(one.aspect)
    )
}

pub fn aspects_of(differences: [Difference]) -> Set<Aspect> {
  Set.of(differences.map(one => one.aspect))
}

const max_kept_per_check = 200

// A million missing lines say no more than the first few hundred do, and take far more memory.
// `earlier` has the aspects in which the run before differed. Chance seldom strikes the same place
// twice, so there's separate room for those.
pub fn Attempt.abridge(edit self, earlier: Set<Aspect>) {
  proved require not @is_packed()
  claim identical(self, Attempt {
    ..old self,
    differences: @differences,
    is_abridged: @is_abridged,
  })

  claim not @is_packed() and @at_hand() == first_of_each_kind((old self).at_hand(), earlier)
  claim @is_abridged == (old @is_abridged or @at_hand() != (old self).at_hand())

  // No kind of damage to any stream or file is lost, and nothing new crowds out what has recurred.
  claim every one in (old self).at_hand() {
    @at_hand().has(one) or @at_hand().count(other => are_rivals(other, one, earlier)) >= 200
  }

  claim every one in (old self).at_hand() {
    @at_hand().has(one) or (@is_abridged and @at_hand().any(other => are_alike(other, one)))
  }

  all = @at_hand()
  var counts = Map<(Subject, Check, Bool), Int>(), kept = List<Difference>()
  for at, one in all {
    invariant kept == first_of_each_kind(all[..at], earlier)
    invariant kept.size <= at and (kept.size < at or kept == all[..at])
    invariant every group: (Subject, Check, Bool) {
      (counts.get(group) else 0) == kept.count(other => is_in_group(other, group, earlier))
        and (counts.get(group) else 0) <= 200
    }

    if one.aspect.property is :contents(check, _) {
      edit count = counts.get_or_insert((one.aspect.subject, check, earlier.has(one.aspect)), 0)
      if count == max_kept_per_check { continue }
      count += 1
    }

    kept.push(one)
  }

  if kept.size < all.size { @is_abridged = true }
  @differences = :unpacked(kept)
}

pub spec fn is_from(one: Difference, subject: Subject, check: Check) -> Bool {
  one.aspect.subject == subject and one.aspect.property is :contents(its, _) and its == check
}

// Whether two differences come from the same check of the same stream or file.
pub spec fn are_alike(one: Difference, other: Difference) -> Bool {
  other.aspect.property is :contents(check, _) and is_from(one, other.aspect.subject, check)
}

// Differences compete to be kept if they have the same subject and check, and either both or
// neither are in `earlier`.
spec fn is_in_group(one: Difference, group: (Subject, Check, Bool), earlier: Set<Aspect>) -> Bool {
  is_from(one, group.0, group.1) and earlier.has(one.aspect) == group.2
}

spec fn are_rivals(one: Difference, other: Difference, earlier: Set<Aspect>) -> Bool {
  other.aspect.property is :contents(check, _)
    and is_in_group(one, (other.aspect.subject, check, earlier.has(other.aspect)), earlier)
}

// The differences that have fewer than 200 rivals ahead of them.
spec fn first_of_each_kind(all: [Difference], earlier: Set<Aspect>) -> [Difference] {
  claim every one in result { all.has(one) }
  claim every one in all {
    result.has(one) or result.count(other => are_rivals(other, one, earlier)) >= 200
  }

  last = all.last() else return []
  before = first_of_each_kind(all[..all.size - 1], earlier)
  if before.count(one => are_rivals(one, last, earlier)) < 200 { before + [last] } else { before }
}
