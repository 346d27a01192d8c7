// Keeps a trial's damaged runs in little memory, and drops the differences that are excused.
//
// A trial is unpacked while a run is added to it, and packed the rest of the time. `excuse` works
// on it in either state, and is the only function here that forgets anything.
import ./attempts { Attempt }
import ./bundles { Store }
import ./outputs { Aspect, Subject }
import ./trials { Trial }

pub spec fn is_unpacked(trial: Trial) -> Bool {
  trial.attempts.all(attempt => not attempt.is_packed())
}

// Whether each packed run is still seen to be damaged, so that its bundle hides no false success.
pub spec fn hides_nothing(trial: Trial) -> Bool {
  trial.attempts.all(attempt => not attempt.is_packed() or trial.is_damaged(attempt))
}

// Whether a trial has the same runs as before, and their records have lost nothing but what varies.
pub spec fn follows(trial: Trial, earlier: Trial, varying: Set<Aspect>) -> Bool {
  identical(trial, Trial { ..earlier, attempts: trial.attempts })
    and trial.attempts.size == earlier.attempts.size
    and every at, attempt in trial.attempts { attempt.follows(earlier.attempts[at], varying) }
}

// Packs the records of the damaged runs. What stays at hand is all that a report needs: the first
// damage to each stream or file, in every run that has it, so that it's seen as often as before.
pub fn pack(edit trial: Trial, edit store: Store) {
  proved require is_unpacked(trial)
  claim follows(trial, old trial, Set()) and hides_nothing(trial)
  claim every at, attempt in trial.attempts {
    attempt.in_full() == (old trial).attempts[at].at_hand()
  }

  leading = leading_damage(trial)
  spec whole = trial
  for edit attempt in trial.attempts { pack_attempt(edit attempt, leading, edit store) }

  // Leading damage is seen as often as before, so it still counts.
  prove every aspect in leading { trial.sightings(aspect) == whole.sightings(aspect) } by {
    sightings_agree(trial.attempts, whole.attempts, aspect)
  }

  prove every aspect in leading { trial.counts(aspect) }
}

fn leading_damage(trial: Trial) -> Set<Aspect> {
  claim every aspect in result { trial.counts(aspect) }

  index = trial.index()
  var leading = Set<Aspect>()
  for attempt in trial.attempts {
    var damaged = Set<Subject>()
    for one in attempt.at_hand() {
      if not damaged.has(one.aspect.subject) and trial.is_damage(one.aspect, index) {
        damaged.add(one.aspect.subject)
        leading.add(one.aspect)
      }
    }
  }

  leading
}

// A run with none of the leading damage is left as it is.
fn pack_attempt(edit attempt: Attempt, leading: Set<Aspect>, edit store: Store) {
  proved require not attempt.is_packed()
  claim attempt.follows(old attempt, Set()) and attempt.in_full() == (old attempt).at_hand()
  claim every aspect in leading { attempt.shows(aspect) == (old attempt).shows(aspect) }
  claim not attempt.is_packed() or attempt.at_hand().any(one => leading.has(one.aspect))

  its_leading = attempt.at_hand().filter(one => leading.has(one.aspect))
  if its_leading.is_empty() { return }
  attempt.differences = :packed(its_leading, store.bundle(attempt.at_hand()))
}

// This also brings back what was excused while the trial was packed, so `excuse` has to follow it.
pub fn unpack(edit trial: Trial) {
  claim follows(trial, old trial, Set()) and is_unpacked(trial)

  for edit attempt in trial.attempts {
    if attempt.differences is :packed(_, bundle) {
      attempt.differences = :unpacked(bundle.unpack())
    }
  }
}

// Forgets the differences that healthy runs have shown to vary. If some of a packed run's leading
// damage no longer counts, what's behind it in the bundle takes its place.
pub fn excuse(edit trial: Trial, varying: Set<Aspect>, edit store: Store) {
  claim follows(trial, old trial, varying) and hides_nothing(trial)
  claim if is_unpacked(old trial) { is_unpacked(trial) }

  must_repack = not does_leading_damage_stand(trial, varying)
  if must_repack { unpack(edit trial) }
  spec before = trial
  for edit attempt in trial.attempts {
    if edit attempt.differences is :unpacked(all) { all.retain(one => not varying.has(one.aspect)) }
  }

  prove every aspect: Aspect {
    if not varying.has(aspect) { trial.sightings(aspect) == before.sightings(aspect) }
  } by {
    sightings_agree(trial.attempts, before.attempts, aspect)
  }

  if must_repack { pack(edit trial, edit store) }
}

// Whether each packed run has leading damage, all of which still counts and none of which varies.
fn does_leading_damage_stand(trial: Trial, varying: Set<Aspect>) -> Bool {
  claim result == trial.attempts.all(
    attempt => not attempt.is_packed()
      or (not attempt.at_hand().is_empty()
        and attempt.at_hand().all(one => not varying.has(one.aspect) and trial.counts(one.aspect)))
  )

  if not trial.attempts.any(attempt => attempt.is_packed()) { return true }
  index = trial.index()
  for attempt in trial.attempts {
    :packed(leading, _) = attempt.differences else continue
    stands = leading.all(one => not varying.has(one.aspect) and trial.is_damage(one.aspect, index))
    if leading.is_empty() or not stands { return false }
  }

  true
}

proof fn sightings_agree(left: [Attempt], right: [Attempt], aspect: Aspect) {
  require left.size == right.size
  require every at in 0..left.size { left[at].shows(aspect) == right[at].shows(aspect) }
  claim left.count(attempt => attempt.shows(aspect))
    == right.count(attempt => attempt.shows(aspect))
}
