// What good output looks like: the first healthy run's output, less every aspect in which another
// healthy run has differed from it.
import ./contents { copies, lines_of, words_of }
import ./outputs { Aspect, Difference, Family, Output, Subject, differences }

pub type Baseline {
  pub readonly reference: Output,
  pub readonly varying: Set<Aspect>,
  surprises: Map<Subject, Int>,  // how many healthy runs repeated a line that had been steady
  wanderings: Map<Family, Int>,  // how many late healthy runs varied in a new place
  run_count: Int = 1,
  pub readonly others: ProofOnly<List<Output>>,  // the healthy outputs after the first
}
  // Nothing is excused that all healthy runs agree in.
  claim every aspect in @varying {
    @others.any(other => outputs.may_differ(@reference, other, aspect))
  }
  claim every subject: Subject { 0 <= (@surprises.get(subject) else 0) <= @others.size }
  claim @run_count == 1 + @others.size
  claim every family: Family {
    0 <= (@wanderings.get(family) else 0) <= max(@run_count - 20, 0)
  }

const surprises_to_be_erratic = 3

// What varies in one place, as a timestamp does, has nearly always shown itself in this many runs.
const early_runs = 20
const late_runs_to_wander = 3

pub fn Baseline.new(take reference: Output) -> Baseline {
  claim result.varying.size == 0 and result.others.is_empty()
  claim identical(result.reference, old reference)

  Baseline {
    reference,
    varying: Set(),
    surprises: Map(),
    wanderings: Map(),
    others: proof_only([]),
  }
}

pub fn Baseline.learn(edit self, healthy: Output) {
  claim identical(@reference, old @reference)

  // What varied in this run is excused from now on, along with all that was before, and nothing
  // else.
  claim every aspect: Aspect {
    @varying.has(aspect)
      == ((old @varying).has(aspect)
        or differences(@reference, healthy).any(one => one.aspect == aspect))
  }

  claim identical(@others, old @others + [healthy])

  // A run is one surprise to a stream or file, and only if it repeats a line that hadn't varied.
  claim every subject: Subject {
    before = (old self).surprises_in(subject)
    is_surprise = differences(@reference, healthy)
      .any(one => one.aspect.subject == subject and is_new_repeat(one, old @varying))
    @surprises_in(subject) == min(before + Int(is_surprise), Int.max_value())
  }

  // A late run counts once against a check, and only if it fails that where none had before.
  claim every family: Family {
    before = (old self).wanderings_of(family)
    is_new = old @run_count >= 20
      and differences(@reference, healthy)
        .any(one => not (old @varying).has(one.aspect) and is_in(one.aspect, family))
    before <= @wanderings_of(family) <= before + Int(is_new)
  }

  // So callers can tell by the size that nothing was learned.
  claim if @varying.size == old @varying.size {
    every aspect in @varying { (old @varying).has(aspect) }
  }

  found = differences(@reference, healthy)
  var surprising = Set<Subject>()
  for at, one in found {
    invariant every subject: Subject {
      surprising.has(subject)
        == found[..at].any(done => done.aspect.subject == subject and is_new_repeat(done, @varying))
    }

    if one.aspect.is_line_tally() and not one.is_harmless and not @varying.has(one.aspect) {
      surprising.add(one.aspect.subject)
    }
  }

  if @run_count >= early_runs {
    families = newly_varying(found, @varying, @wanderings)
    count_each(edit @wanderings, families)
  }

  add_aspects(edit @varying, found)
  count_each(edit @surprises, surprising)
  @run_count += 1
  @others = proof_only(@others + [healthy])
}

spec fn is_in(aspect: Aspect, family: Family) -> Bool {
  aspect.family() == family or aspect.family_across_files() == family
}

// A file only counts against files in general once, so that one noisy log says nothing of the rest.
fn newly_varying(
  found: [Difference],
  varying: Set<Aspect>,
  wanderings: Map<Family, Int>,
) -> Set<Family> {
  claim every family in result {
    found.any(one => not varying.has(one.aspect) and is_in(one.aspect, family))
  }

  var families = Set<Family>()
  for one in found {
    if varying.has(one.aspect) { continue }
    own = one.aspect.family()
    if not wanderings.has(own) and one.aspect.family_across_files() is some(wider) {
      families.add(wider)
    }

    families.add(own)
  }

  families
}

fn add_aspects(edit aspects: Set<Aspect>, found: [Difference]) {
  claim every aspect: Aspect {
    aspects.has(aspect) == ((old aspects).has(aspect) or found.any(one => one.aspect == aspect))
  }

  claim if aspects.size == old aspects.size { found.all(one => (old aspects).has(one.aspect)) }

  for one in found { aspects.add(one.aspect) }
}

fn count_each<K: Key + Copy + Owned>(edit counts: Map<K, Int>, keys: Set<K>) {
  claim every key: K {
    (counts.get(key) else 0)
      == min(((old counts).get(key) else 0) + Int(keys.has(key)), Int.max_value())
  }

  for key in keys {
    invariant every other: K {
      (counts.get(other) else 0) == min(
        ((old counts).get(other) else 0) + Int(keys.has(other) and not _rest.has(other)),
        Int.max_value(),
      )
    }

    counts.increment(key)
  }
}

spec fn is_new_repeat(one: Difference, varying: Set<Aspect>) -> Bool {
  one.aspect.property is :contents(:line_tally, _)
    and not one.is_harmless
    and not varying.has(one.aspect)
}

pub spec fn Baseline.surprises_in(self, subject: Subject) -> Int { @surprises.get(subject) else 0 }

// Returns the streams and files in which healthy runs keep repeating one line after another, as
// happens if a process ID is printed above a long list of numbers.
pub fn Baseline.erratic(self) -> Set<Subject> {
  claim every subject: Subject { result.has(subject) == (@surprises_in(subject) >= 3) }

  Set.of(@surprises.keys().filter(subject => @surprises[subject] >= surprises_to_be_erratic))
}

pub spec fn Baseline.wanderings_of(self, family: Family) -> Int { @wanderings.get(family) else 0 }

// Returns the checks that healthy runs keep failing in new places, as happens if a few of many
// timings are slow in each run. No number of healthy runs would show all of those places.
pub fn Baseline.wandering(self) -> Set<Family> {
  claim every family: Family { result.has(family) == (@wanderings_of(family) >= 3) }

  Set.of(@wanderings.keys().filter(family => @wanderings[family] >= late_runs_to_wander))
}

pub spec fn Baseline.is_steady(self, aspect: Aspect) -> Bool {
  @others.all(other => not outputs.may_differ(@reference, other, aspect))
}

// Returns the ways in which `output` differs from the reference and no healthy run has.
pub fn Baseline.unexplained(self, output: Output) -> List<Difference> {
  claim every one in result { not @varying.has(one.aspect) and not one.is_harmless }
  claim every one in result { differences(@reference, output).has(one) }
  claim every one in differences(@reference, output) {
    one.is_harmless or @varying.has(one.aspect) or result.has(one)
  }

  // Damage to a steady part is reported, whatever varies around it.
  claim every aspect: Aspect {
    if outputs.is_damaged_in(@reference, output, aspect) and @is_steady(aspect) {
      result.any(one => one.aspect == aspect)
    }
  }

  var found = differences(@reference, output)
  found.retain(one => not one.is_harmless and not @varying.has(one.aspect))
  found
}

// The rules below say what that means for a user, without naming a position or an aspect.

spec fn Baseline.always_has_line(self, subject: Subject, line: [u8], count: Int) -> Bool {
  ([@reference] + @others).all(
    healthy => healthy.bytes_of(subject) is some(text) and copies(lines_of(text), line) == count
  )
}

spec fn Baseline.always_has_word(self, subject: Subject, word: [u8], count: Int) -> Bool {
  ([@reference] + @others).all(
    healthy => healthy.bytes_of(subject) is some(text) and copies(words_of(text), word) == count
  )
}

spec fn Baseline.has_text(self, subject: Subject) -> Bool {
  @reference.bytes_of(subject) is some(text) and contents.reads_as_text(text)
}

spec fn shows(found: [Difference], subject: Subject, check: contents.Check) -> Bool {
  found.any(
    one => one.aspect.subject == subject
      and one.aspect.property is :contents(its, _)
      and its == check
  )
}

// A line that every healthy run had equally often can't be repeated or lost unseen.
pub proof fn steady_line_is_counted(
  baseline: Baseline,
  output: Output,
  subject: Subject,
  line: [u8],
  count: Int,
) {
  require count > 0, baseline.always_has_line(subject, line, count), subject != :stderr
  claim if baseline.unexplained(output) returns found {
    if output.bytes_of(subject) is some(text)
        and copies(lines_of(text), line) > count
        and (subject == :stdout or baseline.has_text(subject)) {
      shows(found, subject, :line_tally)
    }
  }

  claim if baseline.unexplained(output) returns found {
    if output.bytes_of(subject) is some(text)
        and copies(lines_of(text), line) < count
        and baseline.has_text(subject) {
      shows(found, subject, :lost_line)
    }
  }

  if baseline.reference.bytes_of(subject) is some(expected)
      and output.bytes_of(subject) is some(text) {
    at = lines_of(expected).find_where(other => other == line) else 0
    prove contents.is_first_copy(lines_of(expected), at) and lines_of(expected)[at] == line

    repeat = Aspect { subject, property: :contents(:line_tally, at) }
    loss = Aspect { subject, property: :contents(:lost_line, at) }
    prove baseline.is_steady(repeat) and baseline.is_steady(loss)
    prove if copies(lines_of(text), line) > count
        and (subject == :stdout or baseline.has_text(subject)) {
      outputs.is_damaged_in(baseline.reference, output, repeat)
    }

    prove if copies(lines_of(text), line) < count and baseline.has_text(subject) {
      outputs.is_damaged_in(baseline.reference, output, loss)
    }
  }
}

// Nor can such a word be lost, even from standard error.
pub proof fn lost_word_is_noticed(
  baseline: Baseline,
  output: Output,
  subject: Subject,
  word: [u8],
  count: Int,
) {
  require baseline.always_has_word(subject, word, count),
    subject == :stderr or baseline.has_text(subject)
  claim if baseline.unexplained(output) returns found {
    if output.bytes_of(subject) is some(text) and copies(words_of(text), word) < count {
      shows(found, subject, :word_tally)
    }
  }

  if baseline.reference.bytes_of(subject) is some(expected)
      and output.bytes_of(subject) is some(text)
      and copies(words_of(text), word) < count {
    at = words_of(expected).find_where(other => other == word) else 0
    prove contents.is_first_copy(words_of(expected), at) and words_of(expected)[at] == word

    loss = Aspect { subject, property: :contents(:word_tally, at) }
    prove baseline.is_steady(loss)
    prove outputs.is_damaged_in(baseline.reference, output, loss)
  }
}

// Text can't lose over half of its bytes unseen, however few words it has, if it never did so in a
// healthy run.
pub proof fn halved_text_is_noticed(
  baseline: Baseline,
  output: Output,
  subject: Subject,
  size: Int,
) {
  require subject != :stderr, baseline.has_text(subject)
  require baseline.reference.bytes_of(subject) is some(first) and first.size == size
  require baseline.others.all(
    healthy => healthy.bytes_of(subject) is some(text) and 2 * text.size >= size
  )
  claim if baseline.unexplained(output) returns found {
    if output.bytes_of(subject) is some(text) and 2 * text.size < size {
      found.any(one => one.aspect.subject == subject and one.aspect.is_conclusive())
    }
  }

  loss = Aspect { subject, property: :contents(:halved_text_bytes, 0) }
  prove baseline.is_steady(loss)
  prove if output.bytes_of(subject) is some(text) and 2 * text.size < size {
    outputs.is_damaged_in(baseline.reference, output, loss)
  }
}
