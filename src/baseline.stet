// What good output looks like: the first healthy run's output, less every aspect in which another
// healthy run has differed from it.
import ./outputs { Aspect, Difference, Output, Subject, differences }

pub type Baseline {
  pub readonly reference: Output,
  pub readonly varying: Set<Aspect>,
  surprises: Map<Subject, Int>,  // how many healthy runs repeated a line that had been steady
}

const surprises_to_be_erratic = 3

pub fn Baseline.new(take reference: Output) -> Baseline {
  claim result.varying.size == 0

  Baseline { reference, varying: Set(), surprises: Map() }
}

pub fn Baseline.learn(edit self, healthy: Output) {
  claim identical(@reference, old @reference)

  // What varied in this run is excused from now on, along with all that was before, and nothing
  // else.
  claim every aspect: Aspect {
    @varying.has(aspect)
      == ((old @varying).has(aspect)
        or differences(@reference, healthy).any(one => one.aspect == aspect))
  }

  var surprising = Set<Subject>()
  for one in differences(@reference, healthy) {
    is_new = @varying.add(one.aspect)
    if is_new and one.aspect.is_line_tally() and not one.is_harmless {
      surprising.add(one.aspect.subject)
    }
  }

  for subject in surprising { @surprises.increment(subject) }
}

// Returns the streams and files in which healthy runs keep repeating one line after another, as
// happens if a process ID is printed above a long list of numbers.
pub fn Baseline.erratic(self) -> Set<Subject> {
  Set.of(@surprises.keys().filter(subject => @surprises[subject] >= surprises_to_be_erratic))
}

// Returns the ways in which `output` differs from the reference and no healthy run has.
pub fn Baseline.unexplained(self, output: Output) -> List<Difference> {
  claim every one in result { not @varying.has(one.aspect) }
  claim every one in differences(@reference, output) {
    one.is_harmless or @varying.has(one.aspect) or result.has(one)
  }

  var found = differences(@reference, output)
  found.retain(one => not one.is_harmless and not @varying.has(one.aspect))
  found
}
