// What good output looks like: the first healthy run's output, less every aspect in which another
// healthy run has differed from it.
import ./outputs { Aspect, Difference, Output, differences }

pub type Baseline { pub readonly reference: Output, pub readonly varying: Set<Aspect> }

pub fn Baseline.new(take reference: Output) -> Baseline {
  claim result.varying.size == 0

  Baseline { reference, varying: Set() }
}

pub fn Baseline.learn(edit self, healthy: Output) {
  claim identical(@reference, old @reference)

  // What varied in this run is excused from now on, along with all that was before, and nothing
  // else.
  claim every aspect: Aspect {
    @varying.has(aspect)
      == ((old @varying).has(aspect)
        or differences(@reference, healthy).any(one => one.aspect == aspect))
  }

  for one in differences(@reference, healthy) { @varying.add(one.aspect) }
}

// Returns the ways in which `output` differs from the reference and no healthy run has.
pub fn Baseline.unexplained(self, output: Output) -> List<Difference> {
  claim every one in result { not @varying.has(one.aspect) }
  claim every one in differences(@reference, output) {
    one.is_harmless or @varying.has(one.aspect) or result.has(one)
  }

  var found = differences(@reference, output)
  found.retain(one => not one.is_harmless and not @varying.has(one.aspect))
  found
}
