// Where a sweep sets runs aside. Which ones its report shows is only known at the end, since a late
// healthy run can excuse any damage, and by then each run's folder has been replaced.
import ./outputs { Output }

pub type RunId =
  | healthy                          // the first healthy run
  | unhealthy                        // the healthy run that ended the test
  | limited(limit: Int, index: Int)  // by its place among that limit's runs

// Nothing that goes wrong here changes the sweep, so it ignores the answers.
pub port Shelf {
  // Sets aside the latest run, whose folder is still as it left it.
  hold(id: RunId, output: Output) within forever -> done

  // Drops a run that can no longer be shown, if it's held.
  release(id: RunId) within forever -> done
}

type NoShelf {}

NoShelf is Shelf {
  fn hold(self, _id: RunId, _output: Output) -> Shelf.hold { :done }
  fn release(self, _id: RunId) -> Shelf.release { :done }
}

default Shelf = NoShelf {}
