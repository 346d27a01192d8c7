// Copies the file that runs get as their standard input. No run is given the original, since it
// could change that by way of /dev/stdin, even though it's only open for reading.
import file_details
import io
import system
import ./trees

pub data Unusable { cause: io.Error }

// Passes `work` a copy of the file as it is now, so that a later change to it reaches no run. The
// copy is in a temporary folder of its own, which no run is told of.
pub fn with_snapshot<T: Owned, E>(original: Path?, work: fn(Path?) -> T fails E) -> T {
  file = original else return work(none)
  io.with_temp_folder(folder => {
    snapshot: Path = "{folder}/input"
    duplicate(file, snapshot) catch cause { fail Unusable { cause } }
    work(snapshot)
  })
}

// Keeps the mode and the time, which a filter such as gzip may put in its output.
pub fn duplicate(from: Path, to: Path) {
  source = file_details.open_regular_file(from)
  details = file_details.metadata_of(source)
  trees.copy_file(source, io.create_new(to, replacing: none))
  file_details.set_times(to, details.modified, details.accessed)

  // This user owns the copy, but may have read the original as one of its group.
  file_details.chmod(to, details.mode | 0o400)
}
