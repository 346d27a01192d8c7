// The folders that a run works in. They have the same paths in every run, since output may name
// them.
import file_details
import io
import system
import ./inputs
import ./outputs { Entry }
import ./trees

// `scratch` is a private folder, and the only one that's ever changed. `input` is the file whose
// contents each run gets as its standard input.
pub data Workspace { samples: Path, scratch: Path, input: Path? = none }

pub fn Workspace.work_folder(self) -> Path { "{@scratch}/work" }
pub fn Workspace.temp_folder(self) -> Path { "{@scratch}/tmp" }
pub fn Workspace.input_copy(self) -> Path { "{@scratch}/input" }

// Replaces whatever the last run left with a copy of the samples, a copy of any input and an empty
// temporary folder.
pub fn Workspace.refresh(self) {
  claim if succeeds and @input is some(file) { inputs.duplicate(file, @input_copy()) returned _ }

  @clear()
  io.make_folders(@temp_folder(), durable: false)
  io.make_folders(@work_folder(), durable: false)
  trees.copy_samples(io.Folder.open_to_read(@samples), io.Folder.open_to_edit(@work_folder()))
  if @input is some(file) { inputs.duplicate(file, @input_copy()) }
}

// Does the work, and empties the scratch folder however that ends.
pub fn Workspace.clearing_after<T, E>(self, work: fn() -> T fails E | io.Error) -> T {
  outcome = work() catch e {
    as_cleanup(() => @clear())
    fail e
  }

  as_cleanup(() => @clear())
  outcome
}

fn Workspace.clear(self) {
  scratch = io.Folder.open_to_edit(@scratch)
  trees.remove(scratch, scratch.list_names())
}

// Reads all that's in the work folder. That's nothing if the run has removed or replaced it.
pub fn Workspace.entries(self, max_file_bytes: Size = system.no_limit) -> Map<Text, Entry> {
  scratch = io.Folder.open_to_edit(@scratch)
  var entries = Map<Text, Entry>()
  trees.with_unlocked(scratch, "work", found => {
    for (path, details) in found {
      name = path.strip_prefix("work/") else continue
      mode = details.mode
      entries[name] = match details.kind {
        :file => Entry { kind: :file, mode, bytes: read_start(scratch.open(path), max_file_bytes) }
        :folder => Entry { kind: :folder, mode }
        :link => Entry { kind: :link, mode, bytes: file_details.link_target_in(scratch, path) }
        :pipe | :socket | :char_device | :block_device | :unknown => Entry { kind: :special, mode }
      }
    }
  })

  entries
}

// Copies the work folder into the empty folder `target`, and returns the paths that were left out.
pub fn Workspace.copy_work(self, target: io.Folder) -> List<Text> {
  trees.copy_after_run(io.Folder.open_to_edit(@scratch), "work", target)
}

// Returns how many bytes of disk the work folder takes.
pub fn Workspace.work_size(self) -> Int {
  scratch = io.Folder.open_to_edit(@scratch)
  trees.with_unlocked(scratch, "work", found => found.sum(((_, details)) => details.blocks * 512))
}

fn read_start(file: io.File, max_bytes: Size) -> List<u8> {
  file.read_exact(0, min(file.size(), max_bytes)) else fail file.error(:changed)
}
