// Moves the runs that are wanted into the user's folder: all of them, or none.
import file_details
import io
import tasks
import ./keeper { Keeper }
import ./runs { Outcome }
import ./shelf { RunId }
import ./trees
import ./trials { Finding }

// A run to keep, and the name that it gets.
pub data Exhibit { id: RunId, name: Text }

pub fn exhibits_for(findings: [Finding]) -> List<Exhibit> {
  // Each flaw has the run behind its evidence, and the only other is the healthy one.
  claim every found in findings {
    if found.outcome is :crashed | :hung | :false_success {
      result.any(one => one.id == :limited(found.limit, found.example_index))
    }
  }

  claim result.size == 1 + findings.count(found => found.outcome.is_flaw)
    and result[0].id == :healthy
  claim every one in result {
    one.id == :healthy
      or findings.any(
        found => found.outcome is :crashed | :hung | :false_success
          and one.id == :limited(found.limit, found.example_index)
      )
  }

  flaws = findings.filter(found => found.outcome.is_flaw)
  [first_healthy()] + flaws.map(found => Exhibit {
    id: :limited(found.limit, found.example_index),
    name: flaw_name(found.limit, found.outcome),
  })
}

// `number` is that of the healthy run that ended the test.
pub fn exhibits_for_unhealthy(number: Int) -> List<Exhibit> {
  unhealthy = Exhibit { id: :unhealthy, name: "unhealthy" }
  if number == 1 { [unhealthy] } else { [first_healthy(), unhealthy] }
}

fn first_healthy() -> Exhibit { Exhibit { id: :healthy, name: "healthy" } }

fn flaw_name(limit: Int, outcome: Outcome) -> Text { "{limit}-{outcome.name.replace("_", "-")}" }

pub data Destination { folder: Path, samples: Path }

pub table Unusable | reason: LogLine {
  among_samples    | "it can't be the samples folder or inside it"
  in_use           | "it has to be a new or empty folder"
}

pub Unusable is Shown {
  fn text(self) -> LogLine { @reason }
}

pub fn Destination.check(self) {
  claim never uses files except [files.read]

  @check_apart()
  if not io.exists(@folder) { return }
  if io.stat(@folder)?.kind != :folder or not io.list_names(@folder).is_empty() {
    fail Unusable.in_use
  }
}

fn Destination.check_apart(self) {
  if io.is_within(@folder, @samples) { fail Unusable.among_samples }
}

// What a delivery has made, which is all that it may remove.
pub type Receipt { folder: Path, is_folder_new: Bool, names: List<Text> = [] }

// If this fails, the folder is as it was.
pub fn Destination.deliver(self, held: Keeper, exhibits: [Exhibit], report: [u8]?) -> Receipt {
  sources = exhibits.map(exhibit => held.locate(exhibit.id))
  @check_apart()  // A link may have been made since the test began.
  var receipt = Receipt { folder: @folder, is_folder_new: not io.exists(@folder) }
  {
    io.make_folders(@folder, durable: false)
    store = io.Folder.open_to_edit(held.store)
    for at, exhibit in exhibits { receipt.add_run(store, sources[at], exhibit.name) }
    if report is some(text) { receipt.add_report(text) }

    // Ctrl-C is only noticed at a wait.
    if tasks.sleep(1ms) is not :woke { fail io.error(@folder, :canceled) }
  } catch e {
    receipt.take_back()
    fail e
  }

  receipt
}

fn Receipt.add_run(edit self, store: io.Folder, source: Str, name: Str) {
  target = io.Folder.open_to_edit(@folder)
  store.rename_new(
    source,
    name,
    durable: false,
    into: target,
  ) catch io.Error { reason: :cross_device, .. } {
    file_details.make_folder("{@folder}/{name}", 0o777, durable: false)
    @names.push(name)

    // A copy has nothing to leave out.
    _ = trees.copy_after_run(store, source, target.subfolder(name))
    return
  }

  @names.push(name)
}

const report_name = "report.txt"

fn Receipt.add_report(edit self, text: [u8]) {
  file = io.Folder.open_to_edit(@folder).create_new(report_name, replacing: none)
  @names.push(report_name)
  file.add(text)
  file.close()
}

pub fn Receipt.take_back(self) {
  tasks.uncanceled(forever, () => {
    if not @names.is_empty() { trees.remove(io.Folder.open_to_edit(@folder), @names) }
    if @is_folder_new { _ = io.remove_folder_if_empty(@folder, durable: false) }
  }) catch e {
    Log.line("fdlimit: couldn't undo --keep: {e}")
  }
}
