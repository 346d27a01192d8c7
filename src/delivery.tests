import system { FakeDisk }
import unix { FakeProcess }
import ./helpers { printing }
import ./shelf { Shelf }
import ./workspace { Workspace }

with Fs, Disk, FileInfo, FileControl = FakeDisk.new(), Process = FakeProcess.new()

test flaw_name {
  20, :false_success => "20-false-success"
  19, :crashed       => "19-crashed"
  18, :hung          => "18-hung"
}

fn objection(folder: Path) -> Unusable? {
  Destination { folder, samples: "in" }.check() catch Unusable(reason) { return reason }
  none
}

test "the folder has to be new or empty, and apart from the samples" {
  for name in ["in", "empty", "used"] { io.make_folders("./{name}") }
  io.save("used/.hidden", "")
  file_details.make_symlink("in", "to_samples")
  file_details.make_symlink("empty", "to_empty")
  file_details.make_symlink("in/new", "to_nothing")
  usable: List<Path> = ["new", "input", "new/below", "empty", "to_empty", "in/../new"]
  expect usable.all(folder => objection(folder) is none)
  used: List<Path> = ["used", "used/.hidden", "to_nothing", "."]
  expect used.all(folder => objection(folder) == :in_use)
  inside: List<Path> = ["in", "in/new", "in/../in/new/below", "to_samples", "to_samples/new"]
  expect inside.all(folder => objection(folder) == :among_samples)
}

// Holds a healthy and an unhealthy run, whose files are locked away.
fn with_two_runs(scene: fn(Keeper)) {
  if not io.exists("scratch") {
    io.make_folders("scratch/work")
    io.save("scratch/work/out", "one")
    file_details.chmod("scratch/work", 0o500)
  }

  keeper.with_keeper(Workspace { samples: "in", scratch: "scratch" }, (edit held) => {
    with Shelf = edit held {
      _ = Shelf.hold(:healthy, printing("good"))
      _ = Shelf.hold(:unhealthy, printing("bad"))
    }

    scene(held)
  })
}

fn deliver_both(held: Keeper, folder: Path) -> Receipt {
  Destination { folder, samples: "in" }.deliver(held, exhibits_for_unhealthy(2), "report\n".bytes)
}

// The fake's /tmp is a disk of its own.
fn folder_on_either_disk() -> Path {
  if each(false, true) { "/tmp/ev" } else { "ev" }
}

test "wherever the disk fails, the folder gets everything or is left as it was" {
  folder = folder_on_either_disk()
  was_there = each(false, true)
  if was_there { io.make_folders(folder) }
  with_two_runs(held => {
    failing = each(0..=60)
    Fs.failing_changes = [failing]
    _ = deliver_both(held, folder) catch _ {
      expect failing < 60
      expect if was_there { io.list_names(folder) == [] } else { not io.exists(folder) }
      return
    }

    expect failing > 0
    kept = io.Folder.open_to_read(folder)
    expect kept.list_names() == ["healthy", "report.txt", "unhealthy"]
    paths = ["healthy/stdout", "unhealthy/stdout", "unhealthy/files/out", "report.txt"]
    expect paths.map(path => kept.read_text(path)) == ["good", "bad", "one", "report\n"]
    expect trees.details_of(kept, "healthy/files").mode == 0o500
  })
}

test "what has taken one of the names meanwhile is neither replaced nor removed" {
  folder = folder_on_either_disk()
  name = each("healthy", "unhealthy", "report.txt")
  is_file = each(false, true)
  theirs = io.Folder.open_or_create(folder)
  if is_file { theirs.save(name, "mine") } else { theirs.make_folders(name) }
  with_two_runs(held => {
    expect deliver_both(held, folder) fails io.Error { reason: :exists, .. }
  })

  expect theirs.list_names() == [name]
  expect if is_file { theirs.read_text(name) == "mine" } else { theirs.list_names(name) == [] }
}

test "of two testers with one folder, just one keeps its runs" {
  folder = folder_on_either_disk()
  with_two_runs(one => with_two_runs(other => {
    (first, second) = tasks.all(() => is_delivered(one, folder), () => is_delivered(other, folder))
    expect first != second
  }))

  expect io.list_names(folder) == ["healthy", "report.txt", "unhealthy"]
}

fn is_delivered(held: Keeper, folder: Path) -> Bool {
  _ = deliver_both(held, folder) catch _ { return false }
  true
}

test "a link to the samples that's made during the test isn't followed" {
  io.make_folders("in")
  file_details.make_symlink("in", "ev")
  with_two_runs(held => { expect deliver_both(held, "ev") fails Unusable.among_samples })
  expect io.list_names("in") == []
}

test "a delivery that's interrupted is taken back" {
  folder = folder_on_either_disk()
  with_two_runs(held => {
    expect not tasks.cancel_when(() => is_delivered(held, folder), () => { _ = tasks.sleep(1us) })
  })

  expect not io.exists(folder)
}
