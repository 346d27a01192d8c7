import file_details
import system { FakeDisk }
import unix { FakeProcess }
import ./helpers { printing }

with Fs, Disk, FileInfo, FileControl = FakeDisk.new(), Process = FakeProcess.new()

fn after_run(leaves: [u8]) -> Workspace {
  io.make_folders("scratch/work")
  io.save("scratch/work/out", leaves)
  Workspace { samples: "samples", scratch: "scratch" }
}

fn Keeper.folder(self, id: RunId) -> io.Folder {
  io.Folder.open_to_read(@store).subfolder(@locate(id))
}

fn new_keeper(space: Workspace) -> Keeper {
  io.make_folders("store")
  Keeper { space, store: "store" }
}

test "a held run has both streams and its own files, until it's released" {
  var keeper = new_keeper(after_run("one"))
  _ = keeper.hold(:limited(5, 0), printing("hello"))
  _ = after_run("two")
  _ = keeper.hold(:limited(5, 1), Output {})
  first = keeper.folder(:limited(5, 0))
  expect first.list_names() == ["files", "stderr", "stdout"]
  expect ["stdout", "stderr", "files/out"].map(name => first.read_text(name))
    == ["hello", "", "one"]

  _ = keeper.release(:limited(5, 0))
  expect io.list_names("store") == [keeper.locate(:limited(5, 1))]
}

test "what's skipped is listed in byte order, one to a line" {
  var keeper = new_keeper(after_run(""))
  io.make_folders("scratch/work/a")
  file_details.make_pipe("scratch/work/a/b", 0o600)
  for name in ["a-b", "Z\nz"] { file_details.make_pipe("scratch/work/{name}", 0o600) }
  _ = keeper.hold(:healthy, Output {})
  expect keeper.folder(:healthy).read_text("skipped.txt") == "Z\\nz\na-b\na/b\n"
  expect listing(["é", system.decode_file_name([0x80])]) == [0x80, '\n', 0xc3, 0xa9, '\n']
}

test "a run that can't be saved takes no room, and spoils no other" {
  var keeper = new_keeper(after_run("x".repeat(100_000)))
  Fs.free_bytes = 50_000
  _ = keeper.hold(:limited(5, 0), printing("hello"))
  expect keeper.locate(:limited(5, 0)) fails io.Error { reason: :full, .. }
  expect Fs.free_bytes == 50_000

  _ = after_run("small")
  _ = keeper.hold(:limited(5, 1), Output {})
  expect keeper.folder(:limited(5, 1)).read_text("files/out") == "small"
}

test "many small runs leave room for another healthy one" {
  healthy = "x".repeat(100_000)
  Fs.free_bytes = 250_000
  var keeper = new_keeper(after_run(healthy))
  _ = keeper.hold(:healthy, Output {})
  _ = after_run("x".repeat(10_000))
  for limit in 0..20 { _ = keeper.hold(:limited(limit, 0), Output {}) }
  expect keeper.folder(:limited(0, 0)).exists("files/out")
  expect keeper.locate(:limited(19, 0)) fails io.Error { reason: :full, .. }

  io.remove("scratch/work/out")
  _ = after_run(healthy)
}

test "nothing is held once the work is over, even if a run locked its files away" {
  space = after_run("one")
  file_details.chmod("scratch/work", 0)
  with_keeper(space, (edit keeper) => { _ = keeper.hold(:healthy, Output {}) })
  expect io.list_names("/tmp") == []
}
