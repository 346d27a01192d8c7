import system { FakeDisk }

with Fs, Disk, FileInfo, FileControl = FakeDisk.new()

fn sample_workspace() -> Workspace {
  io.make_folders("samples/sub")
  io.make_folders("scratch")
  io.save("samples/sub/a", "one")
  Workspace { samples: "samples", scratch: "scratch" }
}

test "nothing that a run did is there for the next, or in the original" {
  space = sample_workspace()
  space.refresh()
  fresh = space.entries()
  expect fresh.keys() == ["sub", "sub/a"]

  io.save("scratch/work/sub/a", "changed")
  io.save("scratch/work/new", "")
  io.save("scratch/tmp/lock", "")
  io.save("scratch/beside", "")
  expect space.entries().keys() == ["new", "sub", "sub/a"]

  space.refresh()
  expect space.entries() == fresh
  expect io.list_names("scratch") == ["tmp", "work"]
  expect io.list_names("scratch/tmp").is_empty()
  expect io.read_text("samples/sub/a") == "one"
}

test "each run has the whole input, whatever the last did to its copy" {
  io.save("lines", "one\ntwo\n")
  space = Workspace { ..sample_workspace(), input: "lines" }
  for _ in 0..2 {
    space.refresh()
    expect io.read_text(space.input_copy()) == "one\ntwo\n"
    expect space.entries().keys() == ["sub", "sub/a"]
    io.open_to_write(space.input_copy()).resize(2)
  }
}

test "a copy keeps modes, times and links" {
  space = sample_workspace()
  long_ago = system.FileTime.from_seconds(1000)
  file_details.chmod("samples/sub/a", 0o751)
  file_details.set_times("samples/sub/a", long_ago, long_ago)
  file_details.make_symlink("./sub/a", "samples/link")
  space.refresh()
  expect space.entries().get("sub/a")?.mode == 0o751
  expect io.stat("scratch/work/sub/a")?.modified == long_ago
  expect io.read_text("scratch/work/link") == "one"
}

test "a link that leads out is refused" {
  space = sample_workspace()
  file_details.make_symlink("../samples/sub/a", "samples/link")
  expect space.refresh() fails trees.Uncopyable { path: "link", .. }
}

test "so is a pipe, and a link that stays inside but isn't written plainly" {
  space = sample_workspace()
  if each(true, false) {
    file_details.make_pipe("samples/odd", 0o600)
  } else {
    _ = FileControl.any_link_in("sub/./a", io.Folder.open_to_edit("samples").handle, "odd")
  }

  expect space.refresh() fails trees.Uncopyable { path: "odd", .. }
}

test "a run may lock its files away, or remove its whole folder" {
  space = sample_workspace()
  space.refresh()
  file_details.chmod("scratch/work/sub/a", 0)
  file_details.chmod("scratch/work/sub", 0)
  expect space.entries().get("sub/a") == Entry { mode: 0, bytes: "one".bytes }
  expect file_details.metadata("scratch/work/sub", false)?.mode == 0

  space.refresh()
  io.remove_tree("scratch/work")
  expect space.entries().is_empty()
}
