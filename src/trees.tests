import system { FakeDisk }

with Fs, Disk, FileInfo, FileControl = FakeDisk.new()

// Copies the folder "from" to "to".
fn duplicated() -> List<Text> {
  copy_after_run(io.Folder.open_to_edit("."), "from", io.Folder.open_or_create("to"))
}

fn described(name: Str) -> List<(Text, Int, system.FileTime)> {
  with_unlocked(io.Folder.open_to_edit("."), name, found => {
    found.map(((path, details)) => (copy path[name.size..], details.mode, details.modified))
  })
}

test "a copy keeps modes, times and empty folders, even if they're locked away" {
  io.make_folders("from/sub/empty")
  io.save("from/sub/a", "one")
  file_details.make_hard_link("from/sub/a", "from/sub/b")
  long_ago = system.FileTime.from_seconds(1000)
  file_details.set_times("from/sub/a", long_ago, long_ago)
  file_details.chmod("from/sub/a", 0o010)
  file_details.chmod("from/sub", 0)
  file_details.chmod("from", 0o500)
  expect duplicated() == []
  expect described("to") == described("from")
  expect described("to").map(one => one.1) == [0o500, 0, 0o010, 0o010, 0o755]
  expect described("to")[2].2 == long_ago
}

test "pipes and links that may lead out are left out" {
  io.make_folders("from/sub")
  file_details.make_pipe("from/sub/pipe", 0o600)
  from = io.Folder.open_to_edit("from")
  for (path, target) in [("away", "../x"), ("near", "sub/./pipe"), ("via", "away")] {
    make_link(from, path, target)
  }

  expect duplicated() == ["away", "sub/pipe", "via"]
  expect described("to").map(one => copy one.0) == ["", "/near", "/sub"]
  expect file_details.link_target("to/near") == "sub/./pipe".bytes
}

test "a file is copied whole, wherever its zeros are" {
  var bytes = List<u8>()
  for fill in [each(0, 7), each(0, 7), each(0, 7)] { bytes.grow_by(300_000, u8(fill)) }
  io.make_folders("from")
  io.save("from/a", bytes)
  expect duplicated() == []
  expect io.read("to/a") == bytes
}

test "a folder that's gone has an empty copy, and a link in its place isn't followed" {
  expect duplicated() == []
  io.make_folders("other/sub")
  file_details.make_symlink("other", "from")
  expect duplicated() == ["."]
  expect io.list_names("to") == []
}
