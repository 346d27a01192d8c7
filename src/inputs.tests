import system { FakeDisk, FakeEnv }
import unix { FakeProcess }

with Env = FakeEnv.new(), Process = FakeProcess.new()
with Fs, Disk, FileInfo, FileControl = FakeDisk.new()

fn read_snapshot(original: Path, meanwhile: fn() fails io.Error) -> List<u8> {
  io.make_folders(io.temp_folder())
  with_snapshot(original, snapshot => {
    meanwhile()
    io.read(snapshot else panic("a file was given"))
  })
}

test "a snapshot has the bytes that the file had, and is then removed" (bytes: List<u8>) {
  io.save("a", bytes)
  expect read_snapshot("a", () => io.save("a", "changed")) == bytes
  expect io.list_names(io.temp_folder()).is_empty()
}

test "a link to a file will do" {
  io.save("a", "one")
  file_details.make_symlink("a", "link")
  expect read_snapshot("link", () => io.remove("a")) == "one".bytes
}

test "what isn't a readable file, or doesn't fit, is refused before any work" {
  io.make_folders("folder")
  io.make_folders(io.temp_folder())
  file_details.make_pipe("pipe", 0o600)
  io.save("locked", "one")
  file_details.chmod("locked", 0)
  io.save("large", "x".repeat(50_000))
  Fs.free_bytes = 20_000

  (name, reason) = each(
    ("absent", system.FsError.missing),
    ("folder", :is_folder),
    ("pipe", :not_file),
    ("locked", :denied),
    ("large", :full),
  )
  _ = read_snapshot("./{name}", () => panic("the work began")) catch Unusable(refusal) {
    expect refusal.cause.reason == reason
  }

  expect io.list_names(io.temp_folder()).is_empty()
}

test "a copy keeps long runs of zeros, and the mode and the time" {
  zeros = List.filled(200_000, u8(0))
  bytes = concat([zeros, "middle", zeros])
  long_ago = system.FileTime.from_seconds(1000)
  io.save("a", bytes)
  file_details.chmod("a", 0o440)
  file_details.set_times("a", long_ago, long_ago)

  duplicate("a", "b")
  expect io.read("b") == bytes
  expect file_details.metadata("b", false)?.mode == 0o440
  expect io.stat("b")?.modified == long_ago
}
