// Holds copies of runs in a temporary folder of its own, which no run is told of.
import io
import system
import tasks
import ./outputs { Output }
import ./shelf { RunId, Shelf }
import ./trees
import ./workspace { Workspace }

pub type Keeper {
  space: Workspace,
  pub readonly store: Path,
  failures: Map<RunId, io.Error> = Map(),  // One only matters if its run is wanted in the end.
  largest_run: Int = 0,                    // in bytes of disk
}

// Does the work, and drops what's still held however that ends.
pub fn with_keeper<T: Owned, E>(space: Workspace, work: fn(edit Keeper) -> T fails E) -> T {
  io.with_temp_folder(store => {
    var keeper = Keeper { space, store }
    outcome = work(edit keeper) catch e {
      keeper.discard(_ => true)
      fail e
    }

    keeper.discard(_ => true)
    outcome
  })
}

pub Keeper is Shelf {
  fn hold(edit self, id: RunId, output: Output) -> Shelf.hold {
    @save(name_of(id), output) catch e {
      @failures[id] = e
      @discard(name => name == name_of(id))
    }

    :done
  }

  fn release(self, id: RunId) -> Shelf.release {
    @discard(name => name == name_of(id))
    :done
  }
}

// Returns the name of a run's folder in `store`, or fails as saving it did.
pub fn Keeper.locate(self, id: RunId) -> Text {
  if @failures.get(id) is some(failure) { fail failure }
  name_of(id)
}

fn name_of(id: RunId) -> Text {
  match id {
    :healthy => "healthy"
    :unhealthy => "unhealthy"
    :limited(limit, index) => "limit-{limit}-run-{index + 1}"
  }
}

fn Keeper.save(edit self, name: Str, output: Output) {
  store = io.Folder.open_to_edit(@store)
  store.make_folders("{name}/files", durable: false)
  store.save("{name}/stdout", output.stdout, durable: false)
  store.save("{name}/stderr", output.stderr, durable: false)
  skipped = @space.copy_work(store.subfolder("{name}/files"))
  if not skipped.is_empty() {
    store.save("{name}/skipped.txt", listing(skipped), durable: false)
  }

  // If copies filled the disk, a later run would fail for want of room, and its limit be blamed.
  size = @space.work_size()
  @largest_run = max(@largest_run, size)
  if Disk.free_space(store.handle) is :ok(free) and free + size < @largest_run {
    fail store.error(name, :full)
  }
}

fn listing(paths: [Text]) -> List<u8> {
  paths
    .map(path => system.raw_name_bytes(path))
    .sorted()
    .flat_map(path => concat([path.replace("\n", "\\n"), "\n"]))
}

// What can't be removed is tried again along with the temporary folder, and is logged if it stays.
fn Keeper.discard(self, is_unwanted: fn(Str) -> Bool) {
  tasks.uncanceled(forever, () => {
    store = io.Folder.open_to_edit(@store)
    trees.remove(store, store.list_names().filter(name => is_unwanted(name)))
  }) catch _ {}
}
