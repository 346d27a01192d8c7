// Copies the samples, and reads, copies and removes what a run has left, whatever its modes are. No
// link is followed.
import file_details
import io
import system
import unix { Metadata }
import ./links { Layout }

// Passes `work` the path and details of `name` and of all that's below it, with each folder ahead
// of its contents. They're all readable meanwhile, and get their modes back if it succeeds.
pub fn with_unlocked<T: Owned, E>(
  top: io.Folder,
  name: Str,
  work: fn([(Text, Metadata)]) -> T fails E,
) -> T {
  found = unlock_all(top, if top.exists(name) { [name] } else { [] })
  outcome = work(found)
  for (path, details) in reverse found {
    if unlocked_mode(details) is not none {
      file_details.set_metadata(top, path, mode: details.mode)
    }
  }

  outcome
}

pub fn remove(top: io.Folder, names: [Text]) {
  _ = unlock_all(top, names)
  for name in names { top.remove_tree(name, durable: false) }
}

// Makes these trees readable and removable. Returns each path with the details that it had before.
fn unlock_all(top: io.Folder, names: [Text]) -> List<(Text, Metadata)> {
  var found = List<(Text, Metadata)>(), pending = names.reversed()
  while pending.pop() is some(path) {
    details = details_of(top, path)
    if details.kind is :folder {
      unlock(top, path, details)
      for name in reverse top.list_names(path) { pending.push("{path}/{name}") }
    }

    found.push((path, details))
  }

  // Files come last, since one may have several names.
  for (path, details) in found {
    if details.kind is :file { unlock(top, path, details) }
  }

  found
}

fn unlock(top: io.Folder, path: Str, details: Metadata) {
  if unlocked_mode(details) is some(mode) { file_details.set_metadata(top, path, mode) }
}

// Returns none if the mode will do as it is.
fn unlocked_mode(details: Metadata) -> Int? {
  needed = match details.kind {
    :folder => 0o700
    :file => 0o400
    else => 0
  }

  if (details.mode & needed) == needed { none } else { details.mode | needed }
}

pub fn details_of(top: io.Folder, path: Str) -> Metadata {
  file_details.metadata_in(top, path) else fail top.error(path, :missing)
}

// Folders are copied for two purposes. Both copies keep the modes and times of what's inside, which
// programs such as make and tar depend on. This is all that they do differently:
//
//                               copy_samples            copy_after_run
//   what can't be read          fails the copy          is unlocked meanwhile
//   a run of zeros              is written              becomes a hole
//   a link is judged            by its own text         along with the tree's other links
//   a link that may lead out    is refused              is left out
//   a pipe, socket or device    is refused              is left out
//   the top folder              keeps its time          keeps its time and its mode

// A sample that can't be copied. `reason` completes a sentence about it.
pub data Uncopyable { path: Text, reason: Text }

// Makes the empty folder `target` a copy of the samples in `source`.
pub fn copy_samples(source: io.Folder, target: io.Folder) {
  found = source.walk(enter: _ => true).map(one => (copy one.name, details_of(source, one.name)))
  _ = copy_entries(found, target, (path, kind) => {
    match kind {
      :file => {
        file = target.create_new(path, replacing: none)
        source.open(path).read_with(chunk => file.add(chunk))
      }
      :link => copy_safe_link(source, target, path)
      else => fail Uncopyable { path, reason: "isn't a file, a folder or a link" }
    }

    true
  })

  file_details.set_metadata(target, modified: file_details.metadata_of(source).modified)
}

// Makes the empty folder `target` a copy of the folder `name`, as a run left it. Returns the paths
// that were left out, which is "." if something else has taken that folder's place.
pub fn copy_after_run(top: io.Folder, name: Str, target: io.Folder) -> List<Text> {
  with_unlocked(top, name, found => {
    (_, own) = found.first() else return List<Text>()
    if own.kind is not :folder { return ["."] }
    below = found[1..].map(((path, details)) => (copy path[name.size + 1..], details))
    source = top.subfolder(name)
    layout = layout_of(source, below)
    skipped = copy_entries(below, target, (path, kind) => {
      match kind {
        :file => copy_file(source.open(path), target.create_new(path, replacing: none, mode: 0o600))
        :link if layout.stays_inside(path) => make_link(target, path, layout.link_targets[path])
        else => return false
      }

      true
    })

    file_details.set_metadata(target, mode: own.mode, modified: own.modified)
    skipped
  })
}

// Makes the folders among `found`, and passes each other entry to `copy_one`, which returns whether
// it made a copy. Then all the copies get their modes and times. Returns the paths that have none.
fn copy_entries<E>(
  found: [(Text, Metadata)],
  target: io.Folder,
  copy_one: fn(Str, system.FileKind) -> Bool fails E | io.Error,
) -> List<Text> {
  var skipped = Set<Text>()
  for (path, details) in found {
    if details.kind is :folder {
      target.make_folders(path, mode: 0o700, durable: false)
    } else if not copy_one(path, details.kind) {
      skipped.add(path)
    }
  }

  // A folder comes after its contents, since its mode may shut them away.
  for (path, details) in reverse found {
    if not skipped.has(path) { set_details(target, path, details) }
  }

  skipped.keys()
}

fn set_details(top: io.Folder, path: Str, details: Metadata) {
  mode: Int? = if details.kind is :link { none } else { details.mode }
  file_details.set_metadata(top, path, mode, modified: details.modified)
}

// Through a link that leads out, one run could change what the next reads, or change the original.
fn copy_safe_link(source: io.Folder, target: io.Folder, path: Str) {
  leads_to = system.decode_file_name(file_details.link_target_in(source, path))
  file_details.make_symlink_below(target, path, leads_to) catch io.Error { reason: :invalid, .. } {
    fail Uncopyable { path, reason: "is a link that may lead out of the copy" }
  }
}

fn layout_of(top: io.Folder, found: [(Text, Metadata)]) -> Layout {
  var layout = Layout {}
  for (path, details) in found {
    if details.kind is :folder { layout.folders.add(path) }
    if details.kind is :link {
      layout.link_targets[path] = system.decode_file_name(file_details.link_target_in(top, path))
    }
  }

  layout
}

// Zeros aren't written, since a file with holes may be larger than the disk.
pub fn copy_file(source: io.File, take target: io.File) {
  var size = 0
  source.read_with(chunk => {
    if chunk.any(byte => byte != 0) { target.write_at(size, chunk) }
    size += chunk.size
  })

  target.resize(size)
  target.close()
}

// file_details.make_symlink_below refuses some targets that stay inside, such as a/./b.
fn make_link(top: io.Folder, path: Str, leads_to: Str) {
  top.with_parent(path, (parent, name) => {
    made = FileControl.any_link_in(
      system.raw_name_bytes(leads_to),
      parent.handle,
      system.raw_name_bytes(name),
    )
    if made is :failed(reason) { fail reason }
  })
}
