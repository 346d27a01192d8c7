// Tells where a tree's links lead, from their text alone.

// Paths are from the top of the tree, which isn't among the `folders`.
pub data Layout { folders: Set<Text> = Set(), link_targets: Map<Text, Text> = Map() }

// Linux gives up on a path after this many links.
const max_followed = 40

// False if the link at `path` leads out of the tree, or might once a missing name is made.
pub fn Layout.stays_inside(self, path: Str) -> Bool {
  var place = List<Str>(), pending = path.split('/').list().reversed(), followed = 0
  while pending.pop() is some(name) {
    if name is "" | "." { continue }
    if name == ".." {
      if not @folders.has(place.join("/")) { return false }
      _ = place.pop()
      continue
    }

    place.push(name)
    target = @link_targets.get(place.join("/")) else continue
    if target.starts_with("/") { return false }
    _ = place.pop()
    pending.append(target.split('/').list().reversed())
    followed += 1
    if followed > max_followed { return not pending.has("..") }
  }

  true
}
