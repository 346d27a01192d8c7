// Everything that a run produced, and how that differs from what another run produced.
import ./contents { Change, Check }

pub table Kind | noun: Str {
  file         | "a file"
  folder       | "a folder"
  link         | "a link"
  special      | "a pipe, socket or device"
}

// `bytes` holds a file's contents or a link's target.
pub data Entry { kind: Kind = :file, mode: Int = 0o644, bytes: List<u8> = [] }

// `entries` has all that the run's folder held at the end, by path, including the inputs.
pub data Output { stdout: List<u8> = [], stderr: List<u8> = [], entries: Map<Text, Entry> = Map() }

pub fn Output.largest_file(self) -> Size {
  @entries.map((_, entry) => entry.bytes.size).max() else 0
}

// An entry goes by its path in the expected output, whatever another run named it.
pub type Subject = stdout | stderr | entry(Text) | folder

pub type Property = presence | name | kind | mode | extra_entries | contents(Check, at: Int)

// One thing about an output that either varies between healthy runs or doesn't.
pub data Aspect { subject: Subject, property: Property }

// `detail` completes a sentence about the subject. A harmless difference is never damage.
pub data Difference { aspect: Aspect, detail: Text, is_harmless: Bool = false }

// Whether one run that differs in this is enough to show damage.
pub fn Aspect.is_conclusive(self) -> Bool {
  if @property is :contents(check, _) { check.conclusive } else { true }
}

pub fn Subject.label(self) -> Text {
  match self {
    :stdout => "standard output"
    :stderr => "standard error"
    :entry(path) => path
    :folder => "the folder"
  }
}

pub fn Difference.sentence(self) -> Text { "{@aspect.subject.label()} {@detail}" }

pub fn differences(expected: Output, found: Output) -> List<Difference> {
  var all = List<Difference>()
  add_changes(edit all, :stdout, contents.changes(expected.stdout, found.stdout))
  add_changes(edit all, :stderr, contents.word_changes(expected.stderr, found.stderr))

  renames = match_renames(expected.entries, found.entries)
  for path, entry in expected.entries {
    subject = Subject.entry(path)
    if found.entries.get(path) is some(other) {
      compare_entries(edit all, subject, entry, other)
    } else if renames.new_paths.get(path) is some(new_path) {
      all.push(difference(subject, :name, "is missing, and {new_path} is there instead"))
      other = found.entries.get(new_path) else panic("a new path is one of those found")
      compare_entries(edit all, subject, entry, other)
    } else {
      all.push(difference(subject, :presence, "is missing"))
    }
  }

  if renames.unmatched.first() is some(path) {
    all.push(difference(:folder, :extra_entries, "has {path} left over"))
  }

  all
}

fn difference(subject: Subject, property: Property, detail: Str) -> Difference {
  Difference { aspect: Aspect { subject, property }, detail }
}

fn add_changes(edit all: List<Difference>, subject: Subject, take changes: List<Change>) {
  for change in take changes {
    aspect = Aspect { subject, property: :contents(change.check, change.at) }
    all.push(Difference { aspect, detail: change.detail, is_harmless: change.is_harmless })
  }
}

fn compare_entries(edit all: List<Difference>, subject: Subject, expected: Entry, found: Entry) {
  if found.kind != expected.kind {
    all.push(difference(subject, :kind, "is {found.kind.noun} instead of {expected.kind.noun}"))
    return
  }

  add_changes(edit all, subject, contents.changes(expected.bytes, found.bytes))
  if found.mode != expected.mode {
    detail = "has mode {found.mode.to_radix(8, 3)} instead of {expected.mode.to_radix(8, 3)}"
    all.push(difference(subject, :mode, detail))
  }
}

// `new_paths` is keyed by expected path. `unmatched` has the found paths that stand in for nothing.
data Renames { new_paths: Map<Text, Text>, unmatched: List<Text> }

// What two entries of one kind and depth must share to be matched, from the best sign to the worst.
type Likeness = contents | extension | nothing

fn Likeness.key(self, path: Str, entry: Entry) -> (Kind, Int, [u8]) {
  (_, extension) = path.cut_last('.')
  shared: [u8] = match self {
    :contents => entry.bytes
    :extension => (extension else "").bytes
    :nothing => []
  }

  (entry.kind, path.count("/"), shared)
}

// A name may have a process ID or a time in it. To compare such a file's contents anyway, this
// matches each missing entry with an unexpected one. Equally good candidates are matched in order.
fn match_renames(expected: Map<Text, Entry>, found: Map<Text, Entry>) -> Renames {
  var new_paths = Map<Text, Text>(), matched = Set<Text>()
  for likeness in Likeness.all {
    var candidates = Map<(Kind, Int, [u8]), Deque<Text>>()
    for path, entry in found {
      if expected.has(path) or matched.has(path) { continue }
      candidates.get_or_insert(likeness.key(path, entry), Deque()).push_back(path)
    }

    if candidates.is_empty() { break }
    for path, entry in expected {
      if found.has(path) or new_paths.has(path) { continue }
      edit alike = candidates.get(likeness.key(path, entry)) else continue
      new_path = alike.pop_front() else continue
      matched.add(new_path)
      new_paths[path] = new_path
    }
  }

  unmatched = found.keys().filter(path => not expected.has(path) and not matched.has(path))
  Renames { new_paths, unmatched }
}
