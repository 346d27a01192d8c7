// Everything that a run produced, and how that differs from what another run produced.
import ./contents { Change, Check }
import ./renames { Place, Renames, changed_places, match_renames, name_parts }

pub table Kind | noun: Str {
  file         | "a file"
  folder       | "a folder"
  link         | "a link"
  special      | "a pipe, socket or device"
}

// `bytes` holds a file's contents or a link's target.
pub data Entry { kind: Kind = :file, mode: Int = 0o644, bytes: List<u8> = [] }

// `entries` has all that the run's folder held at the end, by path, including the inputs.
pub data Output { stdout: List<u8> = [], stderr: List<u8> = [], entries: Map<Text, Entry> = Map() }

pub fn Output.largest_file(self) -> Size {
  @entries.map((_, entry) => entry.bytes.size).max() else 0
}

// An entry goes by its path in the expected output, whatever another run named it.
pub type Subject = stdout | stderr | entry(Text) | folder

pub type Property =
  | presence
  | name
  | name_part(Place)
  | part_count
  | contents_under_any_name  // Workers with steady names may share out steady results at random.
  | kind
  | mode
  | extra_entries
  | extra_entry(pattern: Text)  // A random name may upset this, so it has to repeat to count.
  | contents(Check, at: Int)

// One thing about an output that either varies between healthy runs or doesn't.
pub data Aspect { subject: Subject, property: Property }

// `detail` completes a sentence about the subject. A harmless difference is never damage.
pub data Difference { aspect: Aspect, detail: Text, is_harmless: Bool = false }

// Whether one run that differs in this is enough to show damage.
pub fn Aspect.is_conclusive(self) -> Bool {
  claim result
    == (@property is :presence
      | :name
      | :name_part(_)
      | :part_count
      | :kind
      | :mode
      | :contents_under_any_name
      | :extra_entries
      | :contents(:bytes | :emptied | :length | :block | :line_count | :word_tally, _)
      | :contents(:halved_words_or_bytes | :halved_text_bytes, _))

  match @property {
    :contents(check, _) => check.conclusive
    :extra_entry(_) => false
    else => true
  }
}

pub fn Aspect.is_line_tally(self) -> Bool { @property is :contents(:line_tally, _) }

// The aspects that one check looks at, wherever they are in a subject. With no subject, that's in
// any of the files.
pub data Family { subject: Subject?, property: Property }

pub fn Aspect.family(self) -> Family {
  Family { subject: @subject, property: @property.anywhere() }
}

pub fn Aspect.family_across_files(self) -> Family? {
  if @subject is :entry(_) {
    Family { subject: none, property: @property.anywhere() }
  } else {
    none
  }
}

pub fn Aspect.is_among(self, families: Set<Family>) -> Bool {
  families.has(@family()) or (@family_across_files() is some(wider) and families.has(wider))
}

fn Property.anywhere(self) -> Property {
  match self {
    :name_part(_) => :name_part(Place { depth: 0, at: 0 })
    :extra_entry(_) => :extra_entry("")
    :contents(check, _) => :contents(check, 0)
    else => self
  }
}

pub fn Subject.label(self) -> Text {
  match self {
    :stdout => "standard output"
    :stderr => "standard error"
    :entry(path) => path
    :folder => "the folder"
  }
}

pub fn Difference.sentence(self) -> Text { "{@aspect.subject.label()} {@detail}" }

spec fn reports(all: [Difference], subject: Subject, property: Property) -> Bool {
  all.any(
    one => one.aspect.subject == subject and one.aspect.property == property and not one.is_harmless
  )
}

// Whether `all` reports the entry at `path`, if that's missing or its contents have changed.
spec fn covers(all: [Difference], path: Text, expected: Entry, found: Output) -> Bool {
  match found.entries.get(path) {
    none => reports(all, :entry(path), :presence) or reports(all, :entry(path), :name)
    some(other) if other.kind != expected.kind => reports(all, :entry(path), :kind)
    some(other) => other.bytes == expected.bytes or reports(all, :entry(path), :contents(:bytes, 0))
  }
}

// What a stream or a file holds, or none if there's no file by that name.
pub spec fn Output.bytes_of(self, subject: Subject) -> [u8]? {
  match subject {
    :stdout => @stdout[..]
    :stderr => @stderr[..]
    :entry(path) if @entries.get(path) is some(entry) and entry.kind == :file => entry.bytes[..]
    else => none
  }
}

// False if both outputs have this stream or file, and agree in all that this aspect looks at.
pub spec fn may_differ(expected: Output, found: Output, aspect: Aspect) -> Bool {
  :contents(check, at) = aspect.property else return true
  wanted = expected.bytes_of(aspect.subject) else return true
  got = found.bytes_of(aspect.subject) else return true
  got != wanted and contents.may_fail(wanted, got, check, at)
}

// Whether `found` has damage that this aspect is sure to show.
pub spec fn is_damaged_in(expected: Output, found: Output, aspect: Aspect) -> Bool {
  opaque

  claim if result { expected.bytes_of(aspect.subject) is not none }

  :contents(check, at) = aspect.property else return false
  wanted = expected.bytes_of(aspect.subject) else return false
  got = found.bytes_of(aspect.subject) else return false
  is_checked(aspect.subject, wanted, check) and contents.must_fail(wanted, got, check, at)
}

spec fn is_checked(subject: Subject, expected: [u8], check: Check) -> Bool {
  if subject == :stderr { return check == :word_tally }
  if check == :line_tally {
    return subject == :stdout or contents.reads_as_text(expected)
  }

  if check == :halved_text_bytes { return contents.reads_as_text(expected) }
  contents.applies_to(expected, check)
}

// The groups of checks that a stream or an entry may get.
type Step =
  | contents   // whether it's empty, then text's lines and words or else blocks, then any byte
  | words      // only the words, so that text may be added
  | mode       // the entry's permissions
  | repeats    // lines that appear more often
  | text_size  // whether it has under half of its bytes

type Medium = stdout | stderr | file | other_entry  // Of the others, only a link has bytes.

// Whether the bytes have changed, and if so, what the expected ones are.
type Form = unchanged | text | binary

// What's checked for each kind of output. The order matters, since a report only shows the first
// damage to each stream or entry.
table steps_for(medium: Medium, form: Form) -> [Step] {
  :stdout or :stderr    | :unchanged => []
  :stdout               | :text      => [:contents, :repeats, :text_size]
  :stdout               | :binary    => [:contents, :repeats]
  :stderr               | _          => [:words]
  :file or :other_entry | :unchanged => [:mode]
  :file                 | :text      => [:contents, :mode, :repeats, :text_size]
  :other_entry          | :text      => [:contents, :mode, :repeats]
  :file or :other_entry | :binary    => [:contents, :mode]
}

fn form_of(expected: [u8], found: [u8]) -> Form {
  if found == expected { :unchanged } else if contents.is_text(expected) { :text } else { :binary }
}

// What one run had in a stream or an entry. A stream has no mode.
data Version { bytes: [u8], mode: Int = 0 }

fn Entry.version(self) -> Version { Version { bytes: @bytes, mode: @mode } }

fn compare(
  subject: Subject,
  medium: Medium,
  expected: Version,
  found: Version,
) -> List<Difference> {
  claim is_sound(result, subject, expected.bytes, found.bytes)
  claim if medium_fits(subject, medium) {
    is_complete(result, subject, expected.bytes, found.bytes)
  }

  claim if medium != :stderr and found.bytes != expected.bytes {
    reports(result, subject, :contents(:bytes, 0))
  }

  steps = steps_for(medium, form_of(expected.bytes, found.bytes))
  first = steps.first() else return []

  // The first step may find millions, which flat_map would copy.
  var all = first.differences(subject, expected, found)
  for step in steps[1..] { all.append(step.differences(subject, expected, found)) }
  all
}

spec fn medium_fits(subject: Subject, medium: Medium) -> Bool {
  (subject, medium) is (:stdout, :stdout) | (:stderr, :stderr) | (:entry(_), :file)
}

fn Step.differences(self, subject: Subject, expected: Version, found: Version) -> List<Difference> {
  claim is_sound(result, subject, expected.bytes, found.bytes)
  claim if self == :contents and found.bytes != expected.bytes {
    reports(result, subject, :contents(:bytes, 0))
  }

  claim every check: Check {
    every at: Int {
      if is_made_by(self, expected.bytes, check)
          and contents.must_fail(expected.bytes, found.bytes, check, at) {
        reports(result, subject, :contents(check, at))
      }
    }
  }

  match self {
    :contents => about(subject, contents.changes(expected.bytes, found.bytes))
    :words => about(subject, contents.word_changes(expected.bytes, found.bytes))
    :mode => mode_differences(subject, expected.mode, found.mode)
    :repeats => about(subject, contents.line_tallies(expected.bytes, found.bytes))
    :text_size => about(subject, contents.size_changes(expected.bytes, found.bytes))
  }
}

spec fn is_made_by(step: Step, expected: [u8], check: Check) -> Bool {
  match step {
    :contents => contents.applies_to(expected, check)
    :words => check == :word_tally
    :mode => false
    :repeats => check == :line_tally
    :text_size => check == :halved_text_bytes
  }
}

fn mode_differences(subject: Subject, expected: Int, found: Int) -> List<Difference> {
  if found == expected { return [] }
  detail = "has mode {found.to_radix(8, 3)} instead of {expected.to_radix(8, 3)}"
  [difference(subject, :mode, detail)]
}

pub fn differences(expected: Output, found: Output) -> List<Difference> {
  claim if found.stdout != expected.stdout { reports(result, :stdout, :contents(:bytes, 0)) }
  claim every path, entry in expected.entries { covers(result, path, entry, found) }
  claim every one in result { may_differ(expected, found, one.aspect) }
  claim every aspect: Aspect {
    if is_damaged_in(expected, found, aspect) { reports(result, aspect.subject, aspect.property) }
  }

  var all = stream_differences(expected, found)
  renames = match_renames(expected.entries, found.entries)
  for path, entry in expected.entries {
    invariant every aspect: Aspect {
      if is_damaged_in(expected, found, aspect)
          and not (aspect.subject is :entry(left) and _rest.has(left)) {
        reports(all, aspect.subject, aspect.property)
      }
    }

    all.append(entry_differences(path, entry, found, renames))
  }

  all.append(leftover_differences(renames.unmatched))
  all
}

// Even if healthy runs leave some files over, one that's named like none of those is damage.
fn leftover_differences(paths: [Text]) -> List<Difference> {
  claim every one in result { one.aspect.subject == :folder }

  first = paths.first() else return []
  var all: List<Difference> = [difference(:folder, :extra_entries, "has {first} left over")]
  var patterns = Set<Text>()
  for path in paths {
    pattern = pattern_of(path)
    if patterns.add(pattern) {
      all.push(difference(:folder, :extra_entry(pattern), "has {path} left over"))
    }
  }

  all
}

// A part with a digit in it may be a process ID or a time, so all such parts look alike.
fn pattern_of(path: Str) -> Text {
  name_parts(path)
    .map(part => if part.bytes.any(byte => byte.is_digit()) { "#" } else { part })
    .join("/")
}

fn stream_differences(expected: Output, found: Output) -> List<Difference> {
  claim if found.stdout != expected.stdout { reports(result, :stdout, :contents(:bytes, 0)) }
  claim every one in result { may_differ(expected, found, one.aspect) }
  claim every aspect: Aspect {
    if aspect.subject is :stdout | :stderr and is_damaged_in(expected, found, aspect) {
      reports(result, aspect.subject, aspect.property)
    }
  }

  compare(:stdout, :stdout, Version { bytes: expected.stdout }, Version { bytes: found.stdout })
    + compare(:stderr, :stderr, Version { bytes: expected.stderr }, Version { bytes: found.stderr })
}

// Whether `all` has the damage to an entry's contents, and no check that its contents pass.
spec fn is_comparison(all: [Difference], subject: Subject, expected: Entry, found: Entry) -> Bool {
  is_sound(all, subject, expected.bytes, found.bytes)
    and if found.kind == :file and expected.kind == :file {
      is_complete(all, subject, expected.bytes, found.bytes)
    }
}

spec fn is_complete(all: [Difference], subject: Subject, expected: [u8], found: [u8]) -> Bool {
  every check: Check {
    every at: Int {
      if is_checked(subject, expected, check) and contents.must_fail(expected, found, check, at) {
        reports(all, subject, :contents(check, at))
      }
    }
  }
}

spec fn is_sound(all: [Difference], subject: Subject, expected: [u8], found: [u8]) -> Bool {
  every one in all {
    one.aspect.subject == subject
      and if one.aspect.property is :contents(check, at) {
        found != expected and contents.may_fail(expected, found, check, at)
      }
  }
}

fn entry_differences(
  path: Text,
  expected: Entry,
  found: Output,
  renames: Renames,
) -> List<Difference> {
  claim covers(result, path, expected, found)
  claim every one in result { one.aspect.subject == :entry(path) }
  claim if found.entries.get(path) is some(other) {
    is_comparison(result, :entry(path), expected, other)
  }

  subject = Subject.entry(path)
  if found.entries.get(path) is some(other) { return compare_entries(subject, expected, other) }
  new_path = renames.new_paths.get(path) else return [difference(subject, :presence, "is missing")]
  renamed = found.entries.get(new_path) else panic("a new path is one of those found")
  var all = name_differences(path, new_path)
  all.append(compare_entries(subject, expected, renamed))
  if renames.lost_contents.has(path) {
    all.push(difference(subject, :contents_under_any_name, "has different bytes"))
  }

  all
}

// A process ID in a name upsets only its own part, so the folder and the extension are still
// checked.
fn name_differences(path: Text, new_path: Str) -> List<Difference> {
  claim reports(result, :entry(path), :name)
  claim every one in result { one.aspect.subject == :entry(path) }

  detail = "is missing, and {new_path} is there instead"
  var all: List<Difference> = [difference(:entry(path), :name, detail)]
  for place in changed_places(path, new_path) {
    all.push(difference(:entry(path), :name_part(place), detail))
  }

  if name_parts(path).size != name_parts(new_path).size {
    all.push(difference(:entry(path), :part_count, detail))
  }

  all
}

fn compare_entries(subject: Subject, expected: Entry, found: Entry) -> List<Difference> {
  claim every one in result { one.aspect.subject == subject }
  claim if subject is :entry(_) { is_comparison(result, subject, expected, found) }
  claim if found.kind != expected.kind { reports(result, subject, :kind) }
  claim if found.kind == expected.kind and found.bytes != expected.bytes {
    reports(result, subject, :contents(:bytes, 0))
  }

  if found.kind != expected.kind {
    return [difference(subject, :kind, "is {found.kind.noun} instead of {expected.kind.noun}")]
  }

  medium: Medium = if expected.kind is :file { :file } else { :other_entry }
  compare(subject, medium, expected.version(), found.version())
}

fn about(subject: Subject, changes: [Change]) -> List<Difference> {
  claim every one in result {
    one.aspect.subject == subject
      and changes.any(change => one.aspect.property == :contents(change.check, change.at))
  }

  claim every change in changes {
    change.is_harmless or reports(result, subject, :contents(change.check, change.at))
  }

  changes.map(change => Difference {
    aspect: Aspect { subject, property: :contents(change.check, change.at) },
    detail: change.detail,
    is_harmless: change.is_harmless,
  })
}

fn difference(subject: Subject, property: Property, detail: Str) -> Difference {
  Difference { aspect: Aspect { subject, property }, detail }
}
