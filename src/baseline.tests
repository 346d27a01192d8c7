import random
import ./attempts { Attempt }
import ./helpers { Outlet, printing, with_files }
import ./trials { Trial }

fn learned_from(healthy: [Output]) -> Baseline {
  var baseline = Baseline.new(healthy[0])
  for output in healthy[1..] { baseline.learn(output) }
  baseline
}

fn accepts(healthy: [Str], found: Str) -> Bool {
  learned_from(healthy.map(text => printing(text))).unexplained(printing(found)).is_empty()
}

test "no healthy run looks damaged" (first: Output, others: List<Output>) {
  baseline = learned_from([first] + others)
  for output in [first] + others { expect baseline.unexplained(output).is_empty() }
}

// --- Words and fields that vary ---

test "a timestamp is excused, and the rest of its line isn't" {
  healthy = ["09:59:58 count=5\n", "09:59:59 count=5\n"]
  expect accepts(healthy, "10:00:00 count=5\n")
  expect not accepts(healthy, "10:00:00 count=4\n")
  expect not accepts(healthy, " count=5\n")
  expect not accepts(healthy, "error count=5\n")
  expect not accepts(healthy, "10:00:00 count=5")
}

test "the same goes for JSON on one line" {
  healthy = [`{"pid":99,"rows":[1,2]}`, `{"pid":100,"rows":[1,2]}`]
  expect accepts(healthy, `{"pid":12345,"rows":[1,2]}`)
  expect not accepts(healthy, `{"pid":101,"rows":[1]}`)
  expect not accepts(healthy, `{"pid":101,"rows":[2,1]}`)
}

test "a steady number isn't excused by a varying one that once had its value" {
  expect not accepts(["took 5 count 5\n", "took 6 count 5\n"], "took 5 count 4\n")
}

// A field of a report, with its value in two healthy runs and then in the run that's judged.
data Field { values: [Digit; 3], ends_line: Bool }
type Digit = Int where 0 <= it <= 2

fn report_of(fields: [Field], run: Int) -> Text {
  fields.map(field => "{field.values[run]}{if field.ends_line { "\n" } else { " " }}").join("")
}

test "a change to a steady field is seen, whatever varies around it" (fields: List<Field>) {
  is_damaged =
    fields.any(field => field.values[0] == field.values[1] and field.values[2] != field.values[0])
  is_accepted = accepts([report_of(fields, 0), report_of(fields, 1)], report_of(fields, 2))
  expect not (is_damaged and is_accepted)
}

test "a binary file is checked around a varying header" {
  healthy = ["\0BIN1111payload", "\0BIN1112payload"]
  expect accepts(healthy, "\0BIN2222payload")
  expect not accepts(healthy, "\0BIN2222pay\0oad")
  expect not accepts(healthy, "\0BIN2222payloa")
}

// --- Output that shrinks ---

test "output that's never the same still can't vanish" {
  healthy = ["one two three four five six", "a b c d e"]
  expect accepts(healthy, "p q r s t u v")
  expect not accepts(healthy, "p")
  expect not accepts(healthy, "")
}

type Width = Int where 1 <= it <= 40

// Each run's word has a letter of its own, so nothing but its size can show damage.
test "one varying word is damaged just when it's under half its first size, as no healthy one was" (
  first: Width,
  second: Width,
  judged: Width,
  outlet: Outlet,
) {
  texts = ["a".repeat(first), "b".repeat(second), "c".repeat(judged)]
  all = texts.map(text => outlet.holding(text))
  damage = learned_from(all[..2]).unexplained(all[2])
  if 2 * judged < first and 2 * second >= first {
    expect damage.map(one => copy one.detail)
      == ["has {judged.with_noun("byte", "bytes")} instead of {first}"]
  } else {
    expect damage.is_empty()
  }
}

// --- Lines that are lost or repeated ---

test "a result is checked after any amount of progress" {
  healthy = ["tick\ntick\nat 10 sum 7\n", "tick\nat 11 sum 7\n"]
  expect accepts(healthy, "tick\ntick\ntick\nat 12 sum 7\n")
  expect not accepts(healthy, "tick\ntick\ntick\nat 12 sum 0\n")
  expect not accepts(healthy, "tick\ntick\n")
}

test "a line that every healthy run printed still can't vanish" {
  expect not accepts(["tick\nend\n", "tick\ntick\nend\n"], "end\n")
}

test "a line whose count has only risen, or only fallen, may appear any more often" {
  expect accepts(["tick\nend\n", "tick\ntick\nend\n"], "tick\ntick\ntick\nend\n")
  expect accepts(["tick\ntick\nend\n", "tick\nend\n"], "tick\ntick\ntick\nend\n")
}

test "lines are counted in any standard output, but not in a binary file" {
  texts = ["\0BIN\na\n", "\0BIN\na\ncold\n", "\0BIN\na\na\n"]
  expect not accepts(texts[..2], texts[2])
  files = texts.map(text => with_files([("data", text[..])]))
  expect learned_from(files[..2]).unexplained(files[2]).is_empty()
}

test "a repeated line comes after all else that's wrong with its file" {
  baseline = learned_from([with_files([("f", "a\n")]), with_files([("f", "a\ncold\n")])])
  var found = with_files([("f", "a\na\n")])
  found.entries["f"].mode = 0o600
  expect baseline.unexplained(found).map(one => one.sentence())
    == ["f has mode 600 instead of 644", `f has more of "a"`]
}

// With so few lines, made of the same words, some counts are often steady while the rest vary.
table Line | text: Str | quoted: Str {
  short    | "a"       | `"a"`
  long     | "a a"     | `"a a"`
  blank    | ""        | "a line break"
}

data Page { lines: List<Line>, lacks_last_break: Bool }

fn Page.count(self, line: Line) -> Int { @lines.count(other => other == line) }

fn Page.text(self) -> Text {
  var text = @lines.map(line => "{line.text}\n").join("")
  if @lacks_last_break and @lines.last() != :blank { _ = text.pop() }
  text
}

// The lines that every healthy page has equally often, and `found` has more often.
fn repeated_lines(healthy: [Page], found: Page) -> List<Line> {
  Set.of(healthy[0].lines).keys().filter(line => {
    steady = healthy[0].count(line)
    healthy.all(page => page.count(line) == steady) and found.count(line) > steady
  })
}

fn trial_of(healthy: [Page], found: Page, outlet: Outlet) -> Trial {
  baseline = learned_from(healthy.map(page => outlet.holding(page.text())))
  differences = baseline.unexplained(outlet.holding(found.text()))
  attempt = Attempt { ending: :exited(0), differences: :unpacked(differences) }
  Trial { limit: 5, attempts: [attempt], erratic: baseline.erratic() }
}

test "one run that repeats a steady line is damaged, whatever else varies" (
  healthy: [Page; 3],
  found: Page,
  outlet: Outlet,
) {
  if not repeated_lines(healthy, found).is_empty() {
    expect trial_of(healthy, found, outlet).finding(:false_success) is not none
  }
}

test "just the steady lines are named as repeated, in order" (
  healthy: [Page; 3],
  found: Page,
  outlet: Outlet,
) {
  trial = trial_of(healthy, found, outlet)
  damage = trial.attempts[0].at_hand()
  named = damage.filter_map(one => one.detail.strip_prefix("has more of "))
  expect named == repeated_lines(healthy, found).map(line => line.quoted)
}

test "three runs that lose a line are damaged, whatever else varies" (
  healthy: [Page; 3],
  found: Page,
  outlet: Outlet,
) {
  is_lost = Line.all.any(line => {
    first = healthy[0].count(line)
    healthy.all(page => page.count(line) >= first) and found.count(line) < first
  })

  if is_lost {
    var trial = trial_of(healthy, found, outlet)
    trial.attempts = List.filled(3, trial.attempts[0])
    expect trial.finding(:false_success)?.times == 3
  }
}

// --- The last line break ---

test "a lost line is noticed even if a healthy run had it last, with no break" {
  expect not accepts(["a\n", "a"], "a a\n")
  healthy = ["pass a\npass b", "pass b\npass a", "retry a\npass a\nlast pass\npass b"]
  expect not accepts(healthy, "pass b\nretry a\nlast pass")
}

test "and so is the last break itself, wherever lines come and go" {
  expect not accepts(["tick\nend\n", "tick\ntick\nend\n"], "tick\ntick\nend")
  expect not accepts(["tick\nend", "tick\ntick\nend"], "tick\ntick\nend\n")
}

test "a last line is the same line with or without its break" {
  expect not accepts(["a\nb", "cold\na\nb"], "a\nb\nb")
  expect not accepts(["a\nb\n", "cold\na\nb\n"], "a\nb\na")
}

// --- The order of lines ---

test "lines that change their order still all have to be there" {
  healthy = ["a 1\nb 2\nc 3\n", "b 2\nc 3\na 1\n"]
  expect accepts(healthy, "c 3\nb 2\na 1\n")
  expect not accepts(healthy, "c 3\na 1\n")
  expect not accepts(healthy, "c 3\nc 3\na 1\n")
  expect not accepts(healthy, "c 2\nb 3\na 1\n")
}

test "rows have to keep their order after any amount of progress" {
  expect not accepts(["tick\na\nb\n", "tick\ntick\na\nb\n"], "tick\ntick\nb\na\n")
}

test "a line that moves only excuses the order of those that it has passed" {
  healthy = ["tick\na\nb\nc\nd\n", "a\nb\ntick\nc\nd\n", "cold\ntick\na\nb\nc\nd\n"]
  expect accepts(healthy, "b\na\ntick\nc\nd\n")
  expect not accepts(healthy, "cold\na\nb\ntick\nd\nc\n")
}

// A row of a report, its rank in the run that's judged, and how many lines of progress precede it
// in two healthy runs and then in that one.
data Row { rank: Digit, ticks: [Digit; 3] }

fn rows_text(rows: [Row], order: [Int], run: Int) -> Text {
  List
    .filled_by(rows.size, at => "{"tick\n".repeat(rows[at].ticks[run])}row {order[at]}\n")
    .join("")
}

// Whether each healthy run has one tick, on different sides of this row. Its order then varies.
fn is_passed_by_tick(rows: [Row], at: Int) -> Bool {
  before = rows[..at + 1]
  rows.sum(row => Int(row.ticks[0])) == 1
    and rows.sum(row => Int(row.ticks[1])) == 1
    and before.sum(row => Int(row.ticks[0])) != before.sum(row => Int(row.ticks[1]))
}

test "any change to the order of steady rows is seen, whatever comes between them" (
  rows: List<Row>,
  outlet: Outlet,
) {
  steady = List.filled_by(rows.size, at => at)
  judged = steady.sorted_by(at => rows[at].rank)
  all = List.filled_by(3, run => {
    outlet.holding(rows_text(rows, if run == 2 { judged } else { steady }, run))
  })

  places = steady.map(row => judged.find(row) else panic("every row is there"))
  is_damaged = steady.any(row => {
    has_moved = steady.any(other => (other < row) != (places[other] < places[row]))
    has_moved and not is_passed_by_tick(rows, row)
  })

  if is_damaged {
    expect not learned_from(all[..2]).unexplained(all[2]).is_empty()
  }
}

// --- Paths that vary ---

test "a file is checked even if its name and its folder's vary" {
  baseline = learned_from([with_files([("t.Ab/1.out", "ok")]), with_files([("t.Cd/2.out", "ok")])])
  expect baseline.unexplained(with_files([("t.Ef/3.out", "ok")])).is_empty()
  expect not baseline.unexplained(with_files([("t.Ef/3.out", "o")])).is_empty()
  expect not baseline.unexplained(with_files([])).is_empty()
}

test "a file with a process ID in its name still has to get its last name" {
  baseline = learned_from([with_files([("out-1.csv", "ok")]), with_files([("out-2.csv", "ok")])])
  expect not baseline.unexplained(with_files([("out-3.tmp", "ok")])).is_empty()
  expect not baseline.unexplained(with_files([("out-3.csv.csv", "ok")])).is_empty()
}

test "steady results are checked, even if workers share them out at random" {
  healthy = [
    with_files([("x/ann", "one"), ("x/bo", "two")]),
    with_files([("y/ann", "two"), ("y/bo", "one")]),
  ]

  baseline = learned_from(healthy)
  expect baseline.unexplained(with_files([("z/ann", "two"), ("z/bo", "one")])).is_empty()
  expect not baseline.unexplained(with_files([("z/ann", "two"), ("z/bo", "two")])).is_empty()
}

// A part of a path, as in "logs/out-17.csv".
type Part = logs | out | csv | tmp | serial

fn path_of(parts: [Part; 4], run: Int) -> Text {
  words: List<Text> = parts.map(part => if part is :serial { "{run}" } else { copy part.name })
  "{words[0]}/{words[1]}-{words[2]}.{words[3]}"
}

fn folder_with(paths: [Text]) -> Output { with_files(paths.map(path => (path[..], "ok"))) }

test "a name is accepted just when it differs in no part but those that vary" (
  wanted: [Part; 4],
  made: [Part; 4],
) {
  baseline = learned_from([folder_with([path_of(wanted, 1)]), folder_with([path_of(wanted, 2)])])
  is_wrong = any at in 0..4 { wanted[at] != :serial and made[at] != wanted[at] }
  expect baseline.unexplained(folder_with([path_of(made, 3)])).is_empty() == not is_wrong
}

type Separators = Int where 0 <= it <= 5

test "once a random name has had another number of separators, it may have any number" (
  counts: [Separators; 3],
) {
  all = List.filled_by(3, run => {
    path: Text = "out-{"x{run}_".repeat(counts[run])}x{run}.json"
    folder_with([path])
  })

  if counts[0] != counts[1] { expect learned_from(all[..2]).unexplained(all[2]).is_empty() }
}

// Ways to name three results, whose paths have a steady label and something that varies.
table Naming | pattern: Str {
  in_folder  | "job-?/=.txt"
  as_folder  | "=/?.txt"
  prefix     | "=-?.txt"
  suffix     | "?-=.txt"
  all_round  | "job-?/=_?.txt"
}

// What varies may have separators in it, or be a number that another file had in another run.
type Token = plain | with_separators | reused_number
type Fate = intact | cut_short | missing | unfinished

data Job {
  naming: Naming,
  token: Token,
  has_numbered_labels: Bool,
  has_clock: Bool,
  has_logs: Bool,
}

fn Job.label(self, result: Int) -> Text {
  is_number = @has_numbered_labels and @token != :reused_number
  "{if is_number { "" } else { "rows" }}{result + 1}0"
}

fn Job.path(self, label: Str, number: Int, edit rng: random.Rng) -> Text {
  pieces = List.filled_by(
    if @token is :with_separators { 1 + rng.below(3) } else { 1 },
    _ => if @token is :reused_number { "{number}" } else { "x{rng.below(1 << 40).hex(10)}" },
  )

  @naming.pattern.replace("=", label).replace("?", pieces.join("_"))
}

// A label has to keep its place from one end of the name, or it's a guess which file is which.
fn Job.unfinished(self, path: Str) -> Text {
  is_pinned_by_end = @naming is :suffix and @token is :with_separators
  "{if is_pinned_by_end { path.trim_suffix(".txt") } else { path }}.part"
}

// Returns the results' paths, and all that a run left. A folder lists its names in order.
fn Job.run(self, seed: u64, fates: [Fate; 3]) -> (List<Text>, Output) {
  var rng = random.new(seed), numbers = List.filled_by(7, number => number)
  var paths = List<Text>(), files = List<(Text, Text)>()
  rng.shuffle(edit numbers)
  clock: Text = "at {if @has_clock { rng.below(1 << 40) } else { 0 }}\n"
  for result, fate in fates {
    path = @path(@label(result), numbers[result], edit rng)
    rows = "row\n".repeat(if fate is :cut_short { 10 * result } else { 10 * result + 10 })
    if fate != :missing {
      files.push((if fate is :unfinished { @unfinished(path) } else { copy path }, clock + rows))
    }

    paths.push(path)
  }

  for log in 0..if @has_logs { rng.below(4) } else { 0 } {
    files.push((@path("log", numbers[3 + log], edit rng), clock))
  }

  (paths, with_files(files.sorted().map(((path, text)) => (path[..], text[..]))))
}

// The run that's judged has the names of the last healthy one, so that all else in it is excused.
test "a result whose path varies is compared with its own kind, and missing if there's none" (
  job: Job,
  seed: u32,
  fates: [Fate; 3],
) {
  healthy = List.filled_by(8, run => job.run(u64(seed) + u64(run), [:intact; 3]))
  baseline = learned_from(healthy.map(run => copy run.1))
  damage = baseline.unexplained(job.run(u64(seed) + 7, fates).1)

  // With a result gone, reused numbers may match more files than labels do. Then the others are a
  // guess.
  is_guess = job.token is :reused_number and job.has_logs and fates.has(:missing)
  for result, path in healthy[0].0 {
    if is_guess and fates[result] != :missing { continue }
    told = damage.first_where(one => one.aspect.subject == :entry(path))?.detail else "fine"
    expected: Text = match fates[result] {
      :intact => "fine"
      :cut_short => "has {10 * result + 1} line"
      :missing | :unfinished => "is missing"
    }

    expect told.first_bytes(expected.size) == expected
  }
}

// --- Files that are left over ---

test "a file that's sometimes there doesn't excuse another that's left over" {
  baseline = learned_from([with_files([]), with_files([("cache", "")])])
  expect not baseline.unexplained(with_files([("part.tmp", "")])).is_empty()
}

test "a leftover is accepted just when a healthy run left one like it" (
  optional: List<[Part; 4]>,
  left: [Part; 4],
) {
  baseline = learned_from([with_files([]), folder_with(optional.map(parts => path_of(parts, 1)))])
  expect baseline.unexplained(folder_with([path_of(left, 2)])).is_empty() == optional.has(left)
}
