// Tells which entry is which, where a path has a time, a process ID or a random name in it.
//
// This goes by the two runs alone, and not by what has been learned. So a limited run is matched
// just as a healthy one is, and a guess that's wrong by chance can be excused like any variation.
import ./outputs { Entry }

const separators = ascii_set("/.-_")

pub fn name_parts(path: Str) -> List<Str> { path.split_in(separators).list() }

// Where a part is in a path. `depth` says which of its names, and a negative `at` counts from the
// end of that. A random part may have separators in it, which only moves the others from one end.
pub data Place { depth: Int, at: Int }

// Its places are as counted from the start, and from the end.
data Part { text: Str, places: [Place; 2] }

fn parts_of(path: Str) -> List<Part> {
  var parts = List<Part>()
  for depth, name in path.split('/').list() {
    texts = name_parts(name)
    for at, text in texts {
      parts.push(Part { text, places: [Place { depth, at }, Place { depth, at: at - texts.size }] })
    }
  }

  parts
}

// Returns the places of the expected path at which the found one has another part.
pub fn changed_places(expected: Str, found: Str) -> List<Place> {
  wanted = texts_by_place(expected)
  made = texts_by_place(found)
  wanted.keys().filter(place => made.get(place) != wanted.get(place))
}

fn texts_by_place(path: Str) -> Map<Place, Str> {
  var texts = Map<Place, Str>()
  for part in parts_of(path) {
    for place in part.places { texts[place] = part.text }
  }

  texts
}

pub data Renames {
  new_paths: Map<Text, Text>,  // by expected path
  unmatched: List<Text>,       // the found paths that stand in for nothing
  lost_contents: Set<Text>,    // expected paths whose bytes neither their match nor another has
}

// An entry whose path is in only one of the two runs.
data Stray { path: Str, is_expected: Bool, parts: List<Part>, entry: read Entry }

// `partners` has the match of each stray, and a group is a list of strays, all by their positions.
data Matching { strays: List<Stray>, partners: List<Int?> }

// Matches each missing entry with an unexpected one of its kind and depth, while there are any.
pub fn match_renames(expected: Map<Text, Entry>, found: Map<Text, Entry>) -> Renames {
  strays =
    strays_in(expected, found, is_expected: true) + strays_in(found, expected, is_expected: false)
  groups = List
    .filled_by(strays.size, id => id)
    .group_by(id => (strays[id].entry.kind, strays[id].path.count("/")))
  var matching = Matching { partners: List.filled(strays.size, none), strays }
  for _, group in groups { matching.pair_up(group) }
  matching.renames()
}

fn strays_in(own: Map<Text, Entry>, other: Map<Text, Entry>, is_expected: Bool) -> List<Stray> {
  var strays = List<Stray>()
  for path, entry in own {
    if not other.has(path) {
      strays.push(Stray { path, is_expected, parts: parts_of(path), entry })
    }
  }

  strays
}

// Sorts a group by the best clue, and then each smaller group and what's left over by the next.
// Entries that nothing tells apart are matched in order.
fn Matching.pair_up(edit self, group: [Int]) {
  if @pairs_in(group) == 0 { return }
  if group.size > 2 and @best_division(group) is some(division) {
    for alike in division { @pair_up(alike) }
    return @pair_up(group.filter(id => @partners[id] is none))
  }

  expected = group.filter(id => @strays[id].is_expected)
  found = group.filter(id => not @strays[id].is_expected)
  for at in 0..min(expected.size, found.size) {
    @partners[expected[at]] = found[at]
    @partners[found[at]] = expected[at]
  }
}

// How many matches a group can give.
fn Matching.pairs_in(self, group: [Int]) -> Int {
  expected = group.count(id => @strays[id].is_expected)
  min(expected, group.size - expected)
}

// What the entries of a smaller group have in common, from the worst sign to the best.
type Likeness = contents | number | word

data Division { likeness: Likeness, groups: List<List<Int>> }

// A part that's steady finds a match for every entry, and one that's the same by chance seldom
// does. So the best clue is the one that gives the most matches.
fn Matching.best_division(self, group: [Int]) -> List<List<Int>>? {
  by_contents = group.group_by(id => @strays[id].entry.bytes[..]).values()
  var divisions: List<Division> = [Division { likeness: :contents, groups: by_contents }]
  for _, by_text in @by_part(group) {
    words = by_text.filter_map((text, ids) => if is_number(text) { none } else { copy ids })
    numbers = by_text.filter_map((text, ids) => if is_number(text) { copy ids } else { none })
    likeness: Likeness = if words.any(ids => @pairs_in(ids) > 0) { :word } else { :number }
    divisions.push(Division { likeness, groups: words + @steady_numbers(numbers) })
  }

  for edit one in divisions {
    one.groups.retain(ids => @pairs_in(ids) > 0 and ids.size < group.size)
  }

  // In a full tie the later part wins, since a folder's name is likelier to vary than a file's.
  best = try divisions.reversed().max_by(one => {
    pairs = one.groups.sum(ids => @pairs_in(ids))
    (pairs, one.groups.size > 1, Int(one.likeness), one.groups.size)
  })

  if best.groups.is_empty() { none } else { best.groups }
}

// Sorts a group by the part at each place. A part is counted from the end at which more entries
// have it, since from the other it only tells how many separators they happen to have.
fn Matching.by_part(self, group: [Int]) -> Map<Place, Map<Str, List<Int>>> {
  var counts = Map<(Place, Str), Int>()
  for id in group {
    for part in @strays[id].parts {
      for place in part.places { counts.increment((place, part.text)) }
    }
  }

  var sorted = Map<Place, Map<Str, List<Int>>>()
  for id in group {
    for part in @strays[id].parts {
      for end, place in part.places {
        if counts[(place, part.text)] < counts[(part.places[1 - end], part.text)] { continue }
        sorted.get_or_insert(place, Map()).get_or_insert(part.text, []).push(id)
      }
    }
  }

  sorted
}

fn is_number(text: Str) -> Bool { text.get(0) is some(byte) and byte.is_digit() }

// One run's last times are often the next one's first. So numbers only count if they match all the
// entries that they could, or if most are there equally often in both runs.
fn Matching.steady_numbers(self, groups: [List<Int>]) -> List<List<Int>> {
  possible = @pairs_in(groups.flat_map(ids => copy ids))
  if groups.sum(ids => @pairs_in(ids)) == possible { return copy groups }
  even = groups.filter(ids => ids.size == 2 * @pairs_in(ids))
  if 2 * even.sum(ids => @pairs_in(ids)) > possible { even } else { [] }
}

fn Matching.renames(self) -> Renames {
  var renames = Renames { new_paths: Map(), unmatched: [], lost_contents: Set() }
  var moved = Map<[u8], Int>()  // the found contents that their match doesn't have
  for id, stray in @strays {
    if stray.is_expected { continue }
    if @partners[id] is none { renames.unmatched.push(stray.path) }
    if not @is_unchanged(id) { moved.increment(stray.entry.bytes) }
  }

  for id, stray in @strays {
    if not stray.is_expected { continue }
    if @partners[id] is some(other) { renames.new_paths[stray.path] = @strays[other].path }
    if @is_unchanged(id) { continue }
    if edit moved.get(stray.entry.bytes) is some(count) and count > 0 {
      count -= 1
    } else {
      renames.lost_contents.add(stray.path)
    }
  }

  renames
}

fn Matching.is_unchanged(self, id: Int) -> Bool {
  @partners[id] is some(other) and @strays[other].entry.bytes == @strays[id].entry.bytes
}
