// Compares two versions of one file or stream.
//
// A comparison makes many overlapping checks, from "are the bytes the same?" down to single words.
// A timestamp upsets only a few of them, so the others can still show damage right beside it.
// The table `steps_for` in outputs.stet says which checks each kind of output gets.

// One way in which output can differ. A check that isn't `conclusive` can be upset by rare chance
// in output that varies, as when one of many timings is 1ms for once, so it has to repeat to count.
pub table Check         | conclusive: Bool {
  bytes                 | true
  emptied               | true
  halved_words_or_bytes | true   // text has under half its words, or binary output its bytes
  halved_text_bytes     | true   // text has under half its bytes, as one word can be all of it
  length                | true   // in words for text, and otherwise in bytes
  shortfall             | false  // at least `at` shorter
  block                 | true
  line_count            | true
  line_tally            | false  // how often a line appears; but see Trial.is_damage
  word_tally            | true   // how often a word appears, wherever that is
  lost_word             | false  // the same, if it's less often
  lost_line             | false
  line_order            | false  // whether a line has changed places with another
  last_break            | false  // whether the text ends with a line break
  word_in_place         | false
  number_in_place       | false  // a word with digits has become one with none
}

// `at` tells apart the checks of one kind. It's a position in the expected version, so it means the
// same in every comparison with that version. `detail` completes a sentence about the file.
// A harmless change shows that something varies, but is never damage.
pub data Change { check: Check, at: Int = 0, detail: Text, is_harmless: Bool = false }

// A check only fails if what it looks at has changed, so one that's steady is never excused.
pub spec fn may_fail(expected: [u8], found: [u8], check: Check, at: Int) -> Bool {
  opaque

  match check {
    :line_count => lines_of(found).size != lines_of(expected).size
    :line_tally => surplus(lines_of(expected), lines_of(found), at) != 0
    :lost_line => surplus(lines_of(expected), lines_of(found), at) < 0
    :word_tally => surplus(words_of(expected), words_of(found), at) != 0
    :block => block_of(found, expected.size, at) != block_of(expected, expected.size, at)
    :halved_text_bytes => 2 * found.size < expected.size
    else => true
  }
}

// The damage that a check is sure to report. It goes by a line's or a word's first copy.
pub spec fn must_fail(expected: [u8], found: [u8], check: Check, at: Int) -> Bool {
  opaque

  claim if result { found != expected }

  lines = lines_of(expected)
  all_words = words_of(expected)
  match check {
    :line_count => at == 0 and lines_of(found).size != lines.size
    :line_tally => is_first_copy(lines, at) and surplus(lines, lines_of(found), at) > 0
    :lost_line => is_first_copy(lines, at) and surplus(lines, lines_of(found), at) < 0
    :word_tally => is_first_copy(all_words, at) and surplus(all_words, words_of(found), at) < 0
    :block => 0 <= at < expected.size
      and is_multiple(at, block_size(expected.size))
      and block_of(found, expected.size, at) != block_of(expected, expected.size, at)
    :halved_text_bytes => at == 0 and 2 * found.size < expected.size
    else => false
  }
}

// Whether `changes` makes this check, of those that `must_fail` describes.
pub spec fn applies_to(expected: [u8], check: Check) -> Bool {
  if reads_as_text(expected) {
    check is :line_count | :lost_line | :word_tally
  } else {
    check is :block
  }
}

pub spec fn has_damage(all: [Change], check: Check, at: Int) -> Bool {
  all.any(change => change.check == check and change.at == at and not change.is_harmless)
}

// Returns the checks that `found` fails, with the most telling first.
pub fn changes(expected: [u8], found: [u8]) -> List<Change> {
  claim if expected == found { result.is_empty() }
  claim if expected != found {
    result.last() is some(change)
      and change.check == :bytes
      and change.at == 0
      and not change.is_harmless
  }

  claim every change in result { may_fail(expected, found, change.check, change.at) }
  claim every check: Check {
    every at: Int {
      if applies_to(expected, check) and must_fail(expected, found, check, at) {
        has_damage(result, check, at)
      }
    }
  }

  if expected == found { return [] }
  var all = List<Change>()
  if found.is_empty() { all.push(Change { check: :emptied, detail: "is empty" }) }
  all.append(
    if is_text(expected) { text_changes(expected, found) } else { binary_changes(expected, found) }
  )
  all.push(Change { check: :bytes, detail: "has different bytes" })
  all
}

pub spec fn reads_as_text(bytes: [u8]) -> Bool {
  opaque

  not bytes.has(0) and (is_utf8(bytes) or bytes.count(byte => byte >= 0x80) < bytes.size / 8)
}

// Text is UTF-8, or mostly ASCII as Latin-1 is.
pub fn is_text(bytes: [u8]) -> Bool {
  claim result == reads_as_text(bytes)

  not bytes.has(0)
    and (bytes.utf8() is not none or bytes.count(byte => byte >= 0x80) < bytes.size / 8)
}

// Even if the length varies, falling short by far more than healthy runs do is damage. So there's a
// check for each power of two.
fn length_changes(expected: Size, found: Size, unit: Str) -> List<Change> {
  claim every change in result {
    change.check is :length | :halved_words_or_bytes | :shortfall
  }

  if found == expected { return [] }
  detail = wrong_count(expected, found, unit)
  var all: List<Change> = [Change { check: :length, detail }], step = 1
  if found < expected / 2 { all.push(Change { check: :halved_words_or_bytes, detail }) }
  while step <= expected - found {
    all.push(Change { check: :shortfall, at: step, detail })
    step *= 2
  }

  all
}

const min_block_bytes = 4
const max_blocks = 65_536

spec fn block_size(size: Int) -> Int {
  claim result >= 4

  max(4, (size + 65_535) / 65_536)
}

// As much as `bytes` has of the block that begins at `at`, in a file that should have `size` bytes.
spec fn block_of(bytes: [u8], size: Int, at: Int) -> [u8] {
  end = min(min(at + block_size(size), size), bytes.size)
  if 0 <= at <= end { bytes[at..end] } else { [] }
}

spec fn is_multiple(number: Int, step: Int) -> Bool {
  opaque

  step > 0 and number % step == 0
}

fn binary_changes(expected: [u8], found: [u8]) -> List<Change> {
  claim every change in result { may_fail(expected, found, change.check, change.at) }
  claim every at: Int {
    if must_fail(expected, found, :block, at) { has_damage(result, :block, at) }
  }

  var all = length_changes(expected.size, found.size, "byte")
  block_bytes = max(min_block_bytes, expected.size.ceil_div(max_blocks))
  var at = 0
  while at < expected.size {
    invariant at >= 0 and is_multiple(at, block_bytes)
    invariant every done in 0..at {
      if must_fail(expected, found, :block, done) { has_damage(all, :block, done) }
    }

    end = min(at + block_bytes, expected.size)
    if end > found.size or found[at..end] != expected[at..end] {
      all.push(Change { check: :block, at, detail: "differs near byte {at}" })
    }

    at += block_bytes
  }

  all
}

fn text_changes(expected: [u8], found: [u8]) -> List<Change> {
  claim every change in result { may_fail(expected, found, change.check, change.at) }
  claim every check: Check {
    every at: Int {
      if check is :line_count | :lost_line | :word_tally and must_fail(expected, found, check, at) {
        has_damage(result, check, at)
      }
    }
  }

  expected_lines = bare_lines(expected)
  found_lines = bare_lines(found)
  var all = List<Change>()
  if found_lines.size == expected_lines.size {
    all = changes_in_place(expected.split_inclusive('\n'), found.split_inclusive('\n'))
  } else {
    detail = wrong_count(expected_lines.size, found_lines.size, "line")
    all.push(Change { check: :line_count, detail })
  }

  // These still work where lines come and go, or change their order.
  expected_words = words(expected)
  found_words = words(found)
  all.append(lost_lines(expected_lines, found_lines))
  has_last_break = found.ends_with("\n")
  if has_last_break != expected.ends_with("\n") {
    detail = "{if has_last_break { "ends" } else { "doesn't end" }} with a line break"
    all.push(Change { check: :last_break, detail })
  }

  all.append(tally_changes(expected_words, found_words))
  all.append(length_changes(expected_words.size, found_words.size, "word"))
  all.append(order_changes(expected_lines, found_lines))
  all
}

// Like `changes`, for a stream that may gain text.
pub fn word_changes(expected: [u8], found: [u8]) -> List<Change> {
  claim if expected == found { result.is_empty() }
  claim every change in result { may_fail(expected, found, change.check, change.at) }
  claim every at: Int {
    if must_fail(expected, found, :word_tally, at) { has_damage(result, :word_tally, at) }
  }

  if expected == found or expected.is_empty() { return [] }
  tally_changes(words(expected), words(found))
}

// Finds the lines that appear more often. One that appears less often is only noted as varying,
// since a new timestamp does that too, and `changes` tells whether it's damage.
pub fn line_tallies(expected: [u8], found: [u8]) -> List<Change> {
  claim if expected == found { result.is_empty() }
  claim every change in result {
    change.is_harmless == (surplus(lines_of(expected), lines_of(found), change.at) < 0)
  }

  claim every change in result { may_fail(expected, found, change.check, change.at) }
  claim every at: Int {
    if must_fail(expected, found, :line_tally, at) { has_damage(result, :line_tally, at) }
  }

  if expected == found { return [] }
  lines = bare_lines(expected)
  miscounts(lines, bare_lines(found)).map(one => Change {
    check: :line_tally,
    at: one.at,
    detail: if one.is_loss { "" } else { "has more of {quoted_line(lines[one.at])}" },
    is_harmless: one.is_loss,
  })
}

// Finds whether text has lost over half of its bytes.
pub fn size_changes(expected: [u8], found: [u8]) -> List<Change> {
  claim if expected == found { result.is_empty() }
  claim every change in result { may_fail(expected, found, change.check, change.at) }
  claim every at: Int {
    if must_fail(expected, found, :halved_text_bytes, at) {
      has_damage(result, :halved_text_bytes, at)
    }
  }

  if 2 * found.size >= expected.size { return [] }
  [Change { check: :halved_text_bytes, detail: wrong_count(expected.size, found.size, "byte") }]
}

pub spec fn lines_of(text: [u8]) -> [[u8]] {
  parts = text.parts('\n')
  if parts[parts.size - 1].is_empty() { parts[..parts.size - 1] } else { parts }
}

// The line breaks are dropped, so that a last line without one is counted along with its copies.
fn bare_lines(text: [u8]) -> List<[u8]> {
  claim result == lines_of(text)

  var lines = text.split('\n').list()
  if lines.last() is some(last) and last.is_empty() { _ = lines.pop() }
  lines
}

// Compares each word with the one at the same place in the same line.
fn changes_in_place(expected_lines: [[u8]], found_lines: [[u8]]) -> List<Change> {
  require expected_lines.size == found_lines.size
  claim every change in result { change.check is :word_in_place | :number_in_place }

  var all = List<Change>(), line_start = 0
  for index, line in expected_lines {
    if line != found_lines[index] {
      found_words = words(found_lines[index])
      for column, word in words(line) {
        other = found_words.get(column) else []
        if other == word { continue }
        at = line_start + column
        detail = "has {quoted(other)} instead of {quoted(word)} in line {index + 1}"
        all.push(Change { check: :word_in_place, at, detail })
        if has_digit(word) and not has_digit(other) {
          all.push(Change { check: :number_in_place, at, detail })
        }
      }
    }

    line_start += line.size
  }

  all
}

// Where a line that both versions have just once is in each of them.
data Placing { at: Size, found_at: Size }

// Finds each line that has passed another, or been passed.
fn order_changes(expected: [[u8]], found: [[u8]]) -> List<Change> {
  claim every change in result { change.check == :line_order }

  found_places = only_places(found)
  placings = only_places(expected)
    .filter_map((line, at) => Placing { at: try at, found_at: try (try found_places.get(line)) })

  // For each line, the one from there on that `found` has first.
  var earliest = copy placings
  for index in reverse 1..earliest.size {
    if earliest[index].found_at < earliest[index - 1].found_at {
      earliest[index - 1] = earliest[index]
    }
  }

  var all = List<Change>(), latest = placings.first() else return []
  for index, one in placings {
    if one.found_at > latest.found_at { latest = one }
    if latest == one and earliest[index] == one { continue }
    (ahead, behind) = if latest == one { (earliest[index], one) } else { (one, latest) }
    detail = "has {quoted_line(expected[ahead.at])} before {quoted_line(expected[behind.at])}"
    all.push(Change { check: :line_order, at: one.at, detail })
  }

  all
}

// Gives each line's place, or none if it has several.
fn only_places(lines: [[u8]]) -> Map<[u8], Size?> {
  var places = Map<[u8], Size?>()
  for at, line in lines {
    edit place = places.get_or_insert(line, at)
    if place != at { place = none }
  }

  places
}

fn lost_lines(expected: [[u8]], found: [[u8]]) -> List<Change> {
  claim every change in result {
    change.check == :lost_line and surplus(expected, found, change.at) < 0
  }

  claim every at: Int {
    if is_first_copy(expected, at) and surplus(expected, found, at) < 0 {
      has_damage(result, :lost_line, at)
    }
  }

  miscounts(expected, found).filter(one => one.is_loss).map(one => Change {
    check: :lost_line,
    at: one.at,
    detail: "lacks {quoted_line(expected[one.at])}",
  })
}

fn tally_changes(expected: [[u8]], found: [[u8]]) -> List<Change> {
  claim every change in result {
    change.check is :word_tally | :lost_word and surplus(expected, found, change.at) != 0
  }

  claim every at: Int {
    if is_first_copy(expected, at) and surplus(expected, found, at) < 0 {
      has_damage(result, :word_tally, at)
    }
  }

  var all = List<Change>()
  for one in miscounts(expected, found) {
    detail = "{if one.is_loss { "lacks" } else { "has more of" }} {quoted(expected[one.at])}"
    all.push(Change { check: :word_tally, at: one.at, detail, is_harmless: not one.is_loss })
    if one.is_loss { all.push(Change { check: :lost_word, at: one.at, detail }) }
  }

  all
}

pub spec fn copies(pieces: [[u8]], piece: [u8]) -> Int { pieces.count(other => other == piece) }

// How many more copies `found` has of the piece that's at `at` in `expected`.
pub spec fn surplus(expected: [[u8]], found: [[u8]], at: Int) -> Int {
  piece = expected.get(at) else return 0
  copies(found, piece) - copies(expected, piece)
}

pub spec fn is_first_copy(pieces: [[u8]], at: Int) -> Bool {
  0 <= at < pieces.size and every earlier in 0..at { pieces[earlier] != pieces[at] }
}

// A line or a word that appears a different number of times. `at` is where it was first expected.
data Miscount { at: Size, is_loss: Bool }

fn miscounts(expected: [[u8]], found: [[u8]]) -> List<Miscount> {
  claim every one in result {
    surplus(expected, found, one.at) != 0 and one.is_loss == (surplus(expected, found, one.at) < 0)
  }

  claim every at in 0..expected.size {
    if is_first_copy(expected, at) and surplus(expected, found, at) != 0 {
      result.any(one => one.at == at)
    }
  }

  var owed = Map<[u8], Int>()
  for at, piece in expected {
    invariant every done in 0..at { owed.has(expected[done]) }
    invariant every key: [u8] { (owed.get(key) else 0) == copies(expected[..at], key) }

    owed.increment(piece)
  }

  for at, piece in found {
    invariant every place in 0..expected.size {
      owed.get(expected[place]) is some(left)
        and left == copies(expected, expected[place]) - copies(found[..at], expected[place])
    }

    if edit owed.get(piece) is some(count) { count -= 1 }
  }

  var all = List<Miscount>()
  for at, piece in expected {
    invariant every place in 0..expected.size {
      owed.get(expected[place]) is some(left)
        and (left == -surplus(expected, found, place)
          or (left == 0 and not (place >= at and is_first_copy(expected, place))))
    }

    invariant every one in all {
      surplus(expected, found, one.at) != 0
        and one.is_loss == (surplus(expected, found, one.at) < 0)
    }

    invariant every place in 0..at {
      if is_first_copy(expected, place) and surplus(expected, found, place) != 0 {
        all.any(one => one.at == place)
      }
    }

    if edit owed.get(piece) is some(count) and count != 0 {
      all.push(Miscount { at, is_loss: count > 0 })
      count = 0
    }
  }

  all
}

const separators = ascii_set(" \t\r\n,;:=|\"'()[]\{}<>")

pub spec fn words_of(text: [u8]) -> [[u8]] {
  claim result.size <= text.size

  words_before(text, text.size) + word_ending_at(text, text.size)
}

// The words that are complete before `end`.
spec fn words_before(text: [u8], end: Int) -> [[u8]] {
  claim if 0 <= end <= text.size { result.size <= word_start(text, end) }

  if end <= 0 or end > text.size { return [] }
  at = end - 1
  earlier = words_before(text, at)
  if not is_separator(text, at) { return earlier }
  earlier + word_ending_at(text, at) + if text[at] is ' ' | '\t' { [] } else { [text[at..end]] }
}

spec fn word_ending_at(text: [u8], end: Int) -> [[u8]] {
  start = word_start(text, end)
  if 0 <= start < end <= text.size { [text[start..end]] } else { [] }
}

spec fn word_start(text: [u8], end: Int) -> Int {
  claim if end >= 0 { 0 <= result <= end }

  if end <= 0 or is_separator(text, end - 1) { end } else { word_start(text, end - 1) }
}

spec fn is_separator(text: [u8], at: Int) -> Bool {
  0 <= at < text.size
    and separators.has(text[at])
    and not (0 < at < text.size - 1
      and text[at] == ':'
      and text[at - 1].is_digit()
      and text[at + 1].is_digit())
}

// Splits text into words. Blanks are dropped, and each other separator is a word by itself.
fn words(text: [u8]) -> List<[u8]> {
  claim result == words_of(text)

  var all = List<[u8]>(), start = 0
  for at, byte in text {
    invariant 0 <= start <= at and start == word_start(text, at) and all == words_before(text, at)

    if not separators.has(byte) or is_inside_time(text, at) { continue }
    if start < at { all.push(text[start..at]) }
    if byte is not ' ' | '\t' { all.push(text[at..at + 1]) }
    start = at + 1
  }

  if start < text.size { all.push(text[start..]) }
  all
}

// A time such as 09:59:58 stays one word, so that its hour is known to vary once its seconds have.
fn is_inside_time(text: [u8], at: Size) -> Bool {
  0 < at < text.size - 1 and text[at] == ':' and text[at - 1].is_digit() and text[at + 1].is_digit()
}

fn has_digit(word: [u8]) -> Bool { word.any(byte => byte.is_digit()) }

fn wrong_count(expected: Int, found: Int, unit: Str) -> Text {
  "has {found.with_noun(unit, "{unit}s")} instead of {expected.with_commas()}"
}

const max_quoted_bytes = 60

fn quoted(piece: [u8]) -> Text {
  if piece.is_empty() { return "nothing" }
  if piece == "\n".bytes { return "a line break" }
  shown = piece.first_items(max_quoted_bytes).trim_partial_char().utf8_lossy()
  if piece.size > max_quoted_bytes { "\"{shown}...\"" } else { "\"{shown}\"" }
}

fn quoted_line(line: [u8]) -> Text {
  quoted(if line.is_empty() { "\n".bytes } else { line })
}
