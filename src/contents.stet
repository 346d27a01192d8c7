// Compares two versions of one file or stream.
//
// A comparison makes many overlapping checks, from "are the bytes the same?" down to single words.
// A timestamp upsets only a few of them, so the others can still show damage right beside it.

// One way in which output can differ. A check that isn't `conclusive` can be upset by rare chance
// in output that varies, as when one of many timings is 1ms for once, so it has to repeat to count.
pub table Check   | conclusive: Bool {
  bytes           | true
  emptied         | true
  halved          | true
  length          | true   // in words for text, and otherwise in bytes
  shortfall       | false  // at least `at` shorter
  block           | true
  line_count      | true
  line_tally      | false  // how often a line appears; Trial.is_damage says when once is enough
  word_tally      | true   // how often a word appears, wherever that is
  lost_word       | false  // the same, if it's less often
  lost_line       | false
  last_break      | false  // whether the text ends with a line break
  word_in_place   | false
  number_in_place | false  // a word with digits has become one with none
}

// `at` tells apart the checks of one kind. It's a position in the expected version, so it means the
// same in every comparison with that version. `detail` completes a sentence about the file.
// A harmless change shows that something varies, but is never damage.
pub data Change { check: Check, at: Int = 0, detail: Text, is_harmless: Bool = false }

// Returns the checks that `found` fails, with the most telling first.
pub fn changes(expected: [u8], found: [u8]) -> List<Change> {
  claim if expected == found { result.is_empty() }
  claim if expected != found {
    result.last() is some(change)
      and change.check == :bytes
      and change.at == 0
      and not change.is_harmless
  }

  if expected == found { return [] }
  var all = List<Change>()
  if found.is_empty() { all.push(Change { check: :emptied, detail: "is empty" }) }
  all.append(
    if is_text(expected) { text_changes(expected, found) } else { binary_changes(expected, found) }
  )
  all.push(Change { check: :bytes, detail: "has different bytes" })
  all
}

// Text is UTF-8, or mostly ASCII as Latin-1 is.
pub fn is_text(bytes: [u8]) -> Bool {
  not bytes.has(0)
    and (bytes.utf8() is not none or bytes.count(byte => byte >= 0x80) < bytes.size / 8)
}

// Even if the length varies, falling short by far more than healthy runs do is damage. So there's a
// check for each power of two.
fn length_changes(expected: Size, found: Size, unit: Str) -> List<Change> {
  if found == expected { return [] }
  detail = wrong_count(expected, found, unit)
  var all: List<Change> = [Change { check: :length, detail }], step = 1
  if found < expected / 2 { all.push(Change { check: :halved, detail }) }
  while step <= expected - found {
    all.push(Change { check: :shortfall, at: step, detail })
    step *= 2
  }

  all
}

const min_block_bytes = 4
const max_blocks = 65_536

fn binary_changes(expected: [u8], found: [u8]) -> List<Change> {
  var all = length_changes(expected.size, found.size, "byte")
  block_bytes = max(min_block_bytes, expected.size.ceil_div(max_blocks))
  for at in 0..expected.size by block_bytes {
    end = min(at + block_bytes, expected.size)
    if end > found.size or found[at..end] != expected[at..end] {
      all.push(Change { check: :block, at, detail: "differs near byte {at}" })
    }
  }

  all
}

fn text_changes(expected: [u8], found: [u8]) -> List<Change> {
  expected_lines = expected.split_inclusive('\n')
  found_lines = found.split_inclusive('\n')
  var all = List<Change>()
  if found_lines.size == expected_lines.size {
    all = changes_in_place(expected_lines, found_lines)
  } else {
    detail = wrong_count(expected_lines.size, found_lines.size, "line")
    all.push(Change { check: :line_count, detail })
  }

  // These still work where lines come and go, or change their order.
  expected_words = words(expected)
  found_words = words(found)
  all.append(lost_lines(without_breaks(expected_lines), without_breaks(found_lines)))
  has_last_break = found.ends_with("\n")
  if has_last_break != expected.ends_with("\n") {
    detail = "{if has_last_break { "ends" } else { "doesn't end" }} with a line break"
    all.push(Change { check: :last_break, detail })
  }

  all.append(tally_changes(expected_words, found_words))
  all.append(length_changes(expected_words.size, found_words.size, "word"))
  all
}

// Like `changes`, for a stream that may gain text.
pub fn word_changes(expected: [u8], found: [u8]) -> List<Change> {
  if expected == found or expected.is_empty() { return [] }
  tally_changes(words(expected), words(found))
}

// Finds the lines that appear more often. One that appears less often is only noted as varying,
// since a new timestamp does that too, and `changes` tells whether it's damage.
pub fn line_tallies(expected: [u8], found: [u8]) -> List<Change> {
  if expected == found { return [] }
  lines = bare_lines(expected)
  miscounts(lines, bare_lines(found)).map(one => Change {
    check: :line_tally,
    at: one.at,
    detail: if one.is_loss { "" } else { "has more of {quoted_line(lines[one.at])}" },
    is_harmless: one.is_loss,
  })
}

fn bare_lines(text: [u8]) -> List<[u8]> { without_breaks(text.split_inclusive('\n')) }

// The line breaks are dropped, so that a last line without one is counted along with its copies.
fn without_breaks(lines: [[u8]]) -> List<[u8]> {
  lines.map(line => line.strip_suffix("\n") else line)
}

// Compares each word with the one at the same place in the same line.
fn changes_in_place(expected_lines: [[u8]], found_lines: [[u8]]) -> List<Change> {
  require expected_lines.size == found_lines.size

  var all = List<Change>(), line_start = 0
  for index, line in expected_lines {
    if line != found_lines[index] {
      found_words = words(found_lines[index])
      for column, word in words(line) {
        other = found_words.get(column) else []
        if other == word { continue }
        at = line_start + column
        detail = "has {quoted(other)} instead of {quoted(word)} in line {index + 1}"
        all.push(Change { check: :word_in_place, at, detail })
        if has_digit(word) and not has_digit(other) {
          all.push(Change { check: :number_in_place, at, detail })
        }
      }
    }

    line_start += line.size
  }

  all
}

fn lost_lines(expected: [[u8]], found: [[u8]]) -> List<Change> {
  miscounts(expected, found).filter(one => one.is_loss).map(one => Change {
    check: :lost_line,
    at: one.at,
    detail: "lacks {quoted_line(expected[one.at])}",
  })
}

fn tally_changes(expected: [[u8]], found: [[u8]]) -> List<Change> {
  var all = List<Change>()
  for one in miscounts(expected, found) {
    detail = "{if one.is_loss { "lacks" } else { "has more of" }} {quoted(expected[one.at])}"
    all.push(Change { check: :word_tally, at: one.at, detail, is_harmless: not one.is_loss })
    if one.is_loss { all.push(Change { check: :lost_word, at: one.at, detail }) }
  }

  all
}

// A line or a word that appears a different number of times. `at` is where it was first expected.
data Miscount { at: Size, is_loss: Bool }

fn miscounts(expected: [[u8]], found: [[u8]]) -> List<Miscount> {
  var owed = Map<[u8], Int>()
  for piece in expected { owed.increment(piece) }
  for piece in found {
    if edit owed.get(piece) is some(count) { count -= 1 }
  }

  var all = List<Miscount>()
  for at, piece in expected {
    if edit owed.get(piece) is some(count) and count != 0 {
      all.push(Miscount { at, is_loss: count > 0 })
      count = 0
    }
  }

  all
}

const separators = ascii_set(" \t\r\n,;:=|\"'()[]\{}<>")

// Splits text into words. Blanks are dropped, and each other separator is a word by itself.
fn words(text: [u8]) -> List<[u8]> {
  var all = List<[u8]>(), start = 0
  for at, byte in text {
    if not separators.has(byte) or is_inside_time(text, at) { continue }
    if start < at { all.push(text[start..at]) }
    if byte is not ' ' | '\t' { all.push(text[at..at + 1]) }
    start = at + 1
  }

  if start < text.size { all.push(text[start..]) }
  all
}

// A time such as 09:59:58 stays one word, so that its hour is known to vary once its seconds have.
fn is_inside_time(text: [u8], at: Size) -> Bool {
  0 < at < text.size - 1 and text[at] == ':' and text[at - 1].is_digit() and text[at + 1].is_digit()
}

fn has_digit(word: [u8]) -> Bool { word.any(byte => byte.is_digit()) }

fn wrong_count(expected: Int, found: Int, unit: Str) -> Text {
  "has {found.with_noun(unit, "{unit}s")} instead of {expected.with_commas()}"
}

const max_quoted_bytes = 60

fn quoted(piece: [u8]) -> Text {
  if piece.is_empty() { return "nothing" }
  if piece == "\n".bytes { return "a line break" }
  shown = piece.first_items(max_quoted_bytes).trim_partial_char().utf8_lossy()
  if piece.size > max_quoted_bytes { "\"{shown}...\"" } else { "\"{shown}\"" }
}

fn quoted_line(line: [u8]) -> Text {
  quoted(if line.is_empty() { "\n".bytes } else { line })
}
