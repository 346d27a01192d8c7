fn first_detail(expected: [u8], found: [u8]) -> Text? {
  copy changes(expected, found).first()?.detail
}

test first_detail {
  "a\n", "a\n"                           => none
  "a\n", ""                              => "is empty"
  "", "a\n"                              => "has 1 line instead of 0"
  "a\nb\n", "a\n"                        => "has 1 line instead of 2"
  "a\nn=5\n", "a\nn=0\n"                 => `has "0" instead of "5" in line 2`
  "a\n", "a"                             => "has nothing instead of a line break in line 1"
  "a\n", "a b\n"                         => `has "b" instead of a line break in line 1`
  "a b\n", "a  b\n"                      => `lacks "a b"`
  [0, 1, 2, 3, 4, 5], [0, 1, 2]          => "has 3 bytes instead of 6"
  [0, 1, 2, 3, 4, 5], [0, 1, 2, 3, 4, 9] => "differs near byte 4"
}

fn spaced_words(text: Str) -> Text { words(text).map(word => word.utf8_lossy()).join(" ") }

test spaced_words {
  ""                           => ""
  "  a \t b"                   => "a b"
  `{"n":-1.5,"at":"09:59:58"}` => `{ " n " : -1.5 , " at " : " 09:59:58 " }`
  "dir=/tmp/x.Ab3"             => "dir = /tmp/x.Ab3"
}

test "text in Latin-1 is still text" {
  expect is_text(concat(["the menu of the caf", [0xe9], "\n"]))
  expect not is_text([0x8b, 0x1f, 0xe9, 0x41])
}

test "words may be added or moved without being lost" {
  expect word_changes("a b\n", "warning\nb a\n").all(change => change.is_harmless)
  expect word_changes("a a b\n", "a b\n")[0] == Change { check: :word_tally, detail: `lacks "a"` }
}

test "no check is reported twice" (expected: List<u8>, found: List<u8>) {
  checks = changes(expected, found).map(change => (change.check, change.at))
  expect Set.of(checks).size == checks.size
  expect checks.is_empty() == (expected == found)
}
