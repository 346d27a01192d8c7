import ./helpers { printing, with_files }

// Several checks of one name have the same sentence, which a report only gives once.
fn sentences(expected: Output, found: Output) -> List<Text> {
  var all =
    differences(expected, found).filter(one => not one.is_harmless).map(one => one.sentence())
  all.dedup()
  all
}

test "missing and leftover files are differences" {
  both = with_files([("a", "1"), ("b", "2")])
  one = with_files([("a", "1")])
  expect sentences(both, one) == ["b is missing"]
  expect sentences(one, both) == ["the folder has b left over"]
}

test "so are a file's kind and mode" {
  expected = with_files([("a", "")])
  var found = with_files([])
  found.entries["a"] = Entry { kind: :folder }
  expect sentences(expected, found) == ["a is a folder instead of a file"]
  found.entries["a"] = Entry { mode: 0o600 }
  expect sentences(expected, found) == ["a has mode 600 instead of 644"]
}

// A line is repeated, most of the bytes are lost and any mode changes. This names the last check of
// `:contents`, and those of the steps after it, in the order that they're reported.
fn failed_checks(medium: Medium, is_text: Bool) -> Text {
  texts = ["{if is_text { "" } else { "\0" }}a long first line\nb\n", "b\nb\n"]
  all = List.filled_by(2, run => {
    bytes = copy texts[run].bytes
    match medium {
      :stdout => Output { stdout: bytes }
      :stderr => Output { stderr: bytes }
      :file => Output { entries: Map.of_pairs([("a", Entry { mode: run, bytes })]) }
      :other_entry => Output {
        entries: Map.of_pairs([("a", Entry { kind: :link, mode: run, bytes })]),
      }
    }
  })

  var names = differences(all[0], all[1]).filter_map(one => match one.aspect.property {
    :contents(check, _) if check is :bytes | :line_tally | :halved_text_bytes => copy check.name
    :mode => "mode"
    else => none
  })

  names.dedup()
  names.join(" ")
}

test failed_checks {
  :stdout, true       => "bytes line_tally halved_text_bytes"
  :stdout, false      => "bytes line_tally"
  :stderr, true       => ""
  :stderr, false      => ""
  :file, true         => "bytes mode line_tally halved_text_bytes"
  :file, false        => "bytes mode"
  :other_entry, true  => "bytes mode line_tally"
  :other_entry, false => "bytes mode"
}

test "standard error may gain text, but not lose it" {
  expected = Output { stderr: "3 passed\n".bytes }
  expect sentences(expected, Output { stderr: "warning\n3 passed\n".bytes }).is_empty()
  expect sentences(expected, Output { stderr: "2 passed\n".bytes })[0] == `standard error lacks "3"`
}

test "renamed files whose names share no part are matched by contents" {
  expect sentences(with_files([("a", "1"), ("b", "2")]), with_files([("c", "2"), ("d", "1")]))
    == ["a is missing, and d is there instead", "b is missing, and c is there instead"]
}

test "a shared extension matches them, even if their contents differ" {
  found = sentences(with_files([("1.csv", "x"), ("2.log", "y")]), with_files([("3.log", "")]))
  expect found[..3]
    == ["1.csv is missing", "2.log is missing, and 3.log is there instead", "2.log is empty"]
}

// With so few names and contents, two generated folders often overlap.
type Letter = a | b | c

fn folder_of(files: [(Letter, Letter)]) -> Output {
  with_files(files.map(((path, text)) => (path.name[..], text.name[..])))
}

test "only equal folders have no differences" (
  left: List<(Letter, Letter)>,
  right: List<(Letter, Letter)>,
) {
  expect differences(folder_of(left), folder_of(right)).is_empty()
    == (folder_of(left) == folder_of(right))
}

test "only equal standard outputs have no differences" (left: List<u8>, right: List<u8>) {
  expect differences(printing(left), printing(right)).is_empty() == (left == right)
}
