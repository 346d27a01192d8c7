import ./helpers { with_files }

// Each file is written as its path, and then its contents after any `=`.
fn folder(files: Str) -> Map<Text, Entry> {
  with_files(files.words().map(file => (file.cut('=').0, file.cut('=').1 else ""))).entries
}

// Gives the match of each expected file in turn.
fn matches(expected: Str, found: Str) -> Text {
  renames = match_renames(folder(expected), folder(found))
  folder(expected).keys().map(path => copy (renames.new_paths.get(path) else "none")).join(" ")
}

test matches {
  // Steady parts come first, even if the contents or another part have been swapped.
  "p/a=1 q/b=2", "r/b=1 s/a=2"                 => "s/a r/b"
  "p/a q/b", "p/b q/a"                         => "q/a p/b"
  "a/1 b/2", "a/2 b/1"                         => "a/2 b/1"
  "p/1 q/2 r/4", "s/2 t/3 u/1"                 => "u/1 s/2 t/3"
  "log-p.txt result-q.txt", "log-r.txt"        => "log-r.txt none"
  "log-p.txt log-q.txt sum-r.txt", "sum-s.txt" => "none none sum-s.txt"

  // A part that's the same by chance doesn't overrule the contents, or the order.
  "p-x=1 q-y=2", "r-y=1 s-z=2"                 => "r-y s-z"
  "01-p 02-q", "02-r 03-s"                     => "02-r 03-s"
  "01-p 02-q 02-r", "02-s 02-t 02-u"           => "02-s 02-t 02-u"
  "ap_q.txt br.txt", "as.txt bt_u.txt"         => "as.txt bt_u.txt"
}

type Piece = a | b | one | two
data Sketch { folder: Piece, pieces: List<Piece>, contents: Piece }

fn sketched(files: [Sketch]) -> Map<Text, Entry> {
  texts = ["a", "b", "1", "2"]
  folder(
    files
      .map(file => {
        name = file.pieces.map(piece => texts[Int(piece)]).join("-")
        "{texts[Int(file.folder)]}/{name}={texts[Int(file.contents)]}"
      })
      .join(" ")
  )
}

test "each new path is used once, and none is left over while a file is missing" (
  left: List<Sketch>,
  right: List<Sketch>,
) {
  expected = sketched(left)
  found = sketched(right)
  renames = match_renames(expected, found)
  missing = expected.keys().filter(path => not found.has(path))
  expect (renames.new_paths.values() + renames.unmatched).sorted()
    == found.keys().filter(path => not expected.has(path)).sorted()
  expect renames.new_paths.all((path, _) => missing.has(path))
  expect renames.unmatched.is_empty() or renames.new_paths.size == missing.size
}
