import ./outputs { Entry, Output }

pub fn printing(stdout: [u8]) -> Output { Output { stdout } }

pub fn with_files(files: [(Str, Str)]) -> Output {
  var output = Output {}
  for (path, text) in files { output.entries[path] = Entry { bytes: text.bytes } }
  output
}

// The two places in which text gets the same checks.
pub type Outlet = stdout | file

pub fn Outlet.holding(self, text: Str) -> Output {
  match self {
    :stdout => printing(text)
    :file => with_files([("out", text)])
  }
}

// Returns lines such as "row0\n" and "row1\n", of which no two are the same.
pub fn numbered_rows(prefix: Str, count: Int) -> List<Text> {
  List.filled_by(count, row => "{prefix}{row}\n")
}
