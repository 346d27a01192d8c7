import ./outputs { Entry, Output }

pub fn printing(stdout: [u8]) -> Output { Output { stdout } }

pub fn with_files(files: [(Str, Str)]) -> Output {
  var output = Output {}
  for (path, text) in files { output.entries[path] = Entry { bytes: text.bytes } }
  output
}
