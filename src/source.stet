// A picture's file, which is read a piece at a time.
must not panic

import io

// Standard input can't be read twice, so it's kept as bytes.
pub type Source = file(read io.File) | bytes([u8])

// Whether everything that has been read agrees with `contents`, as it does unless a file changes.
pub spec fn Source.holds(self, contents: [u8]) -> Bool {
  match self {
    :file(file) => io.holds(file.name, contents)
    :bytes(bytes) => bytes == contents
  }
}

// Fills `into` from an offset, and says whether it could.
pub fn Source.fill(self, at: Size, edit into: [u8]) -> Bool {
  claim every contents: List<u8> {
    if result and @holds(contents) {
      every i in 0..into.size { contents.get(at + i) == into[i] }
    }
  }

  match self {
    :file(file) => (file.read_at(at, edit into) catch _ { return false }) == into.size
    :bytes(bytes) => {
      into.copy_from(bytes.slice(at, at + into.size) else return false)
      true
    }
  }
}
