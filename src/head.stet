// How a file begins. A writer that isn't in append mode leaves a hole of NULs after a truncation,
// as large as all that it has written. Holes are all alike, so a file is known by what follows.

pub const head_bytes = 16 << 10
const nul = ascii_set("\0")

pub data Head {
  hole: Size = 0,       // how many NULs it begins with
  text: List<u8> = [],  // the first bytes after them
} where text.is_empty() or text[0] != 0

pub fn Head.is_empty(self) -> Bool { @text.is_empty() }

pub fn Head.starts_with(self, other: Head) -> Bool {
  @hole == other.hole and @text.starts_with(other.text)
}

// Whether both files have some text, and the same bytes as far as both heads go.
pub fn Head.agrees_with(self, other: Head) -> Bool {
  not @is_empty() and not other.is_empty() and (@starts_with(other) or other.starts_with(self))
}

pub fn hole_in(bytes: [u8]) -> Size { bytes.skip(0, nul) }
pub fn without_hole(bytes: [u8]) -> [u8] { bytes[hole_in(bytes)..] }
