// Searches a file's bytes, for the few decisions that a bookmark's samples can't settle. Each
// function fails with Truncated if the file is shorter than it's said to be.
import io
import ./bookmark
import ./disk { chunk_bytes }
import ./lines { LineBuffer }

// Offsets count from the end of the hole, as a bookmark's do, so no search has to hold that.
pub data Contents { file: read io.File, hole: Size, size: Int }

fn Contents.part(self, start: Int, end: Int) -> List<u8> {
  bookmark.read(@file, @hole + start, @hole + end)
}

pub fn Contents.up_to(self, size: Int) -> Contents { Contents { ..self, size } }

// Returns where the first line that passes the test starts. The last line may be unfinished.
pub fn Contents.find_line(self, is_wanted: fn([u8]) -> Bool) -> Int? {
  var buffer = LineBuffer(), start = 0
  for at in 0..@size by chunk_bytes {
    whole = buffer.feed(@part(at, min(at + chunk_bytes, @size)))
    if lines.find_line(whole, is_wanted) is some(offset) { return start + offset }
    start += whole.size
  }

  if start < @size and is_wanted(buffer.unfinished) { start } else { none }
}

// Returns where these bytes end, if the file has them in just one place.
pub fn Contents.end_of_only(self, wanted: [u8]) -> Int? {
  var end: Int? = none
  for at in 0..@size by chunk_bytes {
    // This is long enough for any match that starts in the chunk, and for no other.
    window = @part(at, min(at + chunk_bytes + wanted.size - 1, @size))
    start = window.find_bytes(wanted) else continue
    if end is not none or window[start + 1..].contains(wanted) { return none }
    end = at + start + wanted.size
  }

  end
}

// Returns how many bytes two files have in common from these offsets on, up to `most`.
pub fn common_size(a: Contents, a_start: Int, b: Contents, b_start: Int, most: Int) -> Int {
  for at in 0..most by chunk_bytes {
    end = min(at + chunk_bytes, most)
    ours = a.part(a_start + at, a_start + end)
    theirs = b.part(b_start + at, b_start + end)
    for offset, byte in ours {
      if byte != theirs[offset] { return at + offset }
    }
  }

  most
}
