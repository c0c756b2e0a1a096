// Searches a file's bytes, for the few decisions that a bookmark's samples can't settle. Each
// function fails with Truncated if the file is shorter than it's said to be.
import io
import ./bookmark { read }
import ./lines { LineBuffer }

const chunk_bytes = 64 << 10

// Returns where the first line that passes the test starts. The last line may be unfinished.
pub fn find_line(file: io.File, size: Int, is_wanted: fn([u8]) -> Bool) -> Int? {
  var buffer = LineBuffer(), start = 0
  for at in 0..size by chunk_bytes {
    whole = buffer.feed(read(file, at, min(at + chunk_bytes, size)))
    if lines.find_line(whole, is_wanted) is some(offset) { return start + offset }
    start += whole.size
  }

  if start < size and is_wanted(buffer.unfinished) { start } else { none }
}
