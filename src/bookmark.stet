// How far a file has been read, with enough of its bytes to know them again. A size and an inode
// can't tell that a file was emptied and has grown back, or that another file is its copy.
import io
import ./lines { LineBuffer, is_whole }

pub const head_bytes = 16 << 10
pub const recent_bytes = 1 << 10
const nul = ascii_set("\0")

// The file no longer holds what was seen in it.
pub data Truncated {}

pub type Bookmark {
  pub readonly size: Int = 0,          // how large the file has been seen to be
  pub readonly position: Int = 0,      // how much has been read
  pub readonly head: List<u8> = [],    // its first bytes
  pub readonly recent: List<u8> = [],  // the bytes just before `position`
  pub readonly buffer: LineBuffer = LineBuffer(),
}
  claim @buffer.unfinished.size <= @position <= @size
  claim @head.size == min(@size, head_bytes) and @recent.size == min(@position, recent_bytes)

// Whether all that the bookmark remembers is true of these contents.
spec fn Bookmark.fits(self, contents: [u8]) -> Bool {
  @size <= contents.size and @head.is_prefix_of(contents) and @follows_on_in(contents)
}

// Whether these contents still have the bytes that were read last, in the same place.
spec fn Bookmark.follows_on_in(self, contents: [u8]) -> Bool {
  @position <= contents.size and contents[@position - @recent.size..@position] == @recent
}

// Whether both go on from the same byte, with the same half of a line.
pub spec fn Bookmark.is_level_with(self, other: Bookmark) -> Bool {
  @position == other.position
    and @recent == other.recent
    and @buffer.unfinished == other.buffer.unfinished
}

// Whether each byte of `contents` that has been passed since `before` is in `whole` or is held
// back, once and in order. Only NULs at the start of a line may be dropped.
pub spec fn Bookmark.has_read(self, before: Bookmark, contents: [u8], whole: [u8]) -> Bool {
  if not (before.position <= @position <= contents.size) { return false }
  passed = contents[before.position..@position]
  kept = whole + @buffer.unfinished
  if before.buffer.unfinished.size > 0 { return kept == before.buffer.unfinished + passed }
  hole = passed.size - kept.size
  hole >= 0 and passed[hole..] == kept and every at in 0..hole { passed[at] == 0 }
}

pub fn Bookmark.new() -> Bookmark { Bookmark {} }

pub fn Bookmark.of_half_line(half: [u8]) -> Bookmark {
  var buffer = LineBuffer()
  _ = buffer.feed(half)
  Bookmark {
    size: half.size,
    position: half.size,
    head: half.first_items(head_bytes),
    recent: half.last_items(recent_bytes),
    buffer,
  }
}

pub fn Bookmark.grow_to(edit self, file: io.File, size: Int) {
  claim never uses files except [files.read]
  claim if succeeds { @size == size >= old @size } else { identical(self, old self) }
  claim @is_level_with(old self)

  // A file that has only grown is never taken for a new one, which would repeat its lines. One
  // whose first or latest bytes have changed always is.
  claim every contents: List<u8> {
    if io.holds(file.name, contents) and not fails io.Error(_) {
      succeeds == ((old self).fits(contents) and old @size <= size <= contents.size)
        and if succeeds { @fits(contents) }
    }
  }

  if size < @size { fail Truncated {} }
  head = read(file, 0, min(size, head_bytes))
  if not head.starts_with(@head) or not @has_recent(file) { fail Truncated {} }
  if file.size() < size { fail Truncated {} }  // The head may be from newer contents.
  @head = head
  @size = size
}

// Reads on to `end`, and returns the lines that this completes. The same read takes in the recent
// bytes again, so that a truncation can't slip in between the check and the use.
pub fn Bookmark.read_to(edit self, file: io.File, end: Int) -> List<u8> {
  require @position < end <= @size
  claim never uses files except [files.read]
  claim if succeeds { @position == end and is_whole(result) } else { identical(self, old self) }
  claim @size == old @size
  claim every contents: List<u8> {
    if succeeds and io.holds(file.name, contents) { @has_read(old self, contents, result) }
  }

  // It never reads on from the middle of other contents, and never gives up on the same ones.
  claim every contents: List<u8> {
    if io.holds(file.name, contents) and not fails io.Error(_) {
      (if succeeds { (old self).follows_on_in(contents) })
        and if (old self).fits(contents) { succeeds and @fits(contents) }
    }
  }

  bytes = read(file, @position - @recent.size, end)
  fresh = bytes.strip_prefix(@recent) else fail Truncated {}
  if @position == 0 and not fresh.starts_with(@head.first_items(end)) { fail Truncated {} }
  @pass(fresh)
}

// Moves past the next bytes, and returns the lines that they complete.
pub fn Bookmark.pass(edit self, fresh: [u8]) -> List<u8> {
  require fresh.size <= @size - @position

  @recent = (@recent + fresh.last_items(recent_bytes)).last_items(recent_bytes)
  @position += fresh.size

  // A writer that isn't in append mode leaves a hole, as large as the file was before truncation.
  @buffer.feed(if @buffer.unfinished.is_empty() { fresh[fresh.skip(0, nul)..] } else { fresh })
}

// Skips, without reading, to the start of the line that has this offset in it.
pub fn Bookmark.skip_to_line_at(edit self, file: io.File, offset: Int) {
  require @position == 0 and offset <= @size
  claim never uses files except [files.read]
  claim @size == old @size and @position <= max(offset, 0)
  claim every contents: List<u8> {
    if succeeds and io.holds(file.name, contents) and (old self).fits(contents) {
      @fits(contents) and is_whole(contents[..@position])
    }
  }

  var end = offset
  while end > 0 {
    start = max(end - recent_bytes, 0)
    if read(file, start, end).find_last('\n') is some(ending) {
      position = start + ending + 1
      @recent = read(file, max(position - recent_bytes, 0), position)
      @position = position
      return
    }

    end = start
  }
}

// Whether another file has the same bytes, as far as both go and the samples show. Its first bytes
// come from its bookmark, since it may have been overwritten since its size was noted.
pub fn Bookmark.agrees_with(self, other: Bookmark, other_file: io.File) -> Bool {
  claim never uses files except [files.read]

  // A copy is recognized whether it's shorter or longer, so long as neither file is empty.
  claim every whole: List<u8> {
    every copied: List<u8> {
      if succeeds and io.holds(other_file.name, copied) and copied.is_prefix_of(whole) {
        if @fits(whole) and other.fits(copied) { result == (@size > 0 and other.size > 0) }
      }
    }
  }

  // A file that differs in the samples is never taken for one.
  claim every contents: List<u8> {
    if succeeds and result and io.holds(other_file.name, contents) {
      (@head.is_prefix_of(other.head) or other.head.is_prefix_of(@head))
        and if other.size >= @position { @follows_on_in(contents) }
    }
  }

  shared = min(@head.size, other.head.size)
  if shared == 0 or @head[..shared] != other.head[..shared] { return false }
  other.size < @position or @has_recent(other_file)
}

// Only as much as the head holds is compared.
pub fn Bookmark.starts_with(self, text: [u8]) -> Bool {
  @head.starts_with(text.first_items(head_bytes))
}

pub fn Bookmark.has_whole_line(self) -> Bool {
  @head.has('\n') or @position > @buffer.unfinished.size
}

pub fn Bookmark.has_same_start_and_size(self, other: Bookmark) -> Bool {
  @size == other.size and @head == other.head
}

// Takes up where the reading of another file with the same contents stopped.
pub fn Bookmark.resume_from(edit self, other: Bookmark) {
  require other.position <= @size
  claim @is_level_with(other) and @size == old @size

  // Where this file really is a copy, `read_to` goes on in it as it would have in the other.
  claim every contents: List<u8> {
    if (old self).fits(contents) and other.follows_on_in(contents) { @fits(contents) }
  }

  @position = other.position
  @recent = other.recent
  @buffer = other.buffer
}

// Takes the size and the first bytes of a copy that can't be read as a file.
pub fn Bookmark.adopt(edit self, size: Int, head: [u8]) {
  require @position <= size and head.size == min(size, head_bytes)
  claim @is_level_with(old self) and @size == size

  @size = size
  @head = head
}

// Gives up the unfinished line, to be finished in another file. If there was nothing else, the
// bookmark is left blank, so that a later line that begins the same way isn't taken for this one.
pub fn Bookmark.take_unfinished_line(edit self) -> List<u8> {
  claim result == (old self).buffer.unfinished and @buffer.unfinished.is_empty()
  claim (@position == old @position and @size == old @size)
    or (@size == 0 and result.size == old @size)

  line = replace(edit @buffer, LineBuffer()).unfinished
  if line.size == @size { self = Bookmark() }
  line
}

// If all that was seen is the start of one line, counts that as read, and returns true.
pub fn Bookmark.salvage_half_line(edit self) -> Bool {
  claim @size == old @size and if not result { identical(self, old self) }
  claim if result { old @position == 0 and @position == @size }
  claim every contents: List<u8> {
    if result and (old self).fits(contents) { @buffer.unfinished == contents[..@size] }
  }

  if @position > 0 or @size == 0 or @head.size < @size or @head.has('\n') { return false }
  _ = @buffer.feed(@head)
  @recent = @head.last_items(recent_bytes)
  @position = @size
  true
}

fn Bookmark.has_recent(self, file: io.File) -> Bool {
  file.read_exact(@position - @recent.size, @recent.size) == @recent
}

pub fn read(file: io.File, start: Int, end: Int) -> List<u8> {
  file.read_exact(start, end - start) else fail Truncated {}
}
