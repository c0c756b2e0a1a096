// How far a file has been read, with enough of its bytes to know them again. A size and an inode
// can't tell that a file was emptied and has grown back, or that another file is its copy.
import io
import ./disk { chunk_bytes }
import ./head { Head, head_bytes, hole_in, without_hole }
import ./lines { LineBuffer, is_whole }

pub const recent_bytes = 1 << 10

// The file no longer holds what was seen in it.
pub data Truncated {}

// Sizes and positions count from the end of the file's hole, so one that has only NULs is empty.
pub type Bookmark {
  pub readonly size: Int = 0,          // how large the file has been seen to be
  pub readonly position: Int = 0,      // how much has been read
  pub readonly head: Head = Head {},   // its first bytes
  pub readonly recent: List<u8> = [],  // the bytes just before `position`
  pub readonly buffer: LineBuffer = LineBuffer(),
}
  claim @buffer.unfinished.size <= @position <= @size
  claim @head.text.size == min(@size, head_bytes) and @recent.size == min(@position, recent_bytes)

// Whether all that the bookmark remembers is true of these contents.
spec fn Bookmark.fits(self, contents: [u8]) -> Bool {
  hole = @head.hole
  hole + @size <= contents.size
    and are_nuls(contents, 0, min(hole, head_bytes))
    and are_nuls(contents, max(hole - recent_bytes, 0), hole)
    and @head.text.is_prefix_of(contents[hole..])
    and @follows_on_in(contents)
}

spec fn are_nuls(contents: [u8], start: Int, end: Int) -> Bool {
  0 <= start and end <= contents.size and every at in start..end { contents[at] == 0 }
}

// Whether these contents still have the bytes that were read last, in the same place.
spec fn Bookmark.follows_on_in(self, contents: [u8]) -> Bool {
  end = @head.hole + @position
  @position == 0 or (end <= contents.size and contents[end - @recent.size..end] == @recent)
}

// Whether both go on from the same byte, with the same half of a line.
pub spec fn Bookmark.is_level_with(self, other: Bookmark) -> Bool {
  @position == other.position
    and (@position == 0 or @head.hole == other.head.hole)
    and @recent == other.recent
    and @buffer.unfinished == other.buffer.unfinished
}

// Whether each byte of `contents` that has been passed since `before` is in `whole` or is held
// back, once and in order. Only NULs at the start of a line may be dropped.
pub spec fn Bookmark.has_read(self, before: Bookmark, contents: [u8], whole: [u8]) -> Bool {
  start = before.head.hole + before.position
  end = @head.hole + @position
  if not (start <= end <= contents.size) { return false }
  passed = contents[start..end]
  kept = whole + @buffer.unfinished
  if before.buffer.unfinished.size > 0 { return kept == before.buffer.unfinished + passed }
  hole = passed.size - kept.size
  hole >= 0 and passed[hole..] == kept and every at in 0..hole { passed[at] == 0 }
}

// `hole` is how many NULs the file is expected to begin with, at least.
pub fn Bookmark.new(hole: Size = 0) -> Bookmark { Bookmark { head: Head { hole } } }

// Returns where a position is in the file.
pub fn Bookmark.offset_of(self, position: Int) -> Int { @head.hole + position }

pub fn Bookmark.file_size(self) -> Int { @offset_of(@size) }

pub fn Bookmark.of_half_line(half: [u8]) -> Bookmark {
  var buffer = LineBuffer()
  _ = buffer.feed(half)
  Bookmark {
    size: half.size,
    position: half.size,
    head: Head { text: half.first_items(head_bytes) },
    recent: half.last_items(recent_bytes),
    buffer,
  }
}

pub fn Bookmark.grow_to(edit self, file: io.File, file_size: Int) {
  claim never uses files except [files.read]
  claim if succeeds { @file_size() == file_size and @size >= old @size }
  claim if fails { identical(self, old self) }
  claim old @size == 0 or @head.hole == old @head.hole
  claim @is_level_with(old self)

  // A file that has only grown is never taken for a new one, which would repeat its lines. One
  // whose first or latest bytes have changed always is.
  claim every contents: List<u8> {
    if io.holds(file.name, contents) and not fails io.Error(_) {
      succeeds
          == ((old self).fits(contents) and (old self).file_size() <= file_size <= contents.size)
        and if succeeds { @fits(contents) }
    }
  }

  // Nothing but NULs is ever taken for a hole.
  claim every contents: List<u8> {
    if succeeds and io.holds(file.name, contents) { are_nuls(contents, old @head.hole, @head.hole) }
  }

  if file_size < @file_size() or not @has_hole(file) { fail Truncated {} }
  hole = if @size == 0 { end_of_nuls(file, @head.hole, file_size) } else { @head.hole }
  text = read(file, hole, min(file_size, hole + head_bytes))
  if hole_in(text) > 0 or not text.starts_with(@head.text) { fail Truncated {} }
  if not @has_recent(file) { fail Truncated {} }
  if file.size() < file_size { fail Truncated {} }  // The head may be from newer contents.
  @head = Head { hole, text }
  @size = file_size - hole
}

// Only the two ends of the hole are looked at.
fn Bookmark.has_hole(self, file: io.File) -> Bool {
  hole = @head.hole
  start = min(hole, head_bytes)
  end_of_nuls(file, 0, start) == start
    and end_of_nuls(file, max(hole - recent_bytes, 0), hole) == hole
}

// Returns the offset of the first byte in this range that isn't a NUL, or else its end.
fn end_of_nuls(file: io.File, start: Int, end: Int) -> Int {
  require 0 <= start <= end
  claim never uses files except [files.read]
  claim if succeeds { start <= result <= end }
  claim every contents: List<u8> {
    if io.holds(file.name, contents) and not fails io.Error(_) {
      if succeeds {
        (every at in start..result { at < contents.size and contents[at] == 0 })
          and (result == end or (result < contents.size and contents[result] != 0))
      } else {
        start < end and contents.size < end
      }
    }
  }

  var at = start
  while at < end {
    invariant start <= at <= end
    invariant every contents: List<u8> {
      if io.holds(file.name, contents) {
        every passed in start..at { passed < contents.size and contents[passed] == 0 }
      }
    }

    chunk = read(file, at, min(at + chunk_bytes, end))
    nuls = hole_in(chunk)
    at += nuls
    if nuls < chunk.size { break }
  }

  at
}

// Reads on to `end`, and returns the lines that this completes. The same read takes in the recent
// bytes again, so that a truncation can't slip in between the check and the use.
pub fn Bookmark.read_to(edit self, file: io.File, end: Int) -> List<u8> {
  require @position < end <= @size
  claim never uses files except [files.read]
  claim if succeeds { @position == end and is_whole(result) } else { identical(self, old self) }
  claim @size == old @size and @head == old @head
  claim every contents: List<u8> {
    if succeeds and io.holds(file.name, contents) { @has_read(old self, contents, result) }
  }

  // It never reads on from the middle of other contents, and never gives up on the same ones.
  claim every contents: List<u8> {
    if io.holds(file.name, contents) and not fails io.Error(_) {
      (if succeeds { (old self).follows_on_in(contents) })
        and if (old self).fits(contents) { succeeds and @fits(contents) }
    }
  }

  bytes = @read_part(file, @position - @recent.size, end)
  fresh = bytes.strip_prefix(@recent) else fail Truncated {}
  if @position == 0 and not fresh.starts_with(@head.text.first_items(end)) { fail Truncated {} }
  @pass(fresh)
}

// Moves past the next bytes, and returns the lines that they complete.
pub fn Bookmark.pass(edit self, fresh: [u8]) -> List<u8> {
  require fresh.size <= @size - @position

  @recent = (@recent + fresh.last_items(recent_bytes)).last_items(recent_bytes)
  @position += fresh.size
  @buffer.feed(if @buffer.unfinished.is_empty() { without_hole(fresh) } else { fresh })
}

// Skips, without reading, to the start of the line that has this offset in it.
pub fn Bookmark.skip_to_line_at(edit self, file: io.File, offset: Int) {
  require @position == 0 and offset <= @size
  claim never uses files except [files.read]
  claim @size == old @size and @head == old @head and @position <= max(offset, 0)
  claim every contents: List<u8> {
    if succeeds and io.holds(file.name, contents) and (old self).fits(contents) {
      @fits(contents) and is_whole(contents[@head.hole..@offset_of(@position)])
    }
  }

  var end = offset
  while end > 0 {
    start = max(end - recent_bytes, 0)
    if @read_part(file, start, end).find_last('\n') is some(ending) {
      position = start + ending + 1
      @recent = @read_part(file, max(position - recent_bytes, 0), position)
      @position = position
      return
    }

    end = start
  }
}

// Whether another file has the same bytes, as far as both go and the samples show. Its first bytes
// come from its bookmark, since it may have been overwritten since its size was noted.
pub fn Bookmark.agrees_with(self, other: Bookmark, other_file: io.File) -> Bool {
  claim never uses files except [files.read]

  // A copy is recognized whether it's shorter or longer, so long as both files have some text.
  claim every whole: List<u8> {
    every copied: List<u8> {
      if succeeds and io.holds(other_file.name, copied) and copied.is_prefix_of(whole) {
        if @fits(whole)
            and other.fits(copied)
            and are_nuls(whole, 0, @head.hole)
            and are_nuls(copied, 0, other.head.hole) {
          result == (@size > 0 and other.size > 0)
        }
      }
    }
  }

  // A file that differs in the samples is never taken for one.
  claim every contents: List<u8> {
    if succeeds and result and io.holds(other_file.name, contents) {
      @head.hole == other.head.hole
        and (@head.text.is_prefix_of(other.head.text) or other.head.text.is_prefix_of(@head.text))
        and if other.size >= @position { @follows_on_in(contents) }
    }
  }

  // NULs that two files have in common are never enough.
  claim if succeeds and result {
    @head.text.first() is some(byte) and byte != 0 and other.head.text.first() == byte
  }

  @head.agrees_with(other.head) and (other.size < @position or @has_recent(other_file))
}

// Only as much as the head holds is compared.
pub fn Bookmark.starts_with(self, text: [u8]) -> Bool {
  @head.text.starts_with(text.first_items(head_bytes))
}

pub fn Bookmark.has_whole_line(self) -> Bool {
  @head.text.has('\n') or @position > @buffer.unfinished.size
}

pub fn Bookmark.has_same_start_and_size(self, other: Bookmark) -> Bool {
  @size == other.size and @head == other.head
}

// Takes up where the reading of another file with the same contents stopped.
pub fn Bookmark.resume_from(edit self, other: Bookmark) {
  require other.position <= @size and other.head.hole == @head.hole
  claim @is_level_with(other) and @size == old @size and @head == old @head

  // Where this file really is a copy, `read_to` goes on in it as it would have in the other.
  claim every contents: List<u8> {
    if (old self).fits(contents) and other.follows_on_in(contents) { @fits(contents) }
  }

  @position = other.position
  @recent = other.recent
  @buffer = other.buffer
}

// Takes the size and the first bytes of a copy that can't be read as a file.
pub fn Bookmark.adopt(edit self, size: Int, head: Head) {
  require @position <= size and head.text.size == min(size, head_bytes)
  require @position == 0 or head.hole == @head.hole
  claim @is_level_with(old self) and @size == size

  @size = size
  @head = head
}

// Gives up the unfinished line, to be finished in another file. If there was nothing else, the
// bookmark is left blank, so that a later line that begins the same way isn't taken for this one.
pub fn Bookmark.take_unfinished_line(edit self) -> List<u8> {
  claim result == (old self).buffer.unfinished and @buffer.unfinished.is_empty()
  claim (@position == old @position and @size == old @size)
    or (@size == 0 and result.size == old @size)

  line = replace(edit @buffer, LineBuffer()).unfinished
  if line.size == @size { self = Bookmark() }
  line
}

// If all that was seen is the start of one line, counts that as read, and returns true.
pub fn Bookmark.salvage_half_line(edit self) -> Bool {
  claim @size == old @size and if not result { identical(self, old self) }
  claim if result { old @position == 0 and @position == @size }
  claim every contents: List<u8> {
    if result and (old self).fits(contents) {
      @buffer.unfinished == contents[@head.hole..@file_size()]
    }
  }

  text = @head.text
  if @position > 0 or @size == 0 or text.size < @size or text.has('\n') { return false }
  _ = @buffer.feed(text)
  @recent = text.last_items(recent_bytes)
  @position = @size
  true
}

fn Bookmark.has_recent(self, file: io.File) -> Bool {
  file.read_exact(@offset_of(@position) - @recent.size, @recent.size) == @recent
}

fn Bookmark.read_part(self, file: io.File, start: Int, end: Int) -> List<u8> {
  read(file, @offset_of(start), @offset_of(end))
}

pub fn read(file: io.File, start: Int, end: Int) -> List<u8> {
  file.read_exact(start, end - start) else fail Truncated {}
}
