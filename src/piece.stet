// A log's history is a row of pieces, one for each of its files, from the oldest to the log itself.
import ./archive { Archive, Cursor, Sample, Unreadable, max_tries }
import ./disk { FileId, chunk_bytes }
import ./head { Head, without_hole }
import ./lines { LineBuffer }
import ./names { Name }
import ./rotated
import ./warnings { Warnings }

const first_look_bytes = 256

pub data Place { piece: Size, offset: Int }

pub type Piece {
  log: Name,
  archive: Archive?,  // none if it was skipped, couldn't be opened or is no longer needed
  end: Int?,          // which for gzip isn't known until it's been read
  head: Head,         // kept only of a file that may have grown since it was copied
}

pub fn Piece.new(log: Name, take archive: Archive?, head: Head = Head {}) -> Piece {
  end = if archive is some(open) and not open.is_packed { open.stat.size } else { none }
  Piece { log, archive, end, head }
}

pub fn Piece.id(self) -> FileId? { @archive?.id() }
pub fn Piece.is_gap(self) -> Bool { @archive is none }

// Whether it has nothing, or only a hole.
pub fn Piece.is_empty(edit self) -> Bool {
  if @is_gap() { return false }
  var cursor = Cursor()
  loop {
    chunk = @read(edit cursor, look_ahead(cursor)) catch _ { return false }
    if without_hole(chunk).size > 0 { return false }
    if chunk.is_empty() { return true }
  }
}

// Nearly every question about a file is settled at once, so the first chunk is small.
fn look_ahead(cursor: Cursor) -> Int {
  if cursor.position == 0 { first_look_bytes } else { Int.max_value() }
}

// If this fails, so will its survey, which reports that.
pub fn Piece.first_bytes(self) -> Head {
  (@archive?.head() catch _ { none }) else Head {}
}

pub fn Piece.close(edit self) { @archive = none }
pub fn Piece.end_at(edit self, offset: Int) { @end = offset }

// Returns the next bytes before `limit`, or none of them at the end.
pub fn Piece.read(edit self, edit cursor: Cursor, limit: Int = Int.max_value()) -> List<u8> {
  most = min(min(limit, @end else limit) - cursor.position, chunk_bytes)
  if most <= 0 { return [] }
  var tries = 0
  loop {
    tries += 1
    archive = @archive else panic("only an open piece is read")
    bytes = archive.read(edit cursor, most) catch e {
      if tries == max_tries or e.trouble is not :passing | :changed { fail e }
      if e.trouble is :changed and take @find_copy(archive) is some(found) { @archive = found }
      continue
    }

    if bytes.is_empty() and @end is not none {
      fail Unreadable {
        message: "{@log.path}: it was truncated with lines unread",
        trouble: :lasting,
      }
    }

    return bytes
  }
}

// A rename or a deletion doesn't affect an open file, but a truncation leaves only the copy.
fn Piece.find_copy(self, lost: Archive) -> Archive? {
  for file in reverse (rotated.list(@log) catch _ { [] }) {
    candidate = Archive.open(file.path) catch _ { continue }
    if (@is_copied_in(candidate, lost) catch _ { false }) { return candidate }
  }

  none
}

fn Piece.is_copied_in(self, candidate: Archive, lost: Archive) -> Bool {
  if lost.is_packed { return candidate.is_packed and candidate.ends == lost.ends }
  for sample in lost.ends {
    bytes = candidate.peek(sample.start, sample.size)

    // What was written between the copy and the truncation is in neither file.
    if bytes.size < sample.size {
      head = candidate.head()
      return not head.is_empty() and @head.starts_with(head)
    }

    if Sample.of(bytes, sample.start) != sample { return false }
  }

  true
}

// Whether `newer` begins with all that can be read of this piece, as a log does with its copy
// until it's truncated. Damage is reported here, since a copy isn't read again.
pub fn Piece.is_copy_of(edit self, edit newer: Piece, edit warnings: Warnings) -> Bool {
  var ours = Cursor(), theirs = Cursor()
  loop {
    chunk = @read(edit ours, look_ahead(ours)) catch e {
      warnings.failure(e.message)
      []
    }

    if chunk.is_empty() { return ours.position > 0 }
    while theirs.position < ours.position {
      rest = chunk.last_items(ours.position - theirs.position)

      // If this fails, so will its survey, which reports that.
      same = newer.read(edit theirs, ours.position) catch _ { [] }
      if same.is_empty() or not rest.starts_with(same) { return false }
    }
  }
}

// Reads one piece by whole lines.
pub type LineReader { cursor: Cursor, buffer: LineBuffer = LineBuffer() }

pub fn LineReader.new(offset: Int) -> LineReader { LineReader { cursor: Cursor(offset) } }

// Returns the lines that the next chunk completes, or none at the end.
pub fn LineReader.next(edit self, edit piece: Piece, limit: Int = Int.max_value()) -> List<u8>? {
  chunk = piece.read(edit @cursor, limit)
  if chunk.is_empty() { return none }
  @buffer.feed(if @buffer.unfinished.is_empty() { without_hole(chunk) } else { chunk })
}

pub fn LineReader.position(self) -> Int { @cursor.position }
pub fn LineReader.end_of_lines(self) -> Int { @cursor.position - @buffer.unfinished.size }
pub fn LineReader.half_line(self) -> [u8] { without_hole(@buffer.unfinished) }
