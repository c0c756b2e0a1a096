// A log's history is a row of pieces, one for each of its files, from the oldest to the log itself.
import ./archive { Archive, Cursor, chunk_bytes }
import ./lines { LineBuffer }
import ./tail { FileId }
import ./warnings { Warnings }

const first_look_bytes = 256
const nul = ascii_set("\0")

pub data Place { piece: Size, offset: Int }

pub type Piece {
  archive: Archive?,  // none if it was skipped, couldn't be opened or is no longer needed
  end: Int? = none,   // known once it's been read, or half a line has been dropped from it
}

pub fn Piece.new(take archive: Archive?) -> Piece { Piece { archive } }

pub fn Piece.id(self) -> FileId? { @archive?.id() }
pub fn Piece.is_gap(self) -> Bool { @archive is none }

pub fn Piece.is_empty(edit self) -> Bool {
  var cursor = Cursor()
  not @is_gap() and (@read(edit cursor, 1).is_empty() catch _ { false })
}

pub fn Piece.close(edit self) { @archive = none }
pub fn Piece.end_at(edit self, offset: Int) { @end = offset }

// Returns the next bytes before `limit`, or none of them at the end.
pub fn Piece.read(edit self, edit cursor: Cursor, limit: Int = Int.max_value()) -> List<u8> {
  archive = @archive else panic("only an open piece is read")
  most = min(min(limit, @end else limit) - cursor.position, chunk_bytes)
  if most <= 0 { return [] }
  bytes = archive.read(edit cursor, most)
  if bytes.is_empty() and @end is not none { fail archive.changed() }
  bytes
}

// Whether `newer` begins with all that can be read of this piece, as a log does with its copy
// until it's truncated. Damage is reported here, since a copy isn't read again.
pub fn Piece.is_copy_of(edit self, edit newer: Piece, edit warnings: Warnings) -> Bool {
  var ours = Cursor(), theirs = Cursor()
  loop {
    // Nearly every file differs at once, so the first chunk is small.
    limit = if ours.position == 0 { first_look_bytes } else { Int.max_value() }
    chunk = @read(edit ours, limit) catch e {
      warnings.failure(e.message)
      []
    }

    if chunk.is_empty() { return ours.position > 0 }
    while theirs.position < ours.position {
      rest = chunk.last_items(ours.position - theirs.position)

      // If this fails, so will its survey, which reports that.
      same = newer.read(edit theirs, ours.position) catch _ { [] }
      if same.is_empty() or not rest.starts_with(same) { return false }
    }
  }
}

// Reads one piece by whole lines.
pub type LineReader { cursor: Cursor, buffer: LineBuffer = LineBuffer() }

pub fn LineReader.new(offset: Int) -> LineReader { LineReader { cursor: Cursor(offset) } }

// Returns the lines that the next chunk completes, or none at the end.
pub fn LineReader.next(edit self, edit piece: Piece, limit: Int = Int.max_value()) -> List<u8>? {
  chunk = piece.read(edit @cursor, limit)
  if chunk.is_empty() { return none }
  @buffer.feed(if @buffer.unfinished.is_empty() { without_hole(chunk) } else { chunk })
}

pub fn LineReader.position(self) -> Int { @cursor.position }
pub fn LineReader.end_of_lines(self) -> Int { @cursor.position - @buffer.unfinished.size }
pub fn LineReader.half_line(self) -> [u8] { without_hole(@buffer.unfinished) }

// A writer that isn't in append mode leaves NULs, as many as the file had bytes before truncation.
pub fn without_hole(line: [u8]) -> [u8] { line[line.skip(0, nul)..] }
