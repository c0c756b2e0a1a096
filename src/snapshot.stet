// Opens all of a log's files as they are at one moment, so that rotation can't move any unseen.
import ./archive { Archive }
import ./log { FollowedLog }
import ./piece { Piece }
import ./rotated
import ./tail { FileId, Tail, id_of }
import ./warnings { Warnings }

// With a tail, it's followed from where the archive ends.
pub data Opened { piece: Piece, tail: Tail? = none }

pub data Snapshot {
  rotated: List<Opened> = [],  // oldest first
  current: Opened? = none,     // the log itself, unless it's left to the tail that it has
  problems: List<Text> = [],
}

// `taken` has the files that are read as other logs, or mustn't be read.
pub fn Snapshot.of(
  log: FollowedLog,
  since: Moment?,
  taken: Set<FileId>,
  now: MonotonicTime,
) -> Snapshot {
  var snapshot = Snapshot {}
  listing = rotated.list(log.name) catch e {
    snapshot.problems.push(e.unquoted())
    []
  }

  for file in listing {
    if file.stat is some(stat) and taken.has(id_of(stat)) { continue }
    var archive: Archive? = none
    if not file.is_too_old(since) {
      { archive = Archive.open(file.path) } catch e { snapshot.problems.push(e.message) }
    }

    snapshot.rotated.push(Opened { piece: Piece(archive) })
  }

  // A copy of another log is left as it's been judged. So is a file that fails here, since its
  // tail reports that, and tries again.
  if log.tails is [tail] and (tail.is_original() or tail.bookmark.size == 0) {
    snapshot.current = open_followed(log.name.path, now) catch _ { none }
  }

  // The log may be a link to its newest file.
  if snapshot.current?.piece.id() is some(id) {
    snapshot.rotated.retain(file => file.piece.id() != id)
  }

  snapshot
}

pub fn Snapshot.ids(self) -> List<FileId> {
  @rotated.filter_map(file => file.piece.id())
    + if @current?.piece.id() is some(id) { [id] } else { [] }
}

// Drops each file that the next newer one repeats, passing over any that are empty or can't be
// read.
pub fn Snapshot.drop_copies(edit self, edit warnings: Warnings) {
  for at in reverse 0..@rotated.size {
    if @is_copy(at, edit warnings) { _ = @rotated.remove(at) }
  }
}

fn Snapshot.is_copy(edit self, at: Size, edit warnings: Warnings) -> Bool {
  if @rotated[at].piece.is_gap() { return false }
  for newer in at + 1..@rotated.size {
    if @rotated[newer].piece.is_gap() or @rotated[newer].piece.is_empty() { continue }
    return @rotated.edit_two(at, newer, (a, b) => a.piece.is_copy_of(edit b.piece, edit warnings))
  }

  edit current = @current else return false
  @rotated[at].piece.is_copy_of(edit current.piece, edit warnings)
}

fn open_followed(path: Str, now: MonotonicTime) -> Opened {
  tail = Tail.at_end_of(path, now)
  archive = Archive.open(path, tail.bookmark.size)
  if tail.source?.id != archive.id() or archive.head() != tail.bookmark.head {
    fail archive.changed()
  }

  Opened { piece: Piece(archive), tail }
}
