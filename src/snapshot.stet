// Opens all of a log's files as they are at one moment, so that rotation can't move any unseen.
import io
import ./archive { Archive, Unreadable, max_tries }
import ./log { FollowedLog }
import ./names { Name }
import ./patterns { to_path }
import ./piece { Piece }
import ./rotated { RotatedFile }
import ./tail { FileId, Tail, id_of }
import ./warnings { Warnings }

// With a tail, it's followed from where the archive ends.
pub data Opened { piece: Piece, tail: Tail? = none }

pub data Snapshot {
  rotated: List<Opened> = [],  // oldest first
  current: Opened? = none,     // the log itself, unless it's left to the tail that it has
  problems: List<Text> = [],
  may_mend: Bool = false,  // whether another try may do better
}

// `taken` has the files that are read as other logs, or mustn't be read.
pub fn Snapshot.of(
  log: FollowedLog,
  since: Moment?,
  taken: Set<FileId>,
  now: MonotonicTime,
) -> Snapshot {
  var tries = 0
  loop {
    tries += 1
    before = look_at(log.name)
    snapshot = open_all(log, before, since, taken, now)
    after = look_at(log.name)
    if before.names() != after.names() { continue }

    // A file that grows may be a copy in the making, but an old worker may never stop writing.
    if tries >= max_tries or (before == after and not snapshot.may_mend) { return snapshot }
  }
}

data Look { current: FileId?, rotated: List<RotatedFile> = [], failure: Text? = none }

fn look_at(log: Name) -> Look {
  current = (io.stat(to_path(log.path)) catch _ { none }).map(stat => id_of(stat))
  Look { current, rotated: rotated.list(log) } catch e { Look { current, failure: e.unquoted() } }
}

// Which file has each name.
fn Look.names(self) -> (FileId?, List<(Text, FileId?)>) {
  (@current, @rotated.map(file => (file.path, file.stat.map(stat => id_of(stat)))))
}

fn open_all(
  log: FollowedLog,
  look: Look,
  since: Moment?,
  taken: Set<FileId>,
  now: MonotonicTime,
) -> Snapshot {
  var snapshot = Snapshot {}
  if look.failure is some(message) { snapshot.note(Unreadable { message, trouble: :passing }) }
  for file in look.rotated {
    if file.stat is some(stat) and taken.has(id_of(stat)) { continue }
    var archive: Archive? = none
    if not file.is_too_old(since) {
      { archive = Archive.open(file.path) } catch e { snapshot.note(e) }
    }

    snapshot.rotated.push(Opened { piece: Piece(log.name, archive) })
  }

  // A copy of another log is left as it's been judged. So is a file that fails here, since its
  // tail reports that, and tries again.
  if log.tails is [tail] and (tail.is_original() or tail.bookmark.size == 0) {
    {
      snapshot.current = open_followed(log.name, log.name.path, now)
    } catch _ {
      snapshot.may_mend = true
    }
  }

  // The log may be a link to its newest file.
  if snapshot.current?.piece.id() is some(id) {
    snapshot.rotated.retain(file => file.piece.id() != id)
  }

  snapshot
}

fn Snapshot.note(edit self, failure: Unreadable) {
  @problems.push(failure.message)
  if failure.trouble is not :lasting { @may_mend = true }
}

pub fn Snapshot.ids(self) -> List<FileId> {
  @rotated.filter_map(file => file.piece.id())
    + if @current?.piece.id() is some(id) { [id] } else { [] }
}

// Since the log was first opened, its file may have been rotated, and even compressed and deleted.
pub fn Snapshot.replaces(self, tail: Tail) -> Bool {
  @current is not none
    or @ids().any(id => tail.source?.id == id)
    or (not @rotated.is_empty() and (tail.is_gone() catch _ { false }))
}

// Drops each file that the next newer one repeats, passing over any that are empty or can't be
// read.
pub fn Snapshot.drop_copies(edit self, edit warnings: Warnings) {
  for at in reverse 0..@rotated.size {
    if @is_copy(at, edit warnings) { _ = @rotated.remove(at) }
  }
}

fn Snapshot.is_copy(edit self, at: Size, edit warnings: Warnings) -> Bool {
  if @rotated[at].piece.is_gap() { return false }
  for newer in at + 1..@rotated.size {
    if @rotated[newer].piece.is_gap() or @rotated[newer].piece.is_empty() { continue }
    return @rotated.edit_two(at, newer, (a, b) => a.piece.is_copy_of(edit b.piece, edit warnings))
  }

  edit current = @current else return false
  @rotated[at].piece.is_copy_of(edit current.piece, edit warnings)
}

fn open_followed(log: Name, path: Str, now: MonotonicTime) -> Opened {
  tail = Tail.at_end_of(path, now)
  archive = Archive.open(path, tail.bookmark.size)
  if tail.source?.id != archive.id() or archive.head() != tail.bookmark.head {
    fail archive.changed()
  }

  Opened { piece: Piece(log, archive, tail.bookmark.head), tail }
}
