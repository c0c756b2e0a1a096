// Opens all of a log's files as they are at one moment, so that rotation can't move any unseen.
import ./archive { Archive }
import ./log { FollowedLog }
import ./rotated
import ./tail { FileId, Tail, id_of }

// With a tail, it's followed from where the archive ends.
pub data Opened { archive: Archive?, tail: Tail? = none }

pub data Snapshot {
  rotated: List<Opened> = [],  // oldest first
  current: Opened? = none,     // the log itself, unless it's left to the tail that it has
  problems: List<Text> = [],
}

// `taken` has the files that are read as other logs, or mustn't be read.
pub fn Snapshot.of(
  log: FollowedLog,
  since: Moment?,
  taken: Set<FileId>,
  now: MonotonicTime,
) -> Snapshot {
  var snapshot = Snapshot {}
  listing = rotated.list(log.name) catch e {
    snapshot.problems.push(e.unquoted())
    []
  }

  for file in listing {
    if file.stat is some(stat) and taken.has(id_of(stat)) { continue }
    var archive: Archive? = none
    if not file.is_too_old(since) {
      { archive = Archive.open(file.path) } catch e { snapshot.problems.push(e.message) }
    }

    snapshot.rotated.push(Opened { archive })
  }

  // A copy of another log is left as it's been judged. So is a file that fails here, since its
  // tail reports that, and tries again.
  if log.tails is [tail] and (tail.is_original() or tail.bookmark.size == 0) {
    snapshot.current = open_followed(log.name.path, now) catch _ { none }
  }

  // The log may be a link to its newest file.
  if snapshot.current?.archive?.id() is some(id) {
    snapshot.rotated.retain(file => file.archive?.id() != id)
  }

  snapshot
}

pub fn Snapshot.ids(self) -> List<FileId> {
  @rotated.filter_map(file => file.archive?.id())
    + if @current?.archive is some(archive) { [archive.id()] } else { [] }
}

fn open_followed(path: Str, now: MonotonicTime) -> Opened {
  tail = Tail.at_end_of(path, now)
  archive = Archive.open(path, tail.bookmark.size)
  if tail.source?.id != archive.id() or archive.head() != tail.bookmark.head {
    fail archive.changed()
  }

  Opened { archive, tail }
}
