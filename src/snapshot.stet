// Opens all of a log's files as they are at one moment, so that rotation can't move any unseen.
import io
import ./archive { Archive, Unreadable, max_tries }
import ./closing { linger }
import ./disk { FileId, id_of, to_path }
import ./lookout { Lookout }
import ./names { Name }
import ./piece { Piece }
import ./rotated { RotatedFile, is_gzip }
import ./strand { Strand }
import ./tail { Tail }
import ./warnings { Warnings }
import ./window { Window }

// With a tail, it's followed from where the archive ends.
pub data Opened { piece: Piece, tail: Tail? = none }

pub data Snapshot {
  rotated: List<Opened> = [],  // oldest first
  current: Opened? = none,     // the log itself, unless it's left to the tail that it has
  listed: List<io.Stat> = [],  // of every rotated file
  problems: List<Text> = [],
  may_mend: Bool = false,  // whether another try may do better
}

pub data Plan { window: Window, is_following: Bool, now: MonotonicTime }

// `taken` has the files that are read as other logs, or mustn't be read.
pub fn Snapshot.of(strand: Strand, plan: Plan, taken: Set<FileId>) -> Snapshot {
  if is_gzip(strand.name.path) { return Snapshot {} }  // It has no history but its tail.

  var tries = 0
  loop {
    tries += 1
    before = look_at(strand.name)
    snapshot = open_all(strand, before, plan, taken)
    after = look_at(strand.name)
    if before.names() != after.names() { continue }

    // A file that grows may be a copy in the making, but an old worker may never stop writing.
    if tries >= max_tries or (before == after and not snapshot.may_mend) { return snapshot }
  }
}

data Look { current: FileId?, rotated: List<RotatedFile> = [], failure: Text? = none }

fn look_at(log: Name) -> Look {
  current = (io.stat(to_path(log.path)) catch _ { none }).map(stat => id_of(stat))
  Look { current, rotated: rotated.list(log) } catch e { Look { current, failure: e.unquoted() } }
}

// Which file has each name.
fn Look.names(self) -> (FileId?, List<(Text, FileId?)>) {
  (@current, @rotated.map(file => (file.path, file.stat.map(stat => id_of(stat)))))
}

fn open_all(strand: Strand, look: Look, plan: Plan, taken: Set<FileId>) -> Snapshot {
  var snapshot = Snapshot { listed: look.rotated.filter_map(file => file.stat) }
  if look.failure is some(message) { snapshot.note(Unreadable { message, trouble: :passing }) }
  for at, file in look.rotated {
    if file.stat is some(stat) and taken.has(id_of(stat)) { continue }
    age = look.rotated.size - at
    var opened = snapshot.open_rotated(strand.name, file, age, plan)

    // A missing log may be put back from its newest file, which is followed unless it's packed.
    if plan.is_following and look.current is none and age == 1 and is_gzip(file.path) {
      opened.tail = snapshot.stand_in_for(opened.piece, file.path, plan.now)
    }

    snapshot.rotated.push(opened)
  }

  // A copy of another log is left as it's been judged. So is a file that fails here, since its
  // tail reports that, and tries again.
  if strand.tails is [tail] and (tail.is_original() or tail.bookmark.size == 0) {
    {
      snapshot.current = open_followed(strand.name, strand.name.path, 0, plan.now)
    } catch _ {
      snapshot.may_mend = true
    }
  }

  // The log may be a link to its newest file.
  if snapshot.current?.piece.id() is some(id) {
    snapshot.rotated.retain(file => file.piece.id() != id)
  }

  snapshot
}

// The log's newest rotated file has an age of 1.
fn Snapshot.open_rotated(edit self, log: Name, file: RotatedFile, age: Int, plan: Plan) -> Opened {
  if file.is_too_old(plan.window.since) { return Opened { piece: Piece(log, none) } }
  if plan.is_following and may_be_in_use(file, age) {
    { return open_followed(log, file.path, age, plan.now) } catch _ { @may_mend = true }
  }

  archive: Archive? = Archive.open(file.path) catch e {
    @note(e)
    none
  }

  Opened { piece: Piece(log, archive) }
}

// If this fails each time, so will the piece's survey, which reports that.
fn Snapshot.stand_in_for(edit self, piece: Piece, path: Str, now: MonotonicTime) -> Tail? {
  if piece.is_gap() { return none }
  Tail.past_end_of(Archive.open(path), now, age: 1) catch _ {
    @may_mend = true
    none
  }
}

// A service goes on writing to a rotated file until it reopens its log.
fn may_be_in_use(file: RotatedFile, age: Int) -> Bool {
  stat = file.stat else return false
  rotated.packing_of(file.path) is :plain
    and (age == 1 or Clock.now() - stat.modified.moment() < linger)
}

fn Snapshot.note(edit self, failure: Unreadable) {
  @problems.push(failure.message)
  if failure.trouble is not :lasting { @may_mend = true }
}

pub fn Snapshot.ids(self) -> List<FileId> {
  @rotated.filter_map(file => file.piece.id())
    + if @current?.piece.id() is some(id) { [id] } else { [] }
}

// Keeps these files from being read again, even once they've been renamed and compressed.
pub fn Snapshot.tell(self, log_path: Str, edit lookout: Lookout) {
  for stat in @listed { lookout.note_file(stat) }
  for file in @rotated {
    lookout.note_contents(log_path, file.piece.id(), file.piece.first_bytes())
  }
}

// Since the log was first opened, its file may have been rotated, and even compressed and deleted.
pub fn Snapshot.replaces(self, tail: Tail) -> Bool {
  @current is not none
    or @ids().any(id => tail.source?.id == id)
    or (not @rotated.is_empty() and (tail.is_gone() catch _ { false }))
}

// Drops each file that's repeated by the log itself, or by the next newer file that has anything.
pub fn Snapshot.drop_copies(edit self, edit warnings: Warnings) {
  for at in reverse 0..@rotated.size {
    if @is_copy(at, edit warnings) { _ = @rotated.remove(at) }
  }
}

fn Snapshot.is_copy(edit self, at: Size, edit warnings: Warnings) -> Bool {
  if @rotated[at].piece.is_gap() { return false }
  for newer in at + 1..@rotated.size {
    if @rotated[newer].piece.is_gap() or @rotated[newer].piece.is_empty() { continue }
    if @rotated.edit_two(at, newer, (a, b) => a.piece.is_copy_of(edit b.piece, edit warnings)) {
      return true
    }

    break
  }

  edit current = @current else return false
  @rotated[at].piece.is_copy_of(edit current.piece, edit warnings)
}

fn open_followed(log: Name, path: Str, age: Int, now: MonotonicTime) -> Opened {
  tail = Tail.at_end_of(path, now, age)
  archive = Archive.open(path, tail.bookmark.file_size())
  if tail.source?.id != archive.id() or archive.head() != tail.bookmark.head {
    fail archive.changed()
  }

  Opened { piece: Piece(log, archive, tail.bookmark.head), tail }
}
