// Reads one open file as it grows.
import file_details
import io
import ./archive { Archive, Cursor }
import ./bookmark { Bookmark }
import ./contents { Contents }
import ./disk { FileId, chunk_bytes, id_of, to_path }
import ./head { Head }
import ./lines { is_whole }
import ./names { Name }
import ./rank { Listing, Rank }

// The file had grown to `size` by the time `at`. An entry's hold counts from then, and not from
// when it's read, or a silent file would delay every chunk of a backlog afresh.
data Sighting { size: Int, at: MonotonicTime }

// `is_old` says that there's a window, and that the lines were there at the start.
pub data Batch { lines: List<u8>, seen: MonotonicTime, is_old: Bool = false }

// `name` is what it was opened by, which for a copy isn't its log's.
pub data Source { file: io.File, id: FileId, name: Name }

pub fn Source.open(path: Str) -> Source {
  file = file_details.open_regular_file(to_path(path))
  name = Name.of(path)
  Source { id: id_of(file.stat()), file, name }
}

// Only an original is read. A copy is judged again whenever it grows, and this run's own output
// only once it's truncated.
pub type Standing = unjudged | copy | original | output

// Tells a log's files apart. An id alone can't, since a deleted file's is given to another.
pub data Opening { id: FileId?, at: MonotonicTime }

// A gzip file that has contents whose own file is gone.
data Packed { archive: Archive, cursor: Cursor }

pub type Tail {
  pub readonly standing: Standing = :unjudged,
  pub readonly source: Source?,  // none once truncation has taken these contents away
  pub readonly bookmark: Bookmark = Bookmark(),
  pub readonly is_on_first_line: Bool = true,

  pub readonly opening: Opening,  // shared by the contents that one file has held in turn
  pub readonly rank: Rank,

  pub readonly last_active: MonotonicTime,  // when it last grew, or had a name that matches
  pub readonly last_named: MonotonicTime,   // when its log's path last led to it
  pub readonly last_grown: MonotonicTime = MonotonicTime.distant_past(),

  pub readonly has_failed: Bool = false,  // if so, it counts as silent until it's refreshed
  pub readonly is_stale: Bool = false,    // whether it couldn't be looked at in the latest refresh
  pub readonly seeks_copy: Bool = false,  // from its truncation until its folder has been searched

  // Whether the latest refresh found that it had been written to, with no change to be seen.
  pub readonly seems_rewritten: Bool = false,

  // Whether its last line may go on in the next file, with no known gap. That's so after a
  // truncation, and of any file whose rotation wasn't seen.
  pub readonly may_be_cut: Bool = false,

  pub readonly kept_up_to: Int = 0,            // how far the trimmed log has these contents
  pub readonly is_saved_stream: Bool = false,  // whether it had this run's first line beforehand

  packed: Packed? = none,  // until it's been read
  old_size: Int = 0,       // how much of it was there when a window started
  last_stat: io.Stat? = none,
  sightings: Deque<Sighting> = Deque(),  // of the bytes that haven't been read
}
  // Each unread byte has been sighted, and no sighting is of bytes that have been read.
  claim if @source is not none or @packed is not none {
    spans(@sightings.items(), @bookmark.position, @bookmark.size)
  }

  claim @source is none or @packed is none
  claim if @source is not none and @last_stat is some(stat) { stat.size == @bookmark.file_size() }

// Whether the sightings' sizes rise from above `position` to `size`.
spec fn spans(sightings: [Sighting], position: Int, size: Int) -> Bool {
  latest = sightings.last() else return position == size
  latest.size == size and every at, sighting in sightings {
    position < sighting.size <= size
      and every earlier in 0..at { sightings[earlier].size < sighting.size }
  }
}

// A rotated file has an `age`, which is 1 for its log's newest.
pub fn Tail.new(take source: Source, now: MonotonicTime, age: Int = 0) -> Tail {
  opening = Opening { id: source.id, at: now }
  Tail {
    source,
    opening,
    rank: Rank(Listing { look: now, age }),
    last_active: now,
    last_named: now,
  }
}

fn Tail.without_file(take bookmark: Bookmark, opening: Opening, listing: Listing) -> Tail {
  Tail {
    standing: :original,
    source: none,
    bookmark,
    opening,
    rank: Rank(listing),
    last_active: listing.look,
    last_named: listing.look,
  }
}

// Reads a gzip file that begins with `head`, and holds `size` bytes after its hole.
pub fn Tail.of_packed(
  take archive: Archive,
  size: Int,
  head: Head,
  now: MonotonicTime,
  age: Int,
) -> Tail {
  opening = Opening { id: archive.id(), at: now }
  var tail = Tail.without_file(Bookmark(), opening, Listing { look: now, age })
  tail.carry_on_in(archive, size, head, now)
  tail
}

// Follows a file from the end of the whole lines that it has now.
pub fn Tail.at_end_of(path: Str, now: MonotonicTime, age: Int) -> Tail {
  var tail = Tail(Source.open(path), now, age)
  tail.refresh(now)
  if tail.bookmark.size > 0 { tail.set_standing(:original) }
  tail.skip_to_line_at(tail.bookmark.size)
  while tail.unread_bytes() > 0 { _ = tail.read() }
  tail
}

// Stands for a gzip file that has been read, so that its contents are known if they come back.
pub fn Tail.past_end_of(take archive: Archive, now: MonotonicTime, age: Int) -> Tail? {
  head = archive.head()
  if head.is_empty() { return none }
  size = archive.measure().0 - head.hole
  var tail = Tail.of_packed(archive, size, head, now, age)
  while tail.unread_bytes() > 0 { _ = tail.read() }
  tail
}

// Stands for a file that isn't followed, and that rotation cut in the middle of this line. It
// counts as part of the `next` file, if there is one, so that no split comes between the line's
// halves.
pub fn Tail.of_cut_line(half: [u8], next: Opening?, now: MonotonicTime) -> Tail {
  opening = next else Opening { id: none, at: now }
  Tail.without_file(Bookmark.of_half_line(half), opening, Listing { look: now })
}

pub fn Tail.is_original(self) -> Bool { @standing is :original }
pub fn Tail.set_standing(edit self, standing: Standing) { @standing = standing }
pub fn Tail.mark_active(edit self, now: MonotonicTime) { @last_active = now }
pub fn Tail.mark_named(edit self, now: MonotonicTime) { @last_named = now }
pub fn Tail.mark_kept(edit self, up_to: Int) { @kept_up_to = up_to }
pub fn Tail.mark_rotated(edit self, listing: Listing) { @rank.note_rotated(listing) }
pub fn Tail.mark_old(edit self) { @old_size = @bookmark.size }
pub fn Tail.mark_cut(edit self) { @may_be_cut = true }
pub fn Tail.end_search(edit self) { @seeks_copy = false }

pub fn Tail.mark_saved_stream(edit self) { @is_saved_stream = true }

pub fn Tail.mark_output(edit self) {
  @standing = :output

  // It grows for as long as the run lasts, and is never read.
  if @sightings.pop_back() is some(latest) {
    @sightings = Deque()
    @sightings.push_back(latest)
  }
}

pub fn Tail.rename(edit self, name: Name) {
  if edit @source is some(source) { source.name = name }
}

pub fn Tail.is_gone(self) -> Bool {
  source = @source else return true
  file_details.metadata_of(source.file).links == 0
}

pub fn Tail.has_contents(self) -> Bool { @source is not none or @packed is not none }

// What its file held at the latest refresh.
pub fn Tail.contents(self) -> Contents? {
  Contents { file: (try @source).file, hole: @bookmark.head.hole, size: @bookmark.size }
}

pub fn Tail.unread_bytes(self) -> Int {
  if @has_failed or not @has_contents() or not @is_original() { return 0 }
  @bookmark.size - @bookmark.position
}

// Whether its half line may go on in the next file, with nothing unread or lost in between.
pub fn Tail.may_be_cut_at_its_end(self) -> Bool {
  @may_be_cut and @bookmark.position == @bookmark.size
}

pub fn Tail.unfinished_line(self) -> [u8] { @bookmark.buffer.unfinished }

pub fn Tail.take_unfinished_line(edit self) -> List<u8> {
  claim result == (old self).unfinished_line() and @unfinished_line().is_empty()

  line = @bookmark.take_unfinished_line()

  // A blank bookmark couldn't tell that its file had been overwritten, and would read it again.
  if @bookmark.size == 0 { @source = none }
  line
}

// Notes how far the file has grown, or fails with Truncated.
pub fn Tail.refresh(edit self, now: MonotonicTime) {
  claim @bookmark.is_level_with(old @bookmark)
  claim if succeeds and @source is not none {
    last io.File.stat returned stat and @bookmark.file_size() == stat.size
  }

  // New bytes count as seen now, and the older ones keep their times.
  claim @sightings.items()
    == (old @sightings).items()
      + if @bookmark.size > (old @bookmark).size {
        [Sighting { size: @bookmark.size, at: now }]
      } else {
        []
      }

  @has_failed = false
  @seems_rewritten = false
  source = @source else return
  @is_stale = true
  stat = source.file.stat()
  if @last_stat == stat {
    @is_stale = false
    return
  }

  size_before = @bookmark.size
  is_rewritten = @last_stat?.size == stat.size and was_last_written(source.file)
  @bookmark.grow_to(source.file, stat.size)
  @seems_rewritten = is_rewritten
  @last_stat = stat
  @is_stale = false
  if @bookmark.size > size_before {
    if @standing is :copy { @standing = :unjudged }
    @last_active = now
    @last_grown = now
    @sightings.push_back(Sighting { size: @bookmark.size, at: now })
  }
}

// Whether a write set the file's time, and not `touch`, which sets the time of access as well. So
// may a read, which therefore has to come after this.
fn was_last_written(file: io.File) -> Bool {
  times = file_details.metadata_of(file)
  times.modified == times.changed and times.accessed != times.modified
}

pub fn Tail.read(edit self) -> Batch {
  require @unread_bytes() > 0
  claim never uses files except [files.read]
  claim if fails { identical(@bookmark, old @bookmark) and @unread_bytes() == 0 }
  claim if succeeds {
    is_whole(result.lines) and @unread_bytes() < (old self).unread_bytes()
  }

  claim every contents: List<u8> {
    if succeeds and @source is some(open) and io.holds(open.file.name, contents) {
      @bookmark.has_read(old @bookmark, contents, result.lines)
    }
  }

  // Its lines count as seen when the file first had them.
  claim if succeeds {
    (old @sightings).first() is some(first)
      and result.seen == first.at
      and @bookmark.position <= first.size
  }

  sighting = copy (@sightings.first() else panic("unread bytes have been sighted"))
  end = min(sighting.size, @bookmark.position + chunk_bytes)
  whole = match @source {
    some(source) => @bookmark.read_to(source.file, end)
    none => unpack(edit @packed, edit @bookmark, end)
  } catch e {
    @has_failed = true
    @last_stat = none
    fail e
  }

  if not whole.is_empty() { @is_on_first_line = false }
  if @bookmark.position == sighting.size { @sightings.pop_front() }
  if @bookmark.position == @bookmark.size { @packed = none }
  Batch { lines: whole, seen: sighting.at, is_old: sighting.size <= @old_size }
}

// Reads on, but not past `end`, and returns the lines that this completes.
fn unpack(edit packed: Packed?, edit bookmark: Bookmark, end: Int) -> List<u8> {
  edit open = packed else panic("unread bytes are in a file")
  fresh = open.archive.read(edit open.cursor, end - bookmark.position)
  if fresh.is_empty() { fail open.archive.changed() }
  bookmark.pass(fresh)
}

pub fn Tail.skip_to_last_chunk(edit self) { @skip_to_line_at(@bookmark.size - chunk_bytes) }

pub fn Tail.skip_to_line_at(edit self, offset: Int) {
  source = @source else return
  @bookmark.skip_to_line_at(source.file, offset)
  if @bookmark.position > 0 { @is_on_first_line = false }
  drop_up_to(edit @sightings, @bookmark.position)
}

// Only a truncation takes lines away, and so calls for a copy.
pub fn Tail.mark_truncated(edit self) {
  @mark_cut()
  @seeks_copy = true
}

// Gives up a file that has been truncated, and returns a Tail for what it holds now.
pub fn Tail.split_off(edit self, now: MonotonicTime) -> Tail {
  @mark_truncated()

  // Half a line may have looked like a copy by chance, and its ending is still to come.
  if @bookmark.salvage_half_line() { @standing = :original }
  @is_stale = false
  @last_active = now
  source = @source.take() else panic("only a file can be truncated")
  Tail { ..Tail(source, now), opening: @opening, rank: @rank.after_truncation() }
}

// Skips the part that has been read from another file.
pub fn Tail.resume_from(edit self, bookmark: Bookmark) {
  require @bookmark.position == 0
  claim @is_original() and @bookmark.is_level_with(bookmark)

  @standing = :original
  @is_on_first_line = false
  @bookmark.resume_from(bookmark)
  drop_up_to(edit @sightings, bookmark.position)
}

// Carries on in a file that has the same contents, at least as far as they've been read.
pub fn Tail.move_to(edit self, take heir: Tail) {
  claim @bookmark.is_level_with(old @bookmark) and @bookmark.size == (old heir).bookmark.size

  heir.resume_from(@bookmark)
  heir.may_be_cut = @may_be_cut and heir.bookmark.size >= @bookmark.size
  heir.opening = @opening
  heir.rank = @rank.moved_to(heir.rank)
  self = heir
}

// Carries on in a gzip file that has the same contents, and more of them than have been read.
pub fn Tail.carry_on_in(
  edit self,
  take archive: Archive,
  size: Int,
  head: Head,
  now: MonotonicTime,
) {
  require @source is none and @bookmark.position < size
  claim @bookmark.is_level_with(old @bookmark) and @bookmark.size == size

  @may_be_cut = @may_be_cut and size >= @bookmark.size
  @bookmark.adopt(size, head)
  @packed = Packed { archive, cursor: Cursor(@bookmark.offset_of(@bookmark.position)) }
  @last_active = now
  @old_size = 0
  @sightings = Deque()
  @sightings.push_back(Sighting { size, at: now })
}

fn drop_up_to(edit sightings: Deque<Sighting>, position: Int) {
  while sightings.first() is some(first) and first.size <= position {
    spec dropped = (old sightings).size - sightings.size

    invariant sightings.items() == (old sightings).items()[dropped..]
    invariant every at in 0..dropped { (old sightings)[at].size <= position }

    sightings.pop_front()
  }
}
