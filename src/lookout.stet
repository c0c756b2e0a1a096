// With a window, watches for rotated files that turn up after the start. A log can be rotated more
// than once, or copied, truncated and compressed, while its history is read or the output is stuck.
import io
import ./archive { Archive, Sample, max_tries, unreadable }
import ./disk { FileId, id_of, to_path }
import ./head { Head }
import ./names { folder_of }
import ./patterns { Match }
import ./rank { Listing }
import ./rotated { RotatedFile, is_gzip, is_kin }
import ./strand { Strand, has_successor }
import ./tail { Source, Tail }
import ./warnings { Warnings }
import ./window { Window }

// How long a file or a folder has to be unchanged before it's taken to be finished.
const settling_time = 2s

// Contents that have been dealt with, which no tail may have any more.
data Mark { log_path: Text, id: FileId?, head: Sample }

// A gzip file, which is compared with the tails once they've been refreshed.
data Arrival { log_path: Text, archive: Archive, head: Head, age: Int }

// A change may leave a folder's time as it was, so each is followed by a second look.
data Watch { folders: List<io.Stat?> = [], look_again: MonotonicTime? = none }

pub type Lookout {
  pub readonly window: Window,
  output_file: FileId?,
  is_watching: Bool = false,
  done: Set<io.Stat> = Set(),     // which a rename doesn't change
  reserved: Set<FileId> = Set(),  // named after a missing log, but logs of their own
  marks: List<Mark> = [],
  watches: Map<Text, Watch> = Map(),
  unchanged_since: Map<FileId, (io.Stat, MonotonicTime)> = Map(),
  arrivals: List<Arrival> = [],
}

pub fn Lookout.new(window: Window, output_file: FileId?) -> Lookout {
  Lookout { window, output_file }
}

// The files that were there until now belong to the history.
pub fn Lookout.begin(edit self) { @is_watching = true }

// Takes these files for logs of their own, until it's told of others.
pub fn Lookout.reserve(edit self, files: [RotatedFile]) {
  @reserved = Set.of(files.filter_map(file => file.stat.map(stat => id_of(stat))))
}

// The files that are no log's history, whatever their names.
pub fn Lookout.excluded(self) -> Set<FileId> {
  var ids = copy @reserved
  if @output_file is some(id) { ids.add(id) }
  ids
}

pub fn Lookout.is_done_with(self, stat: io.Stat) -> Bool { @done.has(stat) }
pub fn Lookout.note_file(edit self, stat: io.Stat) { @done.add(stat) }

pub fn Lookout.note_contents(edit self, log_path: Str, id: FileId?, head: Head) {
  if not head.is_empty() {
    @marks.push(Mark { log_path, id, head: Sample.of(head.text, head.hole) })
  }
}

// Opens the rotated files that are new, and returns whether there were any. If so, the tails have
// to be refreshed afterward, so that a copy is never seen to be larger than its original.
pub fn Lookout.gather(
  edit self,
  edit strands: [Strand],
  now: MonotonicTime,
  edit warnings: Warnings,
) -> Bool {
  if not @is_watching { return false }
  known = @done.size + @arrivals.size
  for lane in 0..strands.size {
    if has_successor(strands, lane) or is_gzip(strands[lane].name.path) { continue }
    if not @is_due(strands[lane], now) { continue }
    @gather_for(edit strands, lane, now, edit warnings) catch e {
      warnings.failure(e.unquoted())
      @look_again(strands[lane].name.path, now)
    }
  }

  @done.size + @arrivals.size > known
}

// A file that's renamed between the listing and its opening would come after its successor.
fn Lookout.gather_for(
  edit self,
  edit strands: [Strand],
  lane: Size,
  now: MonotonicTime,
  edit warnings: Warnings,
) {
  var files = rotated.list(strands[lane].name)
  for _ in 0..max_tries {
    for at, file in files {
      age = files.size - at
      if file.stat is some(stat) {
        @note_age(id_of(stat), Listing { look: now, age }, edit strands[lane])
      }

      if not @is_new(file, strands) { continue }
      @open(file.path, edit strands[lane], now, age) catch e {
        if e.trouble is not :missing | :changed { warnings.failure(e.message) }
        if e.trouble is :passing | :changed { @look_again(strands[lane].name.path, now) }
      }
    }

    before = replace(edit files, rotated.list(strands[lane].name))
    if before == files { return }
  }
}

fn Lookout.note_age(edit self, id: FileId, listing: Listing, edit strand: Strand) {
  for edit tail in strand.tails {
    if tail.source?.id == id { tail.mark_rotated(listing) }
  }

  for edit arrival in @arrivals {
    if arrival.archive.id() == id { arrival.age = listing.age }
  }
}

fn Lookout.is_due(edit self, strand: Strand, now: MonotonicTime) -> Bool {
  folders = strand.name.paths().map(path => io.stat(to_path(folder_of(path))) catch _ { none })

  edit watch = @watches.get_or_insert(strand.name.path, Watch {})
  if watch.folders != folders or strand.tails.any(tail => tail.seeks_copy) {
    watch = Watch { folders, look_again: now + settling_time }
    return true
  }

  if watch.look_again is not some(time) or now < time { return false }
  watch.look_again = none
  true
}

fn Lookout.look_again(edit self, log_path: Str, now: MonotonicTime) {
  @watches.get_or_insert(log_path, Watch {}).look_again = now + settling_time
}

fn Lookout.is_new(self, file: RotatedFile, strands: [Strand]) -> Bool {
  stat = file.stat else return true
  id = id_of(stat)
  not (file.is_too_old(@window.since) or @done.has(stat) or @reserved.has(id) or @output_file == id)
    and not @arrivals.any(arrival => arrival.archive.id() == id)
    and not strands.any(strand => strand.tails.any(tail => tail.source?.id == id))
}

// A plain file is followed, and judged like any other that may be a copy.
fn Lookout.open(edit self, path: Str, edit strand: Strand, now: MonotonicTime, age: Int) {
  archive = Archive.open(path)
  head = archive.head()
  if archive.is_packed {
    @arrivals.push(Arrival { log_path: strand.name.path, archive, head, age })
    return
  }

  if not @has_mark(strand.name.path, archive, head) {
    source = Source.open(path) catch e { fail unreadable(e) }
    if source.id != archive.id() { fail archive.changed() }
    strand.add_rotated(Tail(source, now, age))

    // A tail forgets its file if that has only half a line, which the next one finishes.
    @note_contents(strand.name.path, archive.id(), head)
  }

  @done.add(archive.stat)
}

// Opens a gzip file that's a log of its own, and returns whether it now needs a strand. One that
// appears after the start may still be being written.
pub fn Lookout.open_packed_log(
  edit self,
  found: Match,
  now: MonotonicTime,
  edit warnings: Warnings,
) -> Bool {
  if @is_watching and not @is_settled(found.stat, now) { return false }
  {
    archive = Archive.open(found.path)
    head = archive.head()
    @arrivals.push(Arrival { log_path: found.path, archive, head, age: 0 })
  } catch e {
    if e.trouble is not :missing { warnings.failure(e.message) }
    return false
  }

  true
}

// A file that has only grown is still the same one.
fn Lookout.has_mark(self, log_path: Str, archive: Archive, head: Head) -> Bool {
  @marks.any(mark => {
    is_kin(log_path, mark.log_path)
      and (mark.head.size == head.text.size or mark.id == archive.id())
      and mark.head == Sample.of(head.text.first_items(mark.head.size), head.hole)
  })
}

// Gives whatever is new in each gzip file to its log.
pub fn Lookout.place_arrivals(
  edit self,
  edit strands: [Strand],
  now: MonotonicTime,
  edit warnings: Warnings,
) {
  for arrival in take replace(edit @arrivals, []) {
    log_path = arrival.log_path
    @place(arrival, edit strands, now, edit warnings) catch e {
      if e.trouble is not :changed { warnings.failure(e.message) }
      @look_again(log_path, now)
    }
  }
}

fn Lookout.place(
  edit self,
  take arrival: Arrival,
  edit strands: [Strand],
  now: MonotonicTime,
  edit warnings: Warnings,
) {
  Arrival { log_path, archive, head, age } = take arrival
  stat = archive.stat
  home = strands.find_last_where(strand => strand.name.path == log_path)
    else panic("its log has a strand")
  if find_open(strands, log_path, head) is some((lane, at)) {
    warnings.left_out_as_copy(strands[home].label, strands[lane].label)
    strands[lane].tails[at].mark_rotated(Listing { look: now, age })
    strands[lane].sort_new_tails()
    @done.add(stat)
    return
  }

  earlier = find_truncated(strands, log_path, archive, head)
  if earlier is none and @has_mark(log_path, archive, head) {
    @done.add(stat)
    return
  }

  (file_size, damage) = archive.measure()
  size = file_size - head.hole
  if damage is some(message) {
    if @is_watching and not @is_settled(stat, now) { return @look_again(log_path, now) }
    warnings.failure(message)
  }

  @done.add(stat)
  if earlier is some((lane, at)) {
    // Only the longer of the two is read.
    (shorter, longer) = if size > strands[lane].tails[at].bookmark.size {
      (lane, home)
    } else {
      (home, lane)
    }

    warnings.left_out_as_copy(strands[shorter].label, strands[longer].label)
    strands[lane].carry_on_in(at, archive, size, head, now, edit warnings)
  } else if size > 0 {
    strands[home].add_rotated(Tail.of_packed(archive, size, head, now, age))
    strands[home].sort_new_tails()
  }
}

// Whether a file has been just as it is now for long enough.
fn Lookout.is_settled(edit self, stat: io.Stat, now: MonotonicTime) -> Bool {
  edit seen = @unchanged_since.get_or_insert(id_of(stat), (stat, now))
  if seen.0 != stat { seen = (stat, now) }
  now - seen.1 >= settling_time
}

// Returns the tail whose own file still has these contents.
fn find_open(strands: [Strand], log_path: Str, head: Head) -> (Size, Size)? {
  if head.is_empty() { return none }
  for lane, strand in strands {
    if not is_kin(log_path, strand.name.path) { continue }
    for at, tail in strand.tails {
      if tail.source is not none and tail.bookmark.head.starts_with(head) { return (lane, at) }
    }
  }

  none
}

// Returns the tail that had these contents until its file was truncated.
fn find_truncated(strands: [Strand], log_path: Str, archive: Archive, head: Head) -> (Size, Size)? {
  for lane, strand in reverse strands {
    if not is_kin(log_path, strand.name.path) { continue }
    for at, tail in reverse strand.tails {
      known = tail.bookmark
      if tail.source is not none or not known.head.agrees_with(head) { continue }

      // The copy may end before what was read last.
      recent = archive.peek(known.offset_of(known.position) - known.recent.size, known.recent.size)
      if known.recent.starts_with(recent) { return (lane, at) }
    }
  }

  none
}
