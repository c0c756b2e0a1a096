// A log is a path, and the files that have been there. A strand is those of its files that are read
// one after another, into one of the merger's lanes. A log begins with one strand. A rotated file
// may still be written to, so once its successor has an entry, that's split off into another. A
// log's strands stay side by side in the list, oldest first.
import io
import tasks
import ./archive { Archive, Unreadable }
import ./bookmark { Truncated }
import ./dating { Dater }
import ./disk { FileId }
import ./grep { Candidate }
import ./half_line { HalfLine }
import ./head { Head }
import ./lines { is_whole }
import ./names { Name }
import ./replay { Replay }
import ./sieve { Sieve }
import ./styles { Choice, Styles }
import ./tail { Batch, Source, Tail }
import ./warnings { Warnings }
import ./window { Window }

// An append changes a file's time first, and its size within this long.
const append_time = 5ms

// How a log's newer files came to be a strand of their own.
pub data Split {
  seen: MonotonicTime,  // when their first entry was
  is_old: Bool,         // whether that was there when a window started
}

pub data Strand {
  // These are its log's, so each sibling starts with a copy.
  name: Name,
  label: Text,

  // The options for each file that the path has led to. They differ if that's a link that moves.
  choices: Map<FileId, Choice> = Map(),

  // What the lines so far have shown, which a sibling takes up from some point in the log.
  dater: Dater,
  sieve: Sieve = Sieve(),  // used only with a window

  // The rest is its own. A sibling begins at an entry, so it has no part in the latest one here.
  replay: Replay = Replay.empty(),     // of its history, which comes before its tails
  tails: List<Tail> = [],              // oldest first
  split: Split? = none,                // if it was split off from an older strand
  candidate: Candidate = Candidate(),  // used only with --grep
  half_line: HalfLine = HalfLine(),
}

// Returns another strand of the same log, with nothing to read yet.
pub fn Strand.sibling(self, take dater: Dater, sieve: Sieve) -> Strand {
  Strand { name: @name, label: @label, choices: @choices, dater, sieve }
}

pub fn has_successor(strands: [Strand], lane: Size) -> Bool {
  lane + 1 < strands.size
    and strands[lane + 1].split is not none
    and strands[lane + 1].name.path == strands[lane].name.path
}

// Whether the log has shown a timestamp, in these files or in later ones.
pub fn is_dated(strands: [Strand], lane: Size) -> Bool {
  var latest = lane
  while has_successor(strands, latest) { latest += 1 }
  strands[lane..latest + 1].any(strand => strand.dater.is_dated())
}

// Adds the file that the log's path now leads to.
pub fn Strand.add_own(edit self, take source: Source, choice: Choice, now: MonotonicTime) {
  @choices.retain((known, _) => @tails.any(open => open.source?.id == known))
  @choices[source.id] = choice
  @tails.push(Tail(source, now))
}

// A file keeps the options for a link that has since moved on.
pub fn Strand.add_options(edit self, id: FileId, choice: Choice) {
  if @tails.any(tail => tail.source?.id == id) { @choices.get_or_insert(id, Choice {}).add(choice) }
}

// Whether this refresh found something in a file that hasn't been read at all.
pub fn Strand.has_new_contents(self, now: MonotonicTime) -> Bool {
  @tails.any(tail => tail.is_original() and tail.bookmark.position == 0 and tail.last_grown == now)
}

// Gives the dater the options for the file that's read next. A copy, or a file that was rotated
// unseen, has none of its own.
pub fn Strand.apply_options(edit self, styles: Styles) {
  at = @next_to_read() else return
  choice = @choices.get(@tails[at].source?.id else return) else return
  if @dater.style.choice != choice { @dater.set_style(styles.style_for(choice)) }
}

pub fn Strand.file_ids(self) -> List<FileId> { @tails.filter_map(tail => tail.source?.id) }

pub fn Strand.unread_bytes(self) -> Int {
  @replay.unread_bytes() + @tails.sum(tail => tail.unread_bytes())
}

// Whether it has only copies, or has become the file that this run's output goes to.
pub fn Strand.is_left_out(self) -> Bool {
  @tails.all(tail => tail.standing is :copy)
    or @tails.last_where(tail => tail.source is not none)?.standing == :output
}

pub fn Strand.is_mid_line(edit self, window: Window?, has_grep: Bool) -> Bool {
  latest = @tails.find_last_where(tail => tail.bookmark.position > 0) else return false
  if @tails[latest].unfinished_line().is_empty() { return false }
  if window is none and not has_grep { return true }
  role = @half_line.role_in(@tails[latest], @dater)
  if window is some(given) and @sieve.rules_out(given, role) { return false }
  not has_grep or @candidate.awaits(role)
}

// Whether a file held only half a line, and the log has since gone on in a later one.
pub fn Strand.is_dead_end(self, at: Size, is_succeeded: Bool) -> Bool {
  @tails[at].unfinished_line().size == @tails[at].bookmark.size
    and (is_succeeded or @tails[at + 1..].any(newer => newer.bookmark.position > 0))
}

pub fn Strand.has_grown_since(self, time: MonotonicTime) -> Bool {
  @tails.any(tail => tail.is_original() and tail.last_grown > time)
}

// Whether all of its entries come before those of a successor that was split off at this time.
pub fn Strand.precedes_successor(self, split_at: MonotonicTime) -> Bool {
  if @has_grown_since(split_at) { return false }

  // What was written between the rotation and then can be placed only by its timestamps.
  not @dater.is_dated()
    or not @tails.any(tail => tail.is_original() and tail.last_grown > tail.last_named)
}

// If the next read is from a file that an older one may be written beside, returns where the
// strand has to be split once that has an entry.
pub fn Strand.split_point(self) -> Size? { @split_point_for(try @next_to_read()) }

fn Strand.split_point_for(self, at: Size) -> Size? {
  first = try @tails.find_where(tail => tail.opening == @tails[at].opening)
  if @tails[..first].any(older => older.source is not none) { first } else { none }
}

pub fn Strand.split_off(edit self, at: Size, split: Split) -> Strand {
  claim result.name.path == @name.path == old @name.path

  var newer = @sibling(@dater, @sieve)
  newer.tails = @tails.split_off(at)
  newer.split = split
  newer
}

// The oldest file that has more, unless the next can be split off without waiting for its backlog.
fn Strand.next_to_read(self) -> Size? {
  oldest = try @tails.find_where(tail => tail.unread_bytes() > 0)
  for at in oldest + 1..@tails.size {
    if @stands_alone(at) { return at }
  }

  oldest
}

// Whether a new file begins with an entry, and so takes nothing from the end of the one before.
fn Strand.stands_alone(self, at: Size) -> Bool {
  tail = @tails[at]
  if tail.unread_bytes() <= 0 or tail.bookmark.position > 0 { return false }
  previous = @tails[..at].last_where(older => older.bookmark.size > 0) else return false
  previous.bookmark.position > 0
    and not previous.may_be_cut
    and @split_point_for(at) == at
    and @dater.first_entry_in(tail.bookmark.head.text, Clock.now()) == 0
}

pub fn Strand.read(edit self, edit warnings: Warnings) -> Batch? {
  claim if result is some(batch) { is_whole(batch.lines) }

  at = try @next_to_read()
  @half_line.forget()
  is_first_line = @tails[at].is_on_first_line
  var batch = @tails[at].read() catch e {
    // The next refresh deals with a truncation.
    if e is io.Error(cause) { warnings.failure(cause.unquoted()) }
    if e is Unreadable(cause) { warnings.failure(cause.message) }
    return none
  }

  // A writer that flushes whole blocks may be in the middle of a line when its file is truncated.
  if is_first_line
      and @tails[..at].find_last_where(tail => tail.bookmark.position > 0) is some(previous)
      and @tails[previous].may_be_cut_at_its_end()
      and batch.lines.find('\n') is some(ending)
      and @dater.is_rest_of(@tails[previous].unfinished_line(), batch.lines[..ending]) {
    batch.lines = @tails[previous].take_unfinished_line() + batch.lines
  }

  batch
}

// Drops the whole lines that a log has at the start. The last few still show the dater its layout.
pub fn Strand.skip_history(edit self, now: Moment, edit warnings: Warnings) {
  for edit tail in @tails {
    // This only saves time. If it fails, the reading below meets the same trouble.
    if tail.is_original() {
      tail.skip_to_last_chunk() catch _ {}
    }
  }

  while @read(edit warnings) is some(batch) {
    lines.each_line(batch.lines, line => { _ = @dater.role_of(line, now) })
  }
}

// Adds a file that was rotated unseen, whose last line may go on in the next.
pub fn Strand.add_rotated(edit self, take tail: Tail) {
  tail.mark_cut()
  @tails.push(tail)
}

// Puts the files that haven't been begun in order of age, with the log's own last unless it has
// been rotated since it was opened.
pub fn Strand.sort_new_tails(edit self) {
  first = (@tails.find_last_where(tail => tail.bookmark.position > 0) else -1) + 1
  own = @tails.last_where(
    tail => tail.source?.name.path == @name.path and not tail.rank.is_rotated()
  )?.source?.id
  @tails[first..].sort_by(tail => (own is not none and tail.source?.id == own, tail.rank.key()))
}

// Reads the rest of a truncated file's contents from their gzip copy, if that has any.
pub fn Strand.carry_on_in(
  edit self,
  at: Size,
  take archive: Archive,
  size: Int,
  head: Head,
  now: MonotonicTime,
  edit warnings: Warnings,
) {
  known = @tails[at].bookmark
  if size <= if @tails[at].has_contents() { known.size } else { known.position } { return }
  warnings.lost_bytes(@label, known.size - size)
  @tails[at].carry_on_in(archive, size, head, now)
}

pub type Refreshed = intact | truncated

pub fn Strand.refresh_tail(
  edit self,
  at: Size,
  now: MonotonicTime,
  edit warnings: Warnings,
) -> Refreshed {
  {
    @tails[at].refresh(now)
    if @has_restarted(@tails[at]) { fail Truncated {} }
  } catch e {
    match e {
      io.Error(cause) => warnings.failure(cause.unquoted())
      Truncated(_) => {
        // An original stays behind without its file, so that its copy can be recognized.
        successor = @tails[at].split_off(now)
        if @tails[at].is_original() {
          @tails.insert(at + 1, successor)
        } else {
          @tails[at] = successor
        }

        return :truncated
      }
    }
  }

  :intact
}

// Whether a file was emptied between two looks, and given the same lines again. With a timestamp
// among them they're only a copy.
fn Strand.has_restarted(self, tail: Tail) -> Bool {
  contents = tail.contents() else return false
  if not (tail.seems_rewritten and tail.is_original() and @dater.is_dated()) { return false }
  if not tail.bookmark.has_whole_line() { return false }
  if contents.find_line(line => @dater.sees_timestamp(line)) is not none { return false }

  _ = tasks.sleep(append_time)
  contents.file.size() == tail.bookmark.file_size()
}

// Half a line isn't an entry, but it may be a service's last words.
pub fn Strand.report_unfinished_line(self, tail: Tail, edit warnings: Warnings) {
  if tail.bookmark.position < tail.bookmark.size or tail.unfinished_line().is_empty() { return }
  if tail.kept_up_to == tail.bookmark.size { return }
  warnings.unfinished_line(@label, tail.unfinished_line())
}

pub fn Strand.report_odd_times(self, edit warnings: Warnings) {
  if @dater.has_run_ahead { warnings.times_in_future(@label) }
  if @sieve.has_left_out_undated { warnings.left_out_as_undated(@label) }
}

pub fn Strand.report_losses(self, edit warnings: Warnings) {
  for tail in @tails {
    if not tail.has_contents() {
      warnings.lost_bytes(@label, tail.bookmark.size - max(tail.bookmark.position, tail.kept_up_to))
    }
  }
}
