// A log is a path, and the files that have been there.
import io
import ./bookmark { Truncated }
import ./dating { Dater }
import ./lines { is_whole }
import ./names { Name }
import ./tail { Batch, Tail }
import ./warnings { Warnings }

// A service goes on writing to a rotated file until it reopens its log, and its old workers may do
// so for longer.
const linger = 5m

pub data FollowedLog {
  name: Name,
  label: Text,
  dater: Dater,
  tails: List<Tail> = [],  // oldest first
}

pub fn FollowedLog.unread_bytes(self) -> Int { @tails.sum(tail => tail.unread_bytes()) }

pub fn FollowedLog.is_only_copies(self) -> Bool { @tails.all(tail => tail.standing is :copy) }

pub fn FollowedLog.is_mid_line(self) -> Bool {
  latest = @tails.last_where(tail => tail.bookmark.position > 0) else return false
  not latest.unfinished_line().is_empty()
}

// Whether a file held only half a line, and the log has since gone on in a later one.
pub fn FollowedLog.is_dead_end(self, at: Size) -> Bool {
  @tails[at].unfinished_line().size == @tails[at].bookmark.size
    and @tails[at + 1..].any(newer => newer.bookmark.position > 0)
}

// Reads from the oldest file that has more.
pub fn FollowedLog.read(edit self, edit warnings: Warnings) -> Batch? {
  claim if result is some(batch) { is_whole(batch.lines) }

  at = try @tails.find_where(tail => tail.unread_bytes() > 0)
  is_first_line = @tails[at].is_on_first_line
  var batch = @tails[at].read() catch e {
    // The next refresh deals with a truncation.
    if e is io.Error(cause) { warnings.failure(cause.unquoted()) }
    return none
  }

  // A writer that flushes whole blocks may be in the middle of a line when its file is truncated.
  if is_first_line
      and @tails[..at].find_last_where(tail => tail.bookmark.position > 0) is some(previous)
      and @tails[previous].was_cut_at_its_end()
      and batch.lines.find('\n') is some(ending)
      and @dater.is_rest_of(@tails[previous].unfinished_line(), batch.lines[..ending]) {
    batch.lines = @tails[previous].take_unfinished_line() + batch.lines
  }

  batch
}

// Drops the whole lines that a log has at the start. The last few still show the dater its layout.
pub fn FollowedLog.skip_history(edit self, now: Moment, edit warnings: Warnings) {
  for edit tail in @tails {
    // This only saves time. If it fails, the reading below meets the same trouble.
    if tail.is_original() {
      tail.skip_to_last_chunk() catch _ {}
    }
  }

  while @read(edit warnings) is some(batch) {
    lines.each_line(batch.lines, line => { _ = @dater.role_of(line, now) })
  }
}

pub type Refreshed = intact | truncated

pub fn FollowedLog.refresh_tail(
  edit self,
  at: Size,
  now: MonotonicTime,
  edit warnings: Warnings,
) -> Refreshed {
  @tails[at].refresh(now) catch e {
    match e {
      io.Error(cause) => warnings.failure(cause.unquoted())
      Truncated(_) => {
        if @replaced_by(at) is some(original) { @tails[original].mark_truncated() }

        // An original stays behind without its file, so that its copy can be recognized.
        successor = @tails[at].split_off(now)
        if @tails[at].is_original() {
          @tails.insert(at + 1, successor)
        } else {
          @tails[at] = successor
        }

        return :truncated
      }
    }
  }

  :intact
}

// The earlier file that this one has replaced, if it has just the same bytes so far.
fn FollowedLog.replaced_by(self, at: Size) -> Size? {
  tail = @tails[at]
  if tail.standing is not :copy or tail.source?.name.path != @name.path { return none }
  @tails[..at].find_last_where(
    older => older.is_original() and older.bookmark.has_same_start_and_size(tail.bookmark)
  )
}

// Removes the files that their writers seem to be done with, so that their space can be freed.
pub fn FollowedLog.close_abandoned(
  edit self,
  now: MonotonicTime,
  edit warnings: Warnings,
) -> List<Tail> {
  var closed = List<Tail>()
  for at in reverse 0..@tails.size {
    if @is_abandoned(at, now) {
      @report_unfinished_line(@tails[at], edit warnings)
      closed.push(@tails.remove(at))
    }
  }

  closed
}

// Until something is written to its successor, a renamed file may still be the one in use.
fn FollowedLog.is_abandoned(self, at: Size, now: MonotonicTime) -> Bool {
  tail = @tails[at]
  if tail.unread_bytes() > 0 or now - tail.last_active < linger { return false }

  // On a network disk, a file that has been deleted gives only errors, which `refresh` has
  // reported.
  @tails[at + 1..].any(newer => newer.bookmark.size > 0)
    or (tail.is_gone() catch _ { tail.is_stale })
}

// Half a line isn't an entry, but it may be a service's last words.
pub fn FollowedLog.report_unfinished_line(self, tail: Tail, edit warnings: Warnings) {
  if tail.bookmark.position < tail.bookmark.size or tail.unfinished_line().is_empty() { return }
  warnings.note("{@label}: a line was left unfinished: {tail.unfinished_line().utf8_lossy()}")
}

pub fn FollowedLog.report_losses(self, edit warnings: Warnings) {
  for tail in @tails {
    if tail.source is none {
      @report_loss(tail.bookmark.size - tail.bookmark.position, edit warnings)
    }
  }
}

pub fn FollowedLog.report_loss(self, lost: Int, edit warnings: Warnings) {
  if lost <= 0 { return }
  warnings.failure("{@label}: it was truncated with {lost.with_noun("byte", "bytes")} unread")
}
