// Works out what has become of each log's contents, so that they're read once wherever they go. A
// rename needs no work, since the file stays open. This deals with truncation and with copies.
import io
import ./bookmark { Bookmark, Truncated }
import ./log { FollowedLog }
import ./patterns { folder_of, name_of, to_path }
import ./tail { FileId, Source, Tail }
import ./warnings { Warnings }

const max_remembered = 256

// A file that has been closed.
data Memory { path: Text, id: FileId?, is_dated: Bool, bookmark: Bookmark }

pub type Rotation { remembered: Deque<Memory> = Deque() }

pub fn Rotation.new() -> Rotation { Rotation {} }

pub fn Rotation.refresh(
  edit self,
  edit logs: [FollowedLog],
  now: MonotonicTime,
  edit warnings: Warnings,
) {
  // A copy is finished before its original is truncated, so after a truncation it needs another
  // look.
  while refresh_tails(edit logs, now, edit warnings) {}

  for lane in 0..logs.size {
    for at in reverse 0..logs[lane].tails.size {
      @judge(edit logs, lane, at) catch e { warnings.failure(e.unquoted()) }
    }
  }

  for edit log in logs {
    log.report_losses(edit warnings)
    for closed in log.close_abandoned(now, edit warnings) { @remember(log, closed) }
  }
}

// Files that may be copies go first, so that a copy is never seen to be larger than its original.
// Newer files go before older ones, so that whatever was written to an older one earlier is seen
// too. Returns whether an original was truncated.
fn refresh_tails(edit logs: [FollowedLog], now: MonotonicTime, edit warnings: Warnings) -> Bool {
  var any_truncated = false
  for are_originals in [false, true] {
    for lane in reverse 0..logs.size {
      for at in reverse 0..logs[lane].tails.size {
        if logs[lane].tails[at].is_original() != are_originals { continue }
        if logs[lane].refresh_tail(at, now, edit warnings) is :truncated and are_originals {
          any_truncated = true

          // If this fails, whatever is known to be lost gets reported.
          open_copy(edit logs, lane, at, now) catch _ {}
        }
      }
    }
  }

  any_truncated
}

// The lines written just before a truncation may survive only in a copy that no pattern matches.
fn open_copy(edit logs: [FollowedLog], lane: Size, at: Size, now: MonotonicTime) {
  folder = folder_of(logs[lane].path)
  bookmark = logs[lane].tails[at].bookmark
  for name in io.list_names(to_path(folder)) {
    path = "{folder}{name}"
    if not is_named_like_copy(path, logs[lane].path) { continue }
    source = Source.open(to_path(path)) catch _ { continue }
    if logs.any(log => log.tails.any(tail => tail.source?.id == source.id)) { continue }
    size = source.file.size()
    if size > bookmark.position and bookmark.agrees_with(source.file, size) {
      logs[lane].tails.push(Tail(source, now))
      return
    }
  }
}

// Decides whether a file has new contents, only repeats others, or carries on from them.
fn Rotation.judge(edit self, edit logs: [FollowedLog], lane: Size, at: Size) {
  tail = logs[lane].tails[at]
  size = tail.bookmark.size
  if tail.is_original() or size == 0 { return }
  source = tail.source else panic("only an original outlives its file")

  var is_copy = tail.standing is :copy
  for other_lane in 0..logs.size {
    log = logs[other_lane]
    if not may_repeat(logs[lane].path, log.path, log.dater.is_dated()) { continue }
    for other_at in 0..log.tails.size {
      other = log.tails[other_at]
      if other_lane == lane and not other.is_original() { continue }
      is_heir = if other.source is none {
        size > other.bookmark.position
      } else {
        other_lane == lane and size > other.bookmark.size
      }

      if is_heir and other.bookmark.agrees_with(source.file, size) {
        heir = logs[lane].tails.remove(at)
        moved_at = if other_lane == lane and other_at > at { other_at - 1 } else { other_at }
        logs[other_lane].tails[moved_at].move_to(heir)
        return
      }

      is_copy =
        is_copy or (size <= other.bookmark.size and other.bookmark.agrees_with(source.file, size))
    }
  }

  if is_copy {
    logs[lane].tails[at].set_standing(:copy)
  } else {
    @judge_by_memory(edit logs[lane], at)
  }
}

fn Rotation.judge_by_memory(edit self, edit log: FollowedLog, at: Size) {
  source = log.tails[at].source else panic("only an original outlives its file")
  size = log.tails[at].bookmark.size
  for index in reverse 0..@remembered.size {
    memory = @remembered[index]
    is_related = may_repeat(log.path, memory.path, memory.is_dated)
      or (memory.is_dated and memory.id == source.id)
    if not is_related or not memory.bookmark.agrees_with(source.file, size) { continue }
    if size <= memory.bookmark.position {
      log.tails[at].set_standing(:copy)
    } else {
      log.tails[at].resume_from(@remembered.remove(index).bookmark)
    }

    return
  }

  log.tails[at].set_standing(:original)
}

fn Rotation.remember(edit self, log: FollowedLog, closed: Tail) {
  if not closed.is_original() { return }
  if @remembered.size == max_remembered { @remembered.pop_front() }
  @remembered.push_back(Memory {
    path: log.path,
    id: closed.source?.id,
    is_dated: log.dater.is_dated(),
    bookmark: closed.bookmark,
  })
}

// Equal bytes aren't enough to make a copy. Two services may write the same lines, and so may one
// service twice over if its lines have no timestamps.
fn may_repeat(path: Str, original: Str, is_dated: Bool) -> Bool {
  if path == original { is_dated } else { is_named_like_copy(path, original) }
}

// Beside app.log, that's a name such as app.log.1, app.log.bak, app.1.log or app-2027-01-06.log.
fn is_named_like_copy(path: Str, original: Str) -> Bool {
  if folder_of(path) != folder_of(original) { return false }
  if path.strip_prefix(original) is some(suffix) {
    return suffix.get(0) is some('.' | '-' | '_' | '~')
  }

  (stem, some(extension)) = name_of(original).cut_last('.') else return false
  middle = name_of(path).strip_prefix(stem)?.strip_suffix(".{extension}") else return false
  middle.bytes is ['.' | '-' | '_', '0'..='9', ..]
}

test "which names are like a copy's" {
  expect is_named_like_copy(
    each("a.log.1", "a.log-20270106", "a.1.log", "a-2027-01-06.log"),
    "a.log",
  )
  expect not is_named_like_copy(each("a.log", "a.logs", "a2.log", "a-b.log", "x/a.log.1"), "a.log")
}
