// Works out what has become of each log's contents, so that they're read once wherever they go. A
// rename needs no work, since the file stays open. This deals with truncation and with copies.
import io
import ./bookmark { Bookmark, Truncated }
import ./dating { Dater }
import ./disk { FileId, id_of, may_pass, to_path }
import ./log { FollowedLog, has_successor, is_dated }
import ./lookout { Lookout }
import ./names { Name }
import ./rotated
import ./tail { Source, Tail }
import ./trimming
import ./warnings { Warnings }

const max_remembered = 256

// A file that has been closed.
data Memory { name: Name, id: FileId?, is_dated: Bool, bookmark: Bookmark }

pub type Rotation {
  remembered: Deque<Memory> = Deque(),
  pub lookout: Lookout?,  // if there's a window
}

pub fn Rotation.new(take lookout: Lookout? = none) -> Rotation { Rotation { lookout } }

pub fn Rotation.refresh(
  edit self,
  edit logs: [FollowedLog],
  now: MonotonicTime,
  edit warnings: Warnings,
) {
  // A copy is finished before its original is truncated, so after a truncation it needs another
  // look.
  var any_truncated = false
  @open_copies(edit logs, now, edit warnings)  // This tries again where a search has failed.
  loop {
    while refresh_tails(edit logs, now, edit warnings) {
      any_truncated = true
      @open_copies(edit logs, now, edit warnings)
    }

    // If a log was empty at the last look, only its copy shows that it has been truncated since.
    edit lookout = @lookout else break
    if not lookout.gather(edit logs, now, edit warnings) { break }
  }

  for lane in 0..logs.size {
    if @lookout is not none { logs[lane].sort_new_tails() }
    for at in reverse 0..logs[lane].tails.size {
      tail = logs[lane].tails[at]
      if tail.standing is :original | :output or tail.bookmark.size == 0 { continue }
      {
        (home, home_at) = move_home(edit logs, lane, at)
        if logs[home].tails[home_at].standing is :unjudged or any_truncated {
          @judge(edit logs, home, home_at, edit warnings)
        }
      } catch e {
        // The next refresh deals with a truncation.
        if e is io.Error(cause) { warnings.failure(cause.unquoted()) }
      }
    }
  }

  if edit @lookout is some(lookout) { lookout.place_arrivals(edit logs, now, edit warnings) }
  for lane in 0..logs.size {
    // This comes after the judging, since a copy may have added to the old contents.
    for at in 1..logs[lane].tails.size {
      trimming.skip_what_was_kept(edit logs[lane], at, edit warnings) catch e {
        if e is io.Error(cause) {
          warnings.failure(cause.unquoted())
          logs[lane].tails[at].set_standing(:unjudged)
        }
      }
    }

    logs[lane].report_losses(edit warnings)
    is_succeeded = has_successor(logs, lane)
    closed = logs[lane].close_abandoned(now, edit warnings, is_succeeded)
    for tail in closed { @remember(logs, lane, tail) }
  }
}

// Files that may be copies go first, so that a copy is never seen to be larger than its original.
// Newer files go before older ones, so that whatever was written to an older one earlier is seen
// too. Returns whether an original was truncated.
fn refresh_tails(edit logs: [FollowedLog], now: MonotonicTime, edit warnings: Warnings) -> Bool {
  var any_truncated = false
  for are_originals in [false, true] {
    for lane in reverse 0..logs.size {
      for at in reverse 0..logs[lane].tails.size {
        if logs[lane].tails[at].is_original() != are_originals { continue }
        replaced = replaced_by(logs, lane, at)
        if logs[lane].refresh_tail(at, now, edit warnings) is :intact { continue }
        if replaced is some((other_lane, other_at)) {
          logs[other_lane].tails[other_at].mark_truncated()
        }

        if are_originals {
          any_truncated = true
        } else {
          // A newer copy has overwritten this one, and may be needed in this very round.
          _ = logs[lane].refresh_tail(at, now, edit warnings)
        }
      }
    }
  }

  any_truncated
}

// The earlier file that this one has replaced, if it has just the same bytes so far.
fn replaced_by(logs: [FollowedLog], lane: Size, at: Size) -> (Size, Size)? {
  tail = logs[lane].tails[at]
  if tail.standing is not :copy or tail.source?.name.path != logs[lane].name.path { return none }
  for other_lane in reverse 0..lane + 1 {
    log = logs[other_lane]
    if log.name.path != logs[lane].name.path { break }
    found = log.tails[..if other_lane == lane { at } else { log.tails.size }].find_last_where(
      older => older.is_original() and older.bookmark.has_same_start_and_size(tail.bookmark)
    )

    if found is some(other_at) { return (other_lane, other_at) }
  }

  none
}

// The lines written just before a truncation may survive only in a copy that no pattern matches.
fn Rotation.open_copies(
  edit self,
  edit logs: [FollowedLog],
  now: MonotonicTime,
  edit warnings: Warnings,
) {
  if edit @lookout is some(lookout) { _ = lookout.gather(edit logs, now, edit warnings) }
  for lane in 0..logs.size {
    for at in 0..logs[lane].tails.size {
      if not logs[lane].tails[at].seeks_copy { continue }
      bookmark = logs[lane].tails[at].bookmark
      found = rotated.find_copy(
        logs[lane].name,
        path => open_if_copy(path, bookmark, logs),
      ) catch e {
        warnings.failure(e.unquoted())
        continue
      }

      logs[lane].tails[at].end_search()
      if take found is some(source) { logs[lane].tails.push(Tail(source, now)) }
    }
  }
}

// Returns the file if it goes on past the bookmark, and isn't open already.
fn open_if_copy(path: Str, bookmark: Bookmark, logs: [FollowedLog]) -> Source? {
  source = Source.open(path)
  if logs.any(log => log.tails.any(tail => tail.source?.id == source.id)) { return none }
  var sample = Bookmark(bookmark.head.hole)  // This saves reading through the hole of every file.
  goes_on = {
    sample.grow_to(source.file, source.file.size())
    sample.size > bookmark.position and bookmark.agrees_with(sample, source.file)
  } catch Truncated(_) {
    false
  }

  if goes_on { source } else { none }
}

// A file that was prepared under a name such as app.log.tmp, and renamed to app.log before any of
// it was read, belongs to that log. Returns where it is now.
fn move_home(edit logs: [FollowedLog], lane: Size, at: Size) -> (Size, Size) {
  source = logs[lane].tails[at].source else panic("only an original outlives its file")
  home = renamed_to(logs, source) else return (lane, at)
  var tail = logs[lane].tails.remove(at)
  tail.rename(logs[home].name)
  logs[home].tails.push(tail)
  (home, logs[home].tails.size - 1)
}

fn renamed_to(logs: [FollowedLog], source: Source) -> Size? {
  for lane, log in logs {
    if source.name.path == log.name.path or has_successor(logs, lane) { continue }
    if not source.name.may_repeat(log.name, is_dated(logs, lane)) { continue }
    stat = io.stat(to_path(log.name.path)) catch e {
      if may_pass(e) { fail e } else { none }
    }

    if stat is some(found) and id_of(found) == source.id { return lane }
  }

  none
}

// Another file that begins with the same bytes, and how large it has been seen to be. If it may be
// longer by now, its copy would seem to have lines of its own.
data Relative {
  whereabouts: Whereabouts,
  size: Int,
  may_be_longer: Bool = false,
  may_be_earlier_run: Bool,  // whether it had the same name, and begins with no timestamp
}

type Whereabouts = open(lane: Size, at: Size) | remembered(Size)

// Decides whether a file has new contents, only repeats others, or carries on from them.
fn Rotation.judge(
  edit self,
  edit logs: [FollowedLog],
  lane: Size,
  at: Size,
  edit warnings: Warnings,
) {
  standing = logs[lane].tails[at].standing
  size = logs[lane].tails[at].bookmark.size
  relatives = @relatives(logs, lane, at)
  if relatives.first_where(relative => relative.may_be_longer) is some(unsure) {
    return report_copy(logs, lane, unsure.whereabouts, edit warnings)
  }

  // Carrying on from any but the longest would repeat what that one has.
  longest = relatives.max_by(relative => relative.size)
  has_logs_name = logs[lane].tails[at].source?.name.path == logs[lane].name.path
  match longest?.whereabouts {
    some(:open(other_lane, other_at))
        if is_heir(
          size,
          logs[other_lane].tails[other_at],
          is_same_log(logs, lane, other_lane),
          has_logs_name,
        ) => {
      // What was written between a copy and the truncation is in neither file.
      lost = logs[other_lane].tails[other_at].bookmark.size - size
      logs[other_lane].report_loss(lost, edit warnings)

      heir = logs[lane].tails.remove(at)
      moved_at = if other_lane == lane and other_at > at { other_at - 1 } else { other_at }
      logs[other_lane].tails[moved_at].move_to(heir)
    }
    some(:remembered(index)) if size > @remembered[index].bookmark.position =>
      logs[lane].tails[at].resume_from(@remembered.remove(index).bookmark)
    else => {
      is_copy = standing is :copy or (longest is some(relative) and size <= relative.size)
      logs[lane].tails[at].set_standing(if is_copy { :copy } else { :original })
      if is_copy and longest is some(original) {
        report_copy(logs, lane, original.whereabouts, edit warnings)
      }
    }
  }
}

// With --once, no file has been closed yet.
fn report_copy(logs: [FollowedLog], lane: Size, original: Whereabouts, edit warnings: Warnings) {
  if original is :open(other_lane, _) {
    warnings.left_out_as_copy(logs[lane].label, logs[other_lane].label)
  }
}

fn is_same_log(logs: [FollowedLog], lane: Size, other_lane: Size) -> Bool {
  logs[lane].name.path == logs[other_lane].name.path
}

// Whether an agreeing file of this size takes over from `other`, which it has outlived or replaced.
fn is_heir(size: Int, other: Tail, is_in_its_log: Bool, has_logs_name: Bool) -> Bool {
  // While a replacement has nothing new, the service may still be writing to the old file.
  if other.source is not none { return is_in_its_log and size > other.bookmark.size }
  size > other.bookmark.position
    or (is_in_its_log and has_logs_name and size == other.bookmark.size)
}

fn Rotation.relatives(self, logs: [FollowedLog], lane: Size, at: Size) -> List<Relative> {
  sample = logs[lane].tails[at].bookmark
  source = logs[lane].tails[at].source else panic("only an original outlives its file")
  dater = logs[lane].dater

  var found = List<Relative>()
  for other_lane, log in logs {
    if not source.name.may_repeat(log.name, is_dated(logs, other_lane)) { continue }
    has_logs_name = source.name.path == log.name.path
    for other_at, other in log.tails {
      if other.standing is :copy
          or (is_same_log(logs, lane, other_lane) and not other.is_original()) {
        continue
      }

      // A new line may begin as an abandoned one did, and mustn't take its place among the files.
      if has_logs_name and log.is_dead_end(other_at, has_successor(logs, other_lane)) { continue }
      if other.bookmark.agrees_with(sample, source.file) {
        found.push(Relative {
          whereabouts: :open(other_lane, other_at),
          size: other.bookmark.size,
          // A replacement doesn't wait, since a deleted file on a network disk never answers again.
          may_be_longer: other.is_stale and not has_logs_name,
          may_be_earlier_run: has_logs_name
            and (other_lane, other_at) < (lane, at)
            and begins_undated(other.bookmark, dater),
        })
      }
    }
  }

  for index, memory in @remembered {
    has_returned = memory.is_dated and memory.id == source.id
    if not has_returned and not source.name.may_repeat(memory.name, memory.is_dated) { continue }
    if memory.bookmark.agrees_with(sample, source.file) {
      found.push(Relative {
        whereabouts: :remembered(index),
        size: memory.bookmark.size,
        may_be_earlier_run: not has_returned
          and source.name.path == memory.name.path
          and begins_undated(memory.bookmark, dater),
      })
    }
  }

  // Only a timestamp tells a copy from a restart that writes the same lines again. Beyond their
  // samples, the earlier contents are known by this file, which agrees with them.
  if found.any(relative => relative.may_be_earlier_run) {
    contents = logs[lane].tails[at].contents() else panic("it has a file")
    dated_from = contents.find_line(line => dater.sees_timestamp(line))
    found.retain(relative => {
      not relative.may_be_earlier_run or (dated_from is some(start) and start < relative.size)
    })
  }

  found
}

// Half a line doesn't count, since none of it has been printed, and its rest may be yet to come.
fn begins_undated(bookmark: Bookmark, dater: Dater) -> Bool {
  bookmark.has_whole_line()
    and not bookmark.head.text.split('\n').any(line => dater.sees_timestamp(line))
}

fn Rotation.remember(edit self, logs: [FollowedLog], lane: Size, closed: Tail) {
  if edit @lookout is some(lookout) {
    lookout.note_contents(logs[lane].name.path, closed.source?.id, closed.bookmark.head)
  }

  if not closed.is_original() { return }
  if @remembered.size == max_remembered { @remembered.pop_front() }

  // A deleted file can't come back, and a new one may get its id.
  is_gone = closed.is_gone() catch _ { false }
  @remembered.push_back(Memory {
    name: logs[lane].name,
    id: if is_gone { none } else { closed.source?.id },
    is_dated: is_dated(logs, lane),
    bookmark: closed.bookmark,
  })
}
