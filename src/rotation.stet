// Works out what has become of each log's contents, so that they're read once wherever they go. A
// rename needs no work, since the file stays open. This deals with truncation and with copies.
import io
import ./bookmark { Bookmark, Truncated }
import ./closing
import ./dating { Dater }
import ./disk { FileId, id_of, may_pass, to_path }
import ./lookout { Lookout }
import ./names { Name }
import ./rotated
import ./strand { Strand, has_successor, is_dated }
import ./tail { Source, Tail }
import ./trimming
import ./warnings { Warnings }

const max_remembered = 256

// A file that has been closed.
data Memory { name: Name, id: FileId?, is_dated: Bool, bookmark: Bookmark }

pub type Rotation { remembered: Deque<Memory> = Deque() }

pub fn Rotation.new() -> Rotation { Rotation {} }

pub fn Rotation.refresh(
  edit self,
  edit strands: [Strand],
  edit lookout: Lookout?,
  now: MonotonicTime,
  edit warnings: Warnings,
) {
  // A copy is finished before its original is truncated, so after a truncation it needs another
  // look.
  var any_truncated = false

  // This tries again where a search has failed.
  open_copies(edit strands, edit lookout, now, edit warnings)
  loop {
    while refresh_tails(edit strands, now, edit warnings) {
      any_truncated = true
      open_copies(edit strands, edit lookout, now, edit warnings)
    }

    // If a log was empty at the last look, only its copy shows that it has been truncated since.
    edit watcher = lookout else break
    if not watcher.gather(edit strands, now, edit warnings) { break }
  }

  for lane in 0..strands.size {
    if lookout is not none { strands[lane].sort_new_tails() }
    for at in reverse 0..strands[lane].tails.size {
      tail = strands[lane].tails[at]
      if tail.standing is :original | :output or tail.bookmark.size == 0 { continue }
      {
        (home, home_at) = move_home(edit strands, lane, at)
        if strands[home].tails[home_at].standing is :unjudged or any_truncated {
          @judge(edit strands, home, home_at, edit warnings)
        }
      } catch e {
        // The next refresh deals with a truncation.
        if e is io.Error(cause) { warnings.failure(cause.unquoted()) }
      }
    }
  }

  if edit lookout is some(watcher) { watcher.place_arrivals(edit strands, now, edit warnings) }
  for lane in 0..strands.size {
    // This comes after the judging, since a copy may have added to the old contents.
    for at in 1..strands[lane].tails.size {
      trimming.skip_what_was_kept(edit strands[lane], at, edit warnings) catch e {
        if e is io.Error(cause) {
          warnings.failure(cause.unquoted())
          strands[lane].tails[at].set_standing(:unjudged)
        }
      }
    }

    strands[lane].report_losses(edit warnings)
    is_succeeded = has_successor(strands, lane)
    closed = closing.close_abandoned(edit strands[lane], now, edit warnings, is_succeeded)
    for tail in closed {
      if edit lookout is some(watcher) {
        watcher.note_contents(strands[lane].name.path, tail.source?.id, tail.bookmark.head)
      }

      @remember(strands, lane, tail)
    }
  }
}

// Files that may be copies go first, so that a copy is never seen to be larger than its original.
// Newer files go before older ones, so that whatever was written to an older one earlier is seen
// too. Returns whether an original was truncated.
fn refresh_tails(edit strands: [Strand], now: MonotonicTime, edit warnings: Warnings) -> Bool {
  var any_truncated = false
  for are_originals in [false, true] {
    for lane in reverse 0..strands.size {
      for at in reverse 0..strands[lane].tails.size {
        if strands[lane].tails[at].is_original() != are_originals { continue }
        replaced = replaced_by(strands, lane, at)
        if strands[lane].refresh_tail(at, now, edit warnings) is :intact { continue }
        if replaced is some((other_lane, other_at)) {
          strands[other_lane].tails[other_at].mark_truncated()
        }

        if are_originals {
          any_truncated = true
        } else {
          // A newer copy has overwritten this one, and may be needed in this very round.
          _ = strands[lane].refresh_tail(at, now, edit warnings)
        }
      }
    }
  }

  any_truncated
}

// The earlier file that this one has replaced, if it has just the same bytes so far.
fn replaced_by(strands: [Strand], lane: Size, at: Size) -> (Size, Size)? {
  tail = strands[lane].tails[at]
  if tail.standing is not :copy or tail.source?.name.path != strands[lane].name.path { return none }
  for other_lane in reverse 0..lane + 1 {
    strand = strands[other_lane]
    if strand.name.path != strands[lane].name.path { break }
    found = strand.tails[..if other_lane == lane { at } else { strand.tails.size }].find_last_where(
      older => older.is_original() and older.bookmark.has_same_start_and_size(tail.bookmark)
    )

    if found is some(other_at) { return (other_lane, other_at) }
  }

  none
}

// The lines written just before a truncation may survive only in a copy that no pattern matches.
fn open_copies(
  edit strands: [Strand],
  edit lookout: Lookout?,
  now: MonotonicTime,
  edit warnings: Warnings,
) {
  if edit lookout is some(watcher) { _ = watcher.gather(edit strands, now, edit warnings) }
  for lane in 0..strands.size {
    for at in 0..strands[lane].tails.size {
      if not strands[lane].tails[at].seeks_copy { continue }
      bookmark = strands[lane].tails[at].bookmark
      found = rotated.find_copy(
        strands[lane].name,
        path => open_if_copy(path, bookmark, strands),
      ) catch e {
        warnings.failure(e.unquoted())
        continue
      }

      strands[lane].tails[at].end_search()
      if take found is some(source) { strands[lane].tails.push(Tail(source, now)) }
    }
  }
}

// Returns the file if it goes on past the bookmark, and isn't open already.
fn open_if_copy(path: Str, bookmark: Bookmark, strands: [Strand]) -> Source? {
  source = Source.open(path)
  if strands.any(strand => strand.tails.any(tail => tail.source?.id == source.id)) { return none }
  var sample = Bookmark(bookmark.head.hole)  // This saves reading through the hole of every file.
  goes_on = {
    sample.grow_to(source.file, source.file.size())
    sample.size > bookmark.position and bookmark.agrees_with(sample, source.file)
  } catch Truncated(_) {
    false
  }

  if goes_on { source } else { none }
}

// A file that was prepared under a name such as app.log.tmp, and renamed to app.log before any of
// it was read, belongs to that log. Returns where it is now.
fn move_home(edit strands: [Strand], lane: Size, at: Size) -> (Size, Size) {
  source = strands[lane].tails[at].source else panic("only an original outlives its file")
  home = renamed_to(strands, source) else return (lane, at)
  var tail = strands[lane].tails.remove(at)
  tail.rename(strands[home].name)
  strands[home].tails.push(tail)
  (home, strands[home].tails.size - 1)
}

fn renamed_to(strands: [Strand], source: Source) -> Size? {
  for lane, strand in strands {
    if source.name.path == strand.name.path or has_successor(strands, lane) { continue }
    if not source.name.may_repeat(strand.name, is_dated(strands, lane)) { continue }
    stat = io.stat(to_path(strand.name.path)) catch e {
      if may_pass(e) { fail e } else { none }
    }

    if stat is some(found) and id_of(found) == source.id { return lane }
  }

  none
}

// Another file that begins with the same bytes, and how large it has been seen to be. If it may be
// longer by now, its copy would seem to have lines of its own.
data Relative {
  whereabouts: Whereabouts,
  size: Int,
  may_be_longer: Bool = false,
  may_be_earlier_run: Bool,  // whether it had the same name, and begins with no timestamp
}

type Whereabouts = open(lane: Size, at: Size) | remembered(Size)

// Decides whether a file has new contents, only repeats others, or carries on from them.
fn Rotation.judge(
  edit self,
  edit strands: [Strand],
  lane: Size,
  at: Size,
  edit warnings: Warnings,
) {
  standing = strands[lane].tails[at].standing
  size = strands[lane].tails[at].bookmark.size
  relatives = @relatives(strands, lane, at)
  if relatives.first_where(relative => relative.may_be_longer) is some(unsure) {
    return report_copy(strands, lane, unsure.whereabouts, edit warnings)
  }

  // Carrying on from any but the longest would repeat what that one has.
  longest = relatives.max_by(relative => relative.size)
  has_logs_name = strands[lane].tails[at].source?.name.path == strands[lane].name.path
  match longest?.whereabouts {
    some(:open(other_lane, other_at))
        if is_heir(
          size,
          strands[other_lane].tails[other_at],
          is_same_log(strands, lane, other_lane),
          has_logs_name,
        ) => {
      // What was written between a copy and the truncation is in neither file.
      lost = strands[other_lane].tails[other_at].bookmark.size - size
      warnings.lost_bytes(strands[other_lane].label, lost)

      heir = strands[lane].tails.remove(at)
      moved_at = if other_lane == lane and other_at > at { other_at - 1 } else { other_at }
      strands[other_lane].tails[moved_at].move_to(heir)
    }
    some(:remembered(index)) if size > @remembered[index].bookmark.position =>
      strands[lane].tails[at].resume_from(@remembered.remove(index).bookmark)
    else => {
      is_copy = standing is :copy or (longest is some(relative) and size <= relative.size)
      strands[lane].tails[at].set_standing(if is_copy { :copy } else { :original })
      if is_copy and longest is some(original) {
        report_copy(strands, lane, original.whereabouts, edit warnings)
      }
    }
  }
}

// With --once, no file has been closed yet.
fn report_copy(strands: [Strand], lane: Size, original: Whereabouts, edit warnings: Warnings) {
  if original is :open(other_lane, _) {
    warnings.left_out_as_copy(strands[lane].label, strands[other_lane].label)
  }
}

fn is_same_log(strands: [Strand], lane: Size, other_lane: Size) -> Bool {
  strands[lane].name.path == strands[other_lane].name.path
}

// Whether an agreeing file of this size takes over from `other`, which it has outlived or replaced.
fn is_heir(size: Int, other: Tail, is_in_its_log: Bool, has_logs_name: Bool) -> Bool {
  // While a replacement has nothing new, the service may still be writing to the old file.
  if other.source is not none { return is_in_its_log and size > other.bookmark.size }
  size > other.bookmark.position
    or (is_in_its_log and has_logs_name and size == other.bookmark.size)
}

fn Rotation.relatives(self, strands: [Strand], lane: Size, at: Size) -> List<Relative> {
  sample = strands[lane].tails[at].bookmark
  source = strands[lane].tails[at].source else panic("only an original outlives its file")
  dater = strands[lane].dater

  var found = List<Relative>()
  for other_lane, strand in strands {
    if not source.name.may_repeat(strand.name, is_dated(strands, other_lane)) { continue }
    has_logs_name = source.name.path == strand.name.path
    for other_at, other in strand.tails {
      if other.standing is :copy
          or (is_same_log(strands, lane, other_lane) and not other.is_original()) {
        continue
      }

      // A new line may begin as an abandoned one did, and mustn't take its place among the files.
      if has_logs_name and strand.is_dead_end(other_at, has_successor(strands, other_lane)) {
        continue
      }

      if other.bookmark.agrees_with(sample, source.file) {
        found.push(Relative {
          whereabouts: :open(other_lane, other_at),
          size: other.bookmark.size,
          // A replacement doesn't wait, since a deleted file on a network disk never answers again.
          may_be_longer: other.is_stale and not has_logs_name,
          may_be_earlier_run: has_logs_name
            and (other_lane, other_at) < (lane, at)
            and begins_undated(other.bookmark, dater),
        })
      }
    }
  }

  for index, memory in @remembered {
    has_returned = memory.is_dated and memory.id == source.id
    if not has_returned and not source.name.may_repeat(memory.name, memory.is_dated) { continue }
    if memory.bookmark.agrees_with(sample, source.file) {
      found.push(Relative {
        whereabouts: :remembered(index),
        size: memory.bookmark.size,
        may_be_earlier_run: not has_returned
          and source.name.path == memory.name.path
          and begins_undated(memory.bookmark, dater),
      })
    }
  }

  // Only a timestamp tells a copy from a restart that writes the same lines again. Beyond their
  // samples, the earlier contents are known by this file, which agrees with them.
  if found.any(relative => relative.may_be_earlier_run) {
    contents = strands[lane].tails[at].contents() else panic("it has a file")
    dated_from = contents.find_line(line => dater.sees_timestamp(line))
    found.retain(relative => {
      not relative.may_be_earlier_run or (dated_from is some(start) and start < relative.size)
    })
  }

  found
}

// Half a line doesn't count, since none of it has been printed, and its rest may be yet to come.
fn begins_undated(bookmark: Bookmark, dater: Dater) -> Bool {
  bookmark.has_whole_line()
    and not bookmark.head.text.split('\n').any(line => dater.sees_timestamp(line))
}

fn Rotation.remember(edit self, strands: [Strand], lane: Size, closed: Tail) {
  if not closed.is_original() { return }
  if @remembered.size == max_remembered { @remembered.pop_front() }

  // A deleted file can't come back, and a new one may get its id.
  is_gone = closed.is_gone() catch _ { false }
  @remembered.push_back(Memory {
    name: strands[lane].name,
    id: if is_gone { none } else { closed.source?.id },
    is_dated: is_dated(strands, lane),
    bookmark: closed.bookmark,
  })
}
