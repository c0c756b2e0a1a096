// Moves lines from the files, through the merger, to the output.
import io
import printf
import ./dating { Dater }
import ./display { Display }
import ./lines { is_whole }
import ./log { FollowedLog }
import ./merge { Hold, Merger, Supply, differ_only_at }
import ./names { Name }
import ./patterns { Match, Patterns }
import ./rotation { Rotation }
import ./styles { Styles }
import ./tail { Batch, FileId, Source, Tail, id_of }
import ./warnings { Warnings }

// Live logs are read at once, before rotation can take their bytes away. A backlog that's larger
// than this is read only as the merge needs it.
const read_ahead_bytes = 16 << 20
const entry_overhead = 80

// The files are looked at again after this much output.
const round_bytes = 256 << 10

pub type Follower {
  patterns: Patterns,
  styles: Styles,
  display: Display,
  merger: Merger,
  output_file: FileId?,
  logs: List<FollowedLog> = [],
  rotation: Rotation = Rotation(),
  held_bytes: Int = 0,
  has_matched: Bool = false,
  warnings: Warnings = Warnings(),
}
  // Each log has the lane at its own position, so that its entries get its label.
  claim @logs.size == @merger.lanes.size
    and every lane, log in @logs { @merger.lanes[lane].path == log.name.path }

pub type Goal =
  | follow       // wait for silent files, up to the limit
  | read_to_end  // print all that the files held at the latest refresh
  | stop         // the same, but give up on a backlog

pub data Round { output: List<u8>, has_more: Bool }

pub fn Follower.new(
  take patterns: Patterns,
  take styles: Styles,
  take display: Display,
  hold: Hold,
) -> Follower {
  Follower { patterns, styles, display, merger: Merger(hold), output_file: output_file() }
}

// Following its own output, as in `inorder '*.log' > all.log`, would fill the disk. If this can't
// be looked up, the output isn't a file that could be followed.
fn output_file() -> FileId? {
  stat = io.stat("/proc/self/fd/1") catch _ { none }
  stat.map(found => id_of(found))
}

// Opens the files that have begun to match, and returns the folders that it looked in.
pub fn Follower.discover(edit self, now: MonotonicTime) -> Set<Text> {
  scan = @patterns.scan()
  for problem in scan.problems { @warnings.failure(problem.unquoted()) }

  matched = Set.of(scan.matches.map(found => id_of(found.stat)))
  var open = Set<FileId>()
  if @output_file is some(id) { open.add(id) }
  for edit log in @logs {
    for edit tail in log.tails {
      id = tail.source?.id else continue
      open.add(id)
      if matched.has(id) { tail.mark_active(now) }
    }
  }

  for found in scan.matches {
    if open.has(id_of(found.stat)) { continue }

    // The name may have been removed, or given to another file, since the scan.
    source = Source.open(found.path) catch e {
      if e.reason is not :missing { @warnings.failure(e.unquoted()) }
      continue
    }

    if not open.add(source.id) { continue }
    lane = @logs.find_where(log => log.name.path == found.path) else @add_log(found, source.name)
    @logs[lane].name.real_path = source.name.real_path  // A link may have been pointed elsewhere.
    @logs[lane].tails.push(Tail(source, now))
  }

  if not @has_matched and not @warnings.has_failure { @warnings.note("no file matches yet") }
  for name in @styles.unused_names(scan.matches) { @warnings.note("no log is named {name} yet") }
  scan.folders
}

fn Follower.add_log(edit self, found: Match, name: Name) -> Size {
  label = printf.replace_control_chars(found.label)
  dater = Dater(@styles.for_log(found.path, label))
  @logs.push(FollowedLog { name, label, dater })
  @merger.add_lane(proof_only(name.path))
  @has_matched = true
  @logs.size - 1
}

// Notes what has been written to the open files.
pub fn Follower.refresh(edit self, now: MonotonicTime) {
  @rotation.refresh(edit @logs, now, edit @warnings)
  for lane in reverse 0..@logs.size {
    if not @logs[lane].is_only_copies() { @display.make_room_for(@logs[lane].label) }
    if @logs[lane].tails.is_empty() and @merger.lanes[lane].is_empty() {
      _ = @logs.remove(lane)
      @merger.remove_lane(lane)
    }
  }
}

// Passes over what the files hold at the start. Those that appear later are still read in full.
pub fn Follower.skip_history(edit self, now: MonotonicTime) {
  _ = @discover(now)
  @refresh(now)
  for edit log in @logs { log.skip_history(Clock.now(), edit @warnings) }
}

// Returns the entries that are due. `now` has to be the time of the latest refresh: any later, and
// a file that has spoken since would be taken for silent.
pub fn Follower.advance(edit self, now: MonotonicTime, goal: Goal) -> Round {
  // The follower never goes to sleep on an entry that has reached the limit.
  claim if goal is :follow and not result.has_more { not @merger.is_overdue(now) }

  // Reading to the end leaves no line waiting, and nothing that could be read.
  claim if goal is :read_to_end and not result.has_more {
    every lane, log in @logs { @merger.lanes[lane].is_empty() and log.unread_bytes() <= 0 }
  }

  for lane in 0..@logs.size {
    invariant @logs.size == (old @logs).size and every done in 0..lane { @is_filled(done, goal) }

    @fill(lane, goal)
  }

  var output = List<u8>()
  while output.size < round_bytes {
    invariant every lane in 0..@logs.size { @is_filled(lane, goal) }

    release = @merger.release(now) else return Round { output, has_more: false }
    @held_bytes -= memory_for(release.entry.text)
    @display.show(release, @logs[release.lane].label, edit output)
    @fill(release.lane, goal)
  }

  Round { output, has_more: true }
}

pub fn Follower.next_deadline(self) -> MonotonicTime? {
  // Sleeping until then, or for good if there's none, leaves no entry past the limit.
  claim every now: MonotonicTime {
    if now < MonotonicTime.distant_future() {
      @merger.is_overdue(now) == (result is some(deadline) and now >= deadline)
    }
  }

  @merger.next_deadline()
}

// Whether the merger knows what the log has left, and doesn't have to wait for any of it.
spec fn Follower.is_filled(self, lane: Size, goal: Goal) -> Bool {
  @merger.lanes[lane].supply == supply_of(@logs[lane], goal)
    and (goal is :stop or not @merger.lanes[lane].needs_reading())
}

fn Follower.fill(edit self, lane: Size, goal: Goal) {
  require lane < @logs.size
  claim differ_only_at(lane, (old @merger).lanes, @merger.lanes) and @is_filled(lane, goal)
  claim every other, log in @logs { other == lane or identical(log, (old @logs)[other]) }

  loop {
    supply = supply_of(@logs[lane], goal)
    @merger.set_supply(lane, supply)
    if supply is not :unread { return }
    fits = @logs[lane].unread_bytes() <= read_ahead_bytes - @held_bytes
    is_needed = goal is not :stop and @merger.lanes[lane].needs_reading()
    if not fits and not is_needed { return }
    if @logs[lane].read(edit @warnings) is some(batch) { @add(lane, batch) }
  }
}

// Any line may be an entry of its own, which costs much more than a short line's bytes.
fn memory_for(text: [u8]) -> Int {
  text.size + entry_overhead * text.count(byte => byte == '\n')
}

fn supply_of(log: FollowedLog, goal: Goal) -> Supply {
  if log.unread_bytes() > 0 { return :unread }
  if goal is not :follow or log.is_only_copies() { return :ended }
  if log.is_mid_line() { :mid_line } else { :quiet }
}

fn Follower.add(edit self, lane: Size, batch: Batch) {
  require lane < @logs.size
  proved require is_whole(batch.lines)
  claim @merger.lanes[lane].pending() == (old @merger).lanes[lane].pending() + batch.lines
  claim differ_only_at(lane, (old @merger).lanes, @merger.lanes)

  edit log = @logs[lane]
  today = Clock.now()
  @held_bytes += memory_for(batch.lines)
  lines.each_line(batch.lines, line => {
    match log.dater.role_of(line, today) {
      :begins(time) => @merger.begin(lane, time, line, batch.seen)
      :continues => @merger.join(lane, line, batch.seen)
    }
  })

  if log.dater.has_run_ahead {
    @warnings.note("{log.label}: it has times in the future, so it may need --zone or --offset")
  }
}

// Returns whether there was something to read, and all of it could be read.
pub fn Follower.finish(edit self) -> Bool {
  for log in @logs {
    for tail in log.tails {
      log.report_unfinished_line(tail, edit @warnings)
      if tail.has_failed {
        @warnings.failure("{log.label}: it couldn't be read to its end")
      }
    }
  }

  @has_matched and not @warnings.has_failure
}
