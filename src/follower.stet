// Moves lines from the files, through the merger, to the output, in rounds. The finder, the
// rotation and the history say what there is to read.
import ./dating { Role }
import ./display { Display }
import ./finder { Finder }
import ./grep { Grep, Passage }
import ./history { History }
import ./lines { is_whole }
import ./lookout { Lookout }
import ./merge { Hold, Merger, Supply, differ_only_at }
import ./own_output { OwnOutput }
import ./patterns { Patterns }
import ./rotated { is_gzip }
import ./rotation { Rotation }
import ./sieve { Line }
import ./strand { Split, Strand, has_successor }
import ./styles { Styles }
import ./tail { Batch }
import ./warnings { Warnings }
import ./window { Window }

// Live logs are read at once, before rotation can take their bytes away. A backlog that's larger
// than this is read only as the merge needs it.
const read_ahead_bytes = 16 << 20
const entry_overhead = 80

// The files are looked at again after this much output.
const round_bytes = 256 << 10

// With --grep there may be no output, so a round also ends once this much has been searched.
const round_search_bytes = 16 << 20

pub type Follower {
  finder: Finder,
  rotation: Rotation = Rotation(),
  lookout: Lookout?,  // if there's a window, which it has
  history: History,
  strands: List<Strand> = [],
  grep: Grep?,
  merger: Merger,
  display: Display,
  own_output: OwnOutput = OwnOutput(),
  warnings: Warnings = Warnings(),
  held_bytes: Int = 0,
  searched_bytes: Int = 0,  // in this round
}
  // Each strand has the lane at its own position, so that its entries get its log's label.
  claim @strands.size == @merger.lanes.size
    and every lane, strand in @strands { @merger.lanes[lane].path == strand.name.path }

pub type Goal =
  | follow       // wait for silent files, up to the limit
  | read_to_end  // print all that the files held at the latest refresh
  | stop         // the same, but give up on a backlog

pub data Round { output: List<u8>, has_more: Bool }

pub fn Follower.new(
  take patterns: Patterns,
  take styles: Styles,
  take display: Display,
  hold: Hold,
  window: Window?,
  grep: Grep?,
) -> Follower {
  output_file = own_output.file_id()
  Follower {
    finder: Finder(patterns, styles, output_file),
    lookout: window.map(given => Lookout(given, output_file)),
    history: History(grep),
    grep,
    merger: Merger(hold),
    display,
  }
}

// Takes the first look at the files. With a window, that reads their whole history through once.
pub fn Follower.start(edit self, now: MonotonicTime, goal: Goal) {
  require @strands.is_empty()

  if goal is :read_to_end { @warnings.name_copies() }
  var found = List<Strand>()
  _ = @finder.discover(edit found, edit @lookout, now, edit @warnings)
  @rotation.refresh(edit found, edit @lookout, now, edit @warnings)
  if edit @lookout is some(lookout) {
    found = @history.start(found, edit lookout, goal is :follow, now, edit @warnings)
  }

  for strand in take found { @insert_strand(@strands.size, strand) }
  @tidy()
}

// Passes over what the files hold at the start. Those that appear later are still read in full.
pub fn Follower.skip_history(edit self, now: MonotonicTime) {
  @start(now, :follow)
  for edit strand in @strands { strand.skip_history(Clock.now(), edit @warnings) }
}

// Opens the files that have begun to match, and returns the folders that it looked in.
pub fn Follower.discover(edit self, now: MonotonicTime) -> Set<Text> {
  folders = @finder.discover(edit @strands, edit @lookout, now, edit @warnings)
  for lane in @merger.lanes.size..@strands.size {
    @merger.insert_lane(lane, proof_only(@strands[lane].name.path))
  }

  folders
}

// Notes what has been written to the open files.
pub fn Follower.refresh(edit self, now: MonotonicTime) {
  @rotation.refresh(edit @strands, edit @lookout, now, edit @warnings)
  @finder.update_options(edit @strands, with_history: @lookout is not none, now: now)
  @tidy()
}

fn Follower.tidy(edit self) {
  if @strands.all(strand => strand.replay.unread_bytes() == 0) { @history.close() }
  for lane in reverse 0..@strands.size {
    @own_output.leave_out(edit @strands[lane], edit @warnings)
    has_history = @strands[lane].replay.unread_bytes() > 0
    if has_history or not @strands[lane].is_left_out() {
      @display.make_room_for(@strands[lane].label)
    }

    if @strands[lane].tails.is_empty() and not has_history and @merger.lanes[lane].is_empty() {
      _ = @strands.remove(lane)
      @merger.remove_lane(lane)
    }
  }
}

fn Follower.insert_strand(edit self, lane: Size, take strand: Strand) {
  require lane <= @strands.size
  claim @strands.size == (old @strands).size + 1

  @merger.insert_lane(lane, proof_only(strand.name.path))
  @strands.insert(lane, strand)
}

// Has to be told of the output before it's written, so that it can be known if it comes back.
pub fn Follower.note_output(edit self, output: [u8]) { @own_output.note(output, edit @strands) }

// Returns the entries that are due. `now` has to be the time of the latest refresh: any later, and
// a file that has spoken since would be taken for silent.
pub fn Follower.advance(edit self, now: MonotonicTime, goal: Goal) -> Round {
  // The follower never goes to sleep on an entry that has reached the limit.
  claim if goal is :follow and not result.has_more { not @merger.is_overdue(now) }

  // A lane is passed over only while an earlier file of its log has an entry to go first.
  claim if not result.has_more {
    every at, lane in @merger.lanes {
      if lane.supply is :behind { @has_older_entry(at) }
    }
  }

  // Reading to the end leaves no line waiting, and nothing that could be read.
  claim if goal is :read_to_end and not result.has_more {
    every lane, strand in @strands {
      @merger.lanes[lane].is_empty() and strand.unread_bytes() <= 0
    }
  }

  @searched_bytes = 0
  for lane in 0..@strands.size {
    invariant @strands.size == (old @strands).size
      and every done in 0..lane { @is_filled(done, goal) }

    if @fill(lane, now, goal) is :split { return Round { output: [], has_more: true } }
  }

  var output = List<u8>()
  while output.size < round_bytes {
    invariant every lane in 0..@strands.size { @is_filled(lane, goal) }

    release = @merger.release(now) else return Round { output, has_more: @has_searched_enough() }
    @held_bytes -= memory_for(release.entry.text)
    @display.show(release, @strands[release.lane].label, edit output)
    if @fill(release.lane, now, goal) is :split or @has_made_way(release.lane) { break }
  }

  Round { output, has_more: true }
}

pub fn Follower.next_deadline(self) -> MonotonicTime? {
  // Sleeping until then, or for good if there's none, leaves no entry past the limit.
  claim every now: MonotonicTime {
    if now < MonotonicTime.distant_future() {
      @merger.is_overdue(now) == (result is some(deadline) and now >= deadline)
    }
  }

  @merger.next_deadline()
}

fn Follower.count_searched(edit self, bytes: Size) {
  if @grep is not none { @searched_bytes += bytes }
}

fn Follower.has_searched_enough(self) -> Bool { @searched_bytes >= round_search_bytes }

// Whether the merger knows what the strand has left, and waits for none that this round would read.
spec fn Follower.is_filled(self, lane: Size, goal: Goal) -> Bool {
  supply = @merger.lanes[lane].supply
  if supply is :behind { return goal is not :read_to_end and @has_older_entry(lane) }
  (supply is :unread) == (@strands[lane].unread_bytes() > 0)
    and (goal is :follow or supply is :unread | :ended)
    and (goal is :stop or @has_searched_enough() or not @merger.lanes[lane].needs_reading())
}

// Once a strand is split, the lanes have moved, and have to be filled again.
type Filled = done | split

fn Follower.fill(edit self, lane: Size, now: MonotonicTime, goal: Goal) -> Filled {
  require lane < @strands.size
  claim if result is :done {
    differ_only_at(lane, (old @merger).lanes, @merger.lanes)
      and @is_filled(lane, goal)
      and ((old @merger).lanes[lane].is_empty() or not @merger.lanes[lane].is_empty())
      and every other, strand in @strands {
        other == lane or identical(strand, (old @strands)[other])
      }
  }

  claim @searched_bytes >= old @searched_bytes

  loop {
    // Filling one lane leaves the others as they were.
    invariant differ_only_at(lane, (old @merger).lanes, @merger.lanes)

    // A lane that's behind this one still has an entry to wait for.
    invariant (old @merger).lanes[lane].is_empty() or not @merger.lanes[lane].is_empty()

    // The other strands have as much to read as their lanes were told.
    invariant every other, strand in @strands {
      other == lane or identical(strand, (old @strands)[other])
    }

    // Once the round has searched enough, the lanes that stopped for that stay filled.
    invariant @searched_bytes >= old @searched_bytes

    supply = @supply(lane, now, goal)
    @merger.set_supply(lane, supply)
    unread = @strands[lane].unread_bytes()
    fits = 0 < unread <= read_ahead_bytes - @held_bytes
    is_needed =
      goal is not :stop and not @has_searched_enough() and @merger.lanes[lane].needs_reading()
    if not fits and not is_needed { return :done }

    if @strands[lane].replay.unread_bytes() > 0 {
      kept = @history.replay(edit @strands[lane].replay, edit @warnings)
      @count_searched(unread - @strands[lane].unread_bytes())
      @add_kept(lane, kept, @history.seen)
      continue
    }

    @strands[lane].apply_options(@finder.styles)
    split_point = @strands[lane].split_point()
    batch = @strands[lane].read(edit @warnings) else continue
    @count_searched(batch.lines.size)
    if split_point is some(at)
        and @strands[lane].dater.first_entry_in(batch.lines, Clock.now()) is some(start) {
      @add(lane, Batch { ..batch, lines: batch.lines[..start] })
      @split(lane, at, Split { seen: batch.seen, is_old: batch.is_old })
      @add(lane + 1, Batch { ..batch, lines: batch.lines[start..] })
      return :split
    }

    @add(lane, batch)
  }
}

// Gives a strand's files from `at` on a lane of their own, just after the older ones'.
fn Follower.split(edit self, lane: Size, at: Size, split: Split) {
  require lane < @strands.size
  claim @strands.size == (old @strands).size + 1

  successor = @strands[lane].split_off(at, split)
  @insert_strand(lane + 1, successor)
}

// Any line may be an entry of its own, which costs much more than a short line's bytes.
fn memory_for(text: [u8]) -> Int {
  text.size + entry_overhead * text.count(byte => byte == '\n')
}

fn Follower.supply(edit self, lane: Size, now: MonotonicTime, goal: Goal) -> Supply {
  strand = @strands[lane]
  if goal is not :read_to_end and @is_behind(lane) { return :behind }
  if strand.unread_bytes() > 0 { return :unread }
  if goal is not :follow or strand.is_left_out() or @is_retired(lane, now) { return :ended }
  if is_gzip(strand.name.path) { return :ended }  // It's read only once.
  if not @merger.lanes[lane].has_one_entry() { return :quiet }
  if @strands[lane].is_mid_line(@lookout?.window, has_grep: @grep is not none) {
    :mid_line
  } else {
    :quiet
  }
}

// An ordinary rotation keeps the order in which the log was written.
fn Follower.is_behind(self, lane: Size) -> Bool {
  claim if result { @has_older_entry(lane) }

  split = @strands[lane].split else return false
  if split.is_old { return false }  // History is merged by time.
  for older in reverse 0..lane {
    if @strands[older].name.path != @strands[lane].name.path { break }
    if not @merger.lanes[older].is_empty() and @strands[older].precedes_successor(split.seen) {
      return true
    }
  }

  false
}

// Whether an earlier file of the same log has an entry waiting.
spec fn Follower.has_older_entry(self, lane: Size) -> Bool {
  any older in 0..lane {
    @strands[older].name.path == @strands[lane].name.path and not @merger.lanes[older].is_empty()
  }
}

// Whether a lane may have been behind this one, which has run out of entries.
fn Follower.has_made_way(self, lane: Size) -> Bool {
  claim if not result and @merger.lanes[lane].is_empty() {
    every newer in lane + 1..@strands.size {
      @merger.lanes[newer].supply is not :behind
        or @strands[newer].name.path != @strands[lane].name.path
    }
  }

  if not @merger.lanes[lane].is_empty() { return false }
  for newer in lane + 1..@strands.size {
    if @merger.lanes[newer].supply is :behind
        and @strands[newer].name.path == @strands[lane].name.path {
      return true
    }
  }

  false
}

// A rotated file has as long as the limit to show that it's still in use.
fn Follower.is_retired(self, lane: Size, now: MonotonicTime) -> Bool {
  has_successor(@strands, lane)
    and @strands[lane + 1].split is some(split)
    and now - split.seen >= @merger.hold
    and not @strands[lane].has_grown_since(split.seen)
}

fn Follower.add(edit self, lane: Size, batch: Batch) {
  require lane < @strands.size
  proved require is_whole(batch.lines)
  claim if @lookout is none and @grep is none {
    @merger.lanes[lane].pending() == (old @merger).lanes[lane].pending() + batch.lines
  }

  claim differ_only_at(lane, (old @merger).lanes, @merger.lanes)
  claim (old @merger).lanes[lane].is_empty() or not @merger.lanes[lane].is_empty()
  claim every other, strand in @strands {
    other == lane or identical(strand, (old @strands)[other])
  }

  edit strand = @strands[lane]
  today = Clock.now()
  if @lookout?.window is some(window) {
    kept =
      strand.sieve.sift(window, edit strand.dater, batch.lines, is_old: batch.is_old, now: today)
    @add_kept(lane, kept, batch.seen)
  } else {
    lines.each_line(batch.lines, line => {
      role = @strands[lane].dater.role_of(line, today)
      @add_line(lane, role, line, batch.seen)
    })
  }

  @strands[lane].report_odd_times(edit @warnings)
}

fn Follower.add_kept(edit self, lane: Size, kept: [Line], seen: MonotonicTime) {
  require lane < @strands.size
  claim if @grep is none {
    @merger.lanes[lane].pending()
      == (old @merger).lanes[lane].pending() + kept.flat_map(line => line.text)
  }

  claim differ_only_at(lane, (old @merger).lanes, @merger.lanes)
  claim (old @merger).lanes[lane].is_empty() or not @merger.lanes[lane].is_empty()
  claim every other, strand in @strands {
    other == lane or identical(strand, (old @strands)[other])
  }

  // Lines that were left out can't change when or how anything else is released.
  claim if kept.is_empty() { identical(@merger, old @merger) }

  for line in kept { @add_line(lane, line.role, line.text, seen) }
}

fn Follower.add_line(edit self, lane: Size, role: Role, line: [u8], seen: MonotonicTime) {
  require lane < @strands.size
  claim differ_only_at(lane, (old @merger).lanes, @merger.lanes)
  claim (old @merger).lanes[lane].is_empty() or not @merger.lanes[lane].is_empty()
  claim every other, strand in @strands {
    other == lane or identical(strand, (old @strands)[other])
  }

  spec before = (old @merger).lanes[lane].pending()
  claim if @grep is none { @merger.lanes[lane].pending() == before + line }

  // Every line is searched, and a find lasts until the next entry begins.
  spec earlier = (old @strands)[lane].candidate
  claim if @grep is some(given) {
    @strands[lane].candidate.has_matched
      == ((any text in given.texts { line.contains(text) })
        or (role is :continues and earlier.has_matched))
  }

  // An entry without the text is held, and can't change when or how another is released.
  spec due = if role is :continues { earlier.held.lines + line } else { line }
  claim if @grep is not none and not @strands[lane].candidate.has_matched {
    identical(@merger, old @merger) and @strands[lane].candidate.held.lines == due
  }

  // One that has it reaches its lane from its first line, and with no line of an earlier entry.
  claim if @grep is not none and @strands[lane].candidate.has_matched {
    @merger.lanes[lane].pending() == before + due
  }

  grep = @grep else return @give_to_merger(lane, role, line, seen)
  wanted = @strands[lane].candidate.feed(grep, role, line) else return
  @add_passage(lane, wanted, seen)
}

fn Follower.add_passage(edit self, lane: Size, passage: Passage, seen: MonotonicTime) {
  require lane < @strands.size
  claim @merger.lanes[lane].pending() == (old @merger).lanes[lane].pending() + passage.lines
  claim differ_only_at(lane, (old @merger).lanes, @merger.lanes)
  claim (old @merger).lanes[lane].is_empty() or not @merger.lanes[lane].is_empty()

  passage.each_line((role, line) => @give_to_merger(lane, role, line, seen))
}

fn Follower.give_to_merger(edit self, lane: Size, role: Role, line: [u8], seen: MonotonicTime) {
  require lane < @strands.size
  claim @merger.lanes[lane].pending() == (old @merger).lanes[lane].pending() + line
  claim differ_only_at(lane, (old @merger).lanes, @merger.lanes)
  claim not @merger.lanes[lane].is_empty()

  @held_bytes += line.size + entry_overhead  // This is `memory_for`, without counting the endings.
  match role {
    :begins(time) => @merger.begin(lane, time, line, seen)
    :continues => @merger.join(lane, line, seen)
  }
}

// Returns whether there was something to read, and all of it could be read.
pub fn Follower.finish(edit self) -> Bool {
  for strand in @strands {
    for tail in strand.tails {
      strand.report_unfinished_line(tail, edit @warnings)
      if tail.has_failed { @warnings.not_read_to_end(strand.label) }
    }
  }

  @finder.has_matched and not @warnings.has_failure
}
