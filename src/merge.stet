// Decides which entry is printed next, and when. Each strand of a log has a lane, in which its
// lines are joined into entries and wait their turn. Callers pass the time in, so nothing here uses
// a port.

// An entry that never stops growing is passed on in pieces, or it would never be shown.
const piece_bytes = 1 << 20
const piece_time = 10s

pub type Hold = Duration where it >= 0s, "can't be negative"

pub data Entry {
  time: Moment?,         // corrected for its log's clock, or none if it has no timestamp
  text: List<u8>,        // whole lines, with their endings
  is_sequel: Bool,       // whether it carries on from the lane's previous entry
  began: MonotonicTime,  // when its first line was seen
  seen: MonotonicTime,   // when its last line was seen
}

// What a strand has beyond the lines that its lane has been given.
pub type Supply =
  | unread    // more bytes, which only have to be read
  | quiet     // nothing for now
  | mid_line  // half a line, which may belong to the last entry
  | ended     // nothing that's worth waiting for
  | behind    // whatever it has comes after another lane's entries, so it offers nothing yet

pub data Release { lane: Size, entry: Entry, is_late: Bool }

pub type Lane {
  pub readonly path: ProofOnly<Text>,  // of the log that it belongs to
  waiting: Deque<Entry>,
  pub readonly supply: Supply,
  last_time: Moment?,
}
  claim if @waiting.last() is some(entry) { entry.time == @last_time }

pub type Merger {
  pub readonly hold: Hold,
  pub readonly lanes: List<Lane>,
  frontier: Moment?,                                   // the latest time that has been released
  released: ProofOnly<List<Moment>> = proof_only([]),  // every time that has been
}
  claim every time in @released { @frontier is some(latest) and time <= latest }
  claim if @frontier is some(latest) { @released.has(latest) }
  claim every method {
    @hold == old @hold and (old @released).is_prefix_of(@released)
  }

// The lines that a lane has been given and hasn't released.
pub spec fn Lane.pending(self) -> List<u8> { @waiting.items().flat_map(entry => entry.text) }

pub spec fn differ_only_at(lane: Int, before: [Lane], after: [Lane]) -> Bool {
  after.size == before.size
    and after.get(lane)?.path == before.get(lane)?.path
    and every other in 0..after.size { other == lane or identical(after[other], before[other]) }
}

// Whether it's `before` with one more entry, which is this line alone.
spec fn Lane.has_new_entry(
  self,
  before: Lane,
  time: Moment?,
  line: [u8],
  seen: MonotonicTime,
  is_sequel: Bool,
) -> Bool {
  entry = @waiting.last() else return false
  identical(@waiting.items(), before.waiting.items() + [entry])
    and entry.time == time
    and entry.text == line
    and entry.is_sequel == is_sequel
    and entry.began == seen
    and entry.seen == seen
}

// Whether it's `before` with this line added to its last entry.
spec fn Lane.has_longer_entry(self, before: Lane, line: [u8], seen: MonotonicTime) -> Bool {
  entry = @waiting.last() else return false
  shorter = before.waiting.last() else return false
  identical(@waiting.items(), before.waiting.items()[..before.waiting.size - 1] + [entry])
    and entry.time == shorter.time
    and entry.text == shorter.text + line
    and entry.is_sequel == shorter.is_sequel
    and entry.began == shorter.began
    and entry.seen == seen
}

// Whether the lane has an entry to offer that's complete, as far as anyone can tell.
spec fn Lane.is_settled(self, hold: Hold, now: MonotonicTime) -> Bool {
  if @waiting.size != 1 { return @waiting.size > 1 and @supply is not :behind }
  match @supply {
    :ended => true
    :quiet => now - @waiting[0].seen >= hold / 10
    :mid_line => now - @waiting[0].seen >= hold
    :unread | :behind => false
  }
}

// Whether some lane's next entry has been held for the limit.
pub spec fn Merger.is_overdue(self, now: MonotonicTime) -> Bool {
  any lane in @lanes {
    lane.waiting.size > 0 and lane.supply is not :behind and now - lane.waiting[0].seen >= @hold
  }
}

// Whether some strand's unread bytes could change what its lane offers next.
pub spec fn Merger.awaits_reading(self) -> Bool {
  any lane in @lanes { lane.supply is :unread and lane.waiting.size < 2 }
}

// The order of the stream: no time before any time, then by time, by arrival and by lane.
spec fn is_in_order(first: Entry, first_lane: Int, second: Entry, second_lane: Int) -> Bool {
  if first.time == second.time {
    return first.seen < second.seen or (first.seen == second.seen and first_lane <= second_lane)
  }

  first.time is none or (first.time is some(a) and second.time is some(b) and a < b)
}

pub fn Merger.new(hold: Hold) -> Merger {
  claim result.hold == hold and result.lanes.is_empty() and result.released.size == 0

  Merger { hold, lanes: [], frontier: none }
}

// The lanes from there on move up by one.
pub fn Merger.insert_lane(edit self, lane: Size, path: ProofOnly<Text>) {
  require lane <= @lanes.size
  claim identical(@lanes, (old @lanes)[..lane] + [@lanes[lane]] + (old @lanes)[lane..])
  claim @lanes[lane].is_empty() and @lanes[lane].last_time is none and @lanes[lane].path == path

  @lanes.insert(lane, Lane { path, waiting: Deque(), supply: :quiet, last_time: none })
}

// The lanes after it move down by one.
pub fn Merger.remove_lane(edit self, lane: Size) {
  require lane < @lanes.size and @lanes[lane].is_empty()
  proved require lane < @lanes.size and @lanes[lane].is_empty()
  claim identical(@lanes, (old @lanes)[..lane] + (old @lanes)[lane + 1..])

  _ = @lanes.remove(lane)
}

pub fn Merger.set_supply(edit self, lane: Size, supply: Supply) {
  require lane < @lanes.size
  claim identical(@lanes[lane], Lane { ..(old self).lanes[lane], supply })
  claim differ_only_at(lane, old @lanes, @lanes)

  @lanes[lane].supply = supply
}

// Adds a line that begins an entry.
pub fn Merger.begin(edit self, lane: Size, time: Moment?, line: [u8], seen: MonotonicTime) {
  require lane < @lanes.size
  claim @lanes[lane].pending() == (old self).lanes[lane].pending() + line
  claim differ_only_at(lane, old @lanes, @lanes)

  spec before = (old self).lanes[lane]
  claim @lanes[lane].has_new_entry(before, time, line, seen, is_sequel: false)
  claim @lanes[lane].supply == before.supply

  @lanes[lane].push(Entry { time, text: line, is_sequel: false, began: seen, seen })
}

// Adds a line that belongs to the lane's latest entry.
pub fn Merger.join(edit self, lane: Size, line: [u8], seen: MonotonicTime) {
  require lane < @lanes.size
  claim @lanes[lane].pending() == (old self).lanes[lane].pending() + line
  claim differ_only_at(lane, old @lanes, @lanes)

  // The line stays in its entry, unless that has been released or has grown for 1 MiB or 10
  // seconds. Even then it keeps the entry's time.
  spec before = (old self).lanes[lane]
  claim if before.waiting.last() is some(entry)
      and entry.text.size < 1 << 20
      and seen - entry.began < 10s {
    @lanes[lane].has_longer_entry(before, line, seen)
  } else {
    @lanes[lane].has_new_entry(before, before.last_time, line, seen, is_sequel: true)
  }

  claim @lanes[lane].supply == before.supply

  @lanes[lane].join(line, seen)
}

// Returns the next entry to print, or none if it's too soon to say which that is.
pub fn Merger.release(edit self, now: MonotonicTime) -> Release? {
  // What's released is the front of its lane, and nothing else is lost, repeated or moved.
  claim if result is some(next) {
    next.lane < @lanes.size
      and differ_only_at(next.lane, old @lanes, @lanes)
      and next.entry.text + @lanes[next.lane].pending() == (old self).lanes[next.lane].pending()
  } else {
    identical(self, old self)
  }

  // It leaves whole, with the time that it was given, and only once it seems to be complete.
  claim if result is some(next) and (old self).lanes.get(next.lane) is some(before) {
    before.is_settled(@hold, now)
      and identical([next.entry] + @lanes[next.lane].waiting.items(), before.waiting.items())
      and @lanes[next.lane].last_time == before.last_time
      and @lanes[next.lane].supply == before.supply
  }

  // An entry is late exactly when a later one has gone before it.
  claim if result is some(next) {
    if next.entry.time is some(time) {
      @released == old @released + [time]
        and next.is_late == any past in old @released { past > time }
    } else {
      @released == old @released and not next.is_late
    }
  }

  // Silence never keeps an entry waiting past the limit.
  claim if result is none and not @awaits_reading() { not @is_overdue(now) }

  // Nothing waits at all once every log has ended or has a complete entry to offer.
  claim if result is none
      and every lane in @lanes { lane.waiting.size > 1 or lane.supply is :ended | :behind } {
    every lane in @lanes { lane.waiting.size == 0 or lane.supply is :behind }
  }

  // A silent log is waited for until some entry reaches the limit.
  claim if result is not none {
    (every lane in old @lanes { lane.waiting.size > 0 or lane.supply is :ended | :behind })
      or (old self).is_overdue(now)
  }

  // An entry never overtakes one that's complete and at the front of its lane.
  claim if result is some(next) {
    every at, lane in old @lanes {
      if lane.is_settled(@hold, now) { is_in_order(next.entry, next.lane, lane.waiting[0], at) }
    }
  }

  // So the merger itself makes an entry late only if that may still be growing.
  claim if result is some(next) and next.entry.time is some(time) {
    every lane in old @lanes {
      if lane.waiting.size > 0
          and lane.supply is not :behind
          and lane.waiting[0].time is some(other)
          and other < time {
        lane.waiting.size == 1
          and lane.supply is :quiet | :mid_line
          and now - lane.waiting[0].seen < @hold
      }
    }
  }

  // A backlog is always waited for.
  claim if (old self).awaits_reading() { result is none }

  if not @may_release(now) { return none }
  lane = try @earliest_ready(now)
  entry = @lanes[lane].pop()
  is_late = entry.time is not none and is_before(entry.time, @frontier)
  if is_before(@frontier, entry.time) { @frontier = entry.time }
  if entry.time is some(time) { @released = proof_only(@released + [time]) }
  Release { lane, entry, is_late }
}

// Returns when the next entry's hold runs out, or none if nothing is waiting.
pub fn Merger.next_deadline(self) -> MonotonicTime? {
  claim (result is none)
    == every lane in @lanes { lane.waiting.size == 0 or lane.supply is :behind }

  // Sleeping until then is never too long, and never too short. A very long hold outlasts the
  // clock.
  claim if result is some(deadline) {
    every now: MonotonicTime {
      if now < MonotonicTime.distant_future() { @is_overdue(now) == (now >= deadline) }
    }
  }

  @lanes
    .filter_map(lane => if lane.has_offer() { lane.waiting[0].seen + @hold } else { none })
    .min()
}

// Only silence has a time limit. A log with unread bytes is always waited for, so that a backlog is
// merged exactly, however long that takes.
fn Merger.may_release(self, now: MonotonicTime) -> Bool {
  if @lanes.any(lane => lane.needs_reading()) { return false }
  @lanes.any(lane => lane.has_waited(@hold, now)) or @lanes.all(lane => lane.is_decided())
}

// Entries with the same time go in the order they were seen, and then in the order of their lanes.
fn Merger.earliest_ready(self, now: MonotonicTime) -> Size? {
  claim @is_earliest(result, @lanes.size, now)

  var earliest: Size? = none
  for at, lane in @lanes {
    invariant @is_earliest(earliest, at, now)

    if not lane.is_ready(@hold, now) { continue }
    if earliest is some(best) and not lane.waiting[0].precedes(@lanes[best].waiting[0]) { continue }
    earliest = at
  }

  earliest
}

// Whether no ready entry in the first `count` lanes comes before the chosen lane's.
spec fn Merger.is_earliest(self, choice: Size?, count: Int, now: MonotonicTime) -> Bool {
  best = choice else return every at in 0..count { not @lanes[at].is_ready(@hold, now) }
  best < count and @lanes[best].is_ready(@hold, now) and every at in 0..count {
    if @lanes[at].is_ready(@hold, now) {
      is_in_order(@lanes[best].waiting[0], best, @lanes[at].waiting[0], at)
    }
  }
}

fn Entry.precedes(self, other: Entry) -> Bool {
  if @time == other.time { @seen < other.seen } else { is_before(@time, other.time) }
}

// Having no time comes before every time, so that such an entry never blocks the rest of its log.
fn is_before(first: Moment?, second: Moment?) -> Bool {
  later = second else return false
  earlier = first else return true
  earlier < later
}

pub fn Lane.is_empty(self) -> Bool { @waiting.is_empty() }

// Only then does it matter whether the log is quiet or in the middle of a line.
pub fn Lane.has_one_entry(self) -> Bool { @waiting.size == 1 }

fn Lane.has_offer(self) -> Bool { @waiting.size > 0 and @supply is not :behind }

// Whether the merge can't go on until more of this log has been read.
pub fn Lane.needs_reading(self) -> Bool { @supply is :unread and not @is_decided() }

// Whether no further line could change what this lane offers next.
fn Lane.is_decided(self) -> Bool { @waiting.size > 1 or @supply is :ended | :behind }

fn Lane.has_waited(self, time: Duration, now: MonotonicTime) -> Bool {
  @has_offer() and now - @waiting[0].seen >= time
}

// An entry that seems to be in the middle of being written is passed over. It's better for a stack
// trace to be late than to be torn.
fn Lane.is_ready(self, hold: Hold, now: MonotonicTime) -> Bool {
  if @is_decided() { return @has_offer() }
  @has_waited(if @supply is :mid_line { hold } else { hold / 10 }, now)
}

fn Lane.push(edit self, take entry: Entry) {
  claim @pending() == (old self).pending() + (old entry).text

  @last_time = entry.time
  @waiting.push_back(entry)
}

fn Lane.join(edit self, line: [u8], seen: MonotonicTime) {
  claim @pending() == (old self).pending() + line

  if edit @waiting.last() is some(entry) and entry.has_room(seen) {
    entry.text.extend(line)
    entry.seen = seen
  } else {
    @push(Entry { time: @last_time, text: line, is_sequel: true, began: seen, seen })
  }
}

fn Entry.has_room(self, now: MonotonicTime) -> Bool {
  @text.size < piece_bytes and now - @began < piece_time
}

fn Lane.pop(edit self) -> Entry {
  require @waiting.size > 0
  claim identical(result, (old self).waiting[0])
  claim result.text + @pending() == (old self).pending()

  @waiting.pop_front() else panic("the lane has an entry")
}
