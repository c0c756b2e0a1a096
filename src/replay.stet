// Reads the spans that a survey found in one log's files, and merges them by time. A span isn't
// touched until its first entry is next, so only those that overlap are in memory together.
import ./dating { Dater }
import ./grep { Candidate, Grep, Passage }
import ./head { without_hole }
import ./lines
import ./piece { LineReader, Piece, Place }
import ./sieve { Line, Sieve }
import ./survey { Span }
import ./warnings { Warnings }
import ./window { Window }

// A span that's being read, or is waiting its turn.
type Run {
  piece: Size,
  reader: LineReader,
  end: Place,
  dater: Dater,
  sieve: Sieve = Sieve(),
  candidate: Candidate = Candidate(),
  due: Moment?,            // its span's
  first_time: Moment?,     // until its first line has been read
  carried: List<u8> = [],  // half a line from earlier pieces
  ready: Deque<Line> = Deque(),
}

pub type Replay {
  runs: List<Run> = [],
  unread: Int = 0,
  window: Window = Window {},
  now: Moment = Moment.epoch(),
}

pub fn Replay.empty() -> Replay { Replay {} }

// `now` has to be the survey's, so that each line is read the same way again.
pub fn Replay.new(spans: [Span], window: Window, now: Moment) -> Replay {
  runs = spans.map(span => Run {
    piece: span.start.piece,
    reader: LineReader(span.start.offset),
    end: span.end,
    dater: span.dater,
    due: span.due,
    first_time: span.time,
  })

  Replay { runs, unread: spans.sum(span => span.kept_bytes), window, now }
}

// A run has to be read once more to find that it has ended.
pub fn Replay.unread_bytes(self) -> Int {
  if @runs.is_empty() { 0 } else { max(@unread, 1) }
}

// Returns the next lines, which may be none even though there are more. Entries without the text
// are dropped before the merge, where they could put others out of order. A span's last entry is
// passed on regardless, since the text may be in a line that's yet to be written.
pub fn Replay.read(
  edit self,
  edit pieces: [Piece],
  edit warnings: Warnings,
  grep: Grep? = none,
) -> List<Line> {
  at = @earliest(except: none) else return []
  rival = @earliest(except: at).map(other => @rank(other))
  edit run = @runs[at]
  if run.ready.is_empty() {
    has_more = run.read_on(edit pieces, @window, grep, @now, edit @unread) catch e {
      warnings.failure(e.message)
      false
    }

    if not has_more {
      _ = @runs.remove(at)
      return []
    }
  }

  var next = List<Line>()
  while not run.ready.is_empty() and not (rival is some(rank) and rank < (run.next_time(), at)) {
    next.push(run.ready.pop_front() else panic("there's a line ready"))
  }

  next
}

fn Replay.earliest(self, except: Size?) -> Size? {
  var best: Size? = none
  for at in 0..@runs.size {
    if at != except and (best is not some(other) or @rank(at) < @rank(other)) { best = at }
  }

  best
}

// The older file goes first on a tie.
fn Replay.rank(self, at: Size) -> (Int, Size) { (@runs[at].next_time(), at) }

// In microseconds. A run that may be in the middle of an entry comes before any other.
fn Run.next_time(self) -> Int {
  if @ready.first()?.role is some(:begins(some(time))) { return time.micros() }
  if @first_time is not none and @due is some(time) { time.micros() } else { Int.min_value() }
}

// Returns false at the end of the span.
fn Run.read_on(
  edit self,
  edit pieces: [Piece],
  window: Window,
  grep: Grep?,
  now: Moment,
  edit unread: Int,
) -> Bool {
  is_last = @piece == @end.piece
  limit = if is_last { @end.offset } else { Int.max_value() }
  whole = @reader.next(edit pieces[@piece], limit) else {
    if is_last {
      @push(replace(edit @candidate, Candidate()).held)
      return not @ready.is_empty()
    }

    @carried.extend(@reader.half_line())
    @piece += 1
    @reader = LineReader(0)
    return true
  }

  lines.each_line(whole, raw => {
    text = replace(edit @carried, []) + without_hole(raw)
    role = if @first_time.take() is some(time) { :begins(time) } else { @dater.role_of(text, now) }
    if not @sieve.keeps(window, role, is_old: true) { return }
    unread -= text.size
    wanted = grep else return @ready.push_back(Line { role, text })
    if @candidate.feed(wanted, role, text) is some(passage) { @push(passage) }
  })

  true
}

fn Run.push(edit self, passage: Passage) {
  passage.each_line((role, text) => @ready.push_back(Line { role, text }))
}
