// Reads a log's history through once, oldest first, to find where the window's entries are. Only
// that shows which entry a file's first lines continue, and any entry may be out of order.
import ./dating { Dater }
import ./grep { Grep }
import ./head { without_hole }
import ./lines
import ./piece { LineReader, Piece, Place }
import ./sieve { Sieve }
import ./window { Window }

// From a file's first entry in the window to the end of its last, which may be in a later file.
pub data Span {
  start: Place,
  end: Place,
  time: Moment,  // of its first line
  dater: Dater,  // as it was after that line
  kept_bytes: Int,
  due: Moment? = none,  // the time of its first entry that --grep doesn't leave out
}

// Half a line at the end of a file.
pub data Cut { start: Place, text: List<u8> }

pub type Survey {
  pub readonly window: Window,
  pub readonly dater: Dater,
  pub readonly sieve: Sieve = Sieve(),
  grep: Grep?,
  now: Moment,
  pub readonly spans: List<Span> = [],
  pub readonly cut: Cut? = none,
  pub readonly entry_piece: Size? = none,  // where the latest entry began
}

pub fn Survey.new(window: Window, take dater: Dater, now: Moment, grep: Grep? = none) -> Survey {
  Survey { window, dater, grep, now }
}

// Reads the next piece's whole lines, and returns the half line that's left. If the last cut turns
// out to have no ending, it's passed to `on_dead_end`.
pub fn Survey.read(edit self, edit pieces: [Piece], at: Size, on_dead_end: fn([u8])) -> Cut {
  var reader = LineReader(0)
  while reader.next(edit pieces[at]) is some(whole) {
    var offset = reader.end_of_lines() - whole.size
    lines.each_line(whole, raw => {
      line = without_hole(raw)
      start = Place { piece: at, offset }
      offset += raw.size
      end = Place { piece: at, offset }
      if @join(line[..line.size - 1], edit pieces[..at], on_dead_end) is some(cut) {
        @note(cut.text + line, cut.start, end)
      } else {
        @note(line, start, end)
      }
    })
  }

  pieces[at].end_at(reader.position())
  Cut { start: Place { piece: at, offset: reader.end_of_lines() }, text: reader.half_line() }
}

// Holds a piece's last half line for the next piece to finish.
pub fn Survey.carry(edit self, take half: Cut, edit pieces: [Piece], on_dead_end: fn([u8])) {
  if half.text.is_empty() { return }
  @cut = match @join(half.text, edit pieces[..half.start.piece], on_dead_end) {
    some(cut) => Cut { start: cut.start, text: cut.text + half.text }
    none => half
  }
}

// What follows a file that wasn't read to its end belongs to an entry that isn't known.
pub fn Survey.skip_gap(edit self, on_dead_end: fn([u8])) {
  if @cut.take() is some(cut) { on_dead_end(cut.text) }
  @sieve.lose_track()
}

// Returns the cut, if this is the rest of its line. Otherwise it's dropped from the earlier pieces.
fn Survey.join(edit self, rest: [u8], edit earlier: [Piece], on_dead_end: fn([u8])) -> Cut? {
  cut = try @cut.take()
  if @dater.is_rest_of(cut.text, rest) { return cut }
  for at in cut.start.piece..earlier.size {
    earlier[at].end_at(if at == cut.start.piece { cut.start.offset } else { 0 })
  }

  on_dead_end(cut.text)
  none
}

fn Survey.note(edit self, line: [u8], start: Place, end: Place) {
  role = @dater.role_of(line, @now)
  if role is :begins(_) { @entry_piece = start.piece }
  if not @sieve.keeps(@window, role, is_old: true) { return }
  if role is :begins(some(time)) and @spans.last()?.start.piece != start.piece {
    @spans.push(Span { start, end, time, dater: @dater, kept_bytes: 0 })
  }

  edit span = @spans.last() else panic("an old line is kept only in an entry that has a time")
  span.end = end
  span.kept_bytes += line.size
  if span.due is none and (@grep?.matches(line) else true) { span.due = @dater.previous }
}
