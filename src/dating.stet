// Decides which of a log's lines begin entries, and when those happened.
import time
import zone
import ./display
import ./lines
import ./locating { Found }
import ./stamps { Format, Stamp, Written }
import ./styles { Choice }

// No mistake about a zone explains a time that's further ahead than this. Believing one would make
// every entry after it late.
const max_lead = 26h

// How far times may disagree through ordinary drift, or because threads race to write.
const jitter = 1m

const byte_order_mark = "\u{feff}"

// What the operator knows about a log's timestamps.
pub data Style {
  zone: zone.Zone,             // for those that name none
  offset: Duration = 0s,       // added to each
  format: Format? = none,      // in place of the styles that are built in
  choice: Choice = Choice {},  // the options that all this came from
}

pub type Role = begins(Moment?) | continues

pub type Dater {
  pub readonly style: Style,
  pub readonly previous: Moment? = none,  // the latest entry's time, if it was believed
  usual_doubt: Int? = none,  // the doubt about the latest timestamp that began an entry
  rejected_doubt: Int? = none,  // the same, for one on the latest line that didn't
  level_end: Int? = none,  // the column that its levels are right-aligned to, if they are
  pub readonly has_run_ahead: Bool = false,
}

pub fn Dater.new(take style: Style) -> Dater { Dater { style } }

pub fn Dater.set_style(edit self, take style: Style) { @style = style }

pub fn Dater.role_of(edit self, line: [u8], now: Moment) -> Role {
  // A frame never begins an entry, whatever it quotes. Nor does a deeper timestamp right after one.
  claim if (old self).is_frame(line) { result is :continues and @rejected_doubt is none }

  // In a log with right-aligned levels, an indented entry has its level in the same column.
  claim if line.starts_with("  ") and (old self).is_dated() and result is :begins(_) {
    old @level_end is not none and @level_end == old @level_end
  }

  claim if old @rejected_doubt is none and old @usual_doubt is some(usual) {
    if (old self).find(line) is some(found) and found.doubt > usual { result is :continues }
  }

  // A quote leaves no mark on the log's time or layout.
  claim if result is :continues {
    @previous == old @previous and @usual_doubt == old @usual_doubt and @level_end == old @level_end
  }

  // No time is believed that would make the next day's entries late.
  claim if result is :begins(some(time)) { time - now <= 26h }

  doubt_above = @rejected_doubt.take()
  if @find(line) is some(found) and @resolve(found.stamp, now) is some(moment) {
    if @is_own_timestamp(found.doubt, doubt_above, moment) {
      @usual_doubt = found.doubt
      @level_end = found.level_end else @level_end
      if moment - now > jitter { @has_run_ahead = true }
      if moment - now > max_lead { return :begins(none) }
      @previous = moment
      return :begins(moment)
    }

    @rejected_doubt = found.doubt
  }

  // Until a log shows a timestamp, indentation is all there is to go by.
  if not @is_dated() and not locating.is_indented(line) { :begins(none) } else { :continues }
}

// Whether the line is indented in a way that no padding of this log's levels explains.
spec fn Dater.is_frame(self, line: [u8]) -> Bool {
  line.starts_with("\t") or (line.starts_with("  ") and @is_dated() and @level_end is none)
}

// Whether any line so far has had a timestamp.
pub fn Dater.is_dated(self) -> Bool { @usual_doubt is not none }

// Returns a dater that knows the log's layout, for going over earlier lines.
pub fn Dater.rewound(self) -> Dater { Dater { ..self, previous: none, rejected_doubt: none } }

// Returns where the first entry in these lines would begin, if they came next.
pub fn Dater.first_entry_in(self, text: [u8], now: Moment) -> Size? {
  var trial = copy self
  lines.find_line(text, line => trial.role_of(line, now) is :begins(_))
}

// Whether a line has a timestamp at all, even one that would be taken for a quote.
pub fn Dater.sees_timestamp(self, line: [u8]) -> Bool { @find(line) is not none }

// Whether a line is the rest of one that was cut after `start`, and not a new entry.
pub fn Dater.is_rest_of(self, start: [u8], line: [u8]) -> Bool {
  if not @has_timestamp(line) { return true }

  // A cut before the timestamp leaves it in the rest. A service that was restarted in the middle of
  // a line would more likely begin the same way again.
  if @sees_timestamp(start) or line.starts_with(start) { return false }
  whole = start + line
  @has_timestamp(whole) and @time_of_day(whole) == @time_of_day(line)
}

// As it's written, so there's none for Unix time, whose last digits can look like another.
fn Dater.time_of_day(self, line: [u8]) -> Duration? {
  :calendar(written) = (try @find(line)).stamp else return none
  written.since_midnight
}

fn Dater.has_timestamp(self, line: [u8]) -> Bool {
  @find(line) is some(found) and found.doubt <= (@usual_doubt else found.doubt)
}

fn Dater.find(self, raw: [u8]) -> Found? {
  claim if @is_frame(raw) { result is none }
  claim if raw.starts_with("  ") and @is_dated() and result is some(found) {
    found.level_end == @level_end
  }

  line = raw.strip_prefix(byte_order_mark) else raw
  if line.has(display.escape) {
    @find_in_plain(display.without_colors(line))
  } else {
    @find_in_plain(line)
  }
}

fn Dater.find_in_plain(self, line: [u8]) -> Found? {
  // Spaces before a level are padding, and not indentation, if the log's entries are aligned so.
  level_end = locating.padded_level_end(line)
  is_aligned = level_end is not none and (level_end == @level_end or not @is_dated())
  found = try locating.find(if is_aligned { line.trim_start() } else { line }, text => @parse(text))
  Found { ..found, level_end }
}

fn Dater.parse(self, text: [u8]) -> Stamp? {
  if @style.format is some(format) { format.parse(text) } else { stamps.parse(text) }
}

// A timestamp that's deeper in its line than the log's usually are is just quoted in a trace. But
// if that happens on two adjacent lines while time moves on, the log's layout has changed. The
// messages of a chained exception have other lines between them.
fn Dater.is_own_timestamp(self, doubt: Int, doubt_above: Int?, moment: Moment) -> Bool {
  usual = @usual_doubt else return true
  doubt <= usual or (doubt_above == doubt and moment > (@previous else Moment.epoch()))
}

// Returns none for a date that doesn't exist.
fn Dater.resolve(self, stamp: Stamp, now: Moment) -> Moment? {
  written = match stamp {
    :epoch(moment) => return moment + @style.offset
    :calendar(calendar) => calendar
  }

  date = try date_of(written, now - @style.offset)
  wall = date.start_of_day() + written.since_midnight
  if written.offset is some(offset) { return wall - offset + @style.offset }

  whole = wall.round_down(1s)
  correction = (wall - whole) + @style.offset
  local = zone.LocalTime { date: time.date(whole), time: time.time_of_day(whole) }
  match @style.zone.to_moment(local) {
    :unique(moment) | :skipped(_, moment) => moment + correction
    :ambiguous(first, second) => @choose_pass(first + correction, second + correction, now)
  }
}

// When the clocks go back, an hour of local time passes twice.
fn Dater.choose_pass(self, first: Moment, second: Moment, now: Moment) -> Moment {
  if second - now > now - first { return first }  // It's too soon for the second.
  has_gone_back = @previous is some(previous) and previous - first > jitter
  if has_gone_back or (second - now).abs() <= jitter { second } else { first }
}

// A date with no year is the latest such date that isn't in the future.
fn date_of(written: Written, now: Moment) -> time.Date? {
  if written.year is some(year) { return time.Date.of(year, written.month, written.day) }
  latest = time.date(now + max_lead)

  // Leap days can be eight years apart.
  for years_ago in 0..=8 {
    date = time.Date.of(latest.year - years_ago, written.month, written.day) else continue
    if not date.is_after(latest) { return date }
  }

  none
}
