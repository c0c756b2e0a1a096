// Reads the timestamp at the start of some bytes, in each of the styles that logs commonly use.
import time
import zone

// A timestamp as it was written, which may leave out its year and its zone.
pub data Written { year: Int?, month: Int, day: Int, since_midnight: Duration, offset: Duration? }

pub type Stamp = calendar(Written) | epoch(Moment)

// What's stepped over before a timestamp is looked for.
pub const separator = ascii_set(" \t|[]()<>\"")

const digit = ascii_set("0123456789")
const zone_letter = ascii_set_where(c => c is 'A'..='Z' | '0'..='9' | '+' | '-')
const after_half_day = ascii_set(" \t\r\n:,|])\"")
const months = ["Jan", "Feb", "Mar", "Apr", "May", "Jun", "Jul", "Aug", "Sep", "Oct", "Nov", "Dec"]
const weekdays = ["Mon", "Tue", "Wed", "Thu", "Fri", "Sat", "Sun"]

pub fn parse(text: [u8]) -> Stamp? {
  written = year_first(text) else month_first(text) else day_first(text) else glog(text)
  if written is some(found) { :calendar(found) } else { :epoch(try epoch(text)) }
}

// 2027-01-06T05:46:34.123Z, 2027-01-06 05:46:34,123 or 2027/01/06 05:46:34
fn year_first(text: [u8]) -> Written? {
  var input = Input { rest: text }
  year = try input.number(4)
  if not input.eat_one_of("-/") { return none }
  month = try input.number(2)
  if not input.eat_one_of("-/") { return none }
  day = try input.number(2)
  input.time_on(year, month, day)
}

// Jan  6 05:46:34, Wed Jan 06 05:46:34.123456 2027 or Wed Jan  6 05:46:34 CET 2027
fn month_first(text: [u8]) -> Written? {
  var input = Input { rest: text }
  weekday = input.name(weekdays)
  if weekday is not none and not input.eat(" ") { return none }
  month = try input.name(months)
  if not (input.eat("  ") or input.eat(" ")) { return none }
  day = try input.day()
  written = try input.time_on(none, month, day)

  // In syslog's style, a number after the time is part of the message.
  if weekday is none or not input.eat(" ") { return written }
  Written { ..written, year: input.number(4) else input.year_after_zone(weekday, month, day) }
}

// A level and a number look much like a zone and a year, so the year has to fit the weekday.
fn Input.year_after_zone(edit self, weekday: Int?, month: Int, day: Int) -> Int? {
  size = @rest.skip(0, zone_letter)
  @rest = @rest[size..]
  if size is not 3..=5 or not @eat(" ") { return none }
  year = try @number(4)
  if year is not 2000..=2099 or @is_in_word() { return none }
  if time.Date.of(year, month, day)?.weekday() == weekday { year } else { none }
}

// 06/Jan/2027:05:46:34 +0000, 06 Jan 2027 05:46:34.123 or 06-Jan-2027 05:46:34.123
fn day_first(text: [u8]) -> Written? {
  var input = Input { rest: text }
  day = try input.day()
  if not input.eat_one_of("/ -") { return none }
  month = try input.name(months)
  if not input.eat_one_of("/ -") { return none }
  year = try input.number(4)
  input.time_on(year, month, day)
}

// E0106 05:46:34.123456 or E20270106 05:46:34.123456
fn glog(text: [u8]) -> Written? {
  var input = Input { rest: text }
  if not input.eat_one_of("IWEF") { return none }
  year = if input.rest.skip(0, digit) == 8 { input.number(4) } else { none }
  month = try input.number(2)
  day = try input.number(2)
  input.time_on(year, month, day)
}

// Seconds, milliseconds, microseconds or nanoseconds since 1970, told apart by their length. Only
// the years 2001 to 2065 are read, since any other number is likelier to be an id.
fn epoch(text: [u8]) -> Moment? {
  size = text.skip(0, digit)
  if size is not 10 | 13 | 16 | 19 or text[0] is not '1' | '2' { return none }
  var input = Input { rest: text }
  seconds = try input.number(10)
  if size == 10 { _ = input.eat(".") }
  moment = Moment.from_seconds(seconds) + input.fraction()
  if input.is_in_word() { none } else { moment }
}

// A strptime pattern, for a style that isn't built in.
pub type Format { pattern: Text, has_year: Bool, max_bytes: Int }

// Returns none unless the pattern has a month, a day, an hour and a minute.
pub fn Format.of(given: Str) -> Format? {
  pattern = given[given.skip(0, separator)..]
  sample = Moment.from_seconds(1_000_000_000)  // 2001-09-09 01:46:40
  text = zone.format(pattern, sample)
  local = (try zone.parse(pattern, text)).local_time()
  if local.date.month != 9 or local.date.day != 9 { return none }
  if local.time.hour != 1 or local.time.minute != 46 { return none }

  // Other timestamps may have longer names than the sample's, and a fraction.
  Format { pattern, has_year: local.date.year == 2001, max_bytes: text.size + 24 }
}

// Reads the longest timestamp that the bytes start with.
pub fn Format.parse(self, bytes: [u8]) -> Stamp? {
  for end in reverse 1..=min(bytes.size, @max_bytes) {
    splits_word = [end - 1, end].all(at => Input { rest: bytes[at..] }.is_in_word())
    if bytes[end - 1].is_space() or splits_word { continue }
    text = bytes[..end].utf8() else continue

    // A leap year stands in for a missing one, so that any day can be read.
    found = if @has_year {
      zone.parse(@pattern, text)
    } else {
      zone.parse("%Y {@pattern}", "2000 {text}")
    }

    parsed = found else continue
    local = parsed.local_time()
    return :calendar(Written {
      year: if @has_year { local.date.year } else { none },
      month: local.date.month,
      day: local.date.day,
      since_midnight: 1ms * local.time.ms_since_midnight() + 1us * (parsed.extra_nanos / 1000),
      offset: parsed.offset.map(seconds => 1s * seconds),
    })
  }

  none
}

data Input { rest: [u8] }

fn Input.eat(edit self, word: Str) -> Bool {
  @rest = @rest.strip_prefix(word) else return false
  true
}

fn Input.eat_one_of(edit self, choices: Str) -> Bool {
  if @rest.is_empty() or not choices.bytes.has(@rest[0]) { return false }
  @rest = @rest[1..]
  true
}

fn Input.is_in_word(self) -> Bool {
  @rest.first() is some(next) and (next.is_letter() or next.is_digit())
}

fn Input.number(edit self, size: Size) -> Int? {
  value = try (try @rest.slice(0, size)).parse_digits(10)
  @rest = @rest[size..]
  value
}

fn Input.day(edit self) -> Int? { @number(2) else @number(1) }

// An hour before ten may be padded with a zero, a space or nothing.
fn Input.hour(edit self) -> Int? {
  if @eat(" ") { @number(1) } else { @number(2) else @number(1) }
}

// Returns the name's position, counting from 1.
fn Input.name(edit self, names: [Str]) -> Int? {
  // Every word before a timestamp comes here, and few begin with a capital, as the names do.
  if @rest.first() is not some('A'..='Z') { return none }
  for index, name in names {
    if @eat(name) { return index + 1 }
  }

  none
}

// Reads the digits after a decimal point, to the nearest microsecond below.
fn Input.fraction(edit self) -> Duration {
  size = @rest.skip(0, digit)
  var total = 0s, place = 100ms
  for byte in @rest[..size] {
    total += place * Int(byte - '0')
    place /= 10
  }

  @rest = @rest[size..]
  total
}

// Reads the time of day that follows a date, and its zone if it has one.
fn Input.time_on(edit self, year: Int?, month: Int, day: Int) -> Written? {
  if not @eat_one_of("T :") { return none }
  hour = try @hour()
  if not @eat(":") { return none }
  minute = try @number(2)
  if not @eat(":") { return none }
  second = try @number(2)
  if hour > 23 or minute > 59 or second > 60 { return none }
  fraction = if @eat_one_of(".,") { @fraction() } else { 0s }
  since_midnight = 1h * @hour_of_day(hour) + 1m * minute + 1s * second + fraction

  var ahead = Input { rest: @rest }
  offset = ahead.offset()
  if offset is not none { @rest = ahead.rest }
  Written { year, month, day, since_midnight, offset }
}

// Reads AM or PM if one follows, and returns the hour as a 24-hour clock has it.
fn Input.hour_of_day(edit self, hour: Int) -> Int {
  word = @rest.strip_prefix(" ") else @rest
  if hour is not 1..=12 or word is not ['A' | 'P', 'M', ..] { return hour }
  if word.get(2) is some(next) and not after_half_day.has(next) { return hour }
  @rest = word[2..]
  hour % 12 + if word[0] == 'P' { 12 } else { 0 }
}

// After a space, only what can't be mistaken for the start of a message is taken for a zone.
fn Input.offset(edit self) -> Duration? {
  if @eat("Z") { return 0s }
  is_apart = @eat(" ")
  is_named = @eat("UTC") or @eat("GMT")
  is_west = @rest.starts_with("-")
  if not @eat_one_of("+-") {
    return if is_named and not @is_in_word() { 0s } else { none }
  }

  hours = try (@number(2) else if is_named { @number(1) } else { none })
  if @rest.get(1) is some('0'..='9') { _ = @eat(":") }
  minutes = @number(2)
  if is_apart and not is_named and minutes is none { return none }
  if hours > 14 or (minutes else 0) is not 0 | 30 | 45 or @is_in_word() { return none }
  size = 1h * hours + 1m * (minutes else 0)
  if is_west { -size } else { size }
}
