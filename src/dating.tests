fn moment(text: Str) -> Moment { time.parse(text) else panic("the test's time is valid") }
fn utc() -> Style { Style { zone: zone.Zone.new_utc() } }

fn berlin() -> Style {
  Style { zone: zone.parse_posix("CET-1CEST,M3.5.0,M10.5.0/3") else panic("the rule is valid") }
}

// Each line's time, or ? for an entry with none, or + for a continuation.
fn roles(take style: Style, lines: [Str], now: Str = "2027-01-06T12:00:00Z") -> Text {
  var dater = Dater(style), shown = List<Text>()
  for line in lines {
    shown.push(match dater.role_of(line, moment(now)) {
      :begins(some(at)) => zone.format("%FT%T%.f", at)
      :begins(none) => "?"
      :continues => "+"
    })
  }

  shown.join(" ")
}

test "a trace continues its entry, even where it quotes a time or an id" {
  lines = [
    "2027-01-06 10:00:00 ERROR failed",
    "Traceback (most recent call last):",
    "  2027-01-06 10:00:01",
    "",
    "ValueError: 2026-01-01 00:00:00 has passed",
    "1234567890",
    "2027-01-06 10:00:02 INFO next",
  ]
  expect roles(utc(), lines) == "2027-01-06T10:00:00 + + + + + 2027-01-06T10:00:02"
}

test "a change of layout is picked up at its second line" {
  lines = ["2027-01-06 10:00:00 start", "web 2027-01-06 10:00:01 a", "web 2027-01-06 10:00:02 b"]
  expect roles(utc(), lines) == "2027-01-06T10:00:00 + 2027-01-06T10:00:02"
}

test "before any timestamp, an unindented line is an entry" {
  expect roles(utc(), ["banner", "panic", "\tat main", "2027-02-30 10:00:00"]) == "? ? + ?"
}

test "the offset corrects every style, and the zone only those that have none" {
  lines = ["1799229600", "2027-01-06 10:00:00.25", "2027-01-06 10:00:00-01:00"]
  expect roles(Style { ..berlin(), offset: -1.5s }, lines)
    == "2027-01-06T09:59:58.500 2027-01-06T08:59:58.750 2027-01-06T10:59:58.500"
}

test "a missing year is the latest that fits" {
  lines = ["Feb 29 01:00:00", "Dec 31 23:59:59", "Jan  1 00:00:01"]
  expect roles(utc(), lines, now: each("2026-12-31T23:59:59Z", "2027-01-06T12:00:00Z"))
    == "2024-02-29T01:00:00 2026-12-31T23:59:59 2027-01-01T00:00:01"
}

test "time keeps going forward when the clocks go back" {
  lines = ["2026-10-25 02:50:00", "2026-10-25 02:49:59", "2026-10-25 02:30:00"]
  expect roles(berlin(), lines) == "2026-10-25T00:50:00 2026-10-25T00:49:59 2026-10-25T01:30:00"
  expect roles(berlin(), lines[..1], now: "2026-10-25T01:50:01Z") == "2026-10-25T01:50:00"
}

test "a slow request doesn't move its log into an hour that's yet to be repeated" {
  lines = ["2026-10-25 02:20:00", "2026-10-25 02:18:00", "2026-10-25 02:20:01"]
  expect roles(berlin(), lines, now: "2026-10-25T00:20:01Z")
    == "2026-10-25T00:20:00 2026-10-25T00:18:00 2026-10-25T00:20:01"
}

type Lag = Int where 0 <= it < 30  // in minutes

test "a live log is dated exactly on the night that the clocks go back" (lags: List<Lag>) {
  var dater = Dater(berlin())
  change = moment("2026-10-25T01:00:00Z")
  for minutes in -90..90 {
    now = change + 1m * minutes
    lag = if lags.is_empty() { 0 } else { lags[(minutes + 90) % lags.size] }
    written = now - 1m * lag
    line = berlin().zone.format("%F %T\n", written)
    expect (now, dater.role_of(line, now)) == (now, Role.begins(written))
  }
}

test "a time in the far future begins an entry, but isn't believed" {
  lines = ["9999-12-31 23:59:60", "trace", "0000-01-01 00:00:00", "2027-01-06 10:00:00"]
  expect roles(utc(), lines) == "? + 0000-01-01T00:00:00 2027-01-06T10:00:00"
}

test "no offset causes a panic" (offset: Duration) {
  _ = roles(Style { ..berlin(), offset }, ["Jan  1 00:00:01", "2027-01-06 10:00:00"])
}

test "a format of the operator's may leave out the year" {
  style = Style { ..utc(), format: Format.of("%m-%d %T%.f") }
  expect roles(style, ["02-29 10:00:00.000123 x", "01-06 10:00:001"])
    == "2024-02-29T10:00:00.000123 +"
}

test "a format of the operator's may have the brackets around the time" {
  style = Style { ..utc(), format: Format.of("[%d.%m.%Y %T]") }
  expect roles(style, ["[06.01.2027 10:00:00] up"]) == "2027-01-06T10:00:00"
}

test "a format reads what it writes, whatever punctuation is around the time" {
  written = moment("2027-01-06T10:00:00Z")
  marks = `!"#$&'()*+,-./:;<=>?@[\]^_{|}~`.char_list().map(mark => "{mark}")
  for opening in marks + ["", " [", `["`, "at=", `{"when":"`] {
    for closing in marks + [" "] {
      pattern = "{opening}%d.%m.%Y %T{closing}"
      style = Style { ..utc(), format: Format.of(pattern) else panic("{pattern} was refused") }
      for level in ["", "INFO "] {
        expect_time(style, "{level}{zone.format(pattern, written)}up", written, written)
      }
    }
  }
}

test "a byte order mark doesn't hide the first timestamp" {
  expect roles(utc(), ["\u{feff}2027-01-06 10:00:00"]) == "2027-01-06T10:00:00"
}

// An entry with this word before its time is placed by that time, and so are those around it.
fn expect_placed(word: Str, among: Str, gap: Str) {
  lines = [
    "{among}{gap}2027-01-06 10:00:00",
    "{word}{gap}2027-01-06 10:00:01",
    "\tat Db.query(Db.java:7)",
    "{among}{gap}2027-01-06 10:00:02",
  ]
  expect roles(utc(), lines.map(line => line[..]))
    == "2027-01-06T10:00:00 2027-01-06T10:00:01 + 2027-01-06T10:00:02"
}

type Capital = u8 where 'A' <= it <= 'Z'
type Capitals = List<Capital> where it.size > 0

test "an entry is placed by its own time, whatever its level in capitals" (letters: Capitals) {
  level = letters.map(letter => "{Char(letter)}").join("")
  for service in ["", "web ", "API ", "[main] "] {
    for gap in [" ", "[", ": ", " | ", " db ", " DB "] {
      expect_placed("{service}{level}", among: "{service}INFO", gap)
    }
  }
}

table Level | word: Str {
  short     | "ERR"
  info      | "INFO"
  error     | "error"
  severe    | "SEVERE:"
  critical  | "CRITICAL"
}

type Width = Size where 9 <= it <= 12
type Indent = Size where 2 <= it <= 8

test "levels may be right-aligned, and a trace may still quote a log line" (
  entries: List<(Level, Level, Indent)>,
  width: Width?,
) {
  var lines = List<Text>()
  for (level, quoted, indent) in entries {
    lines.push("{level.word.pad_start(width else 0)} 2027-01-06 10:00:00 failed")

    // An indented quote from this log, and one with a tab.
    quote = "{quoted.word.pad_start(width else 0)} 2027-01-06 11:00:00 cause"
    lines += [" ".repeat(indent) + quote, "\t{quote}"]
  }

  expect roles(utc(), lines.map(line => line[..]))
    == entries.map(_ => "2027-01-06T10:00:00 + +").join(" ")
}

test "a level may be numbered, marked as short, or one of syslog's" {
  level = each("DEBUG2", "ERR.", "ERR!", "err", "crit", "alert", "emerg", "panic")
  expect_placed(level, among: "info", gap: " ")
}

test "an entry is placed by its own time, whatever its client" (v4: [u8; 4], v6: [u16; 8]) {
  dotted = v4.map(part => "{part}").join(".")
  groups = v6.map(group => Int(group).hex(1))
  full = groups.join(":")
  short = "{groups[0]}::{groups[7]}"
  for address in [dotted, full, full.upper_ascii(), short, "::ffff:{dotted}", "{short}%eth0"] {
    for client in ["{address}", "{address}:443", "[{address}]:443"] {
      for gap in [" ", " [", ", ", " - - ["] { expect_placed(client, among: "10.0.1.2:443", gap) }
    }
  }
}

test "a name beside a level counts the same in capitals as in lower case" {
  words = each("INFO DB", "DB INFO", "ERR DB", "DB ERR", "DB E", "API A")
  expect_placed(words, among: "INFO cache", gap: " ")
}

test "prose isn't taken for a level or an address" {
  words = each("VALID UNTIL", "SQL ERROR:", "ORA-20001:", "panic:", "added", "std::bad_cast:")
  lines = ["2027-01-06 10:00:00", "{words} 2027-01-06 11:00:00"]
  expect roles(utc(), lines.map(line => line[..])) == "2027-01-06T10:00:00 +"
}

test "an entry is placed by its own time at every hour, in every style" {
  date = each(
    "2027-01-05 ",
    "2027-01-05T",
    "2027/01/05 ",
    "Jan  5 ",
    "Tue Jan 05 ",
    "[05/Jan/2027:",
    "05 Jan 2027 ",
    "05-Jan-2027 ",
    "E0105 ",
    `time="2027-01-05 `,
    `{"time":"2027-01-05 `,
  )
  for hour in 0..24 {
    for written in [hour.zero_pad(2), "{hour}".pad_start(2), "{hour}"] {
      expect roles(utc(), ["{date}{written}:12:00"]) == "2027-01-05T{hour.zero_pad(2)}:12:00"
    }
  }
}

type Year = Int where 2002 <= it <= 2064  // Unix time is read only within these.
type Month = Int where 1 <= it <= 12
type Day = Int where 1 <= it <= 31
type Hour = Int where 0 <= it < 24
type Sixtieth = Int where 0 <= it < 60
type Digit = Int where 0 <= it <= 9
type Places = Size where it <= 9

// A time as a wall clock shows it.
data Reading {
  year: Year,
  month: Month,
  day: Day,
  hour: Hour,
  minute: Sixtieth,
  second: Sixtieth,
  decimals: [Digit; 9],
}

// Every offset that's in use, in minutes.
const offsets = [
  -720, -660, -600, -570, -540, -480, -420, -360, -300, -240, -210, -180, -150, -120, -60, 0, 60,
  120, 180, 210, 240, 270, 300, 330, 345, 360, 390, 420, 480, 525, 540, 570, 600, 630, 660, 720,
  765, 780, 825, 840,
]

// Patterns for strftime, with ~ for the fraction. The library writes them, so that they share no
// code with the parser.
const with_offset = [
  "%FT%T~%:z up",
  "%FT%T~%z up",
  "%F %T~%:z up",
  "%F %T~ %z CET up",
  "%F %T~ GMT%z up",
  "%F %I:%M:%S~ %p %:z up",
  "<34>1 %FT%T~%:z host up",
  `10.0.1.2 - - [%d/%b/%Y:%T~ %z] "GET /" 200`,
  `level=info ts=%FT%T~%:z msg=up`,
  `time="%FT%T~%:z" level=info`,
  `{"msg":"up","@timestamp":"%FT%T~%:z"}`,
]

const in_utc = [
  "%FT%T~Z up",
  "%F %T~ UTC up",
  "%a %b %e %T~ GMT %Y up",
  "%a %b %e %I:%M:%S~ %p UTC %Y up",
  "%a %d %b %Y %I:%M:%S~ %p UTC: up",
]

const in_local_time = [
  "%FT%T~ up",
  "INFO [%F %T~] up",
  "%F %k:%M:%S~ up",
  "%Y/%m/%d %T~ [error] up",
  "[%a %b %d %T~ %Y] [core:error] up",
  "1:M %d %b %Y %T~ * up",
  "%d-%b-%Y %T~ INFO up",
  "%b %e %T~ host up",
  "%b %d %T~ host up",
  "E%m%d %T~ 12 a.go:1] up",
  "I%Y%m%d %T~ 12 a.cc:1] up",
  "%F %I:%M:%S~ %p up",
  "[%F %-I:%M:%S~%p] up",
  "%b %e %l:%M:%S~ %p: up",
  "%a %b %e %T~ CEST %Y up",
  "%a %b %e %I:%M:%S~ %p EST %Y: up",
  "%a %b %d %T~ +03 %Y up",
]

fn fixed_zone(minutes: Int) -> zone.Zone {
  rule = "XXX{if minutes > 0 { "-" } else { "" }}{minutes.abs() / 60}:{minutes.abs() % 60}"
  zone.parse_posix(rule) else panic("the rule is valid")
}

test "any time is read back exactly, in every style" (
  reading: Reading,
  places: Places,
  choice: u8,
  correction_ms: i16,
  age_in_days: u8,
) {
  Reading { year, month, day, hour, minute, second, decimals } = reading
  date = time.Date.of(year, month, day) else time.Date.of(year, month, 28) else panic("it exists")
  offset = offsets[Int(choice) % offsets.size]
  local = fixed_zone(offset)
  whole = date.start_of_day() + 1h * hour + 1m * (minute - offset) + 1s * second

  digits = decimals[..places].map(digit => "{digit}").join("")
  nanos = digits.pad_end(9, '0')
  correction = 1ms * correction_ms
  exact = whole + 1us * (nanos[..6].to_int() else panic("they're digits")) + correction
  now = exact + 24h * age_in_days

  // A timestamp that names its offset is read under another zone's clock.
  for point in [".", ","] {
    fraction = if places == 0 { "" } else { "{point}{digits}" }
    for (patterns, written_in, read_in) in [
      (with_offset[..], local, berlin().zone),
      (in_utc[..], utc().zone, local),
      (in_local_time[..], local, local),
    ] {
      for pattern in patterns {
        line = written_in.format(pattern.replace("~", fraction), whole)
        expect_time(Style { zone: read_in, offset: correction }, line, now, exact)
      }
    }
  }

  // An offset that follows GMT may be as short as it can be.
  minutes = if offset % 60 == 0 { "" } else { ":{offset.abs() % 60}" }
  short = "GMT{if offset < 0 { "-" } else { "+" }}{offset.abs() / 60}{minutes}"
  expect_time(berlin(), local.format("%F %T {short} up", whole), whole, whole)

  // A year that's written is read, however long ago it was.
  for pattern in in_utc[..] + in_local_time[..] {
    if not pattern.contains("%Y") and not pattern.contains("%F") { continue }
    expect_time(utc(), zone.format(pattern.replace("~", ""), whole), whole + 24h * 1000, whole)
  }

  seconds = whole.seconds()
  in_units = "{seconds}{nanos[..places.round_up(3)]}"
  for number in [in_units, "{seconds}.{digits}".trim_suffix(".")] {
    for line in ["{number} up", "[{number}] up", "ts={number} msg=up", "\{\"ts\":{number}}"] {
      expect_time(Style { zone: local, offset: correction }, line, now, exact)
    }
  }
}

fn expect_time(take style: Style, line: Str, now: Moment, expected: Moment) {
  var dater = Dater(style)
  expect (line, dater.role_of("{line}\n", now)) == (line, Role.begins(expected))
}

test "every offset that's in use is read on the days around a new year and a leap day" {
  for text in ["2026-12-31T23:59:59Z", "2027-01-01T00:00:00Z", "2024-02-29T12:00:00Z"] {
    for offset in offsets {
      local = fixed_zone(offset)
      for pattern in with_offset[..] + in_local_time[..] {
        line = local.format(pattern.replace("~", ""), moment(text))
        expect_time(Style { zone: local }, line, moment(text), moment(text))
      }
    }
  }
}

table Failure | heading: Str                     | is_named_as_exception: Bool {
  python      | "ValueError:"                    | true
  java        | "java.io.IOException: slot"      | true
  cause       | "Caused by: app.StoreException:" | true
  javascript  | "Error:"                         | false
  custom      | "SlotTaken:"                     | false
  second_line | "slot"                           | false
}

table Layout | entry: Str                    | is_deep: Bool {
  plain      | "2027-01-06 10:00:00"         | false
  level      | "ERRO[2027-01-06 10:00:00]"   | false
  json       | `{"ts":1799229600}`           | false
  epoch      | "1799229600"                  | true
  service    | "web 2027-01-06 10:00:00"     | true
  host       | "box web 2027-01-06 10:00:00" | true
}

test "a chained exception stays whole, whatever dates it quotes" (chain: List<(Failure, i16)>) {
  for layout in Layout.all {
    for frame in ["\tat Db.query(Db.java:7)", "", "#0 db.php(7)"] {
      var lines: List<Text> = [layout.entry]
      for (failure, minutes) in chain {
        // Where entries have their timestamps as deep, only the name can show that one is quoted.
        if layout.is_deep and not failure.is_named_as_exception { continue }
        lines.push("{failure.heading} {moment("2027-01-06T10:00:00Z") + 1m * minutes} is taken")
        lines.push(frame)
      }

      marks = "+ ".repeat(lines.size - 1)
      lines.push(layout.entry)
      expect roles(utc(), lines.map(line => line[..]))
        == "2027-01-06T10:00:00 {marks}2027-01-06T10:00:00"
    }
  }
}

test "an exception may quote a line of an access log" {
  quote = `ValueError: 10.0.1.2 - - [06/Jan/2027:11:00:00 +0000] "GET /" 200`
  expect roles(utc(), ["2027-01-06 10:00:00", quote]) == "2027-01-06T10:00:00 +"
}

test "a log may start with a deeper layout or change to one, even within a second" {
  words = each("web", "web:", "box web ERR", "Error:", "DbError:")
  old_entry = "2027-01-06 10:00:00"
  entry = "{words} 2027-01-06 10:00:01"
  expect roles(utc(), [entry, "", entry]) == "2027-01-06T10:00:01 + 2027-01-06T10:00:01"
  expect roles(utc(), [old_entry, "", entry, entry, "", entry])
    == "2027-01-06T10:00:00 + + 2027-01-06T10:00:01 + 2027-01-06T10:00:01"
}

test "dates in the past aren't a change of layout" {
  quote = "slot 2027-01-06 09:00:00"
  expect roles(utc(), ["2027-01-06 10:00:00", quote, quote]) == "2027-01-06T10:00:00 + +"
}

// What a client may send. Servers escape a quotation mark, but not all of them do.
const user_parts = [
  "t=1000000000",
  "ts=2001-09-09T01:46:40Z",
  "1000000000",
  "2001-09-09 01:46:40",
  "Sep  9 01:46:40",
  "[09/Sep/2001:01:46:40 +0000]",
  "[2001-09-09 01:46:40",
  "2001-02-30 01:46:40",
  "Juan de la Cruz",
  "ValueError:",
  "INFO",
  "10.0.1.2",
  `\"GET /\" 200`,
  `\x22`,
  `a="`,
  "[",
  "]",
  "-",
  "\{",
  "é",
  "",
]

type UserPart = Size where it < user_parts.size
type User = List<UserPart> where it.size <= 5

// A layout has ~ for the user name and @ for the time. It's sure if it has an address and a dash.
table Access | layout: Str                             | is_sure: Bool {
  common     | `6.6.6.6 - ~ [@] "GET /" 401`           | true
  ipv6       | `2001:db8::ab - ~ [@] "GET /" 401`      | true
  virtual    | `shop.example:443 ::1 - ~ [@] "-" 400`  | true
  forwarded  | `6.6.6.6, 10.0.1.2 - ~ [@] "GET /" 401` | true
  container  | `web | 6.6.6.6 - ~ [@] "GET /" 401`     | true
  with_host  | `6.6.6.6 - ~ [@] a.example "GET /" 401` | true
  host_name  | `pc7.example - ~ [@] "GET /" 401`       | false
  localhost  | `localhost - ~ [@] "GET /" 401`         | false
  both_named | `a.example:80 pc7 - ~ [@] "GET /" 401`  | false
  with_ident | `6.6.6.6 frank ~ [@] "GET /" 401`       | false
}

test "an access log's line is an entry at its own time, whatever the client sent" (
  user: User,
  agent: User,
) {
  (name, rest) = (words_of(user), words_of(agent))
  for access in Access.all {
    // With a lone dash after a date, it's just like a line of `app.proxy` in the next test.
    if not access.is_sure and "{name} ".cut_text("01:46:40").1?.contains(" - ") == true { continue }
    lines = ["-", name, "-"].map(text => {
      access.layout.replace("@", "06/Jan/2027:10:00:00 +0000").replace("~", text)
        + " 0 \"-\" \"{rest} \""
    })

    expect roles(utc(), lines.map(line => line[..]))
      == "2027-01-06T10:00:00 2027-01-06T10:00:00 2027-01-06T10:00:00"
  }
}

fn words_of(parts: User) -> Text { parts.map(part => user_parts[part]).join(" ") }

test "an entry that quotes a request keeps its own time" {
  start = each(
    "~",
    "INFO - ~",
    "CRIT - ~",
    "app.proxy - ~ -",
    "web - INFO - ~ -",
    "10.0.1.2 ~",
    "10.0.1.2 INFO ~",
    "level=info ts=~",
  )

  client = each("", "6.6.6.6 - - ", "6.6.6.6 - t=1000000000 ")
  own = start.replace("~", "2027-01-06T10:00:00")
  lines = ["{own} up", "{own} {client}[09/Sep/2001:01:46:40 +0000] \"GET /\" 200", "{own} up"]
  expect roles(utc(), lines.map(line => line[..]))
    == "2027-01-06T10:00:00 2027-01-06T10:00:00 2027-01-06T10:00:00"
}

test "a trace that quotes a request stays whole" {
  start = each(
    "ValueError: 6.6.6.6 - t=1000000000",
    "Caused by: a bad line 6.6.6.6 - -",
    "Error: request failed - could not parse",
    "\t6.6.6.6 - -",
  )

  quote = "{start} [06/Jan/2027:11:00:00 +0000] \"GET /\" 200"
  expect roles(utc(), ["2027-01-06 10:00:00", quote]) == "2027-01-06T10:00:00 +"
}
