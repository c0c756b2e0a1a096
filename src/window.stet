// The stretch of time that --since and --until ask for.
import time
import zone

pub data Window { since: Moment? = none, until: Moment? = none }

pub data InvalidWindow { message: Text }

type Edge = since | until

const digit = ascii_set("0123456789")

// Returns none if neither option was given.
pub fn Window.read(since: Text?, until: Text?, local: zone.Zone, now: Moment) -> Window? {
  claim if succeeds and result is some(window) {
    (window.since is none) == (since is none)
      and (window.until is none) == (until is none)
      and if window.since is some(start) and window.until is some(end) { start < end }
  }

  claim if succeeds { (result is none) == (since is none and until is none) }

  if since is none and until is none { return none }
  start = read_edge(since, :since, local, now)
  end = read_edge(until, :until, local, now)
  if start is some(first) and end is some(second) and first >= second {
    fail InvalidWindow { message: "--since has to be before --until" }
  }

  Window { since: start, until: end }
}

pub fn Window.has(self, moment: Moment) -> Bool {
  (@since is not some(since) or moment >= since) and (@until is not some(until) or moment < until)
}

fn read_edge(given: Text?, edge: Edge, local: zone.Zone, now: Moment) -> Moment? {
  claim if succeeds { (result is none) == (given is none) }

  text = try given
  moment = parse_time(text, edge, local, now) else fail InvalidWindow {
    message: "--{edge.name}: {text} isn't a time, such as 2025-03-04 10:00, 10:00 or 15m",
  }

  moment
}

fn parse_time(text: Str, edge: Edge, local: zone.Zone, now: Moment) -> Moment? {
  if text.bytes is not ['0'..='9', ..] { return none }
  if time.parse_duration(text) is some(ago) { return now - ago }

  parsed = try zone.parse_iso8601(try with_date_and_time(text, local.to_local(now).date))
  match parsed.moment_in(local) {
    :unique(moment) => moment
    :ambiguous(first, second) => if edge is :since { first } else { second }
    :skipped(before, _) => local.next_change(before)
  }
}

// ISO 8601 has other forms, such as 2025-063, that are likelier to be mistakes.
fn with_date_and_time(text: Str, today: time.Date) -> Text? {
  if has_form(text, "0:00") { return "{today} 0{text}" }
  if has_form(text, "00:00") { return "{today} {text}" }
  if has_form(text, "0000-00-00") and text.size == 10 { return "{text} 00:00" }
  if has_form(text, "0000-00-00 00:00") or has_form(text, "0000-00-00T00:00") { return text }
  none
}

// Whether the text begins like the form, in which 0 stands for any digit.
fn has_form(text: Str, form: Str) -> Bool {
  if text.size < form.size { return false }
  for at, wanted in form.bytes {
    if text[at] != wanted and not (wanted == '0' and digit.has(text[at])) { return false }
  }

  true
}
