fn berlin() -> zone.Zone {
  zone.parse_posix("CET-1CEST,M3.5.0,M10.5.0/3") else panic("it's a valid rule")
}

fn utc(text: Str) -> Moment { time.parse("{text}Z") else panic("it's a valid time") }

// It's already the 5th in Berlin.
fn edge_at(text: Str, edge: Edge) -> Moment? {
  parse_time(text, edge, berlin(), utc("2025-03-04T23:30:00"))
}

test "each way to write a time" {
  for (text, expected) in [
    ("2025-03-04 10:00", "2025-03-04T09:00:00"),
    ("2025-03-04T10:00:07", "2025-03-04T09:00:07"),
    ("2025-03-04 10:00:07.25", "2025-03-04T09:00:07.25"),
    ("2025-03-04 10:00:07,000250", "2025-03-04T09:00:07.00025"),
    ("2025-03-04 10:00Z", "2025-03-04T10:00:00"),
    ("2025-03-04T10:00:07.000250999-05:30", "2025-03-04T15:30:07.00025"),
    ("2025-03-04 10:00 +0200", "2025-03-04T08:00:00"),
    ("2025-07-04", "2025-07-03T22:00:00"),
    ("10:00", "2025-03-05T09:00:00"),
    ("9:00:30", "2025-03-05T08:00:30"),
    ("10:00Z", "2025-03-05T10:00:00"),
    ("15m", "2025-03-04T23:15:00"),
    ("1d2h", "2025-03-03T21:30:00"),
  ] {
    expect edge_at(text, each(Edge.all)) == utc(expected)
  }
}

test "a repeated hour means the wider window, and a skipped one the jump" {
  expect edge_at("2025-10-26 02:30", :since) == utc("2025-10-26T00:30:00")
  expect edge_at("2025-10-26 02:30", :until) == utc("2025-10-26T01:30:00")
  expect edge_at("2025-03-30 02:{each("00", "30")}", each(Edge.all)) == utc("2025-03-30T01:00:00")
}

test "what isn't a time" {
  wrong = each(
    "",
    "yesterday",
    "15",
    "-15m",
    "25:00",
    "10:60",
    "10:00 pm",
    "2025-02-30",
    "2025-063",
    "2025-03",
    "2025-03-04 10",
    "2025-03-04Z",
    "2025-03-04 10:00x",
  )

  expect edge_at(wrong, :since) is none
}

test "a window has its start, and not its end" {
  (start, end) = (utc("2025-03-04T10:00:00"), utc("2025-03-04T10:10:00"))
  window = Window { since: start, until: end }
  expect window.has(start) and window.has(end - 1us)
  expect not window.has(start - 1us) and not window.has(end)
}

test "a window can't be empty" {
  expect Window.read(
    "10:00",
    each("10:00", "09:00"),
    berlin(),
    Moment.epoch(),
  ) fails InvalidWindow { .. }
}
