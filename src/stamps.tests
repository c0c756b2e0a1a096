fn shown(text: Str) -> Text {
  stamp = parse(text) else return "none"
  match stamp {
    :epoch(moment) => "{moment.micros()}"
    :calendar(written) => {
      year = if written.year is some(known) { "{known}" } else { "?" }
      offset = if written.offset is some(known) { "{known / 1m}" } else { "?" }
      "{year}-{written.month}-{written.day} {written.since_midnight} {offset}"
    }
  }
}

test "each style" {
  expect shown("2027-01-06T01:00:02.123456789Z x") == "2027-1-6 3602.123456s 0"
  expect shown("2027-01-06 01:00:02,5 INFO") == "2027-1-6 3602.5s ?"
  expect shown("2027/01/06 01:00:02 [error]") == "2027-1-6 3602s ?"
  expect shown("Jan  6 01:00:02 2024 rows") == "?-1-6 3602s ?"
  expect shown("Dec 16 01:00:02 host") == "?-12-16 3602s ?"
  expect shown("Wed Jan 06 01:00:02.25 2027]") == "2027-1-6 3602.25s ?"
  expect shown("Wed Jan  6 01:00:02 UTC 2027") == "2027-1-6 3602s 0"
  expect shown("06/Jan/2027:01:00:02 -0800]") == "2027-1-6 3602s -480"
  expect shown("06 Jan 2027 01:00:02.123 * Ready") == "2027-1-6 3602.123s ?"
  expect shown("E0106 01:00:02.000007 12 a.go:1]") == "?-1-6 3602.000007s ?"
  expect shown("I20270106 01:00:02.000007 12 a.cc:1]") == "2027-1-6 3602.000007s ?"
}

test "an epoch time in any unit" {
  text = each("1799214394.123", "1799214394123 x", "1799214394123000,", "1799214394123000999")
  expect shown(text) == "1799214394123000"
}

test "a zone is told from a message" {
  expect shown("2027-01-06 01:00:02+05:30") == "2027-1-6 3602s 330"
  expect shown("2027-01-06 01:00:02-03: x") == "2027-1-6 3602s -180"
  expect shown("2027-01-06 01:00:02 GMT+0100") == "2027-1-6 3602s 60"
  message = each("-12 degrees", "+1234 rows", "-10000", "UTCx", "Zoe", "- INFO")
  expect shown("2027-01-06 01:00:02 {message}") == "2027-1-6 3602s ?"
}

test "PM and a year are told from a message" {
  message = each("PM2 started", "PM-7 closed", "PM.Scheduler", "pm started", "P")
  expect shown("2027-01-06 01:00:02 {message}") == "2027-1-6 3602s ?"
  expect shown("2027-01-06 00:00:02 PM") == "2027-1-6 2s ?"
  count = each("INFO 2048 bytes", "INFO 1024 bytes", "PID 20270", "rows 2027")
  expect shown("Wed Jan  6 01:00:02 {count}") == "?-1-6 3602s ?"
}

test "what isn't a timestamp" {
  text = each("", "2027-01-06", "2027-01-06 25:00:00", "January", "9799214394", "1799214394abc")
  expect shown(text) == "none"
}

test "a damaged timestamp never panics" (position: u8, byte: u8?) {
  for whole in ["2027-01-06T01:00:02.1+05:30", "Wed Jan  6 01:00:02 2027", "1799214394.1"] {
    var text = copy whole.bytes
    index = Int(position) % text.size
    if byte is some(other) { text[index] = other } else { text.truncate(index) }
    _ = parse(text)
  }
}
