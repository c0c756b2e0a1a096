// The doubt about the line's timestamp, which has to be at 01:00:02 if it's a calendar's.
fn doubt(line: Str) -> Int? {
  found = try find(line, stamps.parse)
  if found.stamp is :calendar(written) { expect written.since_midnight == 3602s }
  found.doubt
}

test "a timestamp is found where logs put it" {
  line = each(
    "2027-01-06 01:00:02 hello",
    "[2027-01-06 01:00:02] hello",
    " INFO [main thread] 2027-01-06 01:00:02 hello",
    "WARN[2027-01-06T01:00:02Z] hello",
    "I, [2027-01-06T01:00:02 #12]  INFO -- : hello",
    "<34>1 2027-01-06T01:00:02Z host su",
    "<34>Jan  6 01:00:02 host su",
    "1:M 06 Jan 2027 01:00:02 * Ready",
    `db.example - frank [06/Jan/2027:01:00:02 +0000] "GET / HTTP/1.1" 200`,
    `level=info msg="due on 2027-01-09 09:00:00 \" or so" ts=2027-01-06T01:00:02Z`,
    `time="2027-01-06T01:00:02Z" level=info`,
    `{"job":{"time":"2027-01-09T09:00:00Z"},"msg":"time","time": "2027-01-06T01:00:02Z"}`,
    `{"msg":"a \"}\" b","ts":1799214394.5}`,
  )
  expect doubt(line) == 0
}

test "prose before a timestamp raises doubt, and so does a bare number" {
  expect doubt("Error: expired on 2027-01-06 01:00:02") == 3
  expect doubt("1799214394 hello") == 1
}

test "lines with no timestamp of their own" {
  line = each(
    "",
    "\t2027-01-06 01:00:02",
    "  2027-01-06 01:00:02",
    "Caused by: token expired on 2027-01-06 01:00:02",
    "order 1799214394",
    "expires=2027-01-06T01:00:02Z",
    `{"job":{"time":"2027-01-06T01:00:02Z"}}`,
  )
  expect doubt(line) is none
}

test "a damaged line never panics or hangs" (position: u8, byte: u8?) {
  for whole in [
    `[a] b="c\"" = ts="2027-01-06 01:00:02"`,
    `{"a\"":{},"ts": "2027-01-06 01:00:02"}`,
  ] {
    var line = copy whole.bytes
    index = Int(position) % line.size
    if byte is some(other) { line[index] = other } else { line.truncate(index) }
    _ = find(line, stamps.parse)
  }
}
