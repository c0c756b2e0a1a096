fn entry(text: Str) -> merge.Entry {
  seen = MonotonicTime.distant_past()
  time = Moment.from_ms(1_799_229_600_007)
  merge.Entry { time, text: text.bytes, is_sequel: false, began: seen, seen }
}

fn shown(take what: merge.Entry, is_late: Bool = false, is_terminal: Bool = false) -> Text {
  var display = Display(zone.Zone.new_utc(), is_terminal), output = List<u8>()
  display.make_room_for("café")
  display.show(Release { lane: 0, entry: what, is_late }, "db", edit output)
  output.utf8_lossy()
}

test "each line has its label and its mark" {
  expect shown(entry("a\n\tb\n"), is_late: true)
    == "2027-01-06 10:00:00.007 LATE db   | a\n{no_time} LATE db   + \tb\n"
  expect shown(merge.Entry { ..entry("b\n"), is_sequel: true })
    == "2027-01-06 10:00:00.007      db   + b\n"
  expect shown(merge.Entry { ..entry("c\n"), time: none }) == "{no_time}      db   | c\n"
}

test "a pipe gets the bytes as they are, and a terminal gets no commands" {
  line = "\u{1b}[1;31mred\u{1b}[0m\t\u{1b}[2J\r\n"
  expect shown(entry(line)).ends_with("| {line}")
  expect shown(entry(line), is_terminal: true).ends_with("| red\t\u{fffd}[2J\n")
}
