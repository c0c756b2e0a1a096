import file_details
import system { FakeDisk }

with Fs, Disk, FileInfo, FileControl = FakeDisk.new()

test "a line counts as seen when its ending was, however much later it's read" {
  start = MonotonicTime.distant_past()
  io.save("a.log", "one\ntw")
  var tail = Tail(Source.open("a.log"), start)
  tail.set_standing(:original)
  tail.refresh(start)
  file_details.append("a.log", "o\nthr", 0o644)
  tail.refresh(start + 1s)

  expect tail.read() == Batch { lines: "one\n".bytes, seen: start }
  expect tail.read() == Batch { lines: "two\n".bytes, seen: start + 1s }
  expect tail.unread_bytes() == 0 and tail.unfinished_line() == "thr".bytes
}

test "only what a file had when it was marked is old, however soon the rest is seen" {
  now = MonotonicTime.distant_past()
  io.save("a.log", "one\ntw")
  var tail = Tail(Source.open("a.log"), now)
  tail.set_standing(:original)
  tail.refresh(now)
  tail.mark_old()
  file_details.append("a.log", "o\n", 0o644)
  tail.refresh(now)

  expect tail.read() == Batch { lines: "one\n".bytes, seen: now, is_old: true }
  expect tail.read() == Batch { lines: "two\n".bytes, seen: now, is_old: false }
}

test "a file that's refilled after it was refreshed isn't read from the middle" {
  now = MonotonicTime.distant_past()
  writer = io.open_to_write("a.log")
  var tail = Tail(Source.open("a.log"), now)
  tail.set_standing(:original)
  for line in ["one\n", "two\n"] {
    writer.add(line)
    tail.refresh(now)
  }

  if each(true, false) { _ = tail.read() }
  writer.write_at(0, "something else\n")
  expect tail.read() fails bookmark.Truncated {}
}

test "lines that have turned to NULs since the refresh aren't passed over" {
  now = MonotonicTime.distant_past()
  hole = each(0, 100, 17_000, 70_000)
  writer = io.open_to_write("a.log")
  writer.write_at(hole, "one\n")
  var tail = Tail(Source.open("a.log"), now)
  tail.set_standing(:original)
  tail.refresh(now)

  writer.resize(0)
  writer.write_at(hole + 4, "two\n")
  expect tail.read() fails bookmark.Truncated {}
}
