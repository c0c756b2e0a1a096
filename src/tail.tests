import file_details
import system { FakeDisk }

with Fs, Disk, FileInfo, FileControl = FakeDisk.new()

test "a line counts as seen when its ending was, however much later it's read" {
  start = MonotonicTime.distant_past()
  io.save("a.log", "one\ntw")
  var tail = Tail(io.open("a.log"), start)
  tail.refresh(start)
  file_details.append("a.log", "o\nthr", 0o644)
  tail.refresh(start + 1s)

  expect tail.read() == Batch { lines: "one\n".bytes, seen: start }
  expect tail.read() == Batch { lines: "two\n".bytes, seen: start + 1s }
  expect tail.unread_bytes() == 0 and tail.unfinished_line() == "thr".bytes
}
