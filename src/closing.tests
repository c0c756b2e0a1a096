import io
import system { FakeDisk }
import ./strand { open_strand }
import ./tail { Source }

with Fs, Disk, FileInfo, FileControl = FakeDisk.new()

test "one failed call doesn't close a renamed file that its service may still write to" {
  now = MonotonicTime.distant_past()
  io.save("a.log", "")
  var strand = open_strand(now), warnings = Warnings()
  io.rename("a.log", "a.old")
  expect strand.refresh_tail(0, now, edit warnings) == :intact

  FileInfo.stat_of.answer_next(:failed(:other))
  expect close_abandoned(edit strand, now + 1h, edit warnings).is_empty()
}

test "a quiet file is closed silently only if it's deleted or its successor is in use" {
  (is_deleted, successor) = (each(false, true), each("", "new\n"))
  (refresh_fails, check_fails) = (each(false, true), each(false, true))
  now = MonotonicTime.distant_past()
  io.save("a.log", "")
  var strand = open_strand(now), warnings = Warnings()
  if is_deleted { io.remove("a.log") } else { io.rename("a.log", "a.old") }
  io.save("a.log", successor)
  strand.tails.push(Tail(Source.open("a.log"), now + 1h))
  expect strand.refresh_tail(1, now + 1h, edit warnings) == :intact

  if refresh_fails { Disk.stat_file.answer_next(:failed(:other)) }
  expect strand.refresh_tail(0, now + 1h, edit warnings) == :intact
  expect warnings.has_failure == refresh_fails
  if check_fails and successor.is_empty() { FileInfo.stat_of.answer_next(:failed(:other)) }
  is_closed = not close_abandoned(edit strand, now + 1h, edit warnings).is_empty()

  is_done_with = is_deleted or not successor.is_empty()
  if is_closed { expect is_done_with or warnings.has_failure }

  // A deleted file on a network disk fails every call.
  if is_done_with and (refresh_fails or not check_fails) { expect is_closed }
}
