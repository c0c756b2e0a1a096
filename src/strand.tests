import system { FakeDisk }
import zone
import ./dating { Style }

with Fs, Disk, FileInfo, FileControl = FakeDisk.new()

fn open_strand(now: MonotonicTime) -> Strand {
  source = Source.open("a.log")
  dater = Dater(Style { zone: zone.Zone.new_utc() })
  var strand = Strand { name: source.name, label: "a.log", dater }
  strand.tails.push(Tail(source, now))
  strand.tails[0].set_standing(:original)
  strand
}

test "a truncation is a failure just if it takes bytes that were seen and not read" {
  now = MonotonicTime.distant_past()
  writer = io.open_to_write("a.log")
  writer.add("one\n")
  var strand = open_strand(now), warnings = Warnings()
  expect strand.refresh_tail(0, now, edit warnings) == :intact

  is_read = each(true, false)
  if is_read { expect strand.read(edit warnings)?.lines == "one\n".bytes }
  writer.resize(0)
  expect strand.refresh_tail(0, now, edit warnings) == :truncated
  strand.report_losses(edit warnings)
  expect warnings.has_failure == not is_read
}

test "one failed call doesn't close a renamed file that its service may still write to" {
  now = MonotonicTime.distant_past()
  io.save("a.log", "")
  var strand = open_strand(now), warnings = Warnings()
  io.rename("a.log", "a.old")
  expect strand.refresh_tail(0, now, edit warnings) == :intact

  FileInfo.stat_of.answer_next(:failed(:other))
  expect strand.close_abandoned(now + 1h, edit warnings).is_empty()
}

test "a quiet file is closed silently only if it's deleted or its successor is in use" {
  (is_deleted, successor) = (each(false, true), each("", "new\n"))
  (refresh_fails, check_fails) = (each(false, true), each(false, true))
  now = MonotonicTime.distant_past()
  io.save("a.log", "")
  var strand = open_strand(now), warnings = Warnings()
  if is_deleted { io.remove("a.log") } else { io.rename("a.log", "a.old") }
  io.save("a.log", successor)
  strand.tails.push(Tail(Source.open("a.log"), now + 1h))
  expect strand.refresh_tail(1, now + 1h, edit warnings) == :intact

  if refresh_fails { Disk.stat_file.answer_next(:failed(:other)) }
  expect strand.refresh_tail(0, now + 1h, edit warnings) == :intact
  expect warnings.has_failure == refresh_fails
  if check_fails and successor.is_empty() { FileInfo.stat_of.answer_next(:failed(:other)) }
  is_closed = not strand.close_abandoned(now + 1h, edit warnings).is_empty()

  is_done_with = is_deleted or not successor.is_empty()
  if is_closed { expect is_done_with or warnings.has_failure }

  // A deleted file on a network disk fails every call.
  if is_done_with and (refresh_fails or not check_fails) { expect is_closed }
}
