import system { FakeDisk }
import zone
import ./dating { Style }
import ./tail { Source }

with Fs, Disk, FileInfo, FileControl = FakeDisk.new()

test "a truncation is a failure just if it takes bytes that were seen and not read" {
  now = MonotonicTime.distant_past()
  writer = io.open_to_write("a.log")
  writer.add("one\n")
  source = Source.open("a.log")
  dater = Dater(Style { zone: zone.Zone.new_utc() })
  var log = FollowedLog { name: source.name, label: "a.log", dater }
  var warnings = Warnings()
  log.tails.push(Tail(source, now))
  log.tails[0].set_standing(:original)
  expect log.refresh_tail(0, now, edit warnings) == :intact

  is_read = each(true, false)
  if is_read { expect log.read(edit warnings)?.lines == "one\n".bytes }
  writer.resize(0)
  expect log.refresh_tail(0, now, edit warnings) == :truncated
  log.report_losses(edit warnings)
  expect warnings.has_failure == not is_read
}
