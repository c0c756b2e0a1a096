import system { FakeDisk }
import zone
import ./dating { Style }

with Fs, Disk, FileInfo, FileControl = FakeDisk.new()

pub fn open_strand(now: MonotonicTime) -> Strand {
  source = Source.open("a.log")
  dater = Dater(Style { zone: zone.Zone.new_utc() })
  var strand = Strand { name: source.name, label: "a.log", dater }
  strand.tails.push(Tail(source, now))
  strand.tails[0].set_standing(:original)
  strand
}

test "a truncation is a failure just if it takes bytes that were seen and not read" {
  now = MonotonicTime.distant_past()
  writer = io.open_to_write("a.log")
  writer.add("one\n")
  var strand = open_strand(now), warnings = Warnings()
  expect strand.refresh_tail(0, now, edit warnings) == :intact

  is_read = each(true, false)
  if is_read { expect strand.read(edit warnings)?.lines == "one\n".bytes }
  writer.resize(0)
  expect strand.refresh_tail(0, now, edit warnings) == :truncated
  strand.report_losses(edit warnings)
  expect warnings.has_failure == not is_read
}
