import system { FakeDisk }
import zone
import ./dating { Style }

with Fs, Disk, FileInfo, FileControl = FakeDisk.new()

data Outcome { lines: Text, has_failure: Bool }

// Follows a log that's copied and truncated while part of it is still unread, as a backlog is. Each
// number is a count of the first bytes of `text`. The log then goes on with `next`.
fn rotated(text: Str, read: Int, copied: Int, seen: Int, next: Str) -> Outcome {
  now = MonotonicTime.distant_past()
  writer = io.open_to_write("a.log")
  source = Source.open("a.log")
  dater = Dater(Style { zone: zone.Zone.new_utc() })
  var strands = [Strand { name: source.name, label: "a.log", dater }]
  var rotation = Rotation(), warnings = Warnings(), lines = List<u8>()
  var lookout: Lookout? = none
  strands[0].tails.push(Tail(source, now))

  writer.add(text[..read])
  rotation.refresh(edit strands, edit lookout, now, edit warnings)
  while strands[0].read(edit warnings) is some(batch) { lines.extend(batch.lines) }
  writer.add(text[read..seen])
  rotation.refresh(edit strands, edit lookout, now, edit warnings)

  io.save("a.log.1", text[..copied])
  writer.resize(0)
  writer.write_at(0, next)
  rotation.refresh(edit strands, edit lookout, now, edit warnings)
  while strands[0].read(edit warnings) is some(batch) { lines.extend(batch.lines) }
  Outcome { lines: lines.utf8_lossy(), has_failure: warnings.has_failure }
}

test "a line that was seen after the copy was made is reported as lost" {
  expect rotated("one\ntwo\nsix\n", read: 4, copied: 8, seen: 12, next: "ten\n")
    == Outcome { lines: "one\ntwo\nten\n", has_failure: true }
}

test "each byte that was seen is read or reported, and no line is joined across a gap" {
  // Only the start has a capital. A log that begins again with all that it held has just grown.
  text = "One\ntwo\nsix\n"
  read = each(1..=text.size)
  seen = each(read..=text.size)
  copied = each(0..=text.size)
  kept = max(read, copied)
  written = max(seen, copied)

  // No time passes here, so only the size shows a change.
  next = "{text[written..]}a longer line\n"

  is_lost = kept < written
  whole_end = (text[..kept].find_last('\n') else -1) + 1
  lines = text[..if is_lost { whole_end } else { kept }] + next
  expect rotated(text, read, copied, seen, next) == Outcome { lines, has_failure: is_lost }
}
