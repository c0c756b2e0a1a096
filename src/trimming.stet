// Knows a log again after its start has been cut off, as by `tail -n 100 a.log > t; mv t a.log`.
import io
import ./bookmark { recent_bytes }
import ./contents { Contents }
import ./dating { Dater }
import ./strand { Strand }
import ./warnings { Warnings }

// If a file that hasn't been read yet is what's left of the log, skips the part that it had before.
// The old file is still followed, since a service that has it open goes on writing there.
pub fn skip_what_was_kept(edit strand: Strand, at: Size, edit warnings: Warnings) {
  tail = strand.tails[at]
  source = tail.source else return
  if not tail.is_original() or tail.bookmark.position > 0 { return }
  if source.name.path != strand.name.path { return }
  old_at = strand.tails[..at].find_last_where(older => older.bookmark.position > 0) else return
  before = strand.tails[old_at]
  trimmed = tail.contents() else panic("it has a file")
  end = end_of_kept(trimmed, before.bookmark.recent, strand.dater) else return

  // The old contents may go on past what was read. If they're gone, the rest is read from this
  // file. Otherwise it's read from the old one, so whatever this one has of it is skipped too.
  position = before.bookmark.position
  most = min(before.bookmark.size - position, tail.bookmark.size - end)
  var rest_kept = most, skipped = end
  if before.contents() is some(untrimmed) {
    rest_kept = contents.common_size(untrimmed, position, trimmed, end, most) catch io.Error(e) {
      warnings.failure(e.unquoted())  // Newer lines don't wait for the old file to answer.
      0
    }

    skipped += rest_kept
  }

  strand.tails[at].skip_to_line_at(skipped)
  strand.tails[old_at].mark_kept(position + rest_kept)
}

// Returns where the bytes that were read last end in a file, if it's a trimmed copy of their log.
fn end_of_kept(file: Contents, recent: [u8], dater: Dater) -> Int? {
  last_time = try dater.previous
  if recent.size < recent_bytes { return none }

  var first = dater.rewound()
  now = Clock.now()
  _ = file.find_line(line => first.role_of(line, now) is :begins(some(_)))
  if (try first.previous) >= last_time { return none }
  end = try file.end_of_only(recent)

  // Those bytes may all be frames, which another entry could have as well.
  var last = dater.rewound()
  _ = file.up_to(end).find_line(line => {
    if line.ends_with("\n") { _ = last.role_of(line, now) }
    false
  })

  if last.previous == last_time { end } else { none }
}
