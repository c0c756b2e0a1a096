// Decides when a file that no longer matches is closed.
import ./strand { Strand }
import ./tail { Tail }
import ./warnings { Warnings }

// A service goes on writing to a rotated file until it reopens its log, and its old workers may do
// so for longer.
pub const linger = 5m

// Removes the files that their writers seem to be done with, so that their space can be freed.
pub fn close_abandoned(
  edit strand: Strand,
  now: MonotonicTime,
  edit warnings: Warnings,
  is_succeeded: Bool = false,
) -> List<Tail> {
  var closed = List<Tail>()
  for at in reverse 0..strand.tails.size {
    if is_abandoned(strand, at, now, is_succeeded) {
      strand.report_unfinished_line(strand.tails[at], edit warnings)
      closed.push(strand.tails.remove(at))
    }
  }

  closed
}

// Until something is written to its successor, a renamed file may still be the one in use.
fn is_abandoned(strand: Strand, at: Size, now: MonotonicTime, is_succeeded: Bool) -> Bool {
  tail = strand.tails[at]
  if tail.unread_bytes() > 0 or now - tail.last_active < linger { return false }

  // On a network disk, a file that has been deleted gives only errors, which `refresh` has
  // reported.
  is_succeeded
    or strand.tails[at + 1..].any(newer => newer.bookmark.size > 0)
    or (tail.is_gone() catch _ { tail.is_stale })
}
