// A log is a path, and the files that have been there.
import ./dating { Dater }
import ./tail { Batch, Tail }
import ./warnings { Warnings }

pub data FollowedLog {
  path: Text,
  label: Text,
  dater: Dater,
  tails: List<Tail> = [],  // oldest first
}

pub fn FollowedLog.unread_bytes(self) -> Int { @tails.sum(tail => tail.unread_bytes()) }

pub fn FollowedLog.is_mid_line(self) -> Bool {
  @tails.any(tail => not tail.unfinished_line().is_empty())
}

// Reads from the oldest file that has more.
pub fn FollowedLog.read(edit self, edit warnings: Warnings) -> Batch? {
  at = try @tails.find_where(tail => tail.unread_bytes() > 0)
  @tails[at].read() catch e {
    warnings.failure(e.unquoted())
    none
  }
}

// Half a line isn't an entry, but it may be a service's last words.
pub fn FollowedLog.report_unfinished_line(self, tail: Tail, edit warnings: Warnings) {
  if tail.unread_bytes() > 0 or tail.unfinished_line().is_empty() { return }
  warnings.note("{@label}: a line was left unfinished: {tail.unfinished_line().utf8_lossy()}")
}
