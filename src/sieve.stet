// Leaves out a log's entries that are outside the window, before the merger can know of them.
import ./dating { Dater, Role }
import ./lines
import ./window { Window }

pub data Line { role: Role, text: List<u8> }

// What became of the latest entry, which its continuation lines follow however late they come.
pub type Latest = no_entry | kept | left_out

pub type Sieve {
  pub readonly latest: Latest = :no_entry,
  pub readonly has_left_out_undated: Bool = false,
}

pub fn Sieve.new() -> Sieve { Sieve {} }

// Judges the log's next line. `is_old` says that it was there at the start.
pub fn Sieve.keeps(edit self, window: Window, role: Role, is_old: Bool) -> Bool {
  claim @latest == if result { Latest.kept } else { :left_out }

  // An entry goes by its own time, whatever came before it.
  claim if role is :begins(some(time)) {
    result
      == ((window.since is none or (window.since is some(since) and since <= time))
        and (window.until is none or (window.until is some(until) and time < until)))
  }

  // An entry is never torn.
  claim if role is :continues and old @latest is not :no_entry { @latest == old @latest }

  // What has no time is left out only if it's old, and never without a trace.
  spec is_undated = role is :begins(none) or (role is :continues and old @latest is :no_entry)
  claim if is_undated { result == not is_old }
  claim @has_left_out_undated == (old @has_left_out_undated or (is_undated and is_old))

  is_kept = match role {
    :begins(some(time)) => window.has(time)
    :continues if @latest is not :no_entry => @latest is :kept
    :begins(none) | :continues => {
      if is_old { @has_left_out_undated = true }
      not is_old
    }
  }

  @latest = if is_kept { :kept } else { :left_out }
  is_kept
}

// Leaves out whatever comes before the next entry.
pub fn Sieve.lose_track(edit self) { @latest = :left_out }

// Returns those of the log's next lines that are kept.
pub fn Sieve.sift(
  edit self,
  window: Window,
  edit dater: Dater,
  text: [u8],
  is_old: Bool,
  now: Moment,
) -> List<Line> {
  claim every line in result {
    if line.role is :begins(some(time)) { window.has(time) }
  }

  var kept = List<Line>()
  lines.each_line(text, line => {
    role = dater.role_of(line, now)
    if @keeps(window, role, is_old) { kept.push(Line { role, text: line }) }
  })

  kept
}

// Whether an entry that's left out stands between the last that was kept and the end of a half
// line with this role.
pub fn Sieve.rules_out(self, window: Window, role: Role) -> Bool {
  @latest is :left_out or (role is :begins(some(time)) and not window.has(time))
}
