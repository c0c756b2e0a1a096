// inorder [OPTIONS] PATTERN...
import cli
import io
import system
import zone
import ./dating { Style }
import ./display { Display }
import ./follower { Follower }
import ./patterns { Patterns }

// Merges logs into one stream, in the order of their timestamps.
data Options {
  patterns: PatternList,  // a file, or a quoted pattern such as 'logs/*.log'
}

type PatternList = List<Text> where it.size > 0

Options is cli.Cli { patterns as "PATTERN" }

fn merge_once(edit follower: Follower) {
  now = Clock.monotonic()
  follower.discover()
  follower.refresh(now)
  loop {
    round = follower.advance(now, is_ending: true)
    io.write_stdout(round.output)
    if not round.has_more { return }
  }
}

fn main() -> u8 {
  options = cli.read<Options>("inorder") catch e { return cli.report(e) }
  local = zone.local(system.time_zone()) catch e { return io.report(2, "inorder: {e}") }
  wanted = Patterns(options.patterns) catch e {
    return io.report(2, "inorder: {e.pattern}: {system.unquoted_line(e.reason)}")
  }

  display = Display(local, Terminal.is_terminal(:output))
  var follower = Follower(wanted, Style { zone: local }, display, 0s)
  merge_once(edit follower) catch e {
    return if e.reason is :closed { 141 } else { io.report(3, "inorder: output was lost: {e}") }
  }

  if follower.finish() { 0 } else { 1 }
}
