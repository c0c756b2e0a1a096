// inorder [OPTIONS] PATTERN...
import cli
import io
import sockets
import system
import zone
import ./display { Display }
import ./follower { Follower }
import ./grep { Grep }
import ./merge { Hold }
import ./patterns { Patterns }
import ./run
import ./styles { Styles }
import ./window { Window }

// How long the held entries have to be printed after a signal, if the output is stuck.
const grace = 5s

// Follows logs, and merges them into one stream, in the order of their timestamps.
data Options {
  patterns: PatternList,       // a file, or a quoted pattern such as 'logs/*.log'
  hold: Hold = 2s,             // the longest that an entry waits for a silent file
  offset: List<(Text, Text)>,  // add this to a log's times: db.log=-2s if its clock is 2 s fast
  zone: List<(Text, Text)>,    // a log's time zone, if it isn't this machine's
  format: List<(Text, Text)>,  // a strptime pattern for a log's timestamps
  since: Text?,                // leave out what's before this: '2025-03-04 10:00', 10:00 or 15m
  until: Text?,                // leave out what isn't before this, and exit
  grep: List<cli.AnyText>,     // print only the entries that have one of these texts in some line
  from_end: Bool,              // skip what the files already hold
  once: Bool,                  // print what the files hold now, and exit
}
  where not (from_end and since is not none), "--from-end can't be used with --since",
    not (from_end and until is not none), "--from-end can't be used with --until",
    not (from_end and once), "--from-end leaves --once nothing to print",
    grep.all(given => not given.text().is_empty()), "--grep can't be empty",
    grep.all(given => is_one_line(given.text())), "--grep can't have a line break"

type PatternList = List<Text> where it.size > 0

Options is cli.Cli {
  patterns as "PATTERN"
  hold as "--hold DURATION"
  offset as "--offset NAME=DURATION"
  zone as "--zone NAME=ZONE"
  format as "--format NAME=FORMAT"
  since as "--since TIME"
  until as "--until TIME"
  grep as "--grep TEXT"
}

fn is_one_line(text: Str) -> Bool { not text.has('\n') and not text.has('\r') }

fn print_stream(edit follower: Follower, is_once: Bool) -> u8 {
  (if is_once { run.once(edit follower) } else { run.follow(edit follower) }) catch e {
    return if e.reason is :closed { 141 } else { io.report(3, "inorder: output was lost: {e}") }
  }

  if follower.finish() { 0 } else { 1 }
}

fn main() -> u8 {
  options = cli.read<Options>("inorder") catch e { return cli.report(e) }
  local = zone.local(system.time_zone()) catch e { return io.report(2, "inorder: {e}") }
  window = Window.read(options.since, options.until, local, Clock.now()) catch e {
    return io.report(2, "inorder: {system.unquoted_line(e.message)}")
  }

  wanted = Patterns(options.patterns) catch e {
    return io.report(2, "inorder: {e.pattern}: {system.unquoted_line(e.reason)}")
  }

  known = Styles(local, options.offset, options.zone, options.format) catch e {
    return io.report(2, "inorder: {system.unquoted_line(e.message)}")
  }

  texts = options.grep.map(given => system.raw_name_bytes(given.text()))
  grep: Grep? = if texts.is_empty() { none } else { Grep { texts } }
  display = Display(local, Terminal.is_terminal(:output))
  var follower = Follower(wanted, known, display, options.hold, window, grep)
  if options.once or options.until is not none { return print_stream(edit follower, is_once: true) }
  if options.from_end { follower.skip_history(Clock.monotonic()) }

  // Nothing is held yet, so a signal may end this at once.
  if window is not none { follower.start(Clock.monotonic(), :follow) }

  (exit_code, received) = sockets.until_signal([:int, :term, :hup], grace, () => {
    print_stream(edit follower, is_once: false)
  })

  if received is some(signal) { Signals.exit_with_signal(signal) }
  exit_code
}
