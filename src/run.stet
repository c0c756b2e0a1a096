// The loops that drive a Follower.
import io
import tasks
import ./alarm { Alarm }
import ./follower { Follower, Goal }

// Where there are many files, the search for new ones rests for this many times as long as it took.
// The rest is limited, because a search also seems long if the program was suspended during it.
const scan_rest_factor = 10
const max_scan_rest = 1s

// Prints what the files hold now.
pub fn once(edit follower: Follower) {
  now = Clock.monotonic()
  follower.start(now, :read_to_end)
  while print_round(edit follower, now, :read_to_end) {}
}

// Prints entries as they come due, until the task is canceled, and then prints those being held.
pub fn follow(edit follower: Follower) {
  claim before Alarm.wait(_, deadline) { last Follower.next_deadline returned deadline }

  alarm = Alarm()
  var next_scan = MonotonicTime.distant_past()
  while not tasks.is_canceled() {
    // A round is never cut short, since the entries that it has released exist nowhere else.
    has_more = tasks.uncanceled(forever, () => {
      now = Clock.monotonic()
      if now >= next_scan {
        for folder in follower.discover(now) { alarm.watch(folder) }
        scanned = Clock.monotonic()
        next_scan = scanned + min((scanned - now) * scan_rest_factor, max_scan_rest)
      }

      follower.refresh(now)
      print_round(edit follower, now, :follow)
    })

    if has_more { _ = tasks.yield_now() } else { alarm.wait(follower.next_deadline()) }
  }

  tasks.uncanceled(forever, () => print_held(edit follower))
}

fn print_held(edit follower: Follower) {
  now = Clock.monotonic()
  _ = follower.discover(now)
  follower.refresh(now)
  while print_round(edit follower, now, :stop) {}
}

// Returns whether more is due already.
fn print_round(edit follower: Follower, now: MonotonicTime, goal: Goal) -> Bool {
  round = follower.advance(now, goal)
  if not round.output.is_empty() {
    follower.note_output(round.output)
    io.write_stdout(round.output)
  }

  round.has_more
}
