// The loops that drive a Follower.
import io
import tasks
import ./alarm { Alarm }
import ./follower { Follower, Goal }

// However many files there are, looking for new ones takes at most one part in this many of the
// time.
const scan_share = 10

// Prints what the files hold now.
pub fn once(edit follower: Follower) { print_rest(edit follower, :read_to_end) }

// Prints entries as they come due, until the task is canceled, and then prints those being held.
pub fn follow(edit follower: Follower) {
  alarm = Alarm()
  var next_scan = MonotonicTime.distant_past()
  while not tasks.is_canceled() {
    // A round is never cut short, since the entries that it has released exist nowhere else.
    has_more = tasks.uncanceled(forever, () => {
      now = Clock.monotonic()
      if now >= next_scan {
        for folder in follower.discover(now) { alarm.watch(folder) }
        next_scan = now + (Clock.monotonic() - now) * scan_share
      }

      follower.refresh(now)
      print_round(edit follower, now, :follow)
    })

    if has_more { _ = tasks.yield_now() } else { alarm.wait(follower.next_deadline()) }
  }

  tasks.uncanceled(forever, () => print_rest(edit follower, :stop))
}

fn print_rest(edit follower: Follower, goal: Goal) {
  now = Clock.monotonic()
  _ = follower.discover(now)
  follower.refresh(now)
  while print_round(edit follower, now, goal) {}
}

// Returns whether more is due already.
fn print_round(edit follower: Follower, now: MonotonicTime, goal: Goal) -> Bool {
  round = follower.advance(now, goal)
  if not round.output.is_empty() { io.write_stdout(round.output) }
  round.has_more
}
