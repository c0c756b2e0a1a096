// Wakes the follower when there may be something to read, by inotify.
import tasks
import unix
import ./disk { to_path }

// Events only make the follower prompt, and it never relies on them. There are none from a network
// disk or from a link's target, and the system may have no watches left.
const poll_interval = 250ms

// Lets a burst of writes be read in one round.
const min_interval = 5ms

pub type Alarm { watcher: unix.Watcher? }

pub fn Alarm.new() -> Alarm {
  match Watch.open() {
    :ok(watcher) => Alarm { watcher }
    :failed(_) => Alarm { watcher: none }
  }
}

// Watching a folder again is harmless, and picks up one that has been replaced.
pub fn Alarm.watch(self, folder: Str) {
  if @watcher is some(watcher) { _ = Watch.add(watcher, to_path(folder)) }
}

// Returns at a change, at the deadline, or when it's time to poll.
pub fn Alarm.wait(self, deadline: MonotonicTime?) {
  _ = tasks.sleep(min_interval)
  time = time_to_wait(deadline, Clock.monotonic())
  if time <= 0s { return }
  if @watcher is some(watcher)
      and tasks.limit_waits(time, () => Watch.read(watcher)) is not :failed(_) | :malformed {
    return
  }

  _ = tasks.sleep(time)
}

fn time_to_wait(deadline: MonotonicTime?, now: MonotonicTime) -> Duration {
  claim result <= 250ms and if deadline is some(due) { result <= due - now }

  // It doesn't spin while nothing is due.
  claim if result <= 0s { deadline is some(due) and due <= now }

  due = deadline else return poll_interval
  min(due - now, poll_interval)
}
