// What the logs held at the start, in their rotated files too. It's read only if there's a window.
import ./grep { Grep }
import ./handover
import ./lookout { Lookout }
import ./piece { Piece }
import ./replay { Replay }
import ./sieve { Line }
import ./snapshot { Plan, Snapshot }
import ./strand { Strand }
import ./warnings { Warnings }

pub type History {
  grep: Grep?,
  pieces: List<Piece> = [],
  pub readonly seen: MonotonicTime = MonotonicTime.distant_past(),  // when the pieces were opened
}

pub fn History.new(grep: Grep?) -> History { History { grep } }

// Reads every log's history through once. Each log has one strand so far, and those that are
// returned take their place.
pub fn History.start(
  edit self,
  take strands: List<Strand>,
  edit lookout: Lookout,
  is_following: Bool,
  now: MonotonicTime,
  edit warnings: Warnings,
) -> List<Strand> {
  @seen = now
  plan = Plan { window: lookout.window, is_following, now }

  // Every file is opened before any is read, since the next rotation may delete it.
  var snapshots = Deque<Snapshot>(), taken = lookout.excluded()
  for strand in strands { taken.extend(strand.file_ids()) }
  for strand in strands {
    own = strand.file_ids()
    for id in own { _ = taken.swap_remove(id) }
    snapshot = Snapshot.of(strand, plan, taken)
    taken.extend(own + snapshot.ids())
    if is_following { snapshot.tell(strand.name.path, edit lookout) }
    snapshots.push_back(snapshot)
  }

  lookout.begin()
  var divided = List<Strand>()
  for strand in take strands {
    snapshot = snapshots.pop_front() else panic("each log has a snapshot")
    divided.append(@read(snapshot, strand, plan, edit warnings))
  }

  // What's left for a tail to read, such as a gzip log, was there at the start too.
  for edit strand in divided {
    for edit tail in strand.tails { tail.mark_old() }
  }

  divided
}

// Returns the strands that replay a log's history, and then follow it.
fn History.read(
  edit self,
  take snapshot: Snapshot,
  take strand: Strand,
  plan: Plan,
  edit warnings: Warnings,
) -> List<Strand> {
  claim every part in result { part.name.path == (old strand).name.path }

  for problem in snapshot.problems { warnings.failure(problem) }
  strand.tails.retain(tail => not snapshot.replaces(tail))
  snapshot.drop_copies(edit warnings)
  handover.hand_over(snapshot, strand, edit @pieces, plan.window, @grep, plan.now, edit warnings)
}

pub fn History.replay(edit self, edit replay: Replay, edit warnings: Warnings) -> List<Line> {
  replay.read(edit @pieces, edit warnings, @grep)
}

// Closes the files, once every replay has ended.
pub fn History.close(edit self) { @pieces.clear() }
