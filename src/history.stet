// What the logs held at the start, in their rotated files too. It's read only if there's a window.
import io
import ./disk { FileId, id_of, to_path }
import ./grep { Grep }
import ./handover
import ./lookout { Lookout }
import ./names { Name }
import ./patterns { Match }
import ./piece { Piece }
import ./replay { Replay }
import ./rotated { is_gzip, is_rotated }
import ./sieve { Line }
import ./snapshot { Plan, Snapshot }
import ./strand { Strand }
import ./warnings { Warnings }

pub type History {
  grep: Grep?,
  log_paths: Set<Text> = Set(),  // of every log so far, with its links resolved and not
  pieces: List<Piece> = [],
  pub readonly seen: MonotonicTime = MonotonicTime.distant_past(),  // when the pieces were opened
}

pub fn History.new(grep: Grep?) -> History { History { grep } }

// Of the matches that aren't open, returns those that aren't some log's rotated files.
pub fn History.logs_among(edit self, matches: [Match], edit warnings: Warnings) -> List<Match> {
  var paths = copy @log_paths, ids = Set<FileId>()
  plain = matches.filter(found => not is_gzip(found.path))
  for found in plain { paths.add(found.path) }
  for found in plain {
    if is_rotated(found.path, paths, found.path) or not ids.add(id_of(found.stat)) { continue }
    @log_paths.extend([found.path, name_of_match(found).real_path])
  }

  var logs = List<Match>()
  for found in matches {
    if @has(found.path) or is_rotated(name_of_match(found).real_path, @log_paths, found.path) {
      continue
    }

    if @is_being_packed(found.path) {
      warnings.left_out_as_copy(found.label, rotated.unpacked_name(found.label))
    } else {
      logs.push(found)
    }
  }

  logs
}

// Whether this is the name of a log's rotated file.
pub fn History.has(self, path: Str) -> Bool { is_rotated(path, @log_paths, path) }

// Whether it's a file such as app.log.1.gz, and app.log.1 is matched as well.
fn History.is_being_packed(self, path: Str) -> Bool {
  plain = rotated.unpacked_name(path)
  plain != path
    and not rotated.logs_of(path).is_empty()
    and @log_paths.has(plain)
    and (io.exists(to_path(plain)) catch _ { false })
}

// If this fails, so will opening the file, which is reported.
fn name_of_match(found: Match) -> Name {
  Name.of(found.path) catch _ { Name.unresolved(found.path) }
}

// Reads every log's history through once. Each log has one strand so far, and those that are
// returned take their place.
pub fn History.start(
  edit self,
  take strands: List<Strand>,
  edit lookout: Lookout,
  is_following: Bool,
  now: MonotonicTime,
  edit warnings: Warnings,
) -> List<Strand> {
  @seen = now
  plan = Plan { window: lookout.window, is_following, now }

  // Every file is opened before any is read, since the next rotation may delete it.
  var snapshots = Deque<Snapshot>(), taken = lookout.excluded()
  for strand in strands { taken.extend(strand.file_ids()) }
  for strand in strands {
    own = strand.file_ids()
    for id in own { _ = taken.swap_remove(id) }
    snapshot = Snapshot.of(strand, plan, taken)
    taken.extend(own + snapshot.ids())
    if is_following { snapshot.tell(strand.name.path, edit lookout) }
    snapshots.push_back(snapshot)
  }

  lookout.begin()
  var divided = List<Strand>()
  for strand in take strands {
    snapshot = snapshots.pop_front() else panic("each log has a snapshot")
    divided.append(@read(snapshot, strand, plan, edit warnings))
  }

  // What's left for a tail to read, such as a gzip log, was there at the start too.
  for edit strand in divided {
    for edit tail in strand.tails { tail.mark_old() }
  }

  divided
}

// Returns the strands that replay a log's history, and then follow it.
fn History.read(
  edit self,
  take snapshot: Snapshot,
  take strand: Strand,
  plan: Plan,
  edit warnings: Warnings,
) -> List<Strand> {
  claim every part in result { part.name.path == (old strand).name.path }

  for problem in snapshot.problems { warnings.failure(problem) }
  strand.tails.retain(tail => not snapshot.replaces(tail))
  snapshot.drop_copies(edit warnings)
  handover.hand_over(snapshot, strand, edit @pieces, plan.window, @grep, plan.now, edit warnings)
}

pub fn History.replay(edit self, edit replay: Replay, edit warnings: Warnings) -> List<Line> {
  replay.read(edit @pieces, edit warnings, @grep)
}

// Closes the files, once every replay has ended.
pub fn History.close(edit self) { @pieces.clear() }
