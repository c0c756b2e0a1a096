// What the logs held at the start, in their rotated files too. It's read only if there's a window.
import io
import ./log { FollowedLog, report_half_line }
import ./patterns { Match, to_path }
import ./piece { Piece }
import ./replay { Replay }
import ./rotated
import ./sieve { Line }
import ./snapshot { Opened, Snapshot }
import ./survey { Survey }
import ./tail { FileId, Tail, id_of }
import ./warnings { Warnings }

pub type History {
  log_paths: Set<Text> = Set(),  // of every log so far, with its links resolved and not
  pieces: List<Piece> = [],
}

pub fn History.new() -> History { History {} }

// Of the matches that aren't open, returns those that aren't some log's rotated files.
pub fn History.logs_among(edit self, matches: [Match]) -> List<Match> {
  var paths = copy @log_paths, ids = Set<FileId>()
  for found in matches { paths.add(found.path) }
  for found in matches {
    if is_rotated(found.path, paths, found.path) or not ids.add(id_of(found.stat)) { continue }
    @log_paths.extend([found.path, real_path(found.path)])
  }

  matches.filter(found => {
    not is_rotated(found.path, @log_paths, found.path)
      and not is_rotated(real_path(found.path), @log_paths, found.path)
  })
}

// A log may be a link to a file that's named after it, so its `own_path` doesn't count.
fn is_rotated(path: Str, logs: Set<Text>, own_path: Str) -> Bool {
  rotated.logs_of(path).any(log => {
    log != own_path and logs.has(log) and not is_rotated(log, logs, own_path)
  })
}

// If this fails, so will opening the file, which is reported.
fn real_path(path: Str) -> Text {
  io.real_path(to_path(path)) catch _ { "{path}" }
}

// Gives the log its history to replay. Its newest entry's file needs a lane of its own, since more
// lines may come for that entry, so this returns the lanes that have to go before it.
pub fn History.read(
  edit self,
  take snapshot: Snapshot,
  edit log: FollowedLog,
  now: MonotonicTime,
  edit warnings: Warnings,
) -> List<FollowedLog> {
  claim log.name.path == old log.name.path
  claim every lane in result { lane.name.path == log.name.path }

  for problem in snapshot.problems { warnings.failure(problem) }
  log.tails.retain(tail => not snapshot.replaces(tail))
  snapshot.drop_copies(edit warnings)

  today = Clock.now()
  first = @pieces.size
  label = log.label
  var survey = Survey(log.dater, log.sieve else panic("there's a window"), today)
  var tails = List<Tail>()
  for file in take snapshot.rotated {
    @survey(edit survey, take file.piece, is_current: false, label: label, warnings: edit warnings)
  }

  if take snapshot.current is some(file) {
    Opened { piece, tail } = take file
    @survey(edit survey, piece, is_current: true, label: label, warnings: edit warnings)
    if take tail is some(followed) { tails.push(followed) }
  }

  if survey.cut is some(cut) { tails.insert(0, Tail.of_cut_line(cut.text, now)) }
  for at in first..@pieces.size {
    if not survey.spans.any(span => span.start.piece <= at <= span.end.piece) {
      @pieces[at].close()
    }
  }

  log.dater = survey.dater
  log.sieve = survey.sieve
  log.report_odd_times(edit warnings)

  var lanes = List<FollowedLog>()
  older = survey.spans.count(span => span.start.piece != survey.entry_piece)
  if older > 0 {
    replay = Replay(survey.spans[..older], survey.sieve.window, today)
    lanes.push(FollowedLog { name: log.name, label, dater: log.dater, replay })
    log.split_at = now
  }

  log.replay = Replay(survey.spans[older..], survey.sieve.window, today)
  tails.append(replace(edit log.tails, []))
  log.tails = tails
  lanes
}

fn History.survey(
  edit self,
  edit survey: Survey,
  take piece: Piece,
  is_current: Bool,
  label: Str,
  edit warnings: Warnings,
) {
  at = @pieces.size
  @pieces.push(piece)
  if @pieces[at].is_gap() {
    return survey.skip_gap(half => report_half_line(label, half, edit warnings))
  }

  rest = survey.read(
    edit @pieces,
    at,
    half => report_half_line(label, half, edit warnings),
  ) catch e {
    warnings.failure(e.message)
    return survey.skip_gap(half => report_half_line(label, half, edit warnings))
  }

  // The log's own half line is its tail's to finish.
  if not is_current {
    survey.carry(rest, edit @pieces, half => report_half_line(label, half, edit warnings))
  }
}

pub fn History.replay(edit self, edit replay: Replay, edit warnings: Warnings) -> List<Line> {
  replay.read(edit @pieces, edit warnings)
}

// Closes the files, once every replay has ended.
pub fn History.close(edit self) { @pieces.clear() }
