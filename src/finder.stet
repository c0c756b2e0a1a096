// Finds the logs that the patterns match, opens their files and gives each its options.
import printf
import ./catalog { Catalog }
import ./dating { Dater }
import ./disk { FileId, id_of }
import ./lookout { Lookout }
import ./missing { MissingLog }
import ./names { Name }
import ./patterns { Match, Patterns, Scan }
import ./rotated { is_gzip }
import ./strand { Strand }
import ./styles { Choice, Styles }
import ./tail { Source }
import ./warnings { Warnings }

pub type Finder {
  patterns: Patterns,
  pub readonly styles: Styles,
  output_file: FileId?,
  catalog: Catalog = Catalog(),
  has_scanned: Bool = false,
  pub readonly has_matched: Bool = false,
}

// What one look at the folders has found.
data Finds {
  scan: Scan,
  missing_logs: List<MissingLog>,
  choices: Map<FileId, Choice>,  // of every file that matched
  now: MonotonicTime,
}

pub fn Finder.new(take patterns: Patterns, take styles: Styles, output_file: FileId?) -> Finder {
  Finder { patterns, styles, output_file }
}

// Opens the files that have begun to match, and returns the folders that it looked in. A new log's
// strand goes at the end.
pub fn Finder.discover(
  edit self,
  edit strands: List<Strand>,
  edit lookout: Lookout?,
  now: MonotonicTime,
  edit warnings: Warnings,
) -> Set<Text> {
  // The logs that were known keep their places, and so their lanes.
  claim strands.size >= (old strands).size
    and every lane, strand in old strands { strands[lane].name.path == strand.name.path }

  var scan = @patterns.scan(with_history: lookout is not none)
  missing_logs = missing.logs_in(edit scan)
  for problem in scan.problems { warnings.failure(problem.unquoted()) }
  if not @has_scanned {
    for pattern in scan.unmatched { warnings.failure("{pattern}: no file matches yet") }
  }

  var open = mark_matched(edit strands, scan.matches, now)
  if @output_file is some(id) { open.add(id) }
  choices = @choose_options(edit strands, scan.matches)
  finds = Finds { scan, missing_logs, choices, now }
  if edit lookout is some(watcher) {
    @open_with_history(finds, edit open, edit strands, edit watcher, edit warnings)
  } else {
    for found in finds.scan.matches {
      _ = @open_file(found, finds, edit open, edit strands, edit warnings)
    }
  }

  if not @has_matched and not warnings.has_failure { warnings.note("no file matches yet") }
  @report_unused_options(finds, edit warnings)
  @has_scanned = true
  take finds.scan.folders
}

// Tells the open files which of them still match, and returns them all.
fn mark_matched(edit strands: [Strand], matches: [Match], now: MonotonicTime) -> Set<FileId> {
  matched = Set.of(matches.map(found => id_of(found.stat)))
  named = Map.of(matches, found => (found.path, id_of(found.stat)))
  var open = Set<FileId>()
  for edit strand in strands {
    for edit tail in strand.tails {
      id = tail.source?.id else continue
      open.add(id)
      if matched.has(id) { tail.mark_active(now) }
      if named.get(strand.name.path) == id { tail.mark_named(now) }
    }
  }

  open
}

// Adds the file to its log, unless it's among those that are `open`. Returns false if that fails.
fn Finder.open_file(
  edit self,
  found: Match,
  finds: Finds,
  edit open: Set<FileId>,
  edit strands: List<Strand>,
  edit warnings: Warnings,
) -> Bool {
  if open.has(id_of(found.stat)) { return true }

  // The name may have been removed, or given to another file, since the scan.
  source = Source.open(found.path) catch e {
    if e.reason is not :missing { warnings.failure(e.unquoted()) }
    return false
  }

  if not open.add(source.id) { return true }
  choice = finds.choices[id_of(found.stat)]
  lane = @strand_for(source.name, found.label, choice, edit strands)
  strands[lane].name.real_path = source.name.real_path  // A link may have been pointed elsewhere.
  strands[lane].add_own(source, choice, finds.now)
  true
}

// With a window, a match may be another log's rotated file or a gzip log, and a log may be missing.
fn Finder.open_with_history(
  edit self,
  finds: Finds,
  edit open: Set<FileId>,
  edit strands: List<Strand>,
  edit lookout: Lookout,
  edit warnings: Warnings,
) {
  unopened = finds.scan.matches.filter(
    found => not open.has(id_of(found.stat)) and not lookout.is_done_with(found.stat)
  )

  // A missing log comes where it would have been found, since that settles ties.
  var waiting = finds.missing_logs[..]
  for found in @catalog.logs_among(unopened, edit warnings) {
    while waiting is [next, ..] and next.matches[0].order <= found.order {
      @add_missing_log(next, lookout, edit strands)
      waiting = waiting[1..]
    }

    id = id_of(found.stat)
    needs_empty_strand = if is_gzip(found.path) {
      open.add(id) and lookout.open_packed_log(found, finds.now, edit warnings)
    } else {
      // A log that can't be opened at the start may still have rotated files that can.
      not @open_file(found, finds, edit open, edit strands, edit warnings) and not @has_scanned
    }

    if needs_empty_strand {
      _ = @strand_for(Name.unresolved(found.path), found.label, finds.choices[id], edit strands)
    }
  }

  for log in waiting { @add_missing_log(log, lookout, edit strands) }
  @catalog.note_aliases(finds.scan.matches, strands)

  // Once a log has been seen, its rotated files are its own whether or not they match.
  own_logs = finds.missing_logs.flat_map(log => log.own_logs)
  lookout.reserve(own_logs.filter(file => not @catalog.has_rotated(file.path)))
}

// Once it has a strand, its rotated files are found as any log's are.
fn Finder.add_missing_log(
  edit self,
  log: MissingLog,
  lookout: Lookout,
  edit strands: List<Strand>,
) {
  if log.rotated.all(file => file.stat is some(stat) and lookout.is_done_with(stat)) { return }
  if strands.any(known => known.name.real_path == log.name.real_path) { return }
  if @catalog.is_alias(log.name.path) { return }  // What it held was printed as another log.
  _ = @strand_for(log.name, log.matches[0].label, @styles.for_missing(log), edit strands)
}

// Returns where the log's newest strand is. One is added if it has none.
fn Finder.strand_for(
  edit self,
  name: Name,
  raw_label: Str,
  choice: Choice,
  edit strands: List<Strand>,
) -> Size {
  if strands.find_last_where(strand => strand.name.path == name.path) is some(lane) { return lane }
  label = printf.replace_control_chars(raw_label)
  strands.push(Strand { name, label, dater: Dater(@styles.style_for(choice)) })
  @has_matched = true
  strands.size - 1
}

// A service may have made a file, linked to it and written its first lines since the last scan.
pub fn Finder.update_options(self, edit strands: [Strand], with_history: Bool, now: MonotonicTime) {
  if @styles.has_rules() and strands.any(strand => strand.has_new_contents(now)) {
    _ = @choose_options(edit strands, @patterns.scan(with_history).matches)
  }
}

// Gives the open files the options for their names, and returns those of every file that matched.
fn Finder.choose_options(self, edit strands: [Strand], matches: [Match]) -> Map<FileId, Choice> {
  choices = @styles.by_file(matches)
  named = Map.of(matches, found => (found.path, id_of(found.stat)))
  for edit strand in strands {
    if named.get(strand.name.path) is some(id) { strand.add_options(id, choices[id]) }
  }

  choices
}

fn Finder.report_unused_options(self, finds: Finds, edit warnings: Warnings) {
  if not @styles.has_rules() { return }
  var used = Choice {}
  for log in finds.missing_logs { used.add(@styles.for_missing(log)) }
  for found in finds.scan.matches {
    if not @catalog.has_rotated(found.path) { used.add(finds.choices[id_of(found.stat)]) }
  }

  for name in @styles.unused_names(used) { warnings.note("no log is named {name} yet") }
}
