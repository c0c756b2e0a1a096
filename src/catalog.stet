// With a window, tells the matches that are logs from those that are other logs' rotated files.
import io
import ./disk { FileId, id_of, to_path }
import ./names { Name }
import ./patterns { Match }
import ./rotated { is_gzip, is_rotated }
import ./strand { Strand }
import ./warnings { Warnings }

pub type Catalog {
  log_paths: Set<Text> = Set(),  // of every log so far, with its links resolved and not
  aliases: Set<Text> = Set(),    // the paths that have matched a file that's shown under another
}

pub fn Catalog.new() -> Catalog { Catalog {} }

// Of the matches that aren't open, returns those that aren't some log's rotated files.
pub fn Catalog.logs_among(edit self, matches: [Match], edit warnings: Warnings) -> List<Match> {
  var paths = copy @log_paths, ids = Set<FileId>()
  plain = matches.filter(found => not is_gzip(found.path))
  for found in plain { paths.add(found.path) }
  for found in plain {
    if is_rotated(found.path, paths, found.path) or not ids.add(id_of(found.stat)) { continue }
    @log_paths.extend([found.path, name_of_match(found).real_path])
  }

  var logs = List<Match>()
  for found in matches {
    if @has_rotated(found.path)
        or is_rotated(name_of_match(found).real_path, @log_paths, found.path) {
      continue
    }

    if @is_being_packed(found.path) {
      warnings.left_out_as_copy(found.label, rotated.unpacked_name(found.label))
    } else {
      logs.push(found)
    }
  }

  logs
}

// Whether this is the name of a log's rotated file.
pub fn Catalog.has_rotated(self, path: Str) -> Bool { is_rotated(path, @log_paths, path) }

// Whether it's a file such as app.log.1.gz, and app.log.1 is matched as well.
fn Catalog.is_being_packed(self, path: Str) -> Bool {
  plain = rotated.unpacked_name(path)
  plain != path
    and not rotated.logs_of(path).is_empty()
    and @log_paths.has(plain)
    and (io.exists(to_path(plain)) catch _ { false })
}

// If this fails, so will opening the file, which is reported.
fn name_of_match(found: Match) -> Name {
  Name.of(found.path) catch _ { Name.unresolved(found.path) }
}

pub fn Catalog.note_aliases(edit self, matches: [Match], strands: [Strand]) {
  shown = Set.of(strands.map(strand => strand.name.path))
  for found in matches {
    if not shown.has(found.path) { @aliases.add(found.path) }
  }
}

pub fn Catalog.is_alias(self, path: Str) -> Bool { @aliases.has(path) }
