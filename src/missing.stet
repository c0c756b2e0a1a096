// With a window, finds the logs that a pattern would match, and that have only rotated files left.
import file_details
import io
import system
import ./disk { FileId, id_of, to_path }
import ./names { Name, folder_of, name_of }
import ./patterns { Absent, Scan }
import ./rotated { RotatedFile, unpacked_name }

const max_links = 40  // as in Linux

pub data MissingLog {
  name: Name,
  matches: List<Absent>,  // each name that leads to it, with the one that it's shown under first
  rotated: List<RotatedFile>,  // never empty
  own_logs: List<RotatedFile>,  // named like its rotated files, but matched themselves
}

// The paths of each log's rotated files. A folder is listed only once, since it may have thousands.
type Index { folders: Set<Text> = Set(), by_log: Map<Text, List<Text>> = Map() }

// A pattern that would match one of them no longer counts as unmatched.
pub fn logs_in(edit scan: Scan) -> List<MissingLog> {
  var index = Index {}, logs = Map<Text, MissingLog>()
  for absent in scan.absent {
    {
      name = Name { path: absent.path, real_path: destination(absent.path) }
      if edit logs.get(name.real_path) is some(log) {
        log.matches.push(absent)
      } else {
        logs[name.real_path] = describe(name, absent, index.files_of(name), scan.matched)
      }
    } catch e {
      scan.problems.push(e)
    }
  }

  found = logs.values().filter(log => not log.rotated.is_empty())
  patterns = Set.of(found.flat_map(log => log.matches.map(absent => absent.pattern)))
  scan.unmatched.retain(pattern => not patterns.has(pattern))
  found
}

// A file that's being compressed is there twice, and a pattern may match either.
fn describe(name: Name, absent: Absent, files: [RotatedFile], matched: Set<FileId>) -> MissingLog {
  own = Set.of(
    files
      .filter(file => file.stat is some(stat) and matched.has(id_of(stat)))
      .map(file => "{unpacked_name(file.path)}")
  )

  MissingLog {
    name,
    matches: [absent],
    rotated: files.filter(file => not own.has(unpacked_name(file.path))),
    own_logs: files.filter(file => own.has(unpacked_name(file.path))),
  }
}

fn Index.files_of(edit self, log: Name) -> List<RotatedFile> {
  var files = List<RotatedFile>()
  for original in rotated.rotated_paths(log) {
    @add(folder_of(original))
    for path in @by_log.get(original) else continue {
      stat = io.stat(to_path(path)) catch _ { none }
      if stat?.kind != :folder { files.push(RotatedFile { path, stat }) }
    }
  }

  files
}

fn Index.add(edit self, folder: Str) {
  if not @folders.add(folder) { return }
  names = io.list_names(to_path(folder)) catch io.Error { reason: :missing | :not_folder, .. } {
    []
  }

  for name in names {
    path = "{folder}{name}"
    for log in rotated.logs_of(path) { @by_log.get_or_insert(log, []).push(path) }
  }
}

// Returns the real path that a missing file would have. Its name may be a link to nothing.
fn destination(start: Str) -> Text {
  var path = "{start}"
  for _ in 0..max_links {
    if io.stat_no_follow(to_path(path))?.kind != :link { break }
    target = system.decode_file_name(file_details.link_target(to_path(path)))
    path = if target.starts_with("/") { target } else { "{folder_of(path)}{target}" }
  }

  folder = io.real_path(to_path(folder_of(path))) catch io.Error {
    reason: :missing | :not_folder,
    ..,
  } {
    return path
  }

  "{folder.trim_suffix("/")}/{name_of(path)}"
}
