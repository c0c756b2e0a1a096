// With a window, finds the logs that a pattern would match, and that have only rotated files left.
import ./disk { FileId, id_of }
import ./names { Name }
import ./patterns { Absent, Scan }
import ./rotated { Index, RotatedFile, unpacked_name }

pub data MissingLog {
  name: Name,
  matches: List<Absent>,  // each name that leads to it, with the one that it's shown under first
  rotated: List<RotatedFile>,  // never empty
  own_logs: List<RotatedFile>,  // named like its rotated files, but matched themselves
}

// A pattern that would match one of them no longer counts as unmatched.
pub fn logs_in(edit scan: Scan) -> List<MissingLog> {
  var index = Index(), logs = Map<Text, MissingLog>()
  for absent in scan.absent {
    {
      name = Name.of_missing(absent.path)
      if edit logs.get(name.real_path) is some(log) {
        log.matches.push(absent)
      } else {
        logs[name.real_path] = describe(name, absent, index.files_of(name), scan.matched)
      }
    } catch e {
      scan.problems.push(e)
    }
  }

  found = logs.values().filter(log => not log.rotated.is_empty())
  patterns = Set.of(found.flat_map(log => log.matches.map(absent => absent.pattern)))
  scan.unmatched.retain(pattern => not patterns.has(pattern))
  found
}

// A file that's being compressed is there twice, and a pattern may match either.
fn describe(name: Name, absent: Absent, files: [RotatedFile], matched: Set<FileId>) -> MissingLog {
  own = Set.of(
    files
      .filter(file => file.stat is some(stat) and matched.has(id_of(stat)))
      .map(file => "{unpacked_name(file.path)}")
  )

  MissingLog {
    name,
    matches: [absent],
    rotated: files.filter(file => not own.has(unpacked_name(file.path))),
    own_logs: files.filter(file => own.has(unpacked_name(file.path))),
  }
}
