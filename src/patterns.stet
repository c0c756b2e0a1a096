// Finds the files that the operator's patterns match at the moment.
import glob
import io
import ./disk { FileId, id_of, to_path }
import ./names { folder_of }
import ./rotated { has_common_compression, is_gzip }

const shell_rules = glob.Options { literal_leading_dot: true }
const special = ascii_set(`*?[{\`)
const max_alternatives = 4096

// What a pattern has between two slashes.
type Part = name(Text) | wildcard(Text, glob.Pattern) | any_folders

// `folder` is where the search starts. A folder is written with its final slash, or is empty.
type Pattern { folder: Text, parts: List<Part> }

// A pattern as the operator wrote it, and those that its braces stand for.
type Given { text: Text, alternatives: List<Pattern> }

pub type Patterns { all: List<Given>, shared_folder: Text }

pub data InvalidPattern { pattern: Text, reason: Text }

// `order` is how many names had matched before it.
pub data Match { path: Text, label: Text, order: Int, stat: io.Stat }

// A name that a pattern would match, if there were a file for it.
pub data Absent { path: Text, label: Text, order: Int, pattern: Text }

pub data Scan {
  with_history: Bool,  // whether gzip files match, and missing logs are looked for
  matches: List<Match> = [],
  folders: Set<Text> = Set(),  // where a change may bring a new match
  problems: List<io.Error> = [],
  unmatched: List<Text> = [],  // the patterns that found nothing, not even what's left out
  found: Int = 0,              // how many names have matched, including those that are left out

  // These are gathered only with the history.
  absent: List<Absent> = [],
  matched: Set<FileId> = Set(),  // including those that are left out
}

pub fn Patterns.new(texts: [Text]) -> Patterns {
  require texts.size > 0

  all = texts.map(text => Given { text, alternatives: alternatives(text).map(one => parse(one)) })
  folders = all.flat_map(given => given.alternatives.map(pattern => pattern.folder))
  var shared_folder = folders[0][..]
  while not folders.all(folder => folder.starts_with(shared_folder)) {
    shared_folder = folder_of(shared_folder.trim_suffix("/"))
  }

  Patterns { shared_folder, all }
}

// A pattern is matched one name at a time, so braces with a slash in them are expanded first.
fn alternatives(pattern: Str) -> List<Text> {
  if pattern.split('/').all(part => part.count("\{") == part.count("}")) { return [pattern] }
  glob.expand_braces(pattern, max_alternatives)
    else fail InvalidPattern { pattern, reason: glob.ErrorKind.bad_braces.message }
}

fn parse(pattern: Str) -> Pattern {
  folder = folder_of(pattern[..pattern.find_in(special) else pattern.size])
  var parts = List<Part>()
  for text in pattern[folder.size..].split('/') {
    parts.push(parse_part(text) catch e { fail InvalidPattern { pattern, reason: e.kind.message } })
  }

  if parts.last() is some(:any_folders) { return parse("{pattern}/*") }
  Pattern { folder, parts }
}

fn parse_part(text: Str) -> Part {
  if text == "**" { return :any_folders }
  if text.find_in(special) is none { return :name(text) }
  :wildcard(text, glob.Pattern.read(text, shell_rules))
}

pub fn Patterns.scan(self, with_history: Bool = false) -> Scan {
  var scan = Scan { with_history }
  for given in @all {
    found_before = scan.found
    for pattern in given.alternatives {
      @search(given.text, pattern.folder, pattern.parts, edit scan)
    }

    // A name that couldn't be looked up may well exist, and is reported as a problem.
    if scan.found == found_before and not scan.problems.any(e => e.path == given.text) {
      scan.unmatched.push(given.text)
    }
  }

  scan
}

// Carries on past a folder that can't be read, and notes the problem.
fn Patterns.search(self, pattern: Str, folder: Str, parts: [Part], edit scan: Scan) {
  require parts.size > 0

  scan.folders.add(folder)
  is_last = parts.size == 1
  for name in names_in(
    folder,
    parts[0],
    with_missing: is_last and scan.with_history,
    scan: edit scan,
  ) {
    path = "{folder}{name}"
    if parts[0] is :any_folders {
      // Not following links keeps this from going around in a circle.
      if look_up(path, false, edit scan)?.kind == :folder {
        @search(pattern, "{path}/", parts, edit scan)
      }
    } else if not is_last {
      if look_up(path, true, edit scan)?.kind == :folder {
        @search(pattern, "{path}/", parts[1..], edit scan)
      }
    } else if not path.is_empty() {
      @note(pattern, path, edit scan)
    }
  }

  if parts[0] is :any_folders { @search(pattern, folder, parts[1..], edit scan) }
}

// Notes what there is at a path that the pattern matches.
fn Patterns.note(self, pattern: Str, path: Str, edit scan: Scan) {
  label = path.trim_prefix(@shared_folder)
  found = io.stat(to_path(path)) catch e { return scan.problems.push(e) }
  stat = found else {
    if scan.with_history and rotated.packing_of(path) is :plain {
      scan.absent.push(Absent { path, label, order: scan.found, pattern })
    }

    return
  }

  if scan.with_history { scan.matched.add(id_of(stat)) }
  is_readable = if is_gzip(path) { scan.with_history } else { not has_common_compression(path) }
  if stat.kind is :file and is_readable {
    scan.matches.push(Match { path, label, order: scan.found, stat })
  }

  scan.found += 1
}

// `with_missing` adds the logs that the folder's other files may have been rotated from.
fn names_in(folder: Str, part: Part, with_missing: Bool, edit scan: Scan) -> List<Text> {
  match part {
    :name(name) => [name]
    :any_folders => list(folder, edit scan).filter(name => not name.starts_with("."))
    :wildcard(text, pattern) => {
      var names = List<Text>(), logs = Set<Text>()
      for name in take list(folder, edit scan) {
        if fits(name, text, pattern) {
          names.push(name)
        } else if with_missing {
          logs.extend(rotated.logs_of(name))
        }
      }

      if logs.is_empty() { return names }
      logs.retain(log => fits(log, text, pattern))
      logs.extend(names)
      logs.keys().sorted()
    }
  }
}

// A name that the shell has already expanded may have special characters of its own.
fn fits(name: Str, text: Str, pattern: glob.Pattern) -> Bool {
  name == text or pattern.matches(name)
}

fn list(folder: Str, edit scan: Scan) -> List<Text> {
  io.list_names(to_path(folder)) catch e {
    if e.reason is not :missing { scan.problems.push(e) }
    []
  }
}

fn look_up(path: Str, follows_links: Bool, edit scan: Scan) -> io.Stat? {
  (if follows_links { io.stat(to_path(path)) } else { io.stat_no_follow(to_path(path)) }) catch e {
    scan.problems.push(e)
    none
  }
}
