// Finds the files that the operator's patterns match at the moment.
import glob
import io
import system

const shell_rules = glob.Options { literal_leading_dot: true }
const special = ascii_set(`*?[{\`)
const max_alternatives = 4096

// Rotation leaves these beside a log, where a pattern such as app.log* matches them. So it does
// with .gz, which only a run with a window reads.
const compressed = [".bz2", ".xz", ".zst", ".lz4", ".zip"]

// What a pattern has between two slashes.
type Part = name(Text) | wildcard(Text, glob.Pattern) | any_folders

// `folder` is where the search starts. A folder is written with its final slash, or is empty.
type Pattern { folder: Text, parts: List<Part> }

// A pattern as the operator wrote it, and those that its braces stand for.
type Given { text: Text, alternatives: List<Pattern> }

pub type Patterns { all: List<Given>, shared_folder: Text, reads_gzip: Bool }

pub data InvalidPattern { pattern: Text, reason: Text }

pub data Match { path: Text, label: Text, stat: io.Stat }

pub data Scan {
  matches: List<Match> = [],
  folders: Set<Text> = Set(),  // where a change may bring a new match
  problems: List<io.Error> = [],
  unmatched: List<Text> = [],  // the patterns that found nothing, not even what's left out
  found: Int = 0,              // how many names have matched, including those that are left out
}

// Links are followed wherever they lead, as a shell's patterns follow them, because folders such as
// /var/log/containers hold nothing else.
pub fn to_path(text: Str) -> Path {
  system.any_path(if text.is_empty() { "." } else { text })
}

pub fn folder_of(path: Str) -> Str { path[..(path.find_last('/') else -1) + 1] }
pub fn name_of(path: Str) -> Str { path[folder_of(path).size..] }

pub fn Patterns.new(texts: [Text], reads_gzip: Bool = false) -> Patterns {
  require texts.size > 0

  all = texts.map(text => Given { text, alternatives: alternatives(text).map(one => parse(one)) })
  folders = all.flat_map(given => given.alternatives.map(pattern => pattern.folder))
  var shared_folder = folders[0][..]
  while not folders.all(folder => folder.starts_with(shared_folder)) {
    shared_folder = folder_of(shared_folder.trim_suffix("/"))
  }

  Patterns { shared_folder, all, reads_gzip }
}

// A pattern is matched one name at a time, so braces with a slash in them are expanded first.
fn alternatives(pattern: Str) -> List<Text> {
  if pattern.split('/').all(part => part.count("\{") == part.count("}")) { return [pattern] }
  glob.expand_braces(pattern, max_alternatives)
    else fail InvalidPattern { pattern, reason: glob.ErrorKind.bad_braces.message }
}

fn parse(pattern: Str) -> Pattern {
  folder = folder_of(pattern[..pattern.find_in(special) else pattern.size])
  var parts = List<Part>()
  for text in pattern[folder.size..].split('/') {
    parts.push(parse_part(text) catch e { fail InvalidPattern { pattern, reason: e.kind.message } })
  }

  if parts.last() is some(:any_folders) { return parse("{pattern}/*") }
  Pattern { folder, parts }
}

fn parse_part(text: Str) -> Part {
  if text == "**" { return :any_folders }
  if text.find_in(special) is none { return :name(text) }
  :wildcard(text, glob.Pattern.read(text, shell_rules))
}

pub fn Patterns.scan(self) -> Scan {
  var scan = Scan {}
  for given in @all {
    found_before = scan.found
    for pattern in given.alternatives { @search(pattern.folder, pattern.parts, edit scan) }

    // A name that couldn't be looked up may well exist, and is reported as a problem.
    if scan.found == found_before and not scan.problems.any(e => e.path == given.text) {
      scan.unmatched.push(given.text)
    }
  }

  scan
}

// Carries on past a folder that can't be read, and notes the problem.
fn Patterns.search(self, folder: Str, parts: [Part], edit scan: Scan) {
  require parts.size > 0

  scan.folders.add(folder)
  for name in names_in(folder, parts[0], edit scan) {
    path = "{folder}{name}"
    if parts[0] is :any_folders {
      // Not following links keeps this from going around in a circle.
      if look_up(path, false, edit scan)?.kind == :folder { @search("{path}/", parts, edit scan) }
    } else if look_up(path, true, edit scan) is some(stat) {
      if parts.size > 1 {
        if stat.kind is :folder { @search("{path}/", parts[1..], edit scan) }
      } else if not path.is_empty() {
        scan.found += 1
        if stat.kind is :file and not @leaves_out(name) {
          scan.matches.push(Match { label: path.trim_prefix(@shared_folder), path, stat })
        }
      }
    }
  }

  if parts[0] is :any_folders { @search(folder, parts[1..], edit scan) }
}

fn Patterns.leaves_out(self, name: Str) -> Bool {
  if name.ends_with(".gz") {
    not @reads_gzip
  } else {
    compressed.any(suffix => name.ends_with(suffix))
  }
}

fn names_in(folder: Str, part: Part, edit scan: Scan) -> List<Text> {
  match part {
    :name(name) => [name]
    :any_folders => list(folder, edit scan).filter(name => not name.starts_with("."))

    // A name that the shell has already expanded may have special characters of its own.
    :wildcard(text, pattern) =>
      list(folder, edit scan).filter(name => name == text or pattern.matches(name))
  }
}

fn list(folder: Str, edit scan: Scan) -> List<Text> {
  io.list_names(to_path(folder)) catch e {
    if e.reason is not :missing { scan.problems.push(e) }
    []
  }
}

fn look_up(path: Str, follows_links: Bool, edit scan: Scan) -> io.Stat? {
  (if follows_links { io.stat(to_path(path)) } else { io.stat_no_follow(to_path(path)) }) catch e {
    scan.problems.push(e)
    none
  }
}
