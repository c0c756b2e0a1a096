// Finds a log's rotated files by their names, such as api.log.1 and api.log-20250304.gz.
import io
import time
import ./disk { to_path }
import ./names { Name, folder_of }

// A file isn't read if it was last modified longer than this before --since.
const max_staleness = 48h

const other_compressions = [
  ".bz2", ".xz", ".zst", ".zstd", ".lz4", ".zip", ".lz", ".lzma", ".lzo", ".br", ".7z", ".Z",
]

// From the most wanted to the least, where a file is there in several.
pub type Packing = plain | gzip | other

// An older file has a smaller one.
type Age = (Bool, Int)

pub data RotatedFile {
  path: Text,
  stat: io.Stat?,  // none if it couldn't be looked up, in which case opening it will say why
}

pub fn RotatedFile.is_too_old(self, since: Moment?) -> Bool {
  // A file of unknown age is never skipped, and nor is any without --since.
  claim result
    == (since is some(start) and @stat is some(stat) and start - stat.modified.moment() > 48h)

  start = since else return false
  stat = @stat else return false
  start - stat.modified.moment() > max_staleness
}

pub fn is_gzip(path: Str) -> Bool { packing_of(path) is :gzip }

pub fn packing_of(path: Str) -> Packing {
  if path.ends_with(".gz") { return :gzip }
  if other_compressions.any(suffix => path.ends_with(suffix)) { :other } else { :plain }
}

pub fn unpacked_name(path: Str) -> Str {
  if packing_of(path) is :plain { path } else { path.cut_last('.').0 }
}

// Returns the logs that this could be a rotated file of. A date's last part is also a number.
pub fn logs_of(path: Str) -> List<Text> {
  stem = unpacked_name(path)
  var logs = List<Text>()
  for at in folder_of(stem).size + 1..stem.size {
    if stem[at] is '.' | '-' and age_of(stem[at..]) is not none { logs.push(stem[..at]) }
  }

  logs
}

// `suffix` is what follows the log's name.
fn age_of(suffix: Str) -> Age? {
  if suffix.bytes is not ['.' | '-', _, ..] { return none }
  text = suffix[1..]
  is_dashed = text.bytes is [_, _, _, _, '-', _, _, '-', _, _]
  digits = if is_dashed { text.replace("-", "") } else { text }
  if not digits.bytes.all(byte => byte.is_digit()) { return none }
  number = digits.parse_digits(10) else Int.max_value()
  if is_date(digits) { return (true, number * 10.pow(14 - digits.size)) }
  if is_dashed { none } else { (false, -number) }
}

// 20250304, which hourly rotation may follow with a time of day.
fn is_date(digits: Str) -> Bool {
  digits.size is 8 | 10 | 12 | 14
    and digits[..2] is "19" | "20"
    and time.Date.read("{digits[..4]}-{digits[4..6]}-{digits[6..8]}") is not none
}

// The paths that rotation may go by.
pub fn rotated_paths(log: Name) -> List<Text> {
  is_link = io.stat_no_follow(to_path(log.path))?.kind == :link
  if is_link { [log.path, log.real_path] } else { [log.path] }
}

// Returns the log's rotated files, oldest first.
pub fn list(log: Name) -> List<RotatedFile> {
  var found = List<(Age, RotatedFile)>()
  for original in rotated_paths(log) {
    folder = folder_of(original)
    for name in io.list_names(to_path(folder)) catch io.Error { reason: :missing, .. } { [] } {
      path = "{folder}{name}"
      age = age_of(unpacked_name(path).strip_prefix(original) else continue) else continue
      stat = io.stat(to_path(path)) catch _ { none }
      if stat?.kind != :folder { found.push((age, RotatedFile { path, stat })) }
    }
  }

  // A file that's being compressed is there twice, and the second may be half written.
  found.sort_by(((age, file)) => (age, unpacked_name(file.path), Int(packing_of(file.path))))
  found.dedup_by(((_, file)) => unpacked_name(file.path))
  found.map(((_, file)) => file)
}
