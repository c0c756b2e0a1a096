// Knows a log's rotated files by their names, such as api.log.1 and api.log-20250304.gz, and looks
// through its folders for them.
import io
import time
import ./disk { may_pass, to_path }
import ./names { Name, folder_of, is_link, is_named_like_copy, name_of }

// A file isn't read if it was last modified longer than this before --since.
const max_staleness = 48h

// Rotation leaves these beside a log, where a pattern such as app.log* matches them. None can be
// unpacked, so such a match is left out.
const common_compressions = [".bz2", ".xz", ".zst", ".lz4", ".zip"]

// These can't be unpacked either, so a rotated file that ends in one is reported. But a match that
// does is still read, since that may be a log's own name, as shop.com.br is.
const rare_compressions = [".zstd", ".lz", ".lzma", ".lzo", ".br", ".7z", ".Z"]

// From the most wanted to the least, where a file is there in several.
pub type Packing = plain | gzip | other

// An older file has a smaller one.
type Age = (Bool, Int)

pub data RotatedFile {
  path: Text,
  stat: io.Stat?,  // none if it couldn't be looked up, in which case opening it will say why
}

pub fn RotatedFile.is_too_old(self, since: Moment?) -> Bool {
  // A file of unknown age is never skipped, and nor is any without --since.
  claim result
    == (since is some(start) and @stat is some(stat) and start - stat.modified.moment() > 48h)

  start = since else return false
  stat = @stat else return false
  start - stat.modified.moment() > max_staleness
}

pub fn is_gzip(path: Str) -> Bool { packing_of(path) is :gzip }

pub fn packing_of(path: Str) -> Packing {
  if path.ends_with(".gz") { return :gzip }
  if has_common_compression(path) { return :other }
  if rare_compressions.any(suffix => path.ends_with(suffix)) { :other } else { :plain }
}

pub fn has_common_compression(path: Str) -> Bool {
  common_compressions.any(suffix => path.ends_with(suffix))
}

pub fn unpacked_name(path: Str) -> Str {
  if packing_of(path) is :plain { path } else { path.cut_last('.').0 }
}

// Returns the logs that this could be a rotated file of. A date's last part is also a number.
pub fn logs_of(path: Str) -> List<Text> {
  stem = unpacked_name(path)
  var logs = List<Text>()
  for at in folder_of(stem).size + 1..stem.size {
    if stem[at] is '.' | '-' and age_of(stem[at..]) is not none { logs.push(stem[..at]) }
  }

  logs
}

// Whether this is a rotated file of one of these logs. A log may be a link to a file that's named
// after it, so its `own_path` doesn't count.
pub fn is_rotated(path: Str, logs: Set<Text>, own_path: Str) -> Bool {
  logs_of(path).any(log => {
    log != own_path and logs.has(log) and not is_rotated(log, logs, own_path)
  })
}

// Whether a log's files may repeat another's. A rotated file is a log of its own if it's found
// before its log is, and a gzip file may have been made from a log that it's named after.
pub fn is_kin(log_path: Str, other: Str) -> Bool {
  if log_path == other or logs_of(other).has(log_path) { return true }
  plain = unpacked_name(log_path)
  is_gzip(log_path)
    and (plain == other
      or is_named_like_copy(name_of(plain), name_of(other))
      or logs_of(plain).any(log => logs_of(other).has(log)))
}

// `suffix` is what follows the log's name.
fn age_of(suffix: Str) -> Age? {
  if suffix.bytes is not ['.' | '-', _, ..] { return none }
  text = suffix[1..]
  is_dashed = text.bytes is [_, _, _, _, '-', _, _, '-', _, _]
  digits = if is_dashed { text.replace("-", "") } else { text }
  if not digits.bytes.all(byte => byte.is_digit()) { return none }
  number = digits.parse_digits(10) else Int.max_value()
  if is_date(digits) { return (true, number * 10.pow(14 - digits.size)) }
  if is_dashed { none } else { (false, -number) }
}

// 20250304, which hourly rotation may follow with a time of day.
fn is_date(digits: Str) -> Bool {
  digits.size is 8 | 10 | 12 | 14
    and digits[..2] is "19" | "20"
    and time.Date.read("{digits[..4]}-{digits[4..6]}-{digits[6..8]}") is not none
}

// Returns the log's rotated files, oldest first.
pub fn list(log: Name) -> List<RotatedFile> {
  var found = find_among(log, original => paths_beside(original, prefix: name_of(original)))

  // A file that's being compressed is there twice, and the second may be half written.
  found.sort_by(((age, file)) => (age, unpacked_name(file.path), Int(packing_of(file.path))))
  found.dedup_by(((_, file)) => unpacked_name(file.path))
  found.map(((_, file)) => file)
}

// Finds the rotated files of many logs. A folder is listed only once, since it may have thousands.
pub type Index { folders: Set<Text> = Set(), by_log: Map<Text, List<Text>> = Map() }

pub fn Index.new() -> Index { Index {} }

// Unlike `list`, this is in no order, and has both names of a file that's being compressed.
pub fn Index.files_of(edit self, log: Name) -> List<RotatedFile> {
  find_among(log, original => @named_after(original)).map(((_, file)) => file)
}

fn Index.named_after(edit self, original: Str) -> List<Text> {
  if @folders.add(folder_of(original)) {
    for path in paths_beside(original) catch io.Error { reason: :not_folder, .. } { [] } {
      for log in logs_of(path) { @by_log.get_or_insert(log, []).push(path) }
    }
  }

  @by_log.get(original) else []
}

// `candidates` gives the paths that may have been rotated from a path. Rotation may go by a link's
// target too.
fn find_among(
  log: Name,
  candidates: fn(Str) -> List<Text> fails io.Error,
) -> List<(Age, RotatedFile)> {
  var found = List<(Age, RotatedFile)>()
  originals: List<Text> = if is_link(log.path) { [log.path, log.real_path] } else { [log.path] }
  for original in originals {
    for path in candidates(original) {
      age = age_of(unpacked_name(path).strip_prefix(original) else continue) else continue
      stat = io.stat(to_path(path)) catch _ { none }
      if stat?.kind != :folder { found.push((age, RotatedFile { path, stat })) }
    }
  }

  found
}

// Returns the first file beside the log that `open` takes for its copy. That may have a name such
// as app.log.bak, which isn't a rotated file's. Fails if there's none, but something that couldn't
// be read for now may hide one.
pub fn find_copy<T: Owned>(log: Name, open: fn(Str) -> T? fails io.Error) -> T? {
  var failure: io.Error? = none
  for original in log.paths() {
    candidates = paths_beside(original) catch e {
      if may_pass(e) { failure = e }
      continue
    }

    for path in candidates {
      if not is_named_like_copy(path, original) { continue }
      found = open(path) catch e {
        if may_pass(e) { failure = e }
        continue
      }

      if found is not none { return found }
    }
  }

  if failure is some(cause) { fail cause }
  none
}

// Returns all that's in a path's folder, and has a name that begins with `prefix`.
fn paths_beside(path: Str, prefix: Str = "") -> List<Text> {
  folder = folder_of(path)
  names = io.list_names(to_path(folder)) catch io.Error { reason: :missing, .. } { [] }
  names.filter_map(name => if name.starts_with(prefix) { "{folder}{name}" } else { none })
}
