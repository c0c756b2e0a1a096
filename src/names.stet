// Resolves a file's links, and tells from their names whether one file may be a copy of another.
import file_details
import io
import system
import ./disk { may_pass, to_path }

const max_links = 40  // as in Linux

// A file's path as it was found, and with its links resolved. Rotation may go by either.
pub data Name { path: Text, real_path: Text }

pub fn folder_of(path: Str) -> Str { path[..(path.find_last('/') else -1) + 1] }
pub fn name_of(path: Str) -> Str { path[folder_of(path).size..] }

// Fails only if that may pass. Some files can be read but have no real path, such as a deleted one
// that's named through /proc.
pub fn Name.of(path: Str) -> Name {
  real_path = io.real_path(to_path(path)) catch e {
    if may_pass(e) { fail e }
    return Name.unresolved(path)
  }

  Name { path, real_path }
}

// Has the real path that a missing file would have. Its name may be a link to nothing.
pub fn Name.of_missing(path: Str) -> Name {
  var end = "{path}"
  for _ in 0..max_links {
    if not is_link(end) { break }
    target = system.decode_file_name(file_details.link_target(to_path(end)))
    end = if target.starts_with("/") { target } else { "{folder_of(end)}{target}" }
  }

  folder = io.real_path(to_path(folder_of(end))) catch io.Error {
    reason: :missing | :not_folder,
    ..,
  } {
    return Name { path, real_path: end }
  }

  Name { path, real_path: "{folder.trim_suffix("/")}/{name_of(end)}" }
}

pub fn Name.unresolved(path: Str) -> Name { Name { path, real_path: path } }

pub fn Name.paths(self) -> [Str; 2] { [@path[..], @real_path[..]] }

pub fn is_link(path: Str) -> Bool { io.stat_no_follow(to_path(path))?.kind == :link }

// Equal bytes aren't enough to make a copy. Two services may write the same lines, and so may one
// service twice over if its lines have no timestamps.
pub fn Name.may_repeat(self, original: Name, is_dated: Bool) -> Bool {
  if @path == original.path { return is_dated }
  may_be_copy(@path, original.path, is_dated)
    or may_be_copy(@real_path, original.real_path, is_dated)
}

fn may_be_copy(path: Str, original: Str, is_dated: Bool) -> Bool {
  is_named_like_copy(path, original)
    or (is_dated and is_named_like_copy(name_of(path), name_of(original)))
}

// Beside app.log, that's a name such as app.log.1, app.log.bak, app.1.log or app-2027-01-06.log.
pub fn is_named_like_copy(path: Str, original: Str) -> Bool {
  if folder_of(path) != folder_of(original) { return false }
  if path.strip_prefix(original) is some(suffix) {
    return suffix.get(0) is some('.' | '-' | '_' | '~')
  }

  (stem, some(extension)) = name_of(original).cut_last('.') else return false
  middle = name_of(path).strip_prefix(stem)?.strip_suffix(".{extension}") else return false
  middle.bytes is ['.' | '-' | '_', '0'..='9', ..]
}

test "which names are like a copy's" {
  expect is_named_like_copy(
    each("a.log.1", "a.log-20270106", "a.1.log", "a-2027-01-06.log"),
    "a.log",
  )
  expect not is_named_like_copy(each("a.log", "a.logs", "a2.log", "a-b.log", "x/a.log.1"), "a.log")
}

test "a file in another folder may be a copy only by its name and its timestamps" {
  original = Name { path: "a/x.log", real_path: "/a/x.log" }
  for (path, is_copy) in [("b/x.log.1", true), ("b/x.log", false), ("b/y.log.1", false)] {
    name = Name { path, real_path: "/{path}" }
    expect name.may_repeat(original, is_dated: true) == is_copy
    expect not name.may_repeat(original, is_dated: false)
  }
}
