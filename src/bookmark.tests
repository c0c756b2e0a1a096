import system { FakeDisk }

with Fs, Disk, FileInfo, FileControl = FakeDisk.new()

fn bookmark_of(file: io.File, text: Str) -> Bookmark {
  file.add(text)
  var bookmark = Bookmark()
  bookmark.grow_to(file, text.size)
  bookmark
}

test "an old copy that has just been overwritten isn't taken for a longer original" {
  original = bookmark_of(io.open_to_write("a.log"), "new\n")
  file = io.open_to_write("a.log.1")
  stale = bookmark_of(file, "old and longer\n")
  file.resize(0)
  fresh = bookmark_of(file, "new\n")
  expect not original.agrees_with(stale, file) and original.agrees_with(fresh, file)
}
