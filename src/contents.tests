import system { FakeDisk }

with Fs, Disk, FileInfo, FileControl = FakeDisk.new()

fn file_with(name: Path, text: Str) -> io.File {
  io.save(name, text)
  io.open(name)
}

test "each search gives the same answer across the end of a chunk" {
  start = each(chunk_bytes - 5..chunk_bytes + 2)
  padding = ".".repeat(start - 1) + "\n"
  once = file_with("once", "{padding}abab\nc")
  size = once.size()
  expect find_line(once, size, line => line == "abab\n".bytes) == start
  expect find_line(once, size, line => line == "c".bytes) == start + 5
  expect find_line(once, size - 1, line => line.has('c')) is none
  expect end_of_only(once, size, "abab") == start + 4

  twice = file_with("twice", "{padding}ababab")
  expect end_of_only(twice, size, "abab") is none
  expect end_of_only(twice, size - 1, "abab") == start + 4
  expect common_size(once, 1, twice, 1, size - 1) == start + 3
}
