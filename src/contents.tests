import system { FakeDisk }

with Fs, Disk, FileInfo, FileControl = FakeDisk.new()

const hole = 100

fn file_with(name: Path, text: Str) -> io.File {
  io.save(name, "\0".repeat(hole) + text)
  io.open(name)
}

test "each search gives the same answer across the end of a chunk" {
  start = each(chunk_bytes - 5..chunk_bytes + 2)
  padding = ".".repeat(start - 1) + "\n"
  files = [file_with("once", "{padding}abab\nc"), file_with("twice", "{padding}ababab")]
  size = files[0].size() - hole
  once = Contents { file: files[0], hole, size }
  expect once.find_line(line => line == "abab\n".bytes) == start
  expect once.find_line(line => line == "c".bytes) == start + 5
  expect once.up_to(size - 1).find_line(line => line.has('c')) is none
  expect once.end_of_only("abab") == start + 4

  twice = Contents { file: files[1], hole, size }
  expect twice.end_of_only("abab") is none
  expect twice.up_to(size - 1).end_of_only("abab") == start + 4
  expect common_size(once, 1, twice, 1, size - 1) == start + 3
}
