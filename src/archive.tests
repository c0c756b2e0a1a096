import system { FakeDisk }

with Fs, Disk, FileInfo, FileControl = FakeDisk.new()

fn read_rest(archive: Archive, edit read: List<u8>, start: Int = 0, most: Size = chunk_bytes) {
  var cursor = Cursor(start)
  loop {
    bytes = archive.read(edit cursor, most)
    if bytes.is_empty() { return }
    expect bytes.size <= most
    read.extend(bytes)
  }
}

type Few = Int where 1 <= it <= 20

test "gzip members read as their plain bytes do, from anywhere" (
  members: List<List<u8>>,
  start: Few,
  most: Few,
) {
  plain = concat(["log:", members.flat_map(member => member)])
  Fs.files["a.1"] = plain
  Fs.files["a.1.gz"] = gzip.compress("log:") + members.flat_map(member => gzip.compress(member))

  var read = List<u8>()
  read_rest(Archive.open(each("a.1", "a.1.gz")), edit read, start, most)
  expect read == plain[min(start, plain.size)..]
}

test "gzip that's cut short anywhere is damaged, and gives what came before" {
  packed = gzip.compress("one\n") + gzip.compress("two\n")
  size = each(0..packed.size)
  if size == packed.size / 2 { return }  // That's a whole member.
  Fs.files["a.gz"] = packed[..size]

  var read = List<u8>()
  expect read_rest(Archive.open("a.gz"), edit read) fails Unreadable { trouble: :damaged, .. }
  expect "one\ntwo\n".bytes.starts_with(read) and (size < packed.size / 2 or read.size >= 4)
}

test "another compression is refused, whatever its name" {
  Fs.files["a.1.xz"] = []
  Fs.files["a.2"] = gzip.compress("one\n")
  expect Archive.open(each("a.1.xz", "a.2")) fails Unreadable { trouble: :lasting, .. }
}

test "growth is passed over, and new contents are never read for the old" {
  before = "x".repeat(3000)
  Fs.files["a.1"] = copy before.bytes
  archive = Archive.open("a.1")
  file = io.open_to_write("a.1")
  file.add("more")
  expect archive.peek(0, 4000) == before.bytes

  file.resize(0)
  file.add(each("", "y{before}", "{before[..2999]}y"))
  expect archive.peek(1500, 1) fails Unreadable { trouble: :changed, .. }
}
