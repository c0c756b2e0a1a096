import file_details
import system { FakeDisk, FileTime }

with Fs, Disk, FileInfo, FileControl = FakeDisk.new()

fn listed(names: [Str]) -> Text {
  for name in names { Fs.files[name] = [] }
  list(Name { path: "a.log", real_path: "/here/real/b.log" }).map(file => file.path).join(" ")
}

test "a higher number is older" {
  expect listed(["a.log", "a.log.0", "a.log.1", "a.log-2", "a.log.10.gz", "a.log.9.xz"])
    == "a.log.10.gz a.log.9.xz a.log-2 a.log.1 a.log.0"
}

test "an earlier date is older, and any number is older still" {
  expect listed(["a.log-20250304", "a.log.2025-03-03.gz", "a.log-2025030401", "a.log.1"])
    == "a.log.1 a.log.2025-03-03.gz a.log-20250304 a.log-2025030401"
}

test "other names aren't rotated files" {
  names = [
    "a.log.bak", "a.log.gz", "a.log1", "a.log_1", "a.log.", "a.log.1.2", "a.log.1.bak", "a.1.log",
    "a.log.2025-13-01", "a.log.1-2", "a.log.3/inside", "ba.log.1", "a.log.é", "a.log.----------",
  ]

  expect listed(names) == ""
}

test "a file that's there twice is taken uncompressed, or else as gzip" {
  expect listed(["a.log.1", "a.log.1.gz", "a.log.2.bz2", "a.log.2.gz"]) == "a.log.2.gz a.log.1"
}

test "a link has its target's rotated files too" {
  file_details.make_symlink("real/b.log", "a.log")
  expect listed(["real/b.log", "real/b.log.1", "a.log.2"]) == "a.log.2 /here/real/b.log.1"
}

test "which logs a file may have been rotated from" {
  expect logs_of("x/a.log.2025-03-04.gz").join(" ") == "x/a.log x/a.log.2025-03"
  expect logs_of(each("a.log", "a.log.gz", "x.1/a", "x/.1")).is_empty()
}

test "a file is skipped only once it's over two days older than --since" {
  modified = FileTime.of(Moment.epoch())
  file = RotatedFile {
    path: "a.log.1",
    stat: io.Stat { kind: :file, size: 1, modified, device: 1, inode: 1 },
  }

  expect not file.is_too_old(Moment.epoch() + 48h) and not file.is_too_old(none)
  expect file.is_too_old(Moment.epoch() + 48h + 1us)
}
