import gzip
import system { FakeDisk }
import zone
import ./archive { Archive }
import ./dating { Style }
import ./names { Name }
import ./survey { Survey }

with Fs, Disk, FileInfo, FileControl = FakeDisk.new()

// The files are given oldest first. The window is from 10:00:02 to 10:00:07.
fn replayed(files: [Text], is_packed: Bool = false) -> Text {
  var pieces = List<Piece>(), warnings = Warnings()
  for at, text in files {
    name = if is_packed { "a.{at}.gz" } else { "a.{at}" }
    Fs.files[name] = if is_packed { gzip.compress(text) } else { copy text.bytes }
    pieces.push(Piece(Name { path: "a", real_path: "/here/a" }, Archive.open(name)))
  }

  ten = Moment.from_seconds(1_578_304_800)
  window = Window { since: ten + 2s, until: ten + 7s }
  var survey = Survey(window, Dater(Style { zone: zone.Zone.new_utc() }), Clock.now())
  for at in 0..pieces.size {
    half = survey.read(edit pieces, at, _ => {})
    survey.carry(half, edit pieces, _ => {})
  }

  var replay = Replay(survey.spans, window, Clock.now()), output = List<u8>()
  while replay.unread_bytes() > 0 {
    for line in replay.read(edit pieces, edit warnings) { output.extend(line.text) }
  }

  output.utf8_lossy()
}

fn entry(second: Int, message: Str) -> Text { "2020-01-06 10:00:0{second} {message}\n" }

type Second = Int where 0 <= it <= 9
type Percent = Int where 0 <= it <= 100
type Trace = no_trace | short | quoting | long

// A rotation may come at any byte of an entry, or several may.
data Written { second: Second, trace: Trace, rotations: Rotations }
type Rotations = List<Percent> where it.size <= 2
type History = List<Written> where it.size <= 8

test "wherever a log was rotated, its files are merged as a plain merge would be" (
  history: History,
  is_packed: Bool,
) {
  // An entry belongs to the file that has its first byte.
  var files: List<Text> = [entry(0, "first")], queues: List<List<(Int, Text)>> = [[]]
  for number, written in history {
    text = entry(written.second, "{number}") + match written.trace {
      :no_trace => ""
      :short => "Traceback\n\tat {number}\n"
      :quoting => "\tat {number}\nValueError: 2020-01-06 10:00:05 is taken\n"
      :long => "\tat {"x".repeat(40_000)}\n".repeat(2)
    }

    var done = 0, home = files.size - 1
    for percent in written.rotations.sorted() {
      var end = text.size * percent / 100

      // The rest of a line isn't joined to it if that begins with a timestamp.
      if written.trace is :quoting { end = (text[..end].find_last('\n') else -1) + 1 }
      files[files.size - 1].add(text[done..end])
      files.push("")
      queues.push([])
      done = end
      if done == 0 { home = files.size - 1 }
    }

    files[files.size - 1].add(text[done..])
    if 2 <= written.second < 7 { queues[home].push((written.second, text)) }
  }

  var expected = ""
  while queues.find_min_by(queue => queue.first()?.0 else 99) is some(at) and queues[at].size > 0 {
    expected.add(queues[at].remove(0).1)
  }

  expect replayed(files, is_packed) == expected
}

test "half a line that the next file doesn't finish is dropped" {
  files = [entry(2, "a") + "2020-01-06 10:00:03 cr", "ash", entry(4, "b")]
  expect replayed(files) == entry(2, "a") + entry(4, "b")
}

test "the hole that truncation leaves is no part of a line" {
  hole = "\0".repeat(each(1, 200_000))
  files = [hole + entry(2, "a") + "\tat cu", "{hole}t\n" + entry(4, "b")]
  expect replayed(files) == entry(2, "a") + "\tat cut\n" + entry(4, "b")
}
