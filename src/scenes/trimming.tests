// Logs whose start is cut off, as by `tail -n 100`.
import server/scenarios { main_host, wait }
import ./helpers/machine { Swap, append, contents, following, rename, swap_in }
import ./helpers/printed { no_match, story }
import ./helpers/samples { Hole, entry, nuls }

// A second apart, with their numbers for words.
fn numbered(from: Int, to: Int) -> Text {
  List.filled_by(to - from, at => entry(from + at, "{from + at}")).join("")
}

test "a log that's trimmed to its last 100 lines isn't printed again" with scenarios {
  following("a.log", process => {
    append("a.log", numbered(0, 1000))
    wait(3s)
    swap_in(numbered(900, 1000), each(Swap.all))
    wait(1s)
    append("a.log", numbered(1000, 1002))
    wait(3s)
    expect story(process.stdout()) == story(numbered(0, 1002))
  })
}

type Few = Int where 0 <= it <= 3
type Kept = Int where 0 <= it <= 1500

// The follower is suspended from the first of the unseen entries until the log has been trimmed.
data Trim {
  how: Swap,
  extra_bytes: Kept,  // kept beyond the least that will do, so the cut may be anywhere in a line
  has_long_trace: Bool,
  ends_mid_line: Bool,
  unseen: Few,
  has_backup: Bool,
}

type Trims = List<Trim> where it.size <= 3

test "however a log is trimmed, each line comes out once and in order" (
  trims: Trims,
  matches_backup: Bool,
  hole: Hole,
) with scenarios {
  pattern = if matches_backup { "a.log*" } else { "a.log" }
  following(pattern, process => {
    append("a.log", nuls(hole.size))
    var written = "", flushed = 0, next = 0
    for number, trim in trims {
      written.add(numbered(next, next + 200))
      next += 200
      if trim.has_long_trace {
        for frame in 0..60 { written.add("\tat Db.query(Db.java) {next}:{frame}\n") }
      }

      seen = written.size - if trim.ends_mid_line { 2 } else { 0 }
      append("a.log", written[flushed..seen])
      wait(3s)
      main_host().pause(1s)
      written.add(numbered(next, next + trim.unseen))
      next += trim.unseen
      flushed = if trim.unseen > 0 { written.size } else { seen }
      append("a.log", written[seen..flushed])

      if trim.has_backup { append("a.log.{number}", contents("a.log")) }
      least = flushed - seen + if trim.has_long_trace { 2400 } else { 1024 }
      swap_in(contents("a.log").last_bytes(least + trim.extra_bytes), trim.how)
      wait(2s)
    }

    append("a.log", written[flushed..])
    wait(6m)
    expect story(process.stdout()) == story(written)
    expect process.stderr() == no_match(pattern)
  })
}

test "a service is still followed in its old file after the log is trimmed" with scenarios {
  following("a.log", process => {
    append("a.log", numbered(0, 200))
    wait(3s)
    if each(false, true) { main_host().pause(1s) }
    rename("a.log", "a.old")
    append("a.log", numbered(100, 200))
    append("a.old", numbered(200, 202))
    wait(2s)
    append("a.log", numbered(202, 204))
    wait(3s)
    expect story(process.stdout()) == story(numbered(0, 204))
  })
}

// What a log held, and the new contents that are only like it.
fn lookalikes() -> List<(Text, Text)> {
  trace = List.filled_by(60, frame => "\tat Db.query(Db.java) {frame}\n").join("")
  beats = entry(5, "beat").repeat(100)
  undated = List.filled_by(200, number => "line {number}\n").join("")
  [
    // They don't begin earlier.
    (entry(1, "a") + entry(5, "failed") + trace, entry(5, "failed") + trace),
    (entry(1, "a") + entry(5, "failed") + trace, entry(6, "failed") + trace),
    // Another entry has the same trace.
    (entry(1, "a") + entry(5, "failed") + trace, entry(4, "failed") + trace),
    // They have the last KiB in several places, or only most of it.
    (entry(1, "a") + beats, entry(4, "b") + beats),
    (numbered(0, 200), numbered(100, 199) + entry(199, "198")),
    // There's less than a KiB to go by, or no timestamp.
    (entry(5, "beat"), entry(4, "b") + entry(5, "beat")),
    ("a\n" + undated, "b\n" + undated),
  ]
}

test "new contents that are only like a trimmed log are all printed" with scenarios {
  (before, after) = each(lookalikes())
  following("a.log", process => {
    append("a.log", before)
    wait(3s)
    swap_in(after, each(Swap.all))
    wait(3s)
    expect story(process.stdout()).replace("!", "") == story(before + after)
  })
}

test "one failed call while a log is trimmed loses no line and repeats none" with scenarios {
  (how, call) = (each(Swap.all), each(0..20))
  following("a.log", process => {
    append("a.log", numbered(0, 200))
    wait(1s)
    main_host().pause(1s)
    swap_in(numbered(100, 202), how)
    main_host().edit_disk(disk => { disk.failing_calls = [call] })
    wait(10s)
    expect story(process.stdout()) == story(numbered(0, 202))
  })
}
