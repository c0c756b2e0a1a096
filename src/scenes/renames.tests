// Logs that are renamed or deleted, and old files that are still written to.
import sim
import server/scenarios { main_host, start_command, wait }
import ../main { on_machine }
import ./helpers/machine { append, append_in_turn, following, open_files, rename }
import ./helpers/printed { rows, story }
import ./helpers/samples { entry, since_ten }

test "a renamed log is finished before its successor, and isn't read again" with scenarios {
  following(each("a.log", "a.log*"), process => {
    append("a.log", entry(1, "a1"))
    wait(3s)
    rename("a.log", "a.log.1")
    append("a.log", "")
    wait(1s)
    append("a.log.1", entry(2, "old"))
    append("a.log", "\tat frame\n" + entry(2, "new"))
    wait(3s)
    expect story(process.stdout()) == "a1 old frame new"
    expect not process.stdout().contains("a.log.1")
  })
}

test "a rotated file is kept open until its writer has moved on" with scenarios {
  following("*.log", process => {
    append("a.log", entry(1, "a1"))
    wait(1s)
    rename("a.log", "a.old")
    append("a.log", "")
    wait(6m)
    append("a.old", entry(2, "a2") + "half")
    append("a.log", entry(3, "a3"))
    expect open_files() == 2
    wait(6m)
    expect story(process.stdout()) == "a1 a2 a3" and open_files() == 1
    expect process.stderr().ends_with("a.log: a line was left unfinished: half\n")
  })
}

test "a deleted log is closed, and may come back" with scenarios {
  following("*.log", process => {
    append("a.log", entry(1, "a1"))
    append("b.log", entry(2, "b2"))
    wait(1s)
    scenarios.remove_file("a.log")
    wait(6m)
    expect open_files() == 1
    append("b.log", entry(4, "b4"))
    append("a.log", entry(3, "a3"))
    wait(3s)
    expect story(process.stdout()) == "a1 b2 a3 b4"
      and process.stdout().ends_with("b.log | 1578304804 b4\n")
  })
}

test "a frame in a rotated file stays under that file's entry" with scenarios {
  following(each("a.log", "a.log*"), process => {
    append("a.log", "2025-03-04 10:00:00 INFO started\n")
    wait(3s)
    rename("a.log", "a.log.1")
    append_in_turn([
      ("a.log.1", "2025-03-04 10:00:01 ERROR failed\n"),
      ("a.log", "2025-03-04 10:00:02 INFO ok\n"),
      ("a.log.1", "\tat Db.query(Db.java:7)\n"),
    ])

    wait(3s)
    expect process.stdout() == """
      2025-03-04 10:00:00.000      a.log | 2025-03-04 10:00:00 INFO started
      2025-03-04 10:00:01.000      a.log | 2025-03-04 10:00:01 ERROR failed
                                   a.log + \tat Db.query(Db.java:7)
      2025-03-04 10:00:02.000      a.log | 2025-03-04 10:00:02 INFO ok

      """
  })
}

test "a spare that's renamed over its log is a file of its own, even if both were found together"
    with scenarios {
  on_machine([("a.log", entry(0, "started"))], () => {
    if each(true, false) { append("a.log.new", "") }
    process = start_command("{each("", since_ten)} a.log*")
    wait(1s)
    append("a.log.new", "")
    wait(3s)
    rename("a.log", "a.log.1")
    rename("a.log.new", "a.log")
    append_in_turn([
      ("a.log.1", entry(1, "old")),
      ("a.log", entry(2, "new")),
      ("a.log.1", "\tat frame\n"),
    ])

    wait(3s)
    expect story(process.stdout()) == "started old frame new"
    process.signal(:kill)
  })
}

test "a rotated file and its successor are merged by time while both are written to"
    with scenarios {
  following("a.log", process => {
    append("a.log", entry(0, "0"))
    wait(3s)
    if each(false, true) { main_host().pause(1s) }
    rename("a.log", "a.log.1")
    (first, second) = each(("a.log", "a.log.1"), ("a.log.1", "a.log"))
    for time in [2, 4, 6] {
      append_in_turn([(first, entry(time, "{time}")), (second, entry(time - 1, "{time - 1}"))])
    }

    wait(4s)
    expect story(process.stdout()) == "0 1 2 3 4 5 6"
  })
}

// A worker writes to the file that was current so many rotations ago, or to the oldest there is.
type Age = Int where 0 <= it <= 2

type Work = entry(Age) | frame(Age) | rotate
type Works = List<Work> where it.size <= 24

// Each entry is in the place that its time gives it, and has the words of all of its lines.
data Placed { second: Int, words: List<Text> }

test "whichever of a log's files are written to, each frame is under its own entry" (
  works: Works,
  matches_rotated: Bool,
  is_dated: Bool,
  has_silent_log: Bool,
) with scenarios {
  sim.set_max_delay(0ms)
  following(if matches_rotated { "*.log*" } else { "*.log" }, process => {
    if has_silent_log { append("silent.log", "") }
    var entries = List<Placed>()
    var latest: List<Size?> = [none]  // each file's last entry, with the oldest file first
    for number, work in [Work.entry(0)] + works {
      newest = latest.size - 1
      :entry(age) | :frame(age) = work else {
        if latest[newest] is not none {
          rename("a.log", "a.log.{newest}")
          append("a.log", "")
          latest.push(none)
          wait(20ms)
        }

        continue
      }

      file = max(newest - age, 0)
      name = if file == newest { "a.log" } else { "a.log.{file}" }
      if work is :frame(_) {
        owner = latest[file] else latest[file - 1] else panic("a rotated file has had an entry")
        entries[owner].words.push("w{number}")
        append_in_turn([(name, "\tat w{number}\n")])
      } else {
        // Where it can't make an entry late, an old worker lags behind the new ones.
        second = 10 * number - if has_silent_log { 13 * (newest - file) } else { 0 }
        latest[file] = entries.size
        entries.push(Placed { second, words: ["w{number}"] })
        line = if is_dated { entry(second, "w{number}") } else { "w{number}\n" }
        append_in_turn([(name, line)])
      }
    }

    wait(3s)
    printed = process.stdout()
      .split_text("| ")
      .list()[1..]
      .map(text => { text.words().filter(word => word.starts_with("w")).join(" ") })

    expect printed.sorted() == entries.map(placed => placed.words.join(" ")).sorted()
    if is_dated {
      expect story(process.stdout())
        == entries.sorted_by(placed => placed.second).flat_map(placed => placed.words).join(" ")
    }

    expect rows(process.stdout()).all(row => row.label == "a.log")
  })
}

test "a file that has stopped at its rotation comes before its successor, as it was written"
    with scenarios {
  following("*.log", process => {
    is_dated = each(true, false)
    for name in ["a.log", "silent.log"] { append(name, "") }

    // This reaches the limit while the old file's last entry is still fresh.
    append("b.log", entry(0, "b"))
    wait(1900ms)
    append("a.log", if is_dated { entry(5, "old") } else { "old\n" })
    if is_dated or each(true, false) { wait(50ms) }
    rename("a.log", "a.old")
    append("a.log", if is_dated { entry(3, "new") + entry(6, "newer") } else { "new\nnewer\n" })
    wait(3s)
    expect story(process.stdout()).replace("b ", "")
      == "old new{if is_dated { "!" } else { "" }} newer"
  })
}

test "a rotated file that has fallen silent holds nothing up for longer than one limit"
    with scenarios {
  sim.set_max_delay(0ms)  // Otherwise the new file may not be found until the next poll.
  following(each("a.log", "a.log*"), process => {
    append("a.log", entry(1, "a1"))
    wait(1s)
    rename("a.log", "a.log.1")
    append("a.log", entry(2, "a2"))
    wait(2100ms)
    append("a.log", entry(3, "a3") + entry(4, "a4"))
    wait(100ms)
    expect story(process.stdout()) == "a1 a2 a3"
  })
}

test "a rotated file that gets its name back doesn't hold up the one that had it" with scenarios {
  following("*.log", process => {
    append("a.log", entry(1, "old"))
    wait(1s)
    rename("a.log", "a.old")
    append("a.log", entry(2, "interim"))
    wait(500ms)
    rename("a.old", "a.log")
    for second in 3..10 {
      append("a.log", entry(second, "old"))
      wait(500ms)
    }

    expect story(process.stdout()).starts_with("old interim old")
  })
}
