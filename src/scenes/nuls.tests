// Files that begin with NULs, as after a truncation if the writer isn't in append mode.
import server/scenarios { main_host, run_command, start_command, wait, write_file }
import ../main { on_machine }
import ./helpers/machine {
  Output, Swap, append, contents, copy_and_truncate, expect_printed, following, overwrite, swap_in,
}
import ./helpers/printed { story }
import ./helpers/samples { Alike, Hole, entry, nuls, since_ten }

test "two logs that begin with NULs are both printed" with scenarios {
  one = "2025-03-04 10:00:01 INFO one is up\n2025-03-04 10:00:03 ERROR one failed\n"
  two = "2025-03-04 10:00:02 INFO two is up\n"
  expect_printed(
    "--once *.log",
    [("app.log", nuls(17_000) + one), ("app-2.log", nuls(17_000) + two)],
    """
      2025-03-04 10:00:01.000      app.log   | 2025-03-04 10:00:01 INFO one is up
      2025-03-04 10:00:02.000      app-2.log | 2025-03-04 10:00:02 INFO two is up
      2025-03-04 10:00:03.000      app.log   | 2025-03-04 10:00:03 ERROR one failed

      """,
  )
}

test "unseen lines are recovered from the copy of a log that begins with NULs" with scenarios {
  first = entry(1, "{"x".repeat(17_000)} first")
  on_machine([("a.log", nuls(first.size) + entry(2, "seen")), ("a.log.1", first)], () => {
    process = start_command(each("a.log*", "{since_ten} a.log"))
    wait(3s)
    main_host().pause(1s)
    append("a.log", entry(3, "unseen"))
    size = contents("a.log").size
    copy_and_truncate("a.log")
    overwrite("a.log", entry(4, "next"), at: size)
    wait(5s)
    expect story(process.stdout()) == "first seen unseen next" and process.stderr() == ""
    process.signal(:kill)
  })
}

// The first two are named like copies of a.log.
const alike_names = ["a-2.log", "a.log.bak", "a.log"]

test "NULs before their lines don't change which files are printed" (
  files: [Alike; 3],
  hole: Hole,
  has_window: Bool,
) with scenarios {
  arguments = "--once * {if has_window { since_ten } else { "" }}"
  on_machine(() => {
    for at, file in files { write_file(alike_names[at], file.text()) }
    usual = run_command(arguments)
    for at, file in files { write_file(alike_names[at], nuls(hole.size) + file.text()) }
    expect run_command(arguments) == usual
  })
}

// What a log holds in turn, where that takes some judging.
const successions: List<List<Text>> = [
  ["1578304801 a1\n", "1578304801 a1\n", "1578304801 a1\n1578304802 a2\n"],
  ["1578304801 first\n", "1578304801 fi", "nal\n"],
  ["1578304801 fi", "rst\n", "1578304801 final\n"],
  ["1578304801 started\n", "panic: no db\n", "", "panic: no db\n"],
  ["15783", "1600000000 first\n", "1578304802 sec", "", "ond\n"],
]

test "NULs before a log's lines don't change what's printed when it's rewritten" with scenarios {
  (texts, how, hole) = (each(successions), each(Swap.all), each(Hole.small, :large, :huge))
  on_machine(() => {
    var printed = List<Text>()
    for size in [0, hole.size] {
      write_file("a.log", "")
      process = start_command("a.log")
      for text in texts {
        swap_in(nuls(size) + text, how)
        wait(3s)
      }

      printed.push(process.stdout() + process.stderr())
      process.signal(:kill)
    }

    expect printed[1] == printed[0]
  })
}

test "a copy repeats nothing, even if it's seen while it has only some of the NULs" with scenarios {
  hole = each(Hole.small, :large, :huge)
  following("{each("", since_ten)} a.log*", process => {
    text = nuls(hole.size) + entry(1, "a1")
    append("a.log", text)
    for part in [text[..hole.size / 2], text[hole.size / 2..hole.size], text[hole.size..]] {
      wait(3s)
      append("a.log.1", part)
    }

    overwrite("a.log", entry(2, "a2"), at: text.size)
    wait(3s)
    expect story(process.stdout()) == "a1 a2"
  })
}

test "a rotated file with only NULs doesn't hide that an older one is a copy" with scenarios {
  files: List<(Text, Text)> = [
    ("a.log.3", entry(1, "one")),
    ("a.log.2", nuls(each(Hole.all).size)),
    ("a.log.1", entry(1, "one")),
    ("a.log", entry(2, "own")),
  ]

  on_machine(files, () => {
    expect story(run_command("--once {since_ten} a.log").stdout) == "one own"
  })
}

test "lines that are written over a log's NULs are printed" with scenarios {
  hole = each(Hole.small, :large, :huge)
  following("a.log", process => {
    append("a.log", nuls(hole.size))
    wait(1s)
    var output = Output { offset: each(0, hole.size - 5) }
    output.write(entry(1, "a1"))
    wait(3s)
    expect story(process.stdout()) == "a1"
  })
}
