// Logs that have only rotated files left when a window looks for them.
import io
import server/scenarios { CommandResult, main_host, run_command, start_command, wait, write_file }
import ../main { on_machine }
import ./helpers/machine { Method, append, expect_printed, on_disk, point_link, rename, rotate }
import ./helpers/printed { no_match, rows, story }
import ./helpers/samples { Second, entry, since_ten, three_generations }

test "a window reads the rotated files of a log that's gone" with scenarios {
  files: List<(Text, Text)> = [
    ("a.log", "2025-03-04 10:00:01 INFO calling c\n2025-03-04 10:00:05 ERROR c is down\n"),
    ("c.log.2", "2025-03-04 09:00:00 INFO too early\n2025-03-04 10:00:02 INFO started\n"),
    ("c.log.1", "2025-03-04 10:00:06 FATAL out of memory\n\tat C.run(C.java:3)\n"),
    ("d.txt.1", "2025-03-04 10:00:03 INFO no log of ours\n"),
  ]

  expect_printed("--once --since '2025-03-04 10:00' --offset c.log=-2s *.log", files, """
    2025-03-04 10:00:00.000      c.log | 2025-03-04 10:00:02 INFO started
    2025-03-04 10:00:01.000      a.log | 2025-03-04 10:00:01 INFO calling c
    2025-03-04 10:00:04.000      c.log | 2025-03-04 10:00:06 FATAL out of memory
                                 c.log + \tat C.run(C.java:3)
    2025-03-04 10:00:05.000      a.log | 2025-03-04 10:00:05 ERROR c is down

    """)
}

test "a missing log's name counts as matched only if there's a window" with scenarios {
  line = "2025-03-04 10:00:06 FATAL out of memory\n"
  on_machine([(each("c.log-20250304", "c.log.1"), line)], () => {
    expect run_command("--until 2025-03-05 c.log")
      == CommandResult { stdout: "2025-03-04 10:00:06.000      c.log | {line}" }
    expect run_command("--once c.log") == CommandResult { exit_code: 1, stderr: no_match("c.log") }
  })
}

test "files that a pattern matches aren't taken for a missing log's" with scenarios {
  files: List<(Text, Text)> = [
    ("worker-1", "2025-03-04 10:00:02 INFO one\n"),
    ("worker-2", "2025-03-04 10:00:01 INFO two\n"),
  ]

  expect_printed("--until 2025-03-05 worker*", files, """
    2025-03-04 10:00:01.000      worker-2 | 2025-03-04 10:00:01 INFO two
    2025-03-04 10:00:02.000      worker-1 | 2025-03-04 10:00:02 INFO one

    """)
}

// How the patterns reach b.log. link.log leads to it.
table Way    | patterns: Str       | offset: Str {
  wildcard   | "?.log"             | "b.log"
  by_name    | "c.log b.log a.log" | "b.log"
  twice      | "./b.log *.log"     | "b.log"
  braces     | `{a,b,c}.log`       | "b.*"
  any_folder | "**/?.log"          | "b.log"
  only_link  | "link.log"          | "link.log"
  link_first | "link.log ?.log"    | "b.log"
  link_last  | "*.log"             | "link.log"
}

data Shelved { second: Second, is_packed: Bool }
type Shelveds = List<Shelved> where 1 <= it.size <= 3

test "a window prints the same whether a log's own file is empty or gone" (
  rotated: Shelveds,
  way: Way,
) with scenarios {
  var files: List<(Text, Text)> = [
    ("a.log", entry(3, "a")),
    ("b.log", ""),
    ("c.log", entry(3, "c")),
  ]
  for at, file in rotated {
    name = "b.log.{at + 1}{if file.is_packed { ".gz" } else { "" }}"
    files.push((name, entry(file.second, "b{at}") + "\tat frame\n"))
  }

  on_machine(files, () => {
    point_link("link.log", "b.log")
    arguments = "--once {since_ten} --offset {way.offset}=1s {way.patterns}"
    usual = run_command(arguments)
    expect usual.exit_code == 0 and usual.stdout.count("frame") == rotated.size
    scenarios.remove_file("b.log")
    expect run_command(arguments) == usual
  })
}

// Each line's label and last word.
fn labeled_words(stdout: Str) -> Text {
  rows(stdout).map(row => "{row.label}:{story(row.text)}").join(" ")
}

test "while a log is missing, each file that a pattern matches is a log of its own" with scenarios {
  (patterns, expected) = each(
    ("a.log*", "a.log.2.gz:two a.log.1:one"),
    ("*.log *.gz", "a.log.2.gz:two a.log:one"),
    ("a.log a.log.1", "a.log:two a.log.1:one"),
    ("a.log old", "a.log:two old:one"),
  )

  on_machine(three_generations()[..2], () => {
    point_link("old", "a.log.1")
    result = run_command("--once {since_ten} {patterns}")
    expect labeled_words(result.stdout) == expected and result.stderr == ""

    process = start_command("{since_ten} {patterns}")
    wait(5s)
    append("a.log", entry(3, "own"))
    wait(5s)
    expect labeled_words(process.stdout()) == "{expected} a.log:own" and process.stderr() == ""
    process.signal(:kill)
  })
}

test "a missing log is named if it has no rotated file to read, or one can't be read"
    with scenarios {
  on_machine([("a.log.1", entry(1, "a")), ("b.log.bak", ""), ("c.log.1/in", "")], () => {
    for log in ["a.log", "b.log", "c.log"] {
      result = run_command("--once {since_ten} {log} a.log.1")
      expect result.exit_code == 1 and result.stderr == no_match(log)
    }

    write_file("d.log.1.xz", "")
    expect run_command("--once {since_ten} d.log") == CommandResult {
      exit_code: 1,
      stderr: "inorder: d.log.1.xz: its compression isn't supported\n",
    }
  })
}

test "one failed call never hides a missing log in silence" with scenarios {
  call = each(0..60)
  on_machine(three_generations()[..2] + [("b.log", entry(3, "b"))], () => {
    main_host().edit_disk(disk => { disk.failing_calls = [call] })
    result = run_command("--once {since_ten} *.log")
    expect if result.exit_code == 0 {
      story(result.stdout) == "two one b"
    } else {
      not result.stderr.is_empty()
    }
  })
}

type Return = created | renamed_back | copied_back | rotated_unseen

test "however a missing log comes back, nothing is repeated" with scenarios {
  (how, is_packed, pause) = (each(Return.all), each(false, true), each(5s, 6m))
  newest = if is_packed { "a.log.1.gz" } else { "a.log.1" }
  on_machine([("a.log.2.gz", entry(1, "two")), (newest, entry(2, "one"))], () => {
    if each(false, true) { point_link("0.log", "a.log") }
    process = start_command("{since_ten} *.log")
    wait(pause)
    expect story(process.stdout()) == "two one"

    match how {
      :created => {}
      :renamed_back if not is_packed => rename("a.log.1", "a.log")
      :renamed_back | :copied_back => {
        append("a.log", entry(2, "one"))
        if how is :renamed_back { scenarios.remove_file(newest) }
      }
      :rotated_unseen => main_host().pause(1s)
    }

    append("a.log", entry(3, "back"))
    if how is not :rotated_unseen { wait(5s) }
    rotate(each(Method.all), 0)
    if how is :rotated_unseen { on_disk(() => io.remove("a.log")) }
    wait(10s)
    expect story(process.stdout()) == "two one back"

    append("a.log", entry(4, "again"))
    wait(5s)
    expect story(process.stdout()) == "two one back again" and process.stderr() == ""
    process.signal(:kill)
  })
}

test "a file that was shown under another name isn't repeated as a missing log's" with scenarios {
  is_link = each(true, false)
  on_machine([(if is_link { "a.log" } else { "0.log" }, entry(1, "once"))], () => {
    if is_link { point_link("0.log", "a.log") }
    process = start_command("{since_ten} *.log")
    wait(3s)
    if is_link { point_link("0.log", "b.log") } else { rename("0.log", "a.log") }
    append("b.log", entry(2, "next"))
    wait(3s)
    rotate(:by_rename, 0)
    on_disk(() => io.remove("a.log"))
    wait(6m)
    expect story(process.stdout()) == "once next"
    process.signal(:kill)
  })
}
