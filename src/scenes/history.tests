// The rotated and compressed files that a window finds at the start.
import file_details
import gzip
import system { FileTime }
import server/scenarios { CommandResult, run_command, write_file }
import ../disk { to_path }
import ../main { on_machine }
import ./helpers/machine { expect_printed, on_disk }
import ./helpers/printed { copy_note, story }
import ./helpers/samples { entry, since_ten, three_generations }

test "a log's rotated files are read as that log" with scenarios {
  on_machine(() => {
    write_file("a.log.10", "2025-03-04 10:00:01 INFO too early\n2025-03-04 10:00:03 INFO in ten\n")
    write_file(
      "a.log.2",
      """
        2025-03-04 10:00:03 INFO in two
        2025-03-04 10:00:05 ERROR failed
        \tat A.a(A.java:1)

        """,
    )
    write_file("a.log.1", "\tat A.b(A.java:2)\n2025-03-04 10:00:07 INFO in one\n")
    write_file("a.log", "2025-03-04 10:00:07 INFO current\n")
    write_file("a.log.bak", "2025-03-04 10:00:06 INFO not a rotated file\n")
    write_file("b.log", "2025-03-04 10:00:02 INFO b starts\n2025-03-04 10:00:04 INFO b waits\n")
    result = run_command("--once --since 2025-03-04T10:00 --offset a.log=-2s *.log")
    expect result.stdout == """
      2025-03-04 10:00:01.000      a.log | 2025-03-04 10:00:03 INFO in ten
      2025-03-04 10:00:01.000      a.log | 2025-03-04 10:00:03 INFO in two
      2025-03-04 10:00:02.000      b.log | 2025-03-04 10:00:02 INFO b starts
      2025-03-04 10:00:03.000      a.log | 2025-03-04 10:00:05 ERROR failed
                                   a.log + \tat A.a(A.java:1)
                                   a.log + \tat A.b(A.java:2)
      2025-03-04 10:00:04.000      b.log | 2025-03-04 10:00:04 INFO b waits
      2025-03-04 10:00:05.000      a.log | 2025-03-04 10:00:07 INFO in one
      2025-03-04 10:00:05.000      a.log | 2025-03-04 10:00:07 INFO current

      """
    expect result.exit_code == 0
    expect result.stderr == ""
  })
}

test "without a window, a rotated file is a log of its own" with scenarios {
  on_machine(() => {
    write_file("a.log.2.gz", "this is not gzip\n")
    write_file("a.log.1", "2025-03-04 10:00:01 INFO rotated\n")
    write_file("a.log", "2025-03-04 10:00:02 INFO current\n")
    result = run_command("--once *.log*")
    expect result.stdout == """
      2025-03-04 10:00:01.000      a.log.1 | 2025-03-04 10:00:01 INFO rotated
      2025-03-04 10:00:02.000      a.log   | 2025-03-04 10:00:02 INFO current

      """
    expect result.exit_code == 0
    expect result.stderr == ""
  })
}

test "an entry or a line may lie across two files" with scenarios {
  on_machine(() => {
    write_file("a.log.1", "2025-03-04 09:59:00 ERROR too early\n\tat A.a(A.java:1)\n")
    write_file("a.log", "\tat A.b(A.java:2)\n2025-03-04 10:00:02 INFO shown\n")
    write_file("b.log.1", "2025-03-04 10:00:01 INFO whole\n2025-03-04 10:00:03 INFO cut ")
    write_file("b.log", "in two\n2025-03-04 10:00:04 INFO next\n")
    write_file("c.log", "no time here\nnor here\n")
    result = run_command("--once --since 2025-03-04T10:00 *.log")
    expect result.stdout == """
      2025-03-04 10:00:01.000      b.log | 2025-03-04 10:00:01 INFO whole
      2025-03-04 10:00:02.000      a.log | 2025-03-04 10:00:02 INFO shown
      2025-03-04 10:00:03.000      b.log | 2025-03-04 10:00:03 INFO cut in two
      2025-03-04 10:00:04.000      b.log | 2025-03-04 10:00:04 INFO next

      """
    expect result.exit_code == 0
    expect result.stderr.lines().size == 1 and result.stderr.contains("c.log")
  })
}

test "a numbered file is older than a dated one, which may finish its line" with scenarios {
  files: List<(Text, Text)> = [
    ("a.log.1", "2025-03-04 10:00:00 INFO first\n2025-03-04 10:00:00 ERROR second, cut "),
    ("a.log-20250304", "in two\n\tat Db.query(Db.java:7)\n"),
    ("a.log", "2025-03-04 10:00:00 INFO third\n"),
  ]

  expect_printed("--until 2025-03-05 a.log", files, """
    2025-03-04 10:00:00.000      a.log | 2025-03-04 10:00:00 INFO first
    2025-03-04 10:00:00.000      a.log | 2025-03-04 10:00:00 ERROR second, cut in two
                                 a.log + \tat Db.query(Db.java:7)
    2025-03-04 10:00:00.000      a.log | 2025-03-04 10:00:00 INFO third

    """)
}

test "rotated files are read once as their log, however the patterns reach them" with scenarios {
  on_machine(three_generations(), () => {
    patterns = each("a.log", "a.log*", "a.log.1 a.log", "./a.log a.log.*")
    result = run_command("--once {since_ten} {patterns}")
    expect story(result.stdout) == "two one own" and result.stderr == ""
    expect result.stdout.lines().all(line => line.contains("a.log | "))
  })
}

test "a log that's a link to its newest file is read once" with scenarios {
  on_machine([("a.log.20200105", entry(1, "old")), ("a.log.20200106", entry(2, "new"))], () => {
    on_disk(() => file_details.make_symlink("a.log.20200106", "a.log"))
    result =
      run_command("--once {since_ten} {each("a.log", "a.log*", "/here/a.log*", "a.log.* a.log")}")
    expect story(result.stdout) == "old new" and result.stdout.count(" a.log | ") == 2
  })
}

test "a damaged file is named, and the rest is printed" with scenarios {
  on_machine(() => {
    write_file("a.log.2.gz", "this is not gzip\n")
    write_file("a.log.1", "2025-03-04 10:00:01 INFO rotated\n")
    write_file("a.log", "2025-03-04 10:00:02 INFO current\n")
    result = run_command("--once --since 2025-03-04 a.log")
    expect result.stdout == """
      2025-03-04 10:00:01.000      a.log | 2025-03-04 10:00:01 INFO rotated
      2025-03-04 10:00:02.000      a.log | 2025-03-04 10:00:02 INFO current

      """
    expect result.exit_code == 1
    expect result.stderr.lines().size == 1 and result.stderr.contains("a.log.2.gz")
  })
}

test "a rotated file that ends in .br is named as compressed" with scenarios {
  files: List<(Text, Text)> = [
    ("a.log.2.br", "2025-03-04 08:00:00 INFO unread\n"),
    ("a.log.1", "2025-03-04 09:00:00 INFO older\n"),
    ("a.log", "2025-03-04 10:00:00 INFO newer\n"),
  ]

  on_machine(files, () => {
    expect run_command("--until 2025-03-05 a.log") == CommandResult {
      exit_code: 1,
      stdout: """
        2025-03-04 09:00:00.000      a.log | 2025-03-04 09:00:00 INFO older
        2025-03-04 10:00:00.000      a.log | 2025-03-04 10:00:00 INFO newer

        """,
      stderr: "inorder: a.log.2.br: its compression isn't supported\n",
    }
  })
}

test "each file that can't be read is named once, and the rest is printed" with scenarios {
  on_machine([("a.log.6", entry(1, "six")), ("a.log.1", "\tat lost\n" + entry(3, "one"))], () => {
    write_file("a.log.5.xz", "")
    write_file("a.log.4", entry(2, "private"))
    on_disk(() => file_details.make_symlink("nowhere", "a.log.3"))
    packed = gzip.compress(entry(2, "two"))
    write_file("a.log.2.gz", packed[..packed.size - 1])
    write_file("a.log", entry(4, "private"))
    for name in ["a.log", "a.log.4"] { on_disk(() => file_details.chmod(to_path(name), 0)) }

    result = run_command("--once {since_ten} {each("a.log", "a.log*")}")
    expect story(result.stdout) == "six two one" and result.exit_code == 1
    expect result.stderr == """
      inorder: ./a.log: access is denied
      inorder: a.log.5.xz: its compression isn't supported
      inorder: ./a.log.4: access is denied
      inorder: a.log.3: no such file or folder
      inorder: a.log.2.gz: the gzip data is truncated

      """
  })
}

test "a file that's over two days older than --since isn't read" with scenarios {
  on_machine([("a.log.1", entry(1, "one")), ("a.log", "\tat frame\n" + entry(2, "own"))], () => {
    write_file("a.log.2.gz", "damaged")
    is_skipped = each(true, false)
    limit = Moment.from_seconds(1_578_304_800) - 48h
    for (name, is_old) in [("a.log.2.gz", true), ("a.log.1", is_skipped)] {
      time = FileTime.of(if is_old { limit - 1s } else { limit })
      on_disk(() => file_details.set_times(to_path(name), time, time))
    }

    result = run_command("--once {since_ten} a.log")
    expect story(result.stdout) == if is_skipped { "own" } else { "one frame own" }
    expect result.exit_code == 0 and result.stderr == ""
    expect run_command("--until 2021-01-01 a.log").exit_code == 1
  })
}

test "overlapping files are merged by time, and a copy repeats nothing" with scenarios {
  on_machine(() => {
    write_file(
      "a.log-20250303",
      """
        2025-03-04 00:00:01 INFO old worker
        2025-03-04 00:00:03 INFO old worker ends

        """,
    )
    write_file("a.log-20250303.gz", "half written")
    write_file(
      "a.log",
      """
        2025-03-04 00:00:02 INFO new worker
        2025-03-04 00:00:03 INFO new worker goes on

        """,
    )
    write_file("b.log.1", "2025-03-04 00:00:04 INFO copied\n")
    write_file(
      "b.log",
      """
        2025-03-04 00:00:04 INFO copied
        2025-03-04 00:00:05 INFO after the copy

        """,
    )
    result = run_command("--until 2025-03-05 *.log*")
    expect result.stdout == """
      2025-03-04 00:00:01.000      a.log | 2025-03-04 00:00:01 INFO old worker
      2025-03-04 00:00:02.000      a.log | 2025-03-04 00:00:02 INFO new worker
      2025-03-04 00:00:03.000      a.log | 2025-03-04 00:00:03 INFO old worker ends
      2025-03-04 00:00:03.000      a.log | 2025-03-04 00:00:03 INFO new worker goes on
      2025-03-04 00:00:04.000      b.log | 2025-03-04 00:00:04 INFO copied
      2025-03-04 00:00:05.000      b.log | 2025-03-04 00:00:05 INFO after the copy

      """
    expect result.exit_code == 0
    expect result.stderr == ""
  })
}

test "a copy repeats nothing, however far it has got, and a file that's only alike is printed"
    with scenarios {
  common = entry(1, "{"x".repeat(70_000)} long") + entry(2, "second")
  (older, expected) = each(
    (common, "long second own"),
    (copy common[..40_000], "long second own"),
    (common + entry(2, "other"), "long long second other second own"),
  )

  name = each("a.log.1", "a.log.2", "a.log.2.gz")
  on_machine([("a.log.1", ""), (name, older), ("a.log", common + entry(3, "own"))], () => {
    result = run_command("--once {since_ten} a.log")
    expect story(result.stdout) == expected and result.stderr == ""
  })
}

test "a copy of the log is known even if other files' names make them seem newer" with scenarios {
  copied = entry(2, "copied")
  on_machine([("a.log.1", copied), ("a.log-20200105", entry(1, "old")), ("a.log", copied)], () => {
    expect story(run_command("--once {since_ten} a.log").stdout) == "old copied"
  })
}

test "a log that has only its header so far doesn't make its last file a copy" with scenarios {
  header = entry(0, "header")
  on_machine([("a.log.1", header + entry(1, "one")), ("a.log", header)], () => {
    expect story(run_command("--once {since_ten} a.log").stdout) == "header header one"
  })
}

test "any other gzip file is a log of its own" with scenarios {
  files: List<(Text, Text)> = [
    ("a.log", entry(2, "plain")),
    ("a.log.gz", entry(-1, "early") + entry(1, "other") + entry(4, "again")),
    ("b.log.1", entry(3, "first")),
    ("b.log.2.gz", "undated\n" + entry(2, "orphan")),
  ]

  on_machine(files, () => {
    write_file("b.log.1.gz", "half written")
    result = run_command("--once {since_ten} --offset a.log.gz=1s *.log* ./a.log.gz")
    expect result.stdout == """
      2020-01-06 10:00:00.000      a.log.gz   | 1578304799 early
      2020-01-06 10:00:02.000      a.log      | 1578304802 plain
      2020-01-06 10:00:02.000      a.log.gz   | 1578304801 other
      2020-01-06 10:00:02.000      b.log.2.gz | 1578304802 orphan
      2020-01-06 10:00:03.000      b.log.1    | 1578304803 first
      2020-01-06 10:00:05.000      a.log.gz   | 1578304804 again

      """

    expect result.stderr
      == copy_note("b.log.1.gz", "b.log.1")
        + "inorder: b.log.2.gz: its entries with no time were left out\n"
    expect result.exit_code == 0
    expect run_command("--once {since_ten} b.log.1.gz")
      == CommandResult { exit_code: 1, stderr: "inorder: b.log.1.gz: the gzip data is corrupt\n" }
  })
}
