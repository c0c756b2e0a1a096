// Which entries --grep keeps.
import sim
import server/scenarios { CommandResult, run_command, start_command, wait, write_file }
import ../main { on_machine }
import ./helpers/machine {
  Method, append, append_in_turn, expect_printed, following, rename, rotate,
}
import ./helpers/printed { rows, story }
import ./helpers/samples { FileAge, Second, Service, api_and_web, entry, since_ten }

// The first two are searched for.
type Word = hit | found | hi | miss

const grep_both = "--grep hit --grep found"

test "--grep prints one request's entries, with their traces" with scenarios {
  api_log = """
    2025-03-04 10:00:01 INFO req=7f3 GET /pay
    2025-03-04 10:00:02 INFO req=a10 GET /cart
    2025-03-04 10:00:05 ERROR req=7f3 query failed
    java.sql.SQLTimeoutException: pool
    \tat Db.query(Db.java:7)
    2025-03-04 10:00:06 ERROR req=a10 no such cart
    \tat Cart.get(Cart.java:3)

    """

  db_log = """
    2025-03-04 10:00:03 WARN req=7f3 waiting for a lock
    2025-03-04 10:00:04 INFO checkpoint

    """

  worker_log = """
    2025-03-04 10:00:02 INFO idle

    """

  expect_printed(
    "--once --grep req=7f3 *.log",
    [("api.log", api_log), ("db.log", db_log), ("worker.log", worker_log)],
    """
      2025-03-04 10:00:01.000      api.log    | 2025-03-04 10:00:01 INFO req=7f3 GET /pay
      2025-03-04 10:00:03.000      db.log     | 2025-03-04 10:00:03 WARN req=7f3 waiting for a lock
      2025-03-04 10:00:05.000      api.log    | 2025-03-04 10:00:05 ERROR req=7f3 query failed
                                   api.log    + java.sql.SQLTimeoutException: pool
                                   api.log    + \tat Db.query(Db.java:7)

      """,
  )
}

test "a text in a continuation line brings the whole entry" with scenarios {
  api_log = """
    2025-03-04 10:00:01 ERROR payment failed
    a.PayException: declined
    \tat Pay.run(Pay.java:4)
    2025-03-04 10:00:03 ERROR order failed
    a.OrderException: not saved
    \tat Order.save(Order.java:9)

    Caused by: java.sql.SQLTimeoutException: pool
    \tat Db.query(Db.java:7)
    2025-03-04 10:00:04 INFO retrying

    """

  db_log = """
    2025-03-04 10:00:02 ERROR vacuum failed
    \tat Vacuum.run(Vacuum.java:2)
    \tat SQLTimeout

    """

  arguments = "--once --grep SQLTimeout *.log"
  expect_printed(arguments, [("api.log", api_log), ("db.log", db_log)], """
    2025-03-04 10:00:02.000      db.log  | 2025-03-04 10:00:02 ERROR vacuum failed
                                 db.log  + \tat Vacuum.run(Vacuum.java:2)
                                 db.log  + \tat SQLTimeout
    2025-03-04 10:00:03.000      api.log | 2025-03-04 10:00:03 ERROR order failed
                                 api.log + a.OrderException: not saved
                                 api.log + \tat Order.save(Order.java:9)
                                 api.log + 
                                 api.log + Caused by: java.sql.SQLTimeoutException: pool
                                 api.log + \tat Db.query(Db.java:7)

    """)
}

test "an entry that has any of the texts is printed once" with scenarios {
  api_log = """
    2025-03-04 10:00:01 ERROR upload failed
    2025-03-04 10:00:02 WARN disk slow
    2025-03-04 10:00:04 ERROR disk full
    \tat Store.put(Store.java:5)

    """

  db_log = """
    2025-03-04 10:00:03 WARN disk full
    2025-03-04 10:00:05 WARN out of disk
     full scan stopped

    """

  arguments = "--once --grep ERROR --grep 'disk full' *.log"
  expect_printed(arguments, [("api.log", api_log), ("db.log", db_log)], """
    2025-03-04 10:00:01.000      api.log | 2025-03-04 10:00:01 ERROR upload failed
    2025-03-04 10:00:03.000      db.log  | 2025-03-04 10:00:03 WARN disk full
    2025-03-04 10:00:04.000      api.log | 2025-03-04 10:00:04 ERROR disk full
                                 api.log + \tat Store.put(Store.java:5)

    """)
}

test "a text has no special characters, and case matters" with scenarios {
  api_log = """
    2025-03-04 10:00:01 INFO read abc1
    2025-03-04 10:00:02 INFO read A.C[1]*
    2025-03-04 10:00:03 INFO read data.c[1]*2
    2025-03-04 10:00:04 INFO read a.c[1]

    """

  arguments = "--once --grep 'a.c[1]*' *.log"
  expect_printed(arguments, [("api.log", api_log)], """
    2025-03-04 10:00:03.000      api.log | 2025-03-04 10:00:03 INFO read data.c[1]*2

    """)
}

test "the time and the label aren't searched, and an entry with no time is" with scenarios {
  boot_log = """
    opening db.log
      as root
    opening web.log
      as www

    """

  db_log = """
    2025-03-04 10:00:01 INFO ready
    2025-03-04 10:00:02 INFO reopened db.log

    """

  arguments = "--once --grep db.log --grep 01.000 *.log"
  expect_printed(arguments, [("boot.log", boot_log), ("db.log", db_log)], """
                                 boot.log | opening db.log
                                 boot.log +   as root
    2025-03-04 10:00:02.000      db.log   | 2025-03-04 10:00:02 INFO reopened db.log

    """)
}

test "an entry has to have the text and be in the window" with scenarios {
  api_log_1 = """
    2025-03-04 10:00:10 ERROR too early
    2025-03-04 10:01:02 ERROR first
    \tat Db.query(Db.java:7)
    2025-03-04 10:01:10 INFO retrying

    """

  api_log = """
    2025-03-04 10:01:40 ERROR third
    2025-03-04 10:02:02 ERROR too late

    """

  db_log = """
    2025-03-04 10:01:05 ERROR second
    2025-03-04 10:01:20 INFO checkpoint

    """

  arguments =
    "--since '2025-03-04 10:01' --until '2025-03-04 10:02' --offset api.log=-2s --grep ERROR *.log"
  expect_printed(
    arguments,
    [("api.log.1", api_log_1), ("api.log", api_log), ("db.log", db_log)],
    """
      2025-03-04 10:01:00.000      api.log | 2025-03-04 10:01:02 ERROR first
                                   api.log + \tat Db.query(Db.java:7)
      2025-03-04 10:01:05.000      db.log  | 2025-03-04 10:01:05 ERROR second
      2025-03-04 10:01:38.000      api.log | 2025-03-04 10:01:40 ERROR third

      """,
  )
}

test "finding nothing isn't an error" with scenarios {
  api_log = """
    2025-03-04 10:00:01 INFO ready
    2025-03-04 10:00:02 ERROR not fatal
    \tat Api.get(Api.java:9)

    """

  expect_printed("--once --grep FATAL *.log", [("api.log", api_log)], "")
}

test "a text that's empty or has a line break is refused" with scenarios {
  on_machine(api_and_web, () => {
    for text in ["", "\n", "failed\njava", "failed\r"] {
      result = run_command("{each("--once", "")} --grep ERROR --grep '{text}' *.log")
      expect result.exit_code == 2 and result.stdout == ""
      expect result.stderr.lines()[0].contains("--grep")
    }

    expect run_command("--help").stdout.contains("--grep TEXT")
  })
}

test "a text may begin with a dash" with scenarios {
  wanted = entry(1, "push --force")
  stdout = "2020-01-06 10:00:01.000      a.log | {wanted}"
  expect_printed("--once --grep --force a.log", [("a.log", wanted + entry(2, "push"))], stdout)
}

test "--grep changes no warning or exit code" with scenarios {
  files: List<(Text, Text)> = [
    ("a.log", "banner\n2999-01-01 00:00:00 wild\nlast wor"),
    ("a.log.1.xz", "packed"),
  ]
  arguments = "--once {each("", since_ten)} a.log missing"
  on_machine(files, () => {
    usual = run_command(arguments)
    expect usual.exit_code == 1 and usual.stderr.lines().size >= 3
    expect run_command("{arguments} --grep absent") == CommandResult { ..usual, stdout: "" }
  })
}

type Words = List<Word> where 1 <= it.size <= 3
data Worded { service: Service, age: FileAge, second: Second, words: Words }
type Wordeds = List<Worded> where it.size <= 12

test "--grep prints what it would if no other entry had been written" (
  written: Wordeds,
  has_window: Bool,
) with scenarios {
  var all = Map<Text, Text>(), wanted = Map<Text, Text>()
  for name in ["a.log", "b.log"] { all[name] = "" }
  for number, item in written {
    name = "{item.service.name}.log{if has_window and item.age > 0 { ".{item.age}" } else { "" }}"
    text = entry(item.second, item.words.map(word => "{word.name} {number}").join("\n\tat "))
    all.get_or_insert(name, "").add(text)
    if item.words.any(word => word is :hit | :found) { wanted.get_or_insert(name, "").add(text) }
  }

  arguments = "--once *.log {if has_window { "{since_ten}:03" } else { "" }}"
  on_machine(() => {
    for name, _ in all { write_file(name, wanted.get(name) else "") }
    stdout = run_command(arguments).stdout
    for name, text in all { write_file(name, text) }
    expect run_command("{grep_both} {arguments}") == CommandResult { stdout }
  })
}

test "an entry without the text doesn't put a log's rotated files out of order" with scenarios {
  newer = each("", entry(1, "hit 1")) + entry(9, "miss") + entry(2, "hit 2")
  on_machine(
    [("a.log.2", entry(3, "hit 3")), ("a.log.1", newer), ("a.log", entry(4, "miss"))],
    () => {
      stdout = run_command("--once --grep hit {since_ten} a.log").stdout
      expect story(stdout) == if newer.contains("hit 1") { "1 2 3" } else { "2 3" }
      expect not stdout.contains("LATE")
    },
  )
}

test "an entry is printed whole, however long its writer stalls" with scenarios {
  following("--grep hit {each("", since_ten)} *.log", process => {
    for (name, text) in [
      ("a.log", entry(1, "a1")),
      ("a.log", "\tat before\n"),
      ("b.log", entry(2, "hit b2")),
      ("a.log", "\tat hit\n"),
      ("a.log", "\tat after\n"),
      ("a.log", entry(3, "a3")),
      ("a.log", "\tat dropped\n"),
    ] {
      append(name, text)
      wait(20s)
    }

    expect process.stdout() == """
      2020-01-06 10:00:02.000      b.log | 1578304802 hit b2
      2020-01-06 10:00:01.000 LATE a.log | 1578304801 a1
                              LATE a.log + \tat before
                              LATE a.log + \tat hit
      2020-01-06 10:00:01.000 LATE a.log + \tat after

      """
  })
}

test "an entry without the text, or half of one, neither delays another nor makes it late"
    with scenarios {
  sim.set_max_delay(0ms)
  noise = each(entry(9, "a9") + "\tat frame\n", entry(9, "a9") + "\tat hal", "1578304809 hal")
  following("--grep hit {each("", since_ten)} *.log", process => {
    append("c.log", entry(8, "c8"))
    wait(3s)
    append("b.log", entry(2, "hit b2"))
    wait(1s)
    append("a.log", entry(7, "a7") + entry(1, "hit a1"))
    wait(950ms)
    append("a.log", noise)
    wait(40ms)
    expect story(process.stdout()) == ""
    wait(30ms)
    expect story(process.stdout()) == "a1 b2"
  })
}

test "an entry with the text still waits for its own half line" with scenarios {
  sim.set_max_delay(0ms)
  following("--grep hit *.log", process => {
    append("b.log", entry(2, "hit b2"))
    wait(1s)
    append("a.log", entry(1, "hit a1") + "\tat fra")
    wait(1500ms)
    append("a.log", "me\n")
    wait(3s)
    expect story(process.stdout()) == "b2 a1! frame!"
  })
}

test "an entry is judged as one across a rotation, even if that cuts the text" with scenarios {
  (method, older, newer) = each(
    (Method.by_rename, "", "\tat hit\n"),
    (Method.by_rename, "\tat hit\n", ""),
    (Method.by_copy, "\tat h", "it\n"),
  )

  following("--grep hit {each("", since_ten)} a.log", process => {
    append("a.log", entry(1, "a1") + older)
    wait(3s)
    rotate(method, 1)
    append("a.log", "{newer}\tat its\n{entry(2, "a2")}\tat dropped\n{entry(3, "hit a3")}")
    wait(3s)
    expect story(process.stdout()) == "a1 hit its a3"
  })
}

test "a rotated file's last entry is judged apart from its successor's" with scenarios {
  (wanted, other) = each(("a.log", "a.log.1"), ("a.log.1", "a.log"))
  following("--grep hit a.log", process => {
    append("a.log", entry(1, "a.log.1"))
    wait(3s)
    rename("a.log", "a.log.1")
    append("a.log", entry(2, "a.log"))
    wait(3s)
    append_in_turn([(wanted, "\tat hit\n"), (other, "\tat dropped\n"), (wanted, "\tat its\n")])
    wait(3s)
    expect story(process.stdout()) == "{wanted} hit its"
  })
}

test "the history's last entry may get the text after the start" with scenarios {
  second = each(-1, 1)
  older = entry(0, "zero") + entry(second, "one")
  on_machine([("a.log.1.gz", older), ("a.log", "\tat old\n")], () => {
    process = start_command("--grep hit {since_ten} a.log")
    wait(5s)
    append("a.log", "\tat hit\n")
    wait(3s)
    expect story(process.stdout()) == if second < 0 { "" } else { "one old hit" }
    process.signal(:kill)
  })
}

test "what --from-end skips isn't searched, and a signal prints only what has the text"
    with scenarios {
  (skipped, frame) = each(("hit", "miss"), ("miss", "hit"))
  on_machine([("a.log", entry(1, skipped))], () => {
    process = start_command("--from-end --hold 1h --grep hit a.log")
    wait(1s)
    append("a.log", "\tat first\n\tat {frame}\n{entry(2, "hit a2")}{entry(3, "a3")}")
    wait(1s)
    process.signal(:term)
    expect process.wait_for_exit(1s) == 143
    expect story(process.stdout()) == if frame == "hit" { "first hit a2" } else { "a2" }
  })
}

table Stall  | time: Duration {
  brief      | 20ms
  past_hold  | 3s
  past_piece | 11s
}

data Said { service: Service, is_frame: Bool, word: Word, stall: Stall, rotates: Bool }
type Talk = List<Said> where it.size <= 12

test "however writers stall and rotate, just the entries with a text are followed" (
  talk: Talk,
  is_dated: Bool,
) with scenarios {
  following("{grep_both} *.log", process => {
    // A log's first frames may have no entry to continue.
    var entries: List<List<Text>> = [[""], [""]]
    for number, said in talk {
      name = "{said.service.name}.log"
      start = if said.is_frame {
        "\tat"
      } else if is_dated {
        "{1_578_304_800 + number}"
      } else {
        "-"
      }

      line = "{start} {said.word.name} {number}\n"
      edit own = entries[Int(said.service)]
      if said.is_frame { own[own.size - 1].add(line) } else { own.push(line) }
      append(name, line)
      wait(if said.rotates { max(said.stall.time, 1s) } else { said.stall.time })
      if said.rotates { rename(name, "{name}.{number}") }
    }

    wait(3s)
    for service in Service.all {
      printed = rows(process.stdout()).filter(row => row.label == "{service.name}.log")
      wanted = entries[Int(service)].filter(text => text.contains("hit") or text.contains("found"))
      expect printed.map(row => "{row.text}\n").join("") == wanted.join("")
      expect printed.all(row => row.padding == 0 and row.begins_entry != row.text.contains("\tat"))
    }
  })
}
