// Merging by time, the limit on waiting, late entries and half-written lines.
import sim
import server/scenarios { CommandResult, run_command, wait, write_file }
import ../main { on_machine }
import ./helpers/machine { append, expect_printed, following }
import ./helpers/printed { no_match, story }
import ./helpers/samples { Frames, Service, api_and_db, api_and_db_merged, api_and_web, entry }

test "logs in different styles become one story" with scenarios {
  on_machine(api_and_web, () => {
    expect run_command("--once *.log api.log") == CommandResult {
      stdout: """
        2020-01-06 10:00:01.000      web.log | 1578304801 asked
        2020-01-06 10:00:01.500      api.log | 2020-01-06 10:00:01,500 ERROR failed
                                     api.log + java.io.IOException: gone
                                     api.log + \tat Db.query(Db.java:7)
        2020-01-06 10:00:02.000      web.log | \u{1b}[2m2020-01-06T11:00:02+01:00\u{1b}[0m 502
        2020-01-06 10:00:04.000      api.log | 2020-01-06 10:00:04,000 INFO back

        """,
    }
  })
}

test "an entry with no time goes first, and one that's out of order is marked with its trace"
    with scenarios {
  api_log = """
    starting up
    2025-03-04 10:00:03 INFO fast
    2025-03-04 10:00:01 ERROR slow
    \tat Db.query(Db.java:7)
    2025-03-04 10:00:04 INFO done

    """

  db_log = "2025-03-04 10:00:02 LOG lock\n"
  expect_printed("--once *.log", [("api.log", api_log), ("db.log", db_log)], """
                                 api.log | starting up
    2025-03-04 10:00:02.000      db.log  | 2025-03-04 10:00:02 LOG lock
    2025-03-04 10:00:03.000      api.log | 2025-03-04 10:00:03 INFO fast
    2025-03-04 10:00:01.000 LATE api.log | 2025-03-04 10:00:01 ERROR slow
                            LATE api.log + \tat Db.query(Db.java:7)
    2025-03-04 10:00:04.000      api.log | 2025-03-04 10:00:04 INFO done

    """)
}

type Millis = Int where 0 <= it < 3000
data Written { service: Service, ms: Millis, frames: Frames, is_long: Bool }
type Backlog = List<Written> where it.size <= 12

test "a backlog is printed as a plain merge of its entries would be" (backlog: Backlog)
    with scenarios {
  var files: List<Text> = ["", ""], queues: List<List<(Int, List<Text>)>> = [[], []]
  for number, written in backlog {
    // Two long frames don't fit in one chunk.
    frame = "\tat {number}{if written.is_long { "x".repeat(40_000) } else { "" }}\n"
    lines = ["{1_578_304_800_000 + written.ms} {number}\n"] + List.filled(written.frames, frame)
    files[Int(written.service)].add(lines.join(""))
    queues[Int(written.service)].push((written.ms, lines))
  }

  var expected = "", latest = 0
  while [0, 1].filter(at => not queues[at].is_empty()).min_by(at => queues[at][0].0) is some(at) {
    (ms, lines) = queues[at].remove(0)
    source = "{if ms < latest { "LATE" } else { "    " }} {Service.all[at].name}.log"
    time = "2020-01-06 10:00:0{ms / 1000}.{(ms % 1000).zero_pad(3)}"
    expected.add("{time} {source} | {lines[0]}")
    for line in lines[1..] { expected.add("{" ".repeat(time.size)} {source} + {line}") }
    latest = max(latest, ms)
  }

  expect_printed("--once *.log", [("a.log", files[0]), ("b.log", files[1])], expected)
}

test "files are picked up as they appear, and a slow one has time to catch up" with scenarios {
  following("*.log", process => {
    append("a.log", entry(5, "a5"))
    wait(1s)
    append("b.log", entry(4, "b4"))
    wait(900ms)
    expect story(process.stdout()) == ""
    wait(150ms)
    expect story(process.stdout()) == "b4 a5"

    append("b.log", entry(3, "b3") + entry(6, "b6"))
    wait(2050ms)
    expect story(process.stdout()) == "b4 a5 b3! b6"
  })
}

type Silence = empty | half_written | finished | deleted
type Ticks = Int where 0 <= it <= 40
type Writes = List<(Service, Ticks)> where 1 <= it.size <= 6

// A tick is much shorter than the interval between polls, so only waking on time passes this.
test "a silent file delays each entry by the limit, and no longer" (
  silence: Silence,
  hold: Ticks,
  writes: Writes,
) with scenarios {
  sim.set_max_delay(0ms)
  tick = 20ms
  following("--hold {tick * hold} *.log", process => {
    append("silent.log", match silence {
      :empty => ""
      :half_written => "1578304800 hal"
      :finished | :deleted => entry(0, "old")
    })

    wait(2s)
    if silence is :deleted { scenarios.remove_file("silent.log") }

    var plan = List<Service?>()
    for (service, pause) in writes { plan += [service] + List.filled(pause, none) }
    plan.grow_by(hold + 1, none)

    for now, writer in plan {
      if writer is some(service) { append("{service.name}.log", entry(now + 1, "new")) }
      wait(tick - 1ms)
      due = plan.first_items(max(now - hold + 1, 0)).count(past => past is not none)
      expect story(process.stdout()).count("new") == due
      wait(1ms)
    }
  })
}

test "a trace that's written slowly stays whole" with scenarios {
  following("*.log", process => {
    append("a.log", entry(1, "a1"))
    append("b.log", entry(2, "b2"))
    for frame in ["f", "g", "h"] {
      wait(500ms)
      append("a.log", "\tat {frame}\n")
    }

    wait(1s)
    expect story(process.stdout()) == "a1 f g h b2"
  })
}

test "one time in the far future doesn't make everything after it late" with scenarios {
  following("*.log", process => {
    append("a.log", "2999-01-01 00:00:00 wild\n")
    wait(3s)
    append("b.log", entry(1, "b1"))
    wait(3s)
    expect story(process.stdout()) == "wild b1"
    expect process.stderr().contains("a.log: it has times in the future")
  })
}

test "a half-written line waits for its ending, and holds nobody up" with scenarios {
  following("--hold 500ms *.log", process => {
    append("a.log", "1578304809 fini")
    append("b.log", entry(1, "b1"))
    wait(550ms)
    expect story(process.stdout()) == "b1"
    wait(1m)
    append("a.log", "shed\n")
    wait(550ms)
    expect story(process.stdout()) == "b1 finished"
  })
}

test "a line that never ends stays out of the stream" with scenarios {
  on_machine(api_and_web, () => {
    write_file("half", "last wor")
    expect run_command("--once half")
      == CommandResult { stderr: "inorder: half: a line was left unfinished: last wor\n" }
  })
}

test "a long unfinished line is quoted only in part" with scenarios {
  on_machine(api_and_db, () => {
    append("api.log", "x".repeat(1500))
    expect run_command("--once *.log") == CommandResult {
      stdout: api_and_db_merged,
      stderr: "inorder: api.log: a line was left unfinished: {"x".repeat(1000)}... (1500 bytes)\n",
    }
  })
}

test "an unfinished line of any size is quoted up to 1,000 bytes, in whole characters"
    with scenarios {
  line = "x".repeat(each(0..4)) + each("y", "é", "€", "😀").repeat(each(249, 333, 499, 998, 40_000))
  quote = if line.size <= 1000 { line } else { "{line.first_bytes(1000)}... ({line.size} bytes)" }
  following("a.log", process => {
    append("a.log", line)
    wait(1s)
    if each(false, true) { process.signal(:term) } else { scenarios.remove_file("a.log") }

    wait(6m)
    expect process.stderr()
      == no_match("a.log") + "inorder: a.log: a line was left unfinished: {quote}\n"
  })
}
