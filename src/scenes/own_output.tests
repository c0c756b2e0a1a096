// Knowing this run's own output, and merging any other saved stream.
import sim
import server/scenarios { HostProcess, run_command, start_command, wait, write_file }
import ../main { on_machine }
import ./helpers/machine { append, contents, expect_printed, overwrite }
import ./helpers/printed { story }
import ./helpers/samples { api_text, entry }

// Does what `| tee all.log` would for this many seconds, a few bytes at a time if need be.
fn tee(process: HostProcess, seconds: Int, max_bytes: Size = 1 << 20) {
  for _ in 0..seconds * 4 {
    wait(250ms)
    append("all.log", process.stdout()[contents("all.log").size..].first_bytes(max_bytes))
  }
}

const own_output_note = "inorder: all.log: it's this run's own output, so it isn't followed\n"

test "output that tee writes to a matching file isn't followed" with scenarios {
  on_machine([("api.log", entry(1, "a1")), ("all.log", "")], () => {
    process = start_command("*.log")
    tee(process, 10)
    expect story(process.stdout()) == "a1" and process.stderr() == own_output_note
    process.signal(:kill)
  })
}

// What all.log is when the follower first looks. tee may not have opened it yet.
type AtStart = missing | empty | earlier_run

type FirstLine = dated | undated | long

test "however its output reaches a matching file, that's neither printed nor waited for"
    with scenarios {
  sim.set_max_delay(0ms)
  (at_start, first, is_slow) = (each(AtStart.all), each(FirstLine.all), each(false, true))
  text = match first {
    :dated => entry(1, "a1")
    :undated => "a1\n"
    :long => entry(1, "{"x".repeat(20_000)} a1")
  }

  on_machine([("api.log", text)], () => {
    if at_start is :empty { write_file("all.log", "") }
    if at_start is :earlier_run { write_file("all.log", run_command("--once api.log").stdout) }
    process = start_command("*.log")
    wait(3s)
    overwrite("all.log", "")
    tee(process, 8, max_bytes: if is_slow { text.size / 4 + 10 } else { 1 << 20 })

    before = process.stdout()
    expect story(process.stdout()) == if at_start is :earlier_run { "a1 a1" } else { "a1" }
    append("api.log", entry(2, "a2") + entry(3, "a3"))
    wait(100ms)
    expect process.stdout()[before.size..].ends_with(" a2\n")
    tee(process, 5)
    expect process.stdout()[before.size..].lines().size == 2
    expect process.stderr() == own_output_note
    process.signal(:kill)
  })
}

test "a saved stream is merged, unless it comes later and begins as this run did" with scenarios {
  stream = "2020-01-06 10:00:01.000      a.log | 1578304801 a1\n"
  is_there_at_start = each(true, false)
  on_machine([("a.log", entry(1, "a1"))], () => {
    if is_there_at_start { write_file("s.log", stream) }
    process = start_command("*.log")
    wait(3s)
    expect process.stdout().starts_with(stream)
    append("s.log", "2020-01-06 10:00:02.000      a.log | 1578304802 saved\n" + stream)
    wait(3s)
    expect story(process.stdout())
      == if is_there_at_start { "a1 a1 saved a1!" } else { "a1 saved a1!" }
    expect process.stderr() == ""
    process.signal(:kill)
  })
}

test "--once merges a saved stream" with scenarios {
  saved = """
    2025-03-04 10:00:00.000      api.log   | 2025-03-04 10:00:00 started
    2025-03-04 10:00:01.000      db.log    | 2025-03-04 10:00:01 disk full

    """

  expect_printed("--once *.log", [("api.log", api_text), ("saved.log", saved)], """
    2025-03-04 10:00:00.000      api.log   | 2025-03-04 10:00:00 started
    2025-03-04 10:00:00.000      saved.log | 2025-03-04 10:00:00.000      api.log   | 2025-03-04 10:00:00 started
    2025-03-04 10:00:01.000      saved.log | 2025-03-04 10:00:01.000      db.log    | 2025-03-04 10:00:01 disk full
    2025-03-04 10:00:02.000      api.log   | 2025-03-04 10:00:02 ERROR query failed
                                 api.log   + \tat Db.query(Db.java:7)

    """)
}
