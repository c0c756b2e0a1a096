// Which entries --since and --until keep.
import gzip
import sim
import server/scenarios { CommandResult, run_command, start_command, wait, write_file }
import ../main { on_machine }
import ./helpers/machine { append, following }
import ./helpers/printed { story }
import ./helpers/samples {
  FileAge, Frames, Hole, Second, Service, api_and_web, entry, nuls, since_ten,
}

test "a window keeps whole entries, by their corrected times" with scenarios {
  on_machine(() => {
    write_file(
      "api.log",
      """
        2025-03-04 09:59:59.999 ERROR too early
        \tat Early.run(Early.java:1)
        2025-03-04 10:00:00.000 INFO first
        2025-03-04 10:09:59.999 ERROR last
        \tat Db.query(Db.java:7)
        Caused by: java.io.IOException: reset
        2025-03-04 10:10:00.000 ERROR too late
        \tat Late.run(Late.java:1)

        """,
    )
    write_file(
      "sql.log",
      """
        2025-03-04 10:00:01 LOG before, once corrected
        2025-03-04 10:05:00 LOG out of memory
        2025-03-04 10:10:01 LOG inside, once corrected
        2025-03-04 10:10:02 LOG after

        """,
    )
    result =
      run_command("--since 2025-03-04T10:00 --until 2025-03-04T10:10:00 --offset sql.log=-2s *.log")
    expect result.stdout == """
      2025-03-04 10:00:00.000      api.log | 2025-03-04 10:00:00.000 INFO first
      2025-03-04 10:04:58.000      sql.log | 2025-03-04 10:05:00 LOG out of memory
      2025-03-04 10:09:59.000      sql.log | 2025-03-04 10:10:01 LOG inside, once corrected
      2025-03-04 10:09:59.999      api.log | 2025-03-04 10:09:59.999 ERROR last
                                   api.log + \tat Db.query(Db.java:7)
                                   api.log + Caused by: java.io.IOException: reset

      """
    expect result.exit_code == 0
    expect result.stderr == ""
  })
}

test "an entry that's left out makes no other late" with scenarios {
  on_machine(() => {
    write_file(
      "a.log",
      """
        2025-03-04 10:00:01 INFO one
        2025-03-04 11:00:00 INFO clock jumped
        \tat Jump.run(Jump.java:1)
        2025-03-04 10:00:02 INFO two
        2025-03-04 09:00:00 INFO replayed
        2025-03-04 10:00:05 INFO five
        2025-03-04 10:00:04 INFO four

        """,
    )
    write_file("b.log", "2025-03-04 10:00:03 INFO three\n")
    result = run_command("--since 2025-03-04T10:00 --until 2025-03-04T10:30 a.log b.log")
    expect result.stdout == """
      2025-03-04 10:00:01.000      a.log | 2025-03-04 10:00:01 INFO one
      2025-03-04 10:00:02.000      a.log | 2025-03-04 10:00:02 INFO two
      2025-03-04 10:00:03.000      b.log | 2025-03-04 10:00:03 INFO three
      2025-03-04 10:00:05.000      a.log | 2025-03-04 10:00:05 INFO five
      2025-03-04 10:00:04.000 LATE a.log | 2025-03-04 10:00:04 INFO four

      """
    expect result.exit_code == 0
    expect result.stderr == ""
  })
}

test "an empty window is refused" with scenarios {
  on_machine(() => {
    write_file("a.log", "2025-03-04 10:00:02 INFO current\n")
    result = run_command("--since 2025-03-04T10:00 --until 2025-03-04T10:00 a.log")
    expect result.stdout == ""
    expect result.exit_code == 2
    expect result.stderr.lines().size == 1 and result.stderr.contains("--since")
  })
}

test "a wrong window is named, and nothing is printed" with scenarios {
  on_machine(api_and_web, () => {
    for option in ["--since", "--until"] {
      for rest in ["noon", "10:00 --from-end", "10:00 --from-end --once"] {
        result = run_command("api.log {option} {rest}")
        expect result.exit_code == 2 and result.stdout == "" and result.stderr.contains(option)
      }
    }
  })
}

test "a frame goes with its entry, even after a stall" with scenarios {
  following("{since_ten} *.log", process => {
    for text in [
      entry(1, "a1"),
      "\tat kept\n",
      entry(-1, "old"),
      "\tat dropped\n",
      entry(2, "a2"),
    ] {
      append("a.log", text)
      wait(20s)
    }

    expect story(process.stdout()) == "a1 kept a2"
  })
}

test "entries with no time are left out at the start, and printed later" with scenarios {
  on_machine(() => {
    write_file("a.log", each("one\ntwo\n", "\tat frame\n"))
    process = start_command("{since_ten} *.log")
    wait(1s)
    append("a.log", "\tat old\nnew\n\tat its\n")
    append("b.log", "\tat other\n")
    wait(3s)
    expect story(process.stdout()) == "new its other"
    expect process.stderr() == "inorder: a.log: its entries with no time were left out\n"
    process.signal(:kill)
  })
}

test "an entry that's left out, or half of one, neither delays another nor makes it late"
    with scenarios {
  sim.set_max_delay(0ms)
  noise = each(entry(-1, "old") + "\tat frame\n", entry(-1, "old") + "\tat hal", "1578304700 hal")
  following("{since_ten} *.log", process => {
    append("b.log", entry(2, "b2"))
    wait(1s)
    append("a.log", entry(1, "a1"))
    wait(950ms)
    append("a.log", noise)
    wait(40ms)
    expect story(process.stdout()) == ""
    wait(30ms)
    expect story(process.stdout()) == "a1 b2"
  })
}

type Storage = plain | packed | in_members
data Stored { service: Service, age: FileAge, second: Second, frames: Frames }
type Shelf = List<Stored> where it.size <= 12

// The model knows only the entries in the window, so the others can't affect what it expects.
test "a window is a plain merge of its entries, whichever files are compressed" (
  shelf: Shelf,
  storage: [Storage; 8],
  holes: [Hole; 8],
  since: Second,
  length: Second,
) with scenarios {
  // Each log has four files, oldest first.
  var texts = holes.map(hole => nuls(hole.size))
  var queues = List.filled(8, List<(Int, List<Text>)>())
  for number, stored in shelf {
    at = 4 * Int(stored.service) + 3 - stored.age
    lines = [entry(stored.second, "{number}")] + List.filled(stored.frames, "\tat {number}\n")
    texts[at].add(lines.join(""))
    if since <= stored.second <= since + length { queues[at].push((stored.second, lines)) }
  }

  var expected = "", latest = 0
  while queues.find_min_by(queue => queue.first()?.0 else 99) is some(at) and queues[at].size > 0 {
    (second, lines) = queues[at].remove(0)
    source = "{if second < latest { "LATE" } else { "    " }} {Service.all[at / 4].name}.log"
    time = "2020-01-06 10:00:0{second}.000"
    expected.add("{time} {source} | {lines[0]}")
    for line in lines[1..] { expected.add("{" ".repeat(time.size)} {source} + {line}") }
    latest = max(latest, second)
  }

  on_machine(() => {
    for at, text in texts {
      log = "{Service.all[at / 4].name}.log"
      name = if at % 4 == 3 { log } else { "{log}.{3 - at % 4}" }
      match if name == log { Storage.plain } else { storage[at] } {
        :plain => write_file(name, text)
        :packed => write_file("{name}.gz", gzip.compress(text))
        :in_members => {
          half = text.size / 2
          write_file("{name}.gz", gzip.compress(text[..half]) + gzip.compress(text[half..]))
        }
      }
    }

    ends = [since, since + length + 1].map(second => "2020-01-06T10:00:{second.zero_pad(2)}")
    expect run_command("--since {ends[0]} --until {ends[1]} *.log*")
      == CommandResult { stdout: expected }
  })
}
