// Writes and rotations while a window's history is being read, and afterward.
import file_details
import gzip
import server/scenarios { HostProcess, main_host, run_command, start_command, wait, write_file }
import ../main { on_machine }
import ./helpers/machine {
  Method, Output, append, append_in_turn, contents, on_disk, open_files, overwrite, rename, rotate,
}
import ./helpers/printed { story }
import ./helpers/samples { Hole, Lines, entry, nuls, since_ten, three_generations }

// Starts the tool, which is held up at the `stalled` file until `meanwhile` has run.
fn start_stalled(arguments: Str, stalled: Str, meanwhile: fn()) -> HostProcess {
  expect main_host().edit_disk(disk => disk.stall(stalled))
  process = start_command(arguments)
  wait(1s)
  expect process.stdout() == ""
  meanwhile()
  _ = main_host().edit_disk(disk => disk.stall(none))
  process
}

test "--since goes on from the history, even in the middle of an entry or a line" with scenarios {
  (older, newer) = each(("\tat ", ""), ("\tat ", "cu"), ("", "\tat cu"), ("\tat c", "u"))
  second = each(-1, 1)
  on_machine([("a.log.1.gz", entry(second, "one") + older), ("a.log", newer)], () => {
    process = start_command("{since_ten} a.log*")
    wait(5s)
    append("a.log", "\tat cut\n"[older.size + newer.size..] + entry(2, "own"))
    wait(3s)
    expect story(process.stdout()) == if second < 0 { "own" } else { "one cut own" }
    expect process.stderr() == "" and open_files() == 1
    process.signal(:kill)
  })
}

test "rotated files that are still being written to are followed" with scenarios {
  own = each("", entry(3, "own"))
  files: List<(Text, Text)> = [
    ("a.log.3", entry(-1, "early")),
    ("a.log.2", entry(1, "two")),
    ("a.log.1", entry(2, "one") + "1578304805 fini"),
    ("a.log", own),
  ]

  on_machine(files, () => {
    process = start_command("{since_ten} {each("a.log", "a.log*")}")
    wait(5s)
    expect story(process.stdout()) == if own.is_empty() { "two one" } else { "two one own" }

    append_in_turn([
      ("a.log.3", "\tat early\n" + entry(7, "three")),
      ("a.log.1", "shed\n"),
      ("a.log", entry(4, "new")),
      ("a.log.1", "\tat its\n"),
      ("a.log.2", entry(6, "worker")),
    ])

    wait(3s)
    expect story(process.stdout()).ends_with("new finished its worker three")
    expect not story(process.stdout()).contains("early") and process.stderr() == ""
    process.signal(:kill)
  })
}

test "a cut line is joined when its rest comes after the start" with scenarios {
  on_machine([("a.log.1", "1578304801 fi"), ("a.log", each("", "r"))], () => {
    process = start_command("{since_ten} a.log")
    wait(5s)
    append("a.log", "rst\n"[contents("a.log").size..])
    wait(6m)
    expect story(process.stdout()) == "first" and process.stderr() == "" and open_files() == 1
    process.signal(:kill)
  })
}

test "rotations while the history is being read lose and repeat nothing" with scenarios {
  (method, plain, times) = (each(Method.all), each(0, 1), each(1, 2))
  hole = nuls(each(Hole.all).size)
  files = three_generations().map(((name, text)) => (name, hole + text))
  on_machine(files + [("z.log", ""), ("z.log.1", "")], () => {
    process = start_stalled("--once {since_ten} a.log* z.log", "z.log.1", () => {
      for _ in 0..times {
        rotate(method, plain)
        append("a.log", entry(4, "later"))
      }
    })

    expect process.wait_for_exit(1m) == 0 and process.stderr() == ""
    expect story(process.stdout()) == "two one own"
  })
}

test "lines that a truncation takes from the history are reported" with scenarios {
  has_copy = each(true, false)
  copied = nuls(each(Hole.all).size) + entry(1, "copied")
  on_machine([("a.log", copied + entry(2, "lost")), ("z.log", ""), ("z.log.1", "")], () => {
    process = start_stalled("--once {since_ten} *.log", "z.log.1", () => {
      if has_copy { write_file("a.log.1", copied) }
      overwrite("a.log", entry(3, "new").repeat(3))
    })

    expect process.wait_for_exit(1m) == 1 and process.stderr().starts_with("inorder: a.log: it was")
    expect story(process.stdout()) == if has_copy { "copied" } else { "" }
  })
}

test "a rotation while a log's files are being opened loses and repeats nothing" with scenarios {
  (method, plain) = (each(Method.all), each(0, 1))
  on_machine(three_generations() + [("old/a.log.3", entry(0, "three"))], () => {
    on_disk(() => file_details.make_symlink("old/a.log.3", "a.log-3"))
    process = start_stalled("--once {since_ten} a.log", "old/a.log.3", () => rotate(method, plain))
    expect process.wait_for_exit(1m) == 0 and process.stderr() == ""
    expect story(process.stdout()).words().list().sorted().join(" ") == "one own three two"
  })
}

test "one failed call while the history is read loses nothing in silence" with scenarios {
  call = each(0..120)
  on_machine(three_generations(), () => {
    main_host().edit_disk(disk => { disk.failing_calls = [call] })
    result = run_command("--once {since_ten} a.log")
    printed = story(result.stdout)
    if result.stderr.contains("time zone's file") {
      expect result.exit_code == 2 and printed == ""
    } else if result.exit_code == 0 {
      expect printed == "two one own"
    } else {
      // Only the log itself is lost, where --once would have lost it without a window too.
      expect result.exit_code == 1 and result.stderr.contains("a.log")
      expect printed is "" | "two one" | "two one own"
    }
  })
}

test "a cut line is joined though its own file isn't followed, and an older one is" with scenarios {
  files: List<(Text, Text)> = [
    ("a.log.2", entry(1, "two")),
    ("a.log.1.gz", "1578304802 fi"),
    ("a.log", ""),
  ]

  on_machine(files, () => {
    process = start_command("{since_ten} a.log")
    wait(5s)
    append("a.log", "rst\n" + entry(3, "own"))
    wait(3s)
    expect story(process.stdout()) == "two first own" and process.stderr() == ""
    process.signal(:kill)
  })
}

data Turn { method: Method, plain: Plain, lines: Lines, is_seen: Bool, cuts_line: Bool = false }
type Plain = Int where 0 <= it <= 1
type Turns = List<Turn> where it.size <= 4

// The follower is suspended until a turn is seen.
fn expect_each_line_once(
  turns: [Turn],
  matches_rotated: Bool,
  lingers: Bool,
  first_hole: Hole? = none,  // none in append mode
) {
  files = three_generations().map(((name, text)) => (name, nuls(first_hole?.size else 0) + text))
  on_machine(files, () => {
    var output = Output { offset: first_hole.map(_ => contents("a.log").size) }
    process = start_command("{since_ten} {if matches_rotated { "a.log*" } else { "a.log" }}")
    var words: List<Text> = ["two", "one", "own"], unflushed = ""
    wait(1s)
    main_host().pause(1s)
    for turn in turns {
      for count in 1..=turn.lines {
        word = "w{words.size}"
        text = unflushed + entry(words.size + 1, word)

        // After five quiet minutes a truncated file is closed, and its half line is only quoted.
        is_cut = turn.cuts_line and turn.method is :by_copy and count == turn.lines and not lingers
        flushed = text.size - if is_cut { word.size + 1 } else { 0 }
        output.write(text[..flushed])
        unflushed = text[flushed..]
        words.push(word)
      }

      rotate(turn.method, turn.plain)
      if turn.is_seen {
        wait(if lingers { 6m } else { 5s })
        main_host().pause(1s)
      }
    }

    output.write(unflushed + entry(99, "end"))
    wait(10s)
    expect story(process.stdout()) == (words + ["end"]).join(" ") and process.stderr() == ""
    expect process.stdout().lines().all(line => line.contains(" a.log | "))
    process.signal(:kill)
  })
}

test "however a log is rotated and compressed after the start, each line comes out once" (
  turns: Turns,
  matches_rotated: Bool,
  lingers: Bool,
  first_hole: Hole?,
) with scenarios {
  expect_each_line_once(turns, matches_rotated, lingers, first_hole)
}

test "a file that's truncated and then renamed keeps its place among unseen ones" with scenarios {
  plain = each(0, 1)
  methods = each([Method.by_copy, :by_copy, :by_rename], [Method.by_copy, :by_rename, :by_copy])
  turns = methods.map(method => Turn { method, plain, lines: 1, is_seen: false })
  expect_each_line_once(turns, matches_rotated: false, lingers: false)
}

test "a rotated file with only half a line isn't read again" with scenarios {
  turns = [
    Turn { method: :by_copy, plain: 0, lines: 0, is_seen: false },
    Turn { method: :by_copy, plain: 1, lines: 1, is_seen: false, cuts_line: true },
    Turn { method: :by_copy, plain: each(0, 1), lines: 2, is_seen: true, cuts_line: true },
  ]

  expect_each_line_once(turns, matches_rotated: false, lingers: false)
}

test "a log that appears later brings its rotated files" with scenarios {
  on_machine(three_generations()[..2], () => {
    process = start_command("{since_ten} a.log")
    wait(1s)
    append("a.log", entry(3, "own"))
    wait(5s)
    expect story(process.stdout()) == "two one own"
    process.signal(:kill)
  })
}

test "a gzip file that turns up is called damaged only if it stays so" with scenarios {
  on_machine([("a.log", "")], () => {
    process = start_command("{since_ten} a.log")
    packed = gzip.compress(entry(1, "one"))
    wait(1s)
    write_file("a.log.1.gz", packed[..5])
    wait(1s)
    is_finished = each(true, false)
    if is_finished {
      on_disk(() => file_details.append("a.log.1.gz", packed[5..], 0o644))
    }

    wait(10s)
    expect story(process.stdout()) == if is_finished { "one" } else { "" }
    expect process.stderr()
      == if is_finished { "" } else { "inorder: a.log.1.gz: the gzip data is truncated\n" }
    process.signal(:kill)
  })
}

test "a gzip log is read once, whenever it appears, and isn't waited for" with scenarios {
  on_machine([("a.gz", entry(1, "a1")), ("c.log", entry(2, "c2") + entry(3, "c3"))], () => {
    process = start_command("{since_ten} --hold 1m *")
    wait(1s)
    expect story(process.stdout()) == "a1 c2"

    packed = gzip.compress(entry(4, "b4"))
    write_file("b.gz", packed[..12])
    wait(1s)
    on_disk(() => file_details.append("b.gz", packed[12..], 0o644))
    rename("a.gz", "moved.gz")
    write_file(each("c.log.gz", "c-20200106.log.gz"), gzip.compress(contents("c.log")))
    wait(10m)
    expect story(process.stdout()) == "a1 c2 c3 b4" and process.stderr() == "" and open_files() == 1
    process.signal(:kill)
  })
}
