// Files that repeat a log: recovering lines from them, and printing nothing twice.
import file_details
import io
import server/scenarios { CommandResult, main_host, run_command, start_command, wait, write_file }
import ../main { on_machine }
import ./helpers/machine {
  append, contents, copy_and_truncate, following, on_disk, overwrite, rename,
}
import ./helpers/printed { copy_note, no_match, rows, story }
import ./helpers/samples { Alike, entry, since_ten }

test "copy and truncate repeats nothing, and loses nothing that the copy has" with scenarios {
  following(each("a.log", "a.log*"), process => {
    for round in 0..3 {
      append("a.log", entry(round, "seen{round}"))
      wait(1s)
      overwrite("a.log.1", contents("a.log")[..5])
      wait(1s)

      // The follower never gets to see this line in the log itself.
      main_host().pause(1s)
      append("a.log", entry(round, "unseen{round}"))
      append("a.log.1", contents("a.log")[5..])
      overwrite("a.log", "")
      wait(2s)
    }

    wait(3s)
    expect story(process.stdout()) == "seen0 unseen0 seen1 unseen1 seen2 unseen2"
    expect not process.stdout().contains("a.log.1")
  })
}

test "a log with no timestamps isn't repeated when lines are recovered from its copy"
    with scenarios {
  following(each("a.log", "a.log*"), process => {
    for round in 0..2 {
      append("a.log", "seen{round}\n")
      wait(1s)
      main_host().pause(1s)
      append("a.log", "unseen{round}\n")
      copy_and_truncate("a.log")
      wait(2s)
    }

    wait(3s)
    expect story(process.stdout()) == "seen0 unseen0 seen1 unseen1"
  })
}

test "a copy in another folder isn't printed again" with scenarios {
  following("**", process => {
    on_disk(() => io.make_folders("old"))
    append("a.log", entry(1, "a1"))
    wait(1s)
    append("old/a.log.1", contents("a.log"))
    overwrite("a.log", entry(2, "a2"))
    wait(3s)
    expect story(process.stdout()) == "a1 a2"
  })
}

test "unseen lines are recovered from a copy beside a link's target" with scenarios {
  following("a.log", process => {
    write_file("service/out.log", entry(1, "seen"))
    on_disk(() => file_details.make_symlink("service/out.log", "a.log"))
    wait(1s)
    main_host().pause(1s)
    append("service/out.log", entry(2, "unseen"))
    copy_and_truncate("service/out.log")
    wait(4s)
    expect story(process.stdout()) == "seen unseen"
  })
}

// The service writes logs/web.log. links/a.log and logs/current.log lead to it, and alias to logs.
table Reach    | patterns: Str                   | copy_folder: Str {
  two_ways     | "./logs/web.log logs/web.log.*" | "logs"
  roundabout   | "logs/*.log* links/../logs/*"   | "logs"
  link         | "links/*"                       | "logs"
  link_and_all | "links/* logs/*"                | "logs"
  link_beside  | "logs/*"                        | "logs"
  folder_link  | "alias/web.log logs/web.log.*"  | "logs"
  archive      | "logs/web.log old/*"            | "old"
  link_archive | "links/* old/*"                 | "old"
}

test "however a log and its copy are reached, each line comes out once" with scenarios {
  (reach, is_dated, unseen) = (each(Reach.all), each(true, false), each(0..3))

  // Without timestamps, the same lines in another folder may well be another service's.
  if reach.copy_folder != "logs" and not is_dated { return }

  following(reach.patterns, process => {
    on_disk(() => {
      for folder in ["logs", "links", "old"] { io.make_folders("./{folder}") }
      file_details.make_symlink("../logs/web.log", "links/a.log")
      file_details.make_symlink("web.log", "logs/current.log")
      file_details.make_symlink("logs", "alias")
    })

    var words = List<Text>()
    for _ in 0..3 {
      for count in 0..=unseen {
        word = "w{words.size}"
        append("logs/web.log", if is_dated { entry(1, word) } else { "{word}\n" })
        words.push(word)
        if count == 0 {
          wait(1500ms)
          main_host().pause(1s)
        }
      }

      overwrite("{reach.copy_folder}/web.log.1", contents("logs/web.log"))
      overwrite("logs/web.log", "")
      wait(4s)
    }

    expect story(process.stdout()) == words.join(" ")
  })
}

test "a copy is found past names that can't be read" with scenarios {
  following("a.log", process => {
    write_file("a.log-archive/old", "")
    append("a.log.0", entry(0, "private"))
    main_host().edit_disk(disk => disk.denied.push("a.log.0"))
    append("a.log", entry(1, "seen"))
    wait(1s)
    main_host().pause(1s)
    append("a.log", entry(2, "unseen"))
    copy_and_truncate("a.log")
    wait(4s)
    expect story(process.stdout()) == "seen unseen"
    expect process.stderr() == no_match("a.log")
  })
}

test "a copy that lacks the last lines isn't printed, however late it's found" with scenarios {
  following("a.log*", process => {
    append("a.log", entry(1, "a1") + entry(2, "a2"))
    wait(1s)
    overwrite("a.log", entry(3, "a3"))
    wait(each(0s, 6m))
    append("a.log.1", entry(1, "a1"))
    wait(3s)
    expect story(process.stdout()) == "a1 a2 a3"
  })
}

test "a log that's replaced by a longer copy carries on where it was" with scenarios {
  following("a.log", process => {
    append("a.log", entry(1, "a1") + "1578304802 a")
    wait(1s)
    if each(true, false) { scenarios.remove_file("a.log") } else { overwrite("a.log", "") }
    wait(each(0s, 6m))
    append("a.log", entry(1, "a1") + entry(2, "a2"))
    wait(3s)
    expect story(process.stdout()) == "a1 a2"
  })
}

test "a service is still followed in its old file after an editor saves the log" with scenarios {
  following("a.log", process => {
    append("a.log", entry(1, "a1"))
    wait(1s)
    rename("a.log", "a.log~")
    append("a.log", entry(1, "a1"))
    wait(1s)
    append("a.log~", entry(2, "a2"))
    wait(3s)
    expect story(process.stdout()) == "a1 a2"
  })
}

test "unseen lines are recovered after a log is replaced, and then copied and truncated"
    with scenarios {
  following("a.log", process => {
    for _ in 0..2 {
      on_disk(() => io.save("a.log", entry(1, "seen")))
      wait(1s)
    }

    main_host().pause(1s)
    append("a.log", entry(2, "unseen"))
    copy_and_truncate("a.log")
    wait(4s)
    expect story(process.stdout()) == "seen unseen"
  })
}

test "a copy that's renamed over its log carries on as that log" with scenarios {
  following("a.log*", process => {
    append("a.log", entry(1, "a1"))
    wait(1s)
    append("a.log.tmp", contents("a.log"))
    wait(1s)
    rename("a.log.tmp", "a.log")
    append("a.log", entry(2, "a2"))
    wait(3s)
    expect story(process.stdout()) == "a1 a2" and not process.stdout().contains("a.log.tmp")
  })
}

test "a replacement is judged by the longest of the files that it repeats" with scenarios {
  following("a.log", process => {
    for text in ["15783", "1578304801 a1\n", "1578304801 a1\n"] {
      on_disk(() => io.save("a.log", text))
      wait(3s)
    }

    expect story(process.stdout()) == "a1"
  })
}

test "lines that are only alike are all printed" with scenarios {
  following("*.log", process => {
    for name in ["a.log", "b.log", "a-2.log"] { append(name, entry(1, "same")) }
    append("plain.log", "beat\n")
    wait(1s)
    append("a-2.log", entry(2, "own"))
    wait(3s)
    rename("plain.log", "plain.old")
    append("plain.log", "beat\n")
    wait(3s)
    expect story(process.stdout()) == "beat same same same own beat"
  })
}

test "--once names a log that it leaves out as a copy" with scenarios {
  first = "2025-03-04 10:00:00 INFO up\n"
  second = "2025-03-04 10:00:01 INFO took job 7\n"
  on_machine([("worker.log", first + second), ("worker-2.log", first)], () => {
    expect run_command("--once *.log") == CommandResult {
      stdout: "2025-03-04 10:00:00.000      worker.log | {first}"
        + "2025-03-04 10:00:01.000      worker.log | {second}",
      stderr: copy_note("worker-2.log", "worker.log"),
    }
  })
}

// None of these is a rotated file of a log that's there. The gzip files are read only with a
// window.
const lookalike_names = [
  "a.log", "a-2.log", "a.log.bak", "a.log.gz", "a-3.log.gz", "b.log.1", "b.log.1.gz", "b.log.2.gz",
]

test "--once prints each matched file or names it as a copy, and of which log" (
  files: [Alike?; 8],
  has_window: Bool,
) with scenarios {
  var texts = Map<Text, Text>()
  for at, file in files {
    name = lookalike_names[at]
    if file is some(alike) and (has_window or not name.ends_with(".gz")) {
      texts[name] = alike.text()
    }
  }

  on_machine(texts.map((name, text) => (name, text)) + [("z.log", "")], () => {
    result = run_command("{if has_window { "--until 2021-01-01" } else { "--once" }} *")
    expect result.exit_code == 0
    printed = rows(result.stdout)
    for name, text in texts {
      originals = texts.keys().filter(other => result.stderr.contains(copy_note(name, other)))
      own = printed.count(row => row.label == name)

      // A gzip file that goes on where another ends is printed under that one's label.
      is_repeated = texts.keys().any(other => result.stderr.contains(copy_note(other, name)))
      if originals.is_empty() {
        expect own == text.lines().size or (name.ends_with(".gz") and is_repeated)
      } else {
        expect originals.size == 1 and originals[0] != name
        expect name == "b.log.1.gz" or texts[originals[0]].starts_with(text)
      }
    }
  })
}

test "a copy isn't named while logs are followed" with scenarios {
  on_machine([("a.log", entry(1, "a1")), ("a-2.log", entry(1, "a1"))], () => {
    process = start_command("{each("", since_ten)} *.log")
    wait(3s)
    process.signal(:term)
    expect process.wait_for_exit(1s) == 143
      and story(process.stdout()) == "a1"
      and process.stderr() == ""
  })
}
