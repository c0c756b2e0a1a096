// Logs that are truncated, and the lines that this cuts in two.
import io
import server/scenarios { main_host, wait }
import ./helpers/machine { append, copy_and_truncate, following, on_disk, overwrite, rename }
import ./helpers/printed { story }
import ./helpers/samples { entry }

test "a truncated log is read from its start, whatever size it has grown back to" with scenarios {
  following("a.log", process => {
    append("a.log", entry(1, "first"))
    wait(1s)
    word = each("less", "equal", "greater")
    overwrite("a.log", entry(2, word), at: each(0, 100_000))
    wait(3s)
    expect story(process.stdout()) == "first {word}" and not process.stdout().contains("\0")
  })
}

test "a line that truncation cuts in two is joined, but not to a new entry" with scenarios {
  following("a.log", process => {
    append("a.log", "1578304801 who")
    wait(1s)
    if each(false, true) {  // An empty file may come between the two halves.
      overwrite("a.log", "")
      rename("a.log", "a.old")
    }

    overwrite("a.log", "le\n1578304802 cras")
    wait(1s)
    overwrite("a.log", entry(3, "restart"))
    wait(3s)
    expect story(process.stdout()) == "whole restart" and not process.stdout().contains("cras")
  })
}

test "a line that truncation cuts inside its level is joined" with scenarios {
  following("a.log", process => {
    for text in [
      "INFO 2020-01-06 10:00:00 first\nWA",
      "RN 2020-01-06 10:00:01 whole\nINFO 2020-01-06 10:00:02 CRAS",
    ] {
      overwrite("a.log", text)
      wait(1s)
    }

    overwrite("a.log", "ERR 2020-01-06 10:00:03 restart\n")
    wait(3s)
    expect story(process.stdout()) == "first whole restart"
    expect process.stdout().contains("| WARN ") and process.stdout().contains("| ERR ")
  })
}

test "a line that truncation cuts inside its client's address is joined" with scenarios {
  following("a.log", process => {
    for text in [
      "10.0.1.2 - - [06/Jan/2020:10:00:00 +0000] \"GET /\" 200\n19",
      "2.168.1.2 - - [06/Jan/2020:10:00:01 +0000] \"GET /\" 502\n",
    ] {
      overwrite("a.log", text)
      wait(3s)
    }

    expect story(process.stdout()) == "200 502" and process.stdout().contains("| 192.168.1.2 ")
  })
}

const layouts = [
  "2020-01-06 10:00:0~,500 ERROR failed",
  "WARN [main] 2020-01-06 10:00:0~ slow",
  "web [2020-01-06T10:00:0~Z] up",
  "[Mon Jan 06 10:00:0~.25 2020] [core:error] up",
  "1:M 16 Jan 2019 10:00:0~.123 * Ready",
  "157830480~123456789 up",
  `192.168.1.2 - bob [16/Jan/2019:10:00:0~ +0000] "GET /" 200`,
  `level=info ts=2020-01-06T10:00:0~Z msg=up`,
  `{"level":"error","time":"2020-01-06T10:00:0~Z","msg":"up"}`,
]

test "wherever truncation cuts a line, it's printed as it was written or not at all"
    with scenarios {
  layout = each(layouts)
  written = ["1", "2", "3"].map(second => layout.replace("~", second))
  cut = each(1..=layout.size)
  is_finished = each(true, false)  // If not, the service was restarted.
  rest = if is_finished { "{written[1][cut..]}\n" } else { "" }
  following("a.log", process => {
    for text in ["{written[0]}\n{written[1][..cut]}", "{rest}{written[2]}\n"] {
      overwrite("a.log", text)
      wait(3s)
    }

    expect process.stdout().lines().map(line => line.cut_text(" | ").1 else line).join("\n")
      == (if is_finished { written } else { [written[0], written[2]] }).join("\n")
  })
}

test "a cut line is joined after its log has been replaced by the same bytes" with scenarios {
  following("a.log", process => {
    is_in_place = each(true, false)
    for text in List.filled(3, "1578304801 fi")
        + List.filled(2, "1578304801 first\n1578304802 sec") {
      if is_in_place { overwrite("a.log", "") }
      wait(1s)
      on_disk(() => io.save("a.log", text))
      wait(1s)
    }

    overwrite("a.log", "ond\n")
    wait(3s)
    expect story(process.stdout()) == "first second"
  })
}

test "half a line that looked like a copy survives a truncation" with scenarios {
  following("a.log", process => {
    for text in ["1578304801 first\n", "1578304801 fi", "nal\n"] {
      overwrite("a.log", text)
      wait(3s)
    }

    expect story(process.stdout()) == "first final"
  })
}

test "a line may begin as one that truncation cut in two did" with scenarios {
  following("a.log", process => {
    for text in ["1578304801 fi", "rst\n", "1578304801 final\n"] {
      overwrite("a.log", text)
      wait(3s)
    }

    expect story(process.stdout()) == "first final"
  })
}

test "the rest of a line that repeats an earlier file's start waits until the file differs"
    with scenarios {
  following("a.log", process => {
    for text in ["1578304801 a1", "0\n1578304802 a2", "0\n"] {
      overwrite("a.log", text)
      wait(3s)
    }

    expect story(process.stdout()) == "a10"
    append("a.log", entry(3, "a30"))
    wait(3s)
    expect story(process.stdout()) == "a10 a20 a30"
  })
}

test "a copy that held only half a line isn't printed when it's overwritten" with scenarios {
  following(each("a.log", "a.log*"), process => {
    append("a.log", "1578304801 fi")
    wait(1s)
    main_host().pause(1s)
    append("a.log", "r")
    copy_and_truncate("a.log")
    wait(2s)
    append("a.log", "st\n" + entry(2, "second"))
    wait(1s)
    copy_and_truncate("a.log")
    wait(3s)
    expect story(process.stdout()) == "first second"
  })
}

test "a line may begin as one that was never finished did" with scenarios {
  following("a.log", process => {
    for text in ["15783", "1600000000 first\n", "1578304802 sec", ""] {
      overwrite("a.log", text)
      wait(3s)
    }

    rename("a.log", "a.old")
    append("a.log", "ond\n")
    wait(3s)
    expect story(process.stdout()) == "first second!"
  })
}
