// Services that write the same lines again each time that they restart.
import io
import server/scenarios { main_host, wait }
import ./helpers/machine { append, contents, following, on_disk, overwrite, rename }
import ./helpers/printed { story }
import ./helpers/samples { entry }

// A dump is longer than the samples that are compared.
table Crash | text: Text {
  silent    | ""
  panic     | "panic: no db\n"
  trace     | "panic: no db\n\tat main\n"
  dump      | "panic: no db\n" + "\tat {"x".repeat(9000)} deep\n".repeat(2)
}

test "each restart of a crash loop is shown" with scenarios {
  following("a.log", process => {
    append("a.log", entry(1, "started"))
    for _ in 0..3 {
      wait(1s)
      overwrite("a.log", "")
      wait(1s)
      append("a.log", "panic: no db\n")
    }

    wait(3s)
    expect story(process.stdout()) == "started db db db"
  })
}

test "a restart is shown even if its log was never seen to be empty" with scenarios {
  crash = each(Crash.panic, :trace, :dump).text
  following("a.log", process => {
    append("a.log", entry(1, "started"))
    for _ in 0..3 {
      wait(2s)
      main_host().pause(1s)
      overwrite("a.log", crash)
    }

    wait(4s)
    expect story(process.stdout()) == "started {story(crash.repeat(3))}"
  })
}

type Restart = emptied | copied_and_emptied | removed | renamed

type Runs = List<(Restart, Crash, Bool)> where it.size <= 5

test "whatever restarts write without a timestamp is shown each time" (
  runs: Runs,
  matches_copies: Bool,
) with scenarios {
  following(if matches_copies { "a.log*" } else { "a.log" }, process => {
    var written = entry(1, "started")
    append("a.log", written)
    wait(1s)
    for number, (restart, crash, is_long_after) in runs {
      if restart is :copied_and_emptied { append("a.log.{number}", contents("a.log")) }
      match restart {
        :emptied | :copied_and_emptied => overwrite("a.log", "")
        :removed => scenarios.remove_file("a.log")
        :renamed => rename("a.log", "a.log.{number}")
      }

      // After five minutes the old contents are closed, and only remembered.
      wait(if is_long_after and number == runs.size - 1 { 6m } else { 1s })
      append("a.log", crash.text)
      written.add(crash.text)
      wait(1s)
    }

    wait(3s)
    expect story(process.stdout()) == story(written)
  })
}

test "contents with a timestamp anywhere aren't printed again when they're saved" with scenarios {
  following("a.log", process => {
    append("a.log", entry(1, "started"))
    wait(1s)
    crash = each(Crash.all).text
    overwrite("a.log", crash + entry(2, "dated") + crash.replace("panic", "fatal"))
    wait(3s)
    before = story(process.stdout())
    on_disk(() => io.save("a.log", io.read("a.log")))
    append("a.log", entry(3, "next"))
    wait(3s)
    expect story(process.stdout()) == "{before} next"
  })
}
