// These tests run the real main on a simulated machine.
import server/scenarios { CommandResult, main_host, run_command, start_command, write_file }

const api = """
  2020-01-06 10:00:01,500 ERROR failed
  java.io.IOException: gone
  \tat Db.query(Db.java:7)
  2020-01-06 10:00:04,000 INFO back

  """

fn with_tool(scene: fn()) {
  web = "1578304801 asked\n\u{1b}[2m2020-01-06T11:00:02+01:00\u{1b}[0m 502\n"
  scenarios.run(main, autostart: false, files: [("api.log", api), ("web.log", web)], scene)
}

test "logs in different styles become one story" with scenarios {
  with_tool(() => {
    expect run_command("*.log api.log") == CommandResult {
      stdout: """
        2020-01-06 10:00:01.000      web.log | 1578304801 asked
        2020-01-06 10:00:01.500      api.log | 2020-01-06 10:00:01,500 ERROR failed
                                     api.log + java.io.IOException: gone
                                     api.log + \tat Db.query(Db.java:7)
        2020-01-06 10:00:02.000      web.log | \u{1b}[2m2020-01-06T11:00:02+01:00\u{1b}[0m 502
        2020-01-06 10:00:04.000      api.log | 2020-01-06 10:00:04,000 INFO back

        """,
    }
  })
}

test "a line that never ends stays out of the stream" with scenarios {
  with_tool(() => {
    write_file("half", "last wor")
    expect run_command("half")
      == CommandResult { stderr: "inorder: half: a line was left unfinished: last wor\n" }
  })
}

test "each exit code" with scenarios {
  with_tool(() => {
    expect run_command("x") == CommandResult { exit_code: 1, stderr: "inorder: no file matches\n" }
    expect run_command("").exit_code == 2 and run_command("[[:x:]]").exit_code == 2
    expect run_command("--help").stdout.contains("usage")

    main_host().edit_disk(disk => disk.denied.push("api.log"))
    result = run_command("*.log")
    expect result.exit_code == 1 and result.stdout.lines().size == 2
    expect result.stderr == "inorder: api.log: access is denied\n"
  })
}

test "a reader that goes away ends the tool with 141" with scenarios {
  with_tool(() => {
    process = start_command("api.log")
    process.close_output()
    expect process.wait_for_exit(1m) == 141
  })
}
