// Exit codes, signals, --from-end and polling.
import server/scenarios { CommandResult, main_host, run_command, start_command, wait, write_file }
import ../main { on_machine }
import ./helpers/machine { append, following }
import ./helpers/printed { no_match, story }
import ./helpers/samples { api_and_web, entry }

test "each exit code" with scenarios {
  on_machine(api_and_web, () => {
    expect run_command("--once x") == CommandResult { exit_code: 1, stderr: no_match("x") }
    expect run_command("").exit_code == 2 and run_command("[[:x:]]").exit_code == 2
    expect run_command("--help").stdout.contains("usage")

    main_host().edit_disk(disk => disk.denied.push("api.log"))
    result = run_command("--once *.log")
    expect result.exit_code == 1 and result.stdout.lines().size == 2
    expect result.stderr == "inorder: api.log: access is denied\n"
  })
}

test "a reader that goes away ends the tool with 141" with scenarios {
  on_machine(api_and_web, () => {
    process = start_command("api.log")
    process.close_output()
    expect process.wait_for_exit(1m) == 141
  })
}

test "a signal prints what's being held" with scenarios {
  following("--hold 1h *.log", process => {
    append("a.log", entry(2, "a2"))
    wait(1s)
    append("b.log", entry(1, "b1"))
    process.signal(:term)
    wait(1s)
    expect story(process.stdout()) == "b1 a2"
  })
}

test "--from-end skips old lines, but not a half-written one or a new file's" with scenarios {
  on_machine(() => {
    half = "x".repeat(each(1, 70_000))
    write_file("a.log", entry(1, "old").repeat(each(1, 10_000)) + "1578304802 {half}")
    process = start_command("--from-end *.log")
    wait(1s)
    append("a.log", "y\n")
    append("b.log", entry(3, "b3"))
    wait(3s)
    expect story(process.stdout()) == "{half}y b3" and process.stdout().starts_with("2020")
    process.signal(:kill)
  })
}

test "--from-end is refused with --once" with scenarios {
  on_machine([("a.log", "2025-03-04 10:00:00 INFO newer\n")], () => {
    expect run_command("--from-end --once a.log") == CommandResult {
      exit_code: 2,
      stderr: "inorder: --from-end leaves --once nothing to print (see --help)\n",
    }
  })
}

test "it polls when the system has no watches left" with scenarios {
  on_machine(() => {
    main_host().edit_disk(disk => { disk.max_watches = 0 })
    process = start_command("--hold 0s *.log")
    wait(1s)
    append("a.log", entry(1, "a1"))
    wait(300ms)
    expect story(process.stdout()) == "a1"
    process.signal(:kill)
  })
}
