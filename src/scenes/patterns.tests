// Which files the patterns match, and naming those that match none.
import file_details
import server/scenarios { CommandResult, run_command, start_command, wait, write_file }
import ../main { on_machine }
import ./helpers/machine { append, expect_printed, on_disk }
import ./helpers/printed { no_match }
import ./helpers/samples { api_and_db, api_and_db_merged, entry }

const api_alone = """
  2025-03-04 10:00:00.000      api.log | 2025-03-04 10:00:00 started
  2025-03-04 10:00:02.000      api.log | 2025-03-04 10:00:02 ERROR query failed
                               api.log + \tat Db.query(Db.java:7)

  """

test "--once names a mistyped pattern, prints the rest and exits with 1" with scenarios {
  on_machine(api_and_db, () => {
    write_file("workers/w1.log", "2025-03-04 10:00:03 job lost\n")
    expect run_command("--once api.log tpyo.log")
      == CommandResult { exit_code: 1, stdout: api_alone, stderr: no_match("tpyo.log") }
    expect run_command("--once *.log wrokers/*.log") == CommandResult {
      exit_code: 1,
      stdout: api_and_db_merged,
      stderr: no_match("wrokers/*.log"),
    }
  })
}

test "a pattern isn't named if it matches what's left out, or one of its alternatives"
    with scenarios {
  on_machine(api_and_db, () => {
    write_file("api.log.2.gz", "x")
    write_file("old/notes.txt", "x\n")
    patterns = each("*.log db.log api.log.2.gz old", `{api,cache}.log db.log`)
    expect run_command("--once {patterns}") == CommandResult { stdout: api_and_db_merged }
  })
}

test "a missing file is named once, and followed when it appears" with scenarios {
  on_machine(api_and_db, () => {
    process = start_command("{each("", "--from-end")} db.log later.log")
    wait(3s)
    append("later.log", entry(1, "here"))
    scenarios.remove_file("db.log")
    wait(3s)
    expect process.stdout().ends_with(" here\n") and process.stderr() == no_match("later.log")
    process.signal(:kill)
  })
}

// Beside api.log and db.log, there are old/a.log.gz and a link to nothing.
table Given     | pattern: Str      | is_named: Bool | has_log: Bool {
  file          | "api.log"         | false          | true
  wildcard      | "*.log"           | false          | true
  some_braces   | `{x,db}.log`      | false          | true
  some_folders  | `{x/a,./db}.log`  | false          | true
  compressed    | "**/*.gz"         | false          | false
  folder        | "old"             | false          | false
  folder_slash  | "old/"            | false          | false
  no_file       | "tpyo.log"        | true           | false
  no_wildcard   | "old/*.log"       | true           | false
  no_folder     | "new/**"          | true           | false
  not_a_folder  | "api.log/x"       | true           | false
  no_braces     | `{x,y}.log`       | true           | false
  no_folders    | `{x/a,old/b}.log` | true           | false
  dangling_link | "link"            | true           | false
  empty         | ""                | true           | false
}

type Givens = List<Given> where 1 <= it.size <= 5

test "just the patterns that match nothing are named, once each" (givens: Givens) with scenarios {
  on_machine(api_and_db, () => {
    write_file("old/a.log.gz", "x")
    on_disk(() => file_details.make_symlink("nothing", "link"))
    result = run_command("--once {givens.map(given => "'{given.pattern}'").join(" ")}")

    unmatched = Set.of(givens.filter(given => given.is_named)).keys()
    has_log = givens.any(given => given.has_log)
    expect result.exit_code == if has_log and unmatched.is_empty() { 0 } else { 1 }
    expect result.stdout.is_empty() == not has_log
    expect result.stderr
      == if has_log or not unmatched.is_empty() {
        unmatched.map(given => no_match(given.pattern)).join("")
      } else {
        "inorder: no file matches yet\n"
      }
  })
}

test "a pattern is named even if a folder that it searches can't be read" with scenarios {
  on_machine(api_and_db, () => {
    write_file("private/a.log", "")
    on_disk(() => file_details.chmod("private", 0))
    result = run_command("--once api.log **/tpyo.log")
    expect result.exit_code == 1 and result.stderr.ends_with(no_match("**/tpyo.log"))
    expect run_command("--once api.log private/a.log").stderr
      == "inorder: private/a.log: access is denied\n"
  })
}

test "** reaches every folder that isn't hidden, and a label has its log's folders" with scenarios {
  files: List<(Text, Text)> = [
    ("logs/eu/api.log", "2025-03-04 10:00:02 INFO eu\n"),
    ("logs/us/east/api.log", "2025-03-04 10:00:01 INFO us\n"),
    ("logs/lb.log", "2025-03-04 10:00:03 INFO top\n"),
    ("logs/.old/api.log", "2025-03-04 10:00:00 INFO hidden\n"),
  ]

  expect_printed("--once logs/**/*.log", files, """
    2025-03-04 10:00:01.000      us/east/api.log | 2025-03-04 10:00:01 INFO us
    2025-03-04 10:00:02.000      eu/api.log      | 2025-03-04 10:00:02 INFO eu
    2025-03-04 10:00:03.000      lb.log          | 2025-03-04 10:00:03 INFO top

    """)
}

test "a match is left out for ending in .xz, but not in .br" with scenarios {
  files: List<(Text, Text)> = [
    ("a.log", "2025-03-04 10:00:01 INFO one\n"),
    ("shop.com.br", "2025-03-04 10:00:00 INFO ola\n"),
    ("old.xz", "2025-03-04 09:00:00 INFO left out\n"),
  ]

  expect_printed("--once *", files, """
    2025-03-04 10:00:00.000      shop.com.br | 2025-03-04 10:00:00 INFO ola
    2025-03-04 10:00:01.000      a.log       | 2025-03-04 10:00:01 INFO one

    """)
}
