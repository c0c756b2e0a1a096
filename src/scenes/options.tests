// Which logs --offset, --zone and --format apply to.
import file_details
import server/scenarios {
  CommandResult, HostProcess, main_host, run_command, start_command, wait, write_file,
}
import ../disk { to_path }
import ../main { on_machine }
import ./helpers/machine { Method, append, following, on_disk, point_link, rotate }
import ./helpers/printed { rows, story }
import ./helpers/samples { Second, entry, since_ten }

// The seconds of each line's corrected time.
fn seconds_shown(process: HostProcess) -> Text {
  rows(process.stdout()).map(row => "{row.time.cut('.').0.cut_last(':').1 else ""}").join(" ")
}

test "offsets, zones and formats apply to the logs that they name" with scenarios {
  on_machine(settings: ["TZ=JST-9"], () => {
    write_file("logs/local", "2020-01-06 19:00:02\n")
    write_file("logs/fast", "2020-01-06 10:00:03\n")
    write_file("logs/odd", "INFO 06.01.2020/19:00:00.25: hello\n")
    options = "--offset *=+1s --offset fast=-2.5s --zone logs/f*=UTC --zone typo=UTC"
    result = run_command("--once logs/* {options} --format odd=%d.%m.%Y/%T%.f")
    expect result.stderr == "inorder: no log is named typo yet\n"
    expect result.stdout == """
      2020-01-06 19:00:00.500      fast  | 2020-01-06 10:00:03
      2020-01-06 19:00:01.250      odd   | INFO 06.01.2020/19:00:00.25: hello
      2020-01-06 19:00:03.000      local | 2020-01-06 19:00:02

      """

    for wrong in ["--offset a=2", "--zone a=Mars", "--format a=%T", "--hold=-1s"] {
      expect run_command("logs/* {wrong}").exit_code == 2
    }
  })
}

test "the last offset that fits a log wins, and one that fits none is named" with scenarios {
  api_log = "2025-03-04 10:00:00 INFO asked\n"
  db_log = "2025-03-04 10:00:06 LOG slow\n"
  on_machine([("api.log", api_log), ("db.log", db_log)], () => {
    expect run_command("--once --offset *.log=+5s --offset db.log=-2s --offset tpyo.log=1s *.log")
      == CommandResult {
        stdout: "2025-03-04 10:00:04.000      db.log  | {db_log}"
          + "2025-03-04 10:00:05.000      api.log | {api_log}",
        stderr: "inorder: no log is named tpyo.log yet\n",
      }
  })
}

test "an offset applies to a log that's shown under a link's name" with scenarios {
  db = "2025-03-04 12:00:00 INFO db\n"
  on_machine([("db.log", db), ("api.log", "2025-03-04 11:00:00 INFO api\n")], () => {
    on_disk(() => file_details.make_symlink("db.log", "current.log"))
    first = "2025-03-04 10:00:00.000      current.log | {db}"
    second = "2025-03-04 11:00:00.000      api.log     | 2025-03-04 11:00:00 INFO api\n"
    expect run_command("--once --offset db.log=-2h *.log")
      == CommandResult { stdout: first + second }
    expect run_command(
      "--since 2025-03-04T10:00 --until 2025-03-04T10:10 --offset db.log=-2h *.log"
    ) == CommandResult { stdout: first }
  })
}

// m.log is the file, and the others lead to it.
table Alias   | path: Str {
  target      | "m.log"
  first_link  | "a.log"
  last_link   | "z.log"
  hard_link   | "h.log"
  folder_link | "alias/m.log"
}

type Aliases = List<Alias> where 1 <= it.size <= 4
type Offsets = List<(Alias, Second)> where it.size <= 3

fn make_aliases() {
  on_disk(() => {
    for link in ["a.log", "z.log"] { file_details.make_symlink("m.log", to_path(link)) }
    file_details.make_hard_link("m.log", "h.log")
    file_details.make_symlink(".", "alias")
  })
}

test "the last option that fits any of a log's matched names applies" (
  matched: Aliases,
  offsets: Offsets,
  has_window: Bool,
) with scenarios {
  fits = offsets.filter(((named, _)) => {
    matched.has(named) or (named is :target and matched.has(:folder_link))  // by its file name
  })

  options = offsets.map(((named, seconds)) => "--offset {named.path}={seconds}s").join(" ")
  patterns = matched.map(alias => alias.path).join(" ")
  on_machine([("m.log", entry(0, "own"))], () => {
    make_aliases()
    arguments = "--once {patterns} {if has_window { since_ten } else { "" }}"
    usual = run_command(arguments).stdout
    result = run_command("{options} {arguments}")
    expect result.stdout == usual.replace(":00.000", ":0{fits.last()?.1 else 0}.000")
    expect result.stderr.is_empty() == (fits.size == offsets.size)
  })
}

test "a zone and a format apply under either name, and to rotated files" with scenarios {
  (link, is_named) = (each("a.log", "z.log"), each(true, false))
  name = if is_named { link } else { "m.log" }
  on_machine(settings: ["TZ=JST-9"], () => {
    write_file("m.log.1", "06.01.2020/10:00:01 one\n")
    write_file("m.log", "06.01.2020/10:00:02 own\n")
    on_disk(() => file_details.make_symlink("m.log", to_path(link)))
    options = "--zone {name}=UTC --format {name}=%d.%m.%Y/%T"
    result = run_command("--once --since 2020-01-06T19:00 {options} *.log")
    expect story(result.stdout) == "one own" and result.stderr == ""
  })
}

test "an option may name the newest file that a log links to" with scenarios {
  on_machine([("a.log.20200106", entry(0, "new"))], () => {
    on_disk(() => file_details.make_symlink("a.log.20200106", "a.log"))
    expect run_command("--once {since_ten} --offset a.log.20200106=1s a.log*")
      == CommandResult { stdout: "2020-01-06 10:00:01.000      a.log | {entry(0, "new")}" }
  })
}

test "a file gets a link's options when the link appears, and keeps them when it moves on"
    with scenarios {
  link = each("a.log", "z.log")
  following("--offset {link}=10s *.log", process => {
    append("m1.log", entry(1, "before"))
    wait(3s)
    point_link(link, "m1.log")
    append("m1.log", entry(2, "linked"))
    wait(3s)
    append("m2.log", "")
    wait(each(0s, 1s))
    point_link(link, "m2.log")
    append("m1.log", entry(3, "old"))
    append("m2.log", entry(4, "new"))
    wait(3s)
    expect seconds_shown(process) == "01 12 13 14"
  })
}

test "each file that a link has led to has the options for its own name" with scenarios {
  on_machine([("m1.log", entry(1, "first"))], () => {
    point_link("a.log", "m1.log")
    process = start_command("--offset m1.log=10s --offset m2.log=20s *.log")
    wait(3s)
    main_host().pause(1s)
    append("m2.log", entry(3, "new"))
    point_link("a.log", "m2.log")
    append("m1.log", entry(2, "old"))
    wait(4s)
    append("m1.log", entry(14, "worker"))
    append("m2.log", entry(5, "newer"))
    wait(3s)
    expect seconds_shown(process) == "11 12 23 24 25"
    expect process.stdout().lines().all(line => line.contains(" a.log | "))
    process.signal(:kill)
  })
}

test "a rotated file keeps its log's options, whatever name it's given" with scenarios {
  following("--offset a.log=10s --offset a.log.1=20s a.log*", process => {
    append("a.log", entry(1, "first"))
    wait(3s)
    rotate(each(Method.all), 1)
    append("a.log", entry(2, "new"))
    wait(3s)
    expect seconds_shown(process) == "11 12"
  })
}
