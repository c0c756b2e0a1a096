// The logs that several subjects use, and the types that they're generated from.

pub fn entry(second: Int, message: Str) -> Text { "{1_578_304_800 + second} {message}\n" }

// Entries from `entry(0, …)` on are in this window.
pub const since_ten = "--since 2020-01-06T10:00"

pub fn three_generations() -> List<(Text, Text)> {
  [("a.log.2.gz", entry(1, "two")), ("a.log.1", entry(2, "one")), ("a.log", entry(3, "own"))]
}

const api = """
  2020-01-06 10:00:01,500 ERROR failed
  java.io.IOException: gone
  \tat Db.query(Db.java:7)
  2020-01-06 10:00:04,000 INFO back

  """

pub const api_and_web: List<(Text, Text)> = [
  ("api.log", api),
  ("web.log", "1578304801 asked\n\u{1b}[2m2020-01-06T11:00:02+01:00\u{1b}[0m 502\n"),
]

pub const api_text =
  "2025-03-04 10:00:00 started\n2025-03-04 10:00:02 ERROR query failed\n\tat Db.query(Db.java:7)\n"

pub const api_and_db: List<(Text, Text)> = [
  ("api.log", api_text),
  ("db.log", "2025-03-04 10:00:01 disk full\n"),
]

pub const api_and_db_merged = """
  2025-03-04 10:00:00.000      api.log | 2025-03-04 10:00:00 started
  2025-03-04 10:00:01.000      db.log  | 2025-03-04 10:00:01 disk full
  2025-03-04 10:00:02.000      api.log | 2025-03-04 10:00:02 ERROR query failed
                               api.log + \tat Db.query(Db.java:7)

  """

pub type Service = a | b

pub type Second = Int where 0 <= it <= 9
pub type FileAge = Int where 0 <= it <= 3
pub type Frames = Int where 0 <= it <= 3
pub type Lines = Int where 0 <= it <= 3

// Each file has the first few of one of two services' lines.
pub data Alike { service: Service, lines: Lines }

pub fn Alike.text(self) -> Text {
  List.filled_by(@lines, at => entry(at, "{@service.name}{at}")).join("")
}

pub fn nuls(count: Int) -> Text { "\0".repeat(count) }

// How many NULs a file begins with. Past the first two, they outlast a sample and then a chunk.
pub table Hole | size: Int {
  no_hole      | 0
  small        | 100
  large        | 17_000
  huge         | 70_000
}
