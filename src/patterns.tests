import file_details
import system { FakeDisk }

fn disk() -> FakeDisk {
  var fake = FakeDisk.new()
  names = ["a.log", "a.log.1", "a.log.2.gz", ".b.log", "w[1].txt", "api/app.log", "db/old/app.log"]
  for name in names { fake.files["logs/{name}"] = [] }
  fake.files["outside"] = []
  fake
}

with Fs, Disk, FileInfo, FileControl = disk()

fn labels(texts: [Text]) -> Text {
  scan = Patterns(texts).scan()
  expect scan.problems.is_empty()
  scan.matches.map(found => found.label).join(" ")
}

test "patterns match as in a shell, and labels leave out the folder that they share" {
  expect labels(["logs/*.log"]) == "a.log"
  expect labels(["logs/*/app.log"]) == "api/app.log"
  expect labels(["logs/**/*.log"]) == "api/app.log db/old/app.log a.log"
  expect labels(["logs/db/**"]) == "old/app.log"
  expect labels([`logs/{api,web}/*`]) == "api/app.log"
  expect labels(["logs/api/app.log", "logs/a.log"]) == "api/app.log a.log"
  expect labels(["/here/outside", "logs/w[1].txt"]) == "/here/outside logs/w[1].txt"
}

test "alternatives may be in different folders" {
  expect labels([`logs/{api/app,db/old/app}.log`]) == "api/app.log db/old/app.log"
  expect labels([`{/here/outside,logs/{a,w}.*.1}`]) == "/here/outside logs/a.log.1"
}

test "compressed files, folders and missing folders match nothing" {
  expect labels(["logs/a*", "logs/later/*"]) == "a.log a.log.1"
}

test "links to files are followed, and a circle of folders isn't" {
  file_details.make_symlink("/here/outside", "logs/api/link.out")
  file_details.make_symlink("/here/logs", "logs/api/circle")
  expect labels(["logs/**/*.out"]) == "api/link.out"
}

test "a folder that can't be read is reported, and hides nothing else" {
  file_details.chmod("logs/api", 0)
  scan = Patterns(["logs/**/app.log"]).scan()
  expect scan.matches.size == 1 and scan.problems[0].reason == :denied
}

expect Patterns([`logs/[[:nope:]]`]) fails InvalidPattern { .. }
