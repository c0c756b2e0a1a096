// Generated runs that mix the ways of rotating a log, and failing calls during them.
import io
import server/scenarios { main_host, wait }
import ./helpers/machine {
  Output, append, contents, copy_and_truncate, following, on_disk, overwrite, rename,
}
import ./helpers/printed { no_match, rows, story }
import ./helpers/samples { Hole, Lines, Service, entry, since_ten }

type Step =
  | write
  | write_half
  | write_frame
  | rename
  | rename_with_spare
  | copy_and_truncate
  | replace
  | save
  | save_slowly
  | idle

// What one service has written, and the part of it that hasn't reached its file.
data Writer {
  words: List<Text> = [],
  unflushed: Text = "",

  // A file that grows just as it's renamed is merged with its successor by time, so the order of
  // the words may start afresh with the next entry.
  has_overlap: Bool = false,
  fresh_starts: List<Size> = [0],
}

fn Writer.take_step(edit self, name: Str, step: Step, number: Int) {
  word = "{name}-{number}"

  // Lines with no timestamp that are written again are taken for a restart's, and printed again.
  if step is :replace | :save | :save_slowly
      and contents(name).contains("\n")
      and not contents(name).contains("15783048") {
    return
  }

  match step {
    :write | :write_half | :write_frame => {
      is_frame = step is :write_frame and not @words.is_empty()
      text = @unflushed + if is_frame { "\tat {word}\n" } else { entry(number * 7 % 11, word) }
      flushed = text.size - if step is :write_half { 4 } else { 0 }
      append(name, text[..flushed])
      @unflushed = text[flushed..]
      if not is_frame and replace(edit @has_overlap, false) { @fresh_starts.push(@words.size) }
      @words.push(word)
    }
    :rename => {
      if not @unflushed.is_empty() { @has_overlap = true }
      append(name, replace(edit @unflushed, ""))
      rename(name, "{name}.{number}")
      append(name, "")
    }
    :rename_with_spare => {
      append(name, replace(edit @unflushed, ""))
      append("{name}.new", "")
      wait(1s)
      rename(name, "{name}.{number}")
      rename("{name}.new", name)
    }
    :copy_and_truncate => {
      append("{name}.{number}", contents(name))
      overwrite(name, "")
    }
    :replace => {
      text = contents(name)
      scenarios.remove_file(name)
      append(name, text)
    }
    // The simulator empties a file that a scene removes. This leaves the old one as it was.
    :save => on_disk(() => io.save("./{name}", io.read("./{name}")))
    :save_slowly => {
      append("{name}.tmp", contents(name))
      wait(1s)
      rename("{name}.tmp", name)
    }
    :idle => wait(3s)
  }
}

type Steps = List<(Service, Step, Bool)> where it.size <= 20

test "however two logs are written and rotated, each line comes out once and in order" (
  steps: Steps,
  matches_rotated: Bool,
  has_window: Bool,
) with scenarios {
  pattern = if matches_rotated { "*.log*" } else { "*.log" }
  following(if has_window { "{since_ten} {pattern}" } else { pattern }, process => {
    var writers = [Writer {}, Writer {}]
    for service in Service.all { append("{service.name}.log", "") }
    wait(1s)

    for number, (service, step, is_hurried) in steps {
      // The follower has to get a look at each generation of a log, or it can't know of it.
      is_rotation = step is not :write | :write_half | :write_frame | :idle
      if is_rotation or not is_hurried { wait(1500ms) }
      writers[Int(service)].take_step("{service.name}.log", step, number)
    }

    for service in Service.all {
      append("{service.name}.log", writers[Int(service)].unflushed)
    }

    wait(5s)
    printed = story(process.stdout()).replace("!", "")
    for service in Service.all {
      own = printed.words().filter(word => word.starts_with(service.name))
      writer = writers[Int(service)]
      expect own.size == writer.words.size
      for at, start in writer.fresh_starts {
        written = writer.words[start..writer.fresh_starts.get(at + 1) else writer.words.size]
        expect own.filter(word => written.has(word)).join(" ") == written.join(" ")
      }
    }

    // Each line has its own log's label, and a word that begins with that label.
    for row in rows(process.stdout()) { expect row.text.contains(" {row.label}-") }
  })
}

// What becomes of the last copy when the next is made.
type OldCopy = kept | shifted | overwritten | deleted

// The follower sees the first lines of a generation, and is suspended for the rest of it.
data Generation { seen: Lines, unseen: Lines, ends_mid_line: Bool, old_copy: OldCopy }

type Generations = List<Generation> where it.size <= 4

test "however a log is copied and truncated, each line comes out once and in order" (
  generations: Generations,
  matches_copies: Bool,
  is_dated: Bool,
  is_large: Bool,
  has_window: Bool,
  first_hole: Hole?,  // none in append mode
) with scenarios {
  // A large line is longer than the samples that are compared, and a few fill a chunk.
  padding = if is_large { "x".repeat(24_000) } else { "" }
  pattern = if matches_copies { "a.log*" } else { "a.log" }
  following(if has_window { "{since_ten} {pattern}" } else { pattern }, process => {
    var words = List<Text>(), unflushed = "", output = Output { offset: first_hole?.size }
    for number, generation in generations {
      for count in 0..=generation.seen + generation.unseen {
        word = "w{words.size}"
        text = unflushed
          + if is_dated { entry(1, "{word}{padding} {word}") } else { "{word}{padding} {word}\n" }
        is_cut = generation.ends_mid_line and count == generation.seen + generation.unseen
        flushed = text.size - if is_cut { 2 } else { 0 }
        output.write(text[..flushed])
        unflushed = text[flushed..]
        words.push(word)
        if count == generation.seen {
          wait(1500ms)
          main_host().pause(1s)
        }
      }

      if number > 0 {
        match generation.old_copy {
          :kept => rename("a.log.1", "a.log.old{number}")
          :shifted => rename("a.log.1", "a.log.2")
          :deleted => scenarios.remove_file("a.log.1")
          :overwritten => {}
        }
      }

      copy_and_truncate("a.log")
      wait(2s)
    }

    // The rest of a line could repeat an earlier generation's start, and so be a copy until it
    // grows.
    output.write(unflushed + entry(1, "end"))
    wait(5s)
    expect story(process.stdout()) == (words + ["end"]).join(" ")
    expect process.stdout().lines().all(line => line.contains(" a.log "))
    expect process.stderr() == no_match(pattern)
  })
}

type Moved = renamed | replaced | copied | copied_and_truncated

test "one failed call on a file loses no line and repeats none" with scenarios {
  (pattern, moved, call) = (each("a.log", "a.log*"), each(Moved.all), each(0..60))
  following(pattern, process => {
    append("a.log", entry(1, "seen"))
    wait(1s)
    main_host().pause(1s)
    append("a.log", entry(2, "unseen"))
    match moved {
      :renamed => rename("a.log", "a.log.1")
      :replaced => on_disk(() => io.save("a.log", io.read("a.log")))
      :copied => overwrite("a.log.1", contents("a.log"))
      :copied_and_truncated => copy_and_truncate("a.log")
    }

    main_host().edit_disk(disk => { disk.failing_calls = [call] })
    wait(20s)  // Each poll makes at least one call.
    expect main_host().edit_disk(disk => disk.failing_calls.is_empty())

    if moved is :copied { overwrite("a.log", "") }
    append("a.log", entry(3, "next"))
    wait(3s)
    expect story(process.stdout()) == "seen unseen next"
  })
}
