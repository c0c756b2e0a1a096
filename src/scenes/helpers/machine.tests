// Runs the program on the simulated machine, and does to its files what services and logrotate do.
import file_details
import gzip
import io
import server/scenarios { CommandResult, HostProcess, main_host, run_command, start_command, wait }
import ../../disk { to_path }
import ../../main { on_machine }

// The command has to succeed, with no warning.
pub fn expect_printed(arguments: Str, files: [(Text, Text)], stdout: Str) {
  on_machine(files, () => { expect run_command(arguments) == CommandResult { stdout } })
}

// Runs a scene beside a follower that has had time to start, on a machine with no logs yet.
pub fn following(arguments: Str, scene: fn(HostProcess)) {
  on_machine(() => {
    process = start_command(arguments)
    wait(1s)
    scene(process)
    process.signal(:term)
    expect process.wait_for_exit(1s) == 143
  })
}

pub fn on_disk(change: fn() fails io.Error) {
  main_host().run_function(() => change() catch e { panic("{e}") })
}

pub fn contents(name: Str) -> Text { scenarios.read_file(name) else panic("the file exists") }

pub fn open_files() -> Int { main_host().edit_disk(disk => disk.open_count()) }

pub fn append(name: Str, text: Str) {
  on_disk(() => file_details.append(to_path(name), text, 0o644))
}

// Writes to the files in turn, 20 ms apart.
pub fn append_in_turn(writes: [(Str, Str)]) {
  for (name, text) in writes {
    append(name, text)
    wait(20ms)
  }
}

// Empties the file in place, as a shell's > does, and writes the text at an offset.
pub fn overwrite(name: Str, text: Str, at: Int = 0) {
  on_disk(() => {
    file = io.open_to_write(to_path(name))
    file.resize(0)
    file.write_at(at, text)
  })
}

pub fn rename(from: Str, to: Str) { on_disk(() => io.rename(to_path(from), to_path(to))) }

pub fn point_link(link: Str, target: Str) {
  on_disk(() => {
    io.remove(to_path(link))
    file_details.make_symlink(to_path(target), to_path(link))
  })
}

pub fn copy_and_truncate(name: Str) {
  overwrite("{name}.1", contents(name))
  overwrite(name, "")
}

pub type Swap = moved_over | written_in_place

pub fn swap_in(text: Str, how: Swap) {
  match how {
    :moved_over => on_disk(() => io.save("a.log", text))
    :written_in_place => overwrite("a.log", text)
  }
}

pub type Method = by_rename | by_copy

// Rotates a.log as logrotate does, leaving `plain` of its rotated files uncompressed.
pub fn rotate(method: Method, plain: Int) {
  on_disk(() => {
    for number in reverse 1..9 {
      for suffix in ["", ".gz"] {
        name = to_path("a.log.{number}{suffix}")
        if io.exists(name) { io.rename(name, to_path("a.log.{number + 1}{suffix}")) }
      }
    }

    match method {
      :by_rename => io.rename("a.log", "a.log.1")
      :by_copy => io.save("a.log.1", io.read("a.log"))
    }

    io.open_to_write("a.log").resize(0)
    name = to_path("a.log.{plain + 1}")
    if io.exists(name) {
      io.save(to_path("a.log.{plain + 1}.gz"), gzip.compress(io.read(name)))
      io.remove(name)
    }
  })
}

// A service's a.log. Unless that's in append mode, it goes on at its own offset after a truncation.
pub data Output { offset: Int? }

pub fn Output.write(edit self, text: Str) {
  at = @offset else return append("a.log", text)
  on_disk(() => io.open_to_write("a.log").write_at(at, text))
  @offset = at + text.size
}
