// The tests in scenes/ run the real main on a simulated machine, with a file for each subject.
import gzip
import server/scenarios { write_file }

// Runs a scene on a machine that has the program and these files. A file whose name ends in .gz is
// compressed.
pub fn on_machine(files: [(Text, Text)] = [], settings: [Str] = [], scene: fn()) {
  scenarios.run(main, autostart: false, settings: settings, () => {
    for (name, text) in files {
      write_file(name, if name.ends_with(".gz") { gzip.compress(text) } else { copy text.bytes })
    }

    scene()
  })
}
