// Knows this run's own output. Following that, as in `inorder '*.log' > all.log`, would fill the
// disk.
import io
import ./disk { FileId, id_of }
import ./strand { Strand }
import ./warnings { Warnings }

// Returns the file that the output is redirected to. If that can't be looked up, it isn't one that
// could be followed.
pub fn file_id() -> FileId? {
  stat = io.stat("/proc/self/fd/1") catch _ { none }
  stat.map(found => id_of(found))
}

// Output that comes back through a pipe, as by `| tee all.log`, is known by its first line.
pub type OwnOutput { first_line: List<u8>? = none }

pub fn OwnOutput.new() -> OwnOutput { OwnOutput {} }

// A file that begins with the first line already, before this run has printed it, is a saved
// stream.
pub fn OwnOutput.note(edit self, output: [u8], edit strands: [Strand]) {
  if @first_line is not none { return }
  line = output[..(output.find('\n') else panic("the output is made of whole lines")) + 1]
  for edit strand in strands {
    for edit tail in strand.tails {
      if tail.bookmark.starts_with(line) { tail.mark_saved_stream() }
    }
  }

  @first_line = line
}

// Any other file that begins with it is being given this run's output.
pub fn OwnOutput.leave_out(self, edit strand: Strand, edit warnings: Warnings) {
  line = @first_line else return
  for edit tail in strand.tails {
    if tail.is_saved_stream or not tail.bookmark.starts_with(line) { continue }
    tail.mark_output()
    warnings.left_out_as_output(strand.label)
  }
}
