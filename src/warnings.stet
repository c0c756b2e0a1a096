// Reports on standard error what the stream can't show.
import io

const max_quoted_bytes = 1000

pub type Warnings {
  given: Set<Text> = Set(),
  pub readonly has_failure: Bool = false,
  names_copies: Bool = false,
}

pub fn Warnings.new() -> Warnings { Warnings {} }

// Whatever fails is tried again and again, so each message is given only once.
pub fn Warnings.note(edit self, message: Str) {
  if @given.add(message) { io.print_error("inorder: {message}") }
}

pub fn Warnings.failure(edit self, message: Str) {
  @has_failure = true
  @note(message)
}

// A copy that's followed is printed once it differs, but --once never finds out.
pub fn Warnings.name_copies(edit self) { @names_copies = true }

// A file with its original's label is one of that log's own.
pub fn Warnings.left_out_as_copy(edit self, label: Str, original: Str) {
  if @names_copies and label != original { @note("{label}: it's left out as a copy of {original}") }
}

pub fn Warnings.left_out_as_output(edit self, label: Str) {
  @note("{label}: it's this run's own output, so it isn't followed")
}

pub fn Warnings.left_out_as_undated(edit self, label: Str) {
  @note("{label}: its entries with no time were left out")
}

pub fn Warnings.times_in_future(edit self, label: Str) {
  @note("{label}: it has times in the future, so it may need --zone or --offset")
}

pub fn Warnings.lost_bytes(edit self, label: Str, lost: Int) {
  if lost <= 0 { return }
  @failure("{label}: it was truncated with {lost.with_noun("byte", "bytes")} unread")
}

pub fn Warnings.not_read_to_end(edit self, label: Str) {
  @failure("{label}: it couldn't be read to its end")
}

pub fn Warnings.unfinished_line(edit self, label: Str, half: [u8]) {
  @note("{label}: a line was left unfinished: {quote(half)}")
}

fn quote(line: [u8]) -> Text {
  if line.size <= max_quoted_bytes { return line.utf8_lossy() }
  "{line[..max_quoted_bytes].trim_partial_char().utf8_lossy()}... ({line.size} bytes)"
}
