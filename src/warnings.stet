// Reports on standard error what the stream can't show.
import io

pub type Warnings {
  given: Set<Text> = Set(),
  pub readonly has_failure: Bool = false,
  names_copies: Bool = false,
}

pub fn Warnings.new() -> Warnings { Warnings {} }

// Whatever fails is tried again and again, so each message is given only once.
pub fn Warnings.note(edit self, message: Str) {
  if @given.add(message) { io.print_error("inorder: {message}") }
}

// A copy that's followed is printed once it differs, but --once never finds out.
pub fn Warnings.name_copies(edit self) { @names_copies = true }

// A file with its original's label is one of that log's own.
pub fn Warnings.left_out_as_copy(edit self, label: Str, original: Str) {
  if @names_copies and label != original { @note("{label}: it's left out as a copy of {original}") }
}

pub fn Warnings.failure(edit self, message: Str) {
  @has_failure = true
  @note(message)
}
