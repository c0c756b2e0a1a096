// Reports on standard error what the stream can't show.
import io

pub type Warnings { given: Set<Text> = Set(), pub readonly has_failure: Bool = false }

pub fn Warnings.new() -> Warnings { Warnings {} }

// Whatever fails is tried again and again, so each message is given only once.
pub fn Warnings.note(edit self, message: Str) {
  if @given.add(message) { io.print_error("inorder: {message}") }
}

pub fn Warnings.failure(edit self, message: Str) {
  @has_failure = true
  @note(message)
}
