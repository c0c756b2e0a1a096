// Leaves out a log's entries that have none of the texts, before the merger can know of them.
import ./dating { Role }
import ./lines

pub data Grep { texts: List<List<u8>> }

pub fn Grep.matches(self, line: [u8]) -> Bool { @texts.any(text => line.contains(text)) }

// Whole lines of one entry. The role is the first one's, and the others continue it.
pub data Passage { role: Role = :continues, lines: List<u8> = [] }

pub fn Passage.each_line(self, handle: fn(Role, [u8])) {
  var role = @role
  lines.each_line(@lines, line => {
    handle(role, line)
    role = :continues
  })
}

// A log's latest entry. Its lines are held until one has a text, however late that comes.
pub type Candidate {
  pub readonly has_matched: Bool = false,
  pub readonly held: Passage = Passage {},
}
  // Once an entry has a text, none of it is kept back, and it's never begun again.
  claim if @has_matched { @held.lines.is_empty() and @held.role is :continues }

pub fn Candidate.new() -> Candidate { Candidate {} }

// Judges the log's next line, and returns the lines that are now known to be wanted.
pub fn Candidate.feed(edit self, grep: Grep, role: Role, line: [u8]) -> Passage? {
  spec has_text = any text in grep.texts { line.contains(text) }
  claim @has_matched == (has_text or (role is :continues and old @has_matched))
  claim (result is not none) == @has_matched

  // No line of an entry is lost or repeated, and it keeps its time.
  claim if role is :continues {
    passage = result else @held
    passage.lines == (old @held).lines + line and passage.role == (old @held).role
  }

  // Nothing of an entry that was left out comes out with a later one.
  claim if role is :begins(_) {
    passage = result else @held
    passage.lines == line and passage.role == role
  }

  if role is :begins(_) {
    @has_matched = false
    @held = Passage { role }
  }

  @held.lines.extend(line)
  @has_matched = @has_matched or grep.matches(line)
  if @has_matched { replace(edit @held, Passage {}) } else { none }
}

// Whether a half line with this role continues an entry with a text. Any other may yet be left out.
pub fn Candidate.awaits(self, role: Role) -> Bool { @has_matched and role is :continues }
