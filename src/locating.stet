// Finds the timestamp in a line, and says how likely it is to be the line's own.
import ./access { AccessLine }
import ./stamps { Stamp, separator }
import ./words {
  first_word, is_exception, is_in_capitals, is_ipv6, is_known_level, is_level, is_one_of,
}

// `doubt` counts the words of prose before the timestamp. It's 0 for "WARN [main] 2027-…", and 3
// for "Error: expired on 2027-…". An exception's name outweighs any amount of other prose.
pub data Found {
  stamp: Stamp,
  doubt: Int,
  level_end: Int? = none,  // the column where a level ends, if spaces pad it on the left
}

const max_prose_words = 3
const time_keys = ["time", "ts", "timestamp", "@timestamp", "@t", "t", "asctime", "datetime"]

pub fn is_indented(line: [u8]) -> Bool { line.starts_with("\t") or line.starts_with("  ") }

// Returns the column where the line's first word ends, if that's a level with spaces before it.
pub fn padded_level_end(line: [u8]) -> Int? {
  claim if result is not none { line.starts_with(" ") }

  if not line.starts_with(" ") { return none }
  rest = line[line.skip(0, " ")..]
  word = first_word(rest)
  if is_level(word) { line.size - rest.size + word.size } else { none }
}

// `parse` reads a timestamp at the start of what it's given.
pub fn find(line: [u8], parse: fn([u8]) -> Stamp?) -> Found? {
  if is_indented(line) { return none }
  if not line.starts_with("\{") { return in_text(line, parse) }

  // An operator's format may spell out the line's start.
  Found { stamp: try (in_json(line, parse) else parse(line)), doubt: 0 }
}

// Looks only at the outermost object, since one inside it may have times of its own.
fn in_json(line: [u8], parse: fn([u8]) -> Stamp?) -> Stamp? {
  var at = 0, depth = 0
  while at < line.size {
    match line[at] {
      '{' => depth += 1
      '}' => depth -= 1
      '"' => {
        end = try closing_quote(line, at + 1)
        if depth == 1
            and is_one_of(line[at + 1..end], time_keys)
            and line[end + 1..].trim_start().strip_prefix(":") is some(value)
            and parse(value[value.skip(0, separator)..]) is some(stamp) {
          return stamp
        }

        at = end
      }
      else => {}
    }

    at += 1
  }

  none
}

fn closing_quote(line: [u8], from: Int) -> Int? {
  var at = from
  while at < line.size {
    if line[at] == '"' { return at }
    at += if line[at] == '\\' { 2 } else { 1 }
  }

  none
}

fn in_text(line: [u8], parse: fn([u8]) -> Stamp?) -> Found? {
  var rest = line, prefix = Prefix {}, is_bracketed = false, access_line = AccessLine(line)
  while prefix.prose_words() <= max_prose_words {
    doubt = prefix.doubt()
    start = rest.skip(0, separator)
    for byte in rest[..start] {
      if byte is '[' | ']' { is_bracketed = byte == '[' }
    }

    rest = rest[start..]
    if rest.is_empty() { return none }
    at = line.size - rest.size
    stamp = parse(rest)

    // A bare number is weak evidence, and only at the very start of a line.
    if at <= 1 and stamp is some(:epoch(time)) { return Found { stamp: :epoch(time), doubt: 1 } }

    // An access log's client and user name aren't prose, but an exception may be quoting them.
    if not prefix.has_exception
        and access_line.time_from(at, stamp, is_bracketed, parse) is some(time) {
      return Found { stamp: time.stamp, doubt: if time.is_before_request { 0 } else { doubt } }
    }

    if stamp is some(:calendar(written)) { return Found { stamp: :calendar(written), doubt } }
    word = first_word(rest)
    if word.find('=') is some(equals) {
      is_quoted = rest.get(equals + 1) == '"'
      value_at = equals + if is_quoted { 2 } else { 1 }
      if is_one_of(word[..equals], time_keys) and parse(rest[value_at..]) is some(value) {
        return Found { stamp: value, doubt }
      }

      rest = rest[if is_quoted { try closing_quote(rest, value_at) } else { word.size }..]
    } else {
      if not is_bracketed { prefix.add(word) }
      rest = rest[word.size..]
    }
  }

  none
}

// The words before a timestamp, leaving out numbers and addresses.
type Prefix {
  has_known_level: Bool = false,
  other_words: Int = 0,
  has_capitals: Bool = false,
  has_exception: Bool = false,
}

fn Prefix.add(edit self, word: [u8]) {
  if is_known_level(word) {
    @has_known_level = true
  } else if word.count(byte => byte.is_letter() or byte >= 128) > 1 and not is_ipv6(word) {
    @other_words += 1
    if is_in_capitals(word) { @has_capitals = true }
    if is_exception(word) { @has_exception = true }
  }
}

// No list has every level, so in a line with no known one, one word in capitals is taken for it.
fn Prefix.prose_words(self) -> Int {
  if @has_capitals and not @has_known_level { @other_words - 1 } else { @other_words }
}

fn Prefix.doubt(self) -> Int {
  @prose_words() + if @has_exception { max_prose_words } else { 0 }
}
