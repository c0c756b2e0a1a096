// Finds the timestamp in a line, and says how likely it is to be the line's own.
import ./access { Client }
import ./stamps { Stamp, separator }

// `doubt` counts the words of prose before the timestamp. It's 0 for "WARN [main] 2027-…", and 3
// for "Error: expired on 2027-…". An exception's name outweighs any amount of other prose.
pub data Found {
  stamp: Stamp,
  doubt: Int,
  level_end: Int? = none,  // the column where a level ends, if spaces pad it on the left
}

const max_prose_words = 3
const max_host_bytes = 260  // the longest name in DNS, with a port and a space
const capital = ascii_set_where(c => c is 'A'..='Z')
const ipv4_byte = ascii_set("0123456789.:")
const time_keys = ["time", "ts", "timestamp", "@timestamp", "@t", "t", "asctime", "datetime"]

const levels = [
  "trace", "debug", "info", "notice", "warn", "warning", "error", "severe", "critical", "fatal",
]

// With a colon, these are likelier to be part of a trace, as Go's "panic:" is.
const syslog_levels = ["err", "crit", "alert", "emerg", "panic"]

pub fn is_indented(line: [u8]) -> Bool { line.starts_with("\t") or line.starts_with("  ") }

// Returns the column where the line's first word ends, if that's a level with spaces before it.
pub fn padded_level_end(line: [u8]) -> Int? {
  claim if result is not none { line.starts_with(" ") }

  if not line.starts_with(" ") { return none }
  rest = line[line.skip(0, " ")..]
  word = rest[..rest.find_in(separator) else rest.size]
  if is_level(word) { line.size - rest.size + word.size } else { none }
}

// `parse` reads a timestamp at the start of what it's given.
pub fn find(line: [u8], parse: fn([u8]) -> Stamp?) -> Found? {
  if is_indented(line) { return none }
  if not line.starts_with("\{") { return in_text(line, parse) }

  // An operator's format may spell out the line's start.
  Found { stamp: try (in_json(line, parse) else parse(line)), doubt: 0 }
}

fn is_one_of(word: [u8], names: [Str]) -> Bool {
  names.any(name => word.equals_no_case_ascii(name))
}

// Looks only at the outermost object, since one inside it may have times of its own.
fn in_json(line: [u8], parse: fn([u8]) -> Stamp?) -> Stamp? {
  var at = 0, depth = 0
  while at < line.size {
    match line[at] {
      '{' => depth += 1
      '}' => depth -= 1
      '"' => {
        end = try closing_quote(line, at + 1)
        if depth == 1
            and is_one_of(line[at + 1..end], time_keys)
            and line[end + 1..].trim_start().strip_prefix(":") is some(value)
            and parse(value[value.skip(0, separator)..]) is some(stamp) {
          return stamp
        }

        at = end
      }
      else => {}
    }

    at += 1
  }

  none
}

fn closing_quote(line: [u8], from: Int) -> Int? {
  var at = from
  while at < line.size {
    if line[at] == '"' { return at }
    at += if line[at] == '\\' { 2 } else { 1 }
  }

  none
}

fn in_text(line: [u8], parse: fn([u8]) -> Stamp?) -> Found? {
  var rest = line, prefix = Prefix {}, is_bracketed = false, may_have_request = true
  while prefix.prose_words() <= max_prose_words {
    doubt = prefix.doubt()
    start = rest.skip(0, separator)
    for byte in rest[..start] {
      if byte is '[' | ']' { is_bracketed = byte == '[' }
    }

    rest = rest[start..]
    if rest.is_empty() { return none }
    match parse(rest) {
      // A bare number is weak evidence, and only at the very start of a line.
      some(:epoch(time)) if line.size - rest.size <= 1 => return Found {
        stamp: :epoch(time),
        doubt: 1,
      }
      // An access log has a host and a user before its time, and a quoted request after it.
      some(:calendar(written)) => {
        is_access_log = is_bracketed
          and not prefix.has_exception
          and rest.cut(']').1 is some(after)
          and after.starts_with(" \"")
        return Found { stamp: :calendar(written), doubt: if is_access_log { 0 } else { doubt } }
      }
      else => {}
    }

    word = rest[..rest.find_in(separator) else rest.size]
    if may_have_request
        and not prefix.has_exception
        and client_kind(line[..line.size - rest.size], word, rest[word.size..], parse)
          is some(client) {
      match access.find_request(rest[word.size..], parse) {
        some(request) => if request.is_from(client, parse) {
          return Found { stamp: request.stamp, doubt: if request.is_adjacent { 0 } else { doubt } }
        }
        none => may_have_request = false
      }

      // A long line may have any number of addresses, and is searched for just one.
      if client is :sure { may_have_request = false }
    }

    if word.find('=') is some(equals) {
      is_quoted = rest.get(equals + 1) == '"'
      value_at = equals + if is_quoted { 2 } else { 1 }
      if is_one_of(word[..equals], time_keys) and parse(rest[value_at..]) is some(stamp) {
        return Found { stamp, doubt }
      }

      rest = rest[if is_quoted { try closing_quote(rest, value_at) } else { word.size }..]
    } else {
      if not is_bracketed { prefix.add(word) }
      rest = rest[word.size..]
    }
  }

  none
}

// Whether a word may be an access log's client, given what's on each side of it.
fn client_kind(before: [u8], word: [u8], after: [u8], parse: fn([u8]) -> Stamp?) -> Client? {
  next = after[after.skip(0, separator)..]
  if next.starts_with("- ") {
    if is_address(word) { return :sure }

    // Only the name of a virtual host comes before a client's.
    if before.size > max_host_bytes or not before.words().all(name => name.has('.')) { return none }
    return if is_level(word) or word.ends_with(":") or word.has('=') { none } else { :possible }
  }

  // The dash stands for a field that's almost never filled in.
  if not before.is_empty() or not is_address(word) or parse(next) is not none { return none }
  if is_level(next[..next.find_in(separator) else next.size]) { none } else { :possible }
}

// The words before a timestamp, leaving out numbers and addresses.
type Prefix {
  has_known_level: Bool = false,
  other_words: Int = 0,
  has_capitals: Bool = false,
  has_exception: Bool = false,
}

fn Prefix.add(edit self, word: [u8]) {
  if is_known_level(word) {
    @has_known_level = true
  } else if word.count(byte => byte.is_letter() or byte >= 128) > 1 and not is_ipv6(word) {
    @other_words += 1
    if is_in_capitals(word) { @has_capitals = true }
    if is_exception(word) { @has_exception = true }
  }
}

// No list has every level, so in a line with no known one, one word in capitals is taken for it.
fn Prefix.prose_words(self) -> Int {
  if @has_capitals and not @has_known_level { @other_words - 1 } else { @other_words }
}

fn Prefix.doubt(self) -> Int {
  @prose_words() + if @has_exception { max_prose_words } else { 0 }
}

// "ValueError:" or "java.io.IOException:". Either ending alone may begin a log's own entries.
fn is_exception(word: [u8]) -> Bool {
  kind = word.strip_suffix("Error:") else word.strip_suffix("Exception:") else return false
  not kind.is_empty()
}

fn is_level(word: [u8]) -> Bool {
  is_known_level(word) or (word.first() is some('A'..='Z') and is_in_capitals(word))
}

fn is_known_level(word: [u8]) -> Bool {
  if word == "Error:".bytes { return false }  // Spelled this way, it begins a JavaScript trace.
  name = word.strip_suffix(":") else word
  name is ['A'..='Z'] or is_one_of(name, levels) or is_one_of(word, syslog_levels)
}

// ERRO, CRIT:, ERR! or DEBUG2
fn is_in_capitals(word: [u8]) -> Bool {
  name = word.strip_suffix(":") else word
  name[name.skip(0, capital)..] is [] | ['0'..='9' | '.' | '!']
}

// nginx writes "unix:" for a client on a local socket.
fn is_address(word: [u8]) -> Bool {
  is_ipv4 = word.skip(0, ipv4_byte) == word.size and word.count(byte => byte == '.') == 3
  is_ipv4 or is_ipv6(word) or word == "unix:".bytes
}

// This is loose, since logs attach ports and punctuation to an address in many ways.
fn is_ipv6(word: [u8]) -> Bool {
  (address, _interface) = word.cut('%')
  address.count(byte => byte == ':') >= 2
    and address.all(byte => byte.lower_ascii() is not 'g'..='z' | 128..=255)
}
