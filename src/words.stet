// Tells the kinds of word that may come before a timestamp: levels, addresses and exceptions.
import ./stamps { separator }

const capital = ascii_set_where(c => c is 'A'..='Z')
const ipv4_byte = ascii_set("0123456789.:")

const levels = [
  "trace", "debug", "info", "notice", "warn", "warning", "error", "severe", "critical", "fatal",
]

// With a colon, these are likelier to be part of a trace, as Go's "panic:" is.
const syslog_levels = ["err", "crit", "alert", "emerg", "panic"]

pub fn first_word(text: [u8]) -> [u8] { text[..text.find_in(separator) else text.size] }

pub fn is_one_of(word: [u8], names: [Str]) -> Bool {
  names.any(name => word.equals_no_case_ascii(name))
}

// "ValueError:" or "java.io.IOException:". Either ending alone may begin a log's own entries.
pub fn is_exception(word: [u8]) -> Bool {
  kind = word.strip_suffix("Error:") else word.strip_suffix("Exception:") else return false
  not kind.is_empty()
}

pub fn is_level(word: [u8]) -> Bool {
  is_known_level(word) or (word.first() is some('A'..='Z') and is_in_capitals(word))
}

pub fn is_known_level(word: [u8]) -> Bool {
  if word == "Error:".bytes { return false }  // Spelled this way, it begins a JavaScript trace.
  name = word.strip_suffix(":") else word
  name is ['A'..='Z'] or is_one_of(name, levels) or is_one_of(word, syslog_levels)
}

// ERRO, CRIT:, ERR! or DEBUG2
pub fn is_in_capitals(word: [u8]) -> Bool {
  name = word.strip_suffix(":") else word
  name[name.skip(0, capital)..] is [] | ['0'..='9' | '.' | '!']
}

// nginx writes "unix:" for a client on a local socket.
pub fn is_address(word: [u8]) -> Bool {
  is_ipv4 = word.skip(0, ipv4_byte) == word.size and word.count(byte => byte == '.') == 3
  is_ipv4 or is_ipv6(word) or word == "unix:".bytes
}

// This is loose, since logs attach ports and punctuation to an address in many ways.
pub fn is_ipv6(word: [u8]) -> Bool {
  (address, _interface) = word.cut('%')
  address.count(byte => byte == ':') >= 2
    and address.all(byte => byte.lower_ascii() is not 'g'..='z' | 128..=255)
}
