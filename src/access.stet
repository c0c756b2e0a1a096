// Knows an access log's line, which has a client, a user name, [the time] and "the request". The
// client chooses its user name, so nothing in that can be believed.
import ./stamps { Stamp, separator }
import ./words { first_word, is_address, is_level }

const max_host_bytes = 260  // the longest name in DNS, with a port and a space

// `is_before_request` says that nothing comes between the two.
pub data AccessTime { stamp: Stamp, is_before_request: Bool }

// A line that may be an access log's. It's asked about each of its words in turn.
pub type AccessLine { line: [u8], seeks_client: Bool = true }

// An address and a dash begin little else. Any other client could be a logger's name.
type Client = sure | possible

data Request {
  time: AccessTime,
  user: [u8],    // all that comes before the time
  quoted: [u8],  // from the request on
}

pub fn AccessLine.new(line: [u8]) -> AccessLine { AccessLine { line } }

// Returns the request's time, if the word at this offset is that time or the request's client.
// `stamp` is the timestamp that begins there, if any.
pub fn AccessLine.time_from(
  edit self,
  at: Size,
  stamp: Stamp?,
  is_bracketed: Bool,
  parse: fn([u8]) -> Stamp?,
) -> AccessTime? {
  some(:calendar(written)) = stamp else return @time_after_client(at, parse)
  if not is_bracketed or not (try @line[at..].cut(']').1).starts_with(" \"") { return none }
  AccessTime { stamp: :calendar(written), is_before_request: true }
}

// A long line may have any number of addresses, so it isn't searched again once there's known to be
// no request, or a sure client has had none.
fn AccessLine.time_after_client(edit self, at: Size, parse: fn([u8]) -> Stamp?) -> AccessTime? {
  if not @seeks_client { return none }
  word = first_word(@line[at..])
  after = @line[at + word.size..]
  client = try client_kind(@line[..at], word, after, parse)
  found = find_request(after, parse)
  @seeks_client = client is :possible and found is not none
  if found is some(request) and request.is_from(client, parse) { request.time } else { none }
}

// Whether a word may be an access log's client, given what's on each side of it.
fn client_kind(before: [u8], word: [u8], after: [u8], parse: fn([u8]) -> Stamp?) -> Client? {
  next = after[after.skip(0, separator)..]
  if next.starts_with("- ") {
    if is_address(word) { return :sure }

    // Only the name of a virtual host comes before a client's.
    if before.size > max_host_bytes or not before.words().all(name => name.has('.')) { return none }
    return if is_level(word) or word.ends_with(":") or word.has('=') { none } else { :possible }
  }

  // The dash stands for a field that's almost never filled in.
  if not before.is_empty() or not is_address(word) or parse(next) is not none { return none }
  if is_level(first_word(next)) { none } else { :possible }
}

// Returns the last bracketed time before the first quotation that has one before it. A later one
// may be in the user agent. A user name can't open a quotation, since servers escape the mark.
fn find_request(text: [u8], parse: fn([u8]) -> Stamp?) -> Request? {
  var latest: (Stamp, Size)? = none
  for at in 1..text.size {
    if text[at - 1] != ' ' { continue }
    if text[at] == '[' and parse(text[at + 1..]) is some(:calendar(written)) {
      latest = (:calendar(written), at)
    } else if text[at] == '"' and latest is some((stamp, start)) {
      is_before_request = text[start..at].cut(']').1?.trim().is_empty() == true
      time = AccessTime { stamp, is_before_request }
      return Request { time, user: text[..start], quoted: text[at + 1..] }
    }
  }

  none
}

// Whether the line is this request's, and not an entry that mentions it or some other time.
fn Request.is_from(self, client: Client, parse: fn([u8]) -> Stamp?) -> Bool {
  match client {
    :sure => @time.is_before_request or begins_with_method(@quoted)
    :possible => @time.is_before_request and not has_dash_after_date(@user, parse)
  }
}

fn begins_with_method(request: [u8]) -> Bool {
  (method, target) = request.cut(' ')
  target is not none and method.size > 1 and method.all(byte => byte is 'A'..='Z')
}

// As in "app.proxy - 2027-01-06 05:46:34 - got ".
fn has_dash_after_date(text: [u8], parse: fn([u8]) -> Stamp?) -> Bool {
  for at in 1..text.size {
    if separator.has(text[at - 1]) and parse(text[at..]) is some(:calendar(_)) {
      return text[at..].contains(" - ")
    }
  }

  false
}
