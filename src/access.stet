// Reads what follows the client in an access log: a user name, [the time] and "the request". The
// client chooses its user name, so nothing in that can be believed.
import ./stamps { Stamp, separator }

// An address and a dash begin little else. Any other client could be a logger's name.
pub type Client = sure | possible

pub data Request {
  stamp: Stamp,
  user: [u8],         // all that comes before the time
  quoted: [u8],       // from the request on
  is_adjacent: Bool,  // whether that directly follows the time
}

// Returns the last bracketed time before the first quotation that has one before it. A later one
// may be in the user agent. A user name can't open a quotation, since servers escape the mark.
pub fn find_request(text: [u8], parse: fn([u8]) -> Stamp?) -> Request? {
  var latest: (Stamp, Size)? = none
  for at in 1..text.size {
    if text[at - 1] != ' ' { continue }
    if text[at] == '[' and parse(text[at + 1..]) is some(:calendar(written)) {
      latest = (:calendar(written), at)
    } else if text[at] == '"' and latest is some((stamp, start)) {
      is_adjacent = text[start..at].cut(']').1?.trim().is_empty() == true
      return Request { stamp, user: text[..start], quoted: text[at + 1..], is_adjacent }
    }
  }

  none
}

// Whether the line is this request's, and not an entry that mentions it or some other time.
pub fn Request.is_from(self, client: Client, parse: fn([u8]) -> Stamp?) -> Bool {
  match client {
    :sure => @is_adjacent or begins_with_method(@quoted)
    :possible => @is_adjacent and not has_dash_after_date(@user, parse)
  }
}

fn begins_with_method(request: [u8]) -> Bool {
  (method, target) = request.cut(' ')
  target is not none and method.size > 1 and method.all(byte => byte is 'A'..='Z')
}

// As in "app.proxy - 2027-01-06 05:46:34 - got ".
fn has_dash_after_date(text: [u8], parse: fn([u8]) -> Stamp?) -> Bool {
  for at in 1..text.size {
    if separator.has(text[at - 1]) and parse(text[at..]) is some(:calendar(_)) {
      return text[at..].contains(" - ")
    }
  }

  false
}
