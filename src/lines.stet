// Holds back the part of a line that has been read before its ending.

pub type LineBuffer { pub readonly unfinished: List<u8> }
  claim not @unfinished.has('\n')  // A whole line is never held back.

pub spec fn is_whole(text: [u8]) -> Bool { text.size == 0 or text[text.size - 1] == '\n' }

pub fn LineBuffer.new() -> LineBuffer { LineBuffer { unfinished: [] } }

// Returns the lines that this chunk completes.
pub fn LineBuffer.feed(edit self, chunk: [u8]) -> List<u8> {
  // Half a line is never passed on, and no byte is lost or repeated.
  claim is_whole(result)
  claim result + @unfinished == old @unfinished + chunk

  last_ending = chunk.find_last('\n') else {
    @unfinished.extend(chunk)
    return []
  }

  var whole = replace(edit @unfinished, copy chunk[last_ending + 1..])
  whole.extend(chunk[..last_ending + 1])
  whole
}

// Passes each line with its ending.
pub fn each_line(text: [u8], handle: fn([u8])) {
  var rest = text
  while not rest.is_empty() {
    ending = rest.find('\n') else panic("the text is made of whole lines")
    handle(rest[..ending + 1])
    rest = rest[ending + 1..]
  }
}

// Returns where the first whole line that passes the test starts.
pub fn find_line(text: [u8], is_wanted: fn([u8]) -> Bool) -> Size? {
  var start = 0
  while text[start..].find('\n') is some(ending) {
    if is_wanted(text[start..start + ending + 1]) { return start }
    start += ending + 1
  }

  none
}

test "a line waits for its ending" {
  var buffer = LineBuffer()
  expect buffer.feed("a").is_empty()
  expect buffer.feed("b\nc\nd") == "ab\nc\n".bytes and buffer.unfinished == "d".bytes
}
