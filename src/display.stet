// Lays entries out as one labeled stream.
import printf
import zone
import ./lines
import ./merge { Release }

const no_time = "                       "

pub type Display {
  zone: zone.Zone,
  is_terminal: Bool,
  label_width: Int = 0,

  // Formatting a date is slow, and most entries share their second with the one before.
  last_second: Moment? = none,
  last_second_text: Text = "",
}

pub fn Display.new(take local: zone.Zone, is_terminal: Bool) -> Display {
  Display { zone: local, is_terminal }
}

pub fn Display.make_room_for(edit self, label: Str) {
  @label_width = max(@label_width, label.char_count())
}

// Every line gets the label and the mark, so that a search for either finds whole entries.
pub fn Display.show(edit self, release: Release, label: Str, edit output: List<u8>) {
  padding = max(@label_width - label.char_count(), 0)
  var is_first = true
  lines.each_line(release.entry.text, line => {
    if is_first and release.entry.time is some(time) {
      @show_time(time, edit output)
    } else {
      output.extend(no_time)
    }

    output.extend(if release.is_late { " LATE " } else { "      " })
    output.extend(label)
    output.grow_by(padding, ' ')
    output.extend(if is_first and not release.entry.is_sequel { " | " } else { " + " })
    if @is_terminal { output.extend(harmless(line)) } else { output.extend(line) }
    is_first = false
  })
}

fn Display.show_time(edit self, time: Moment, edit output: List<u8>) {
  second = time.round_down(1s)
  if @last_second != second {
    @last_second = second
    @last_second_text = @zone.format("%F %T.", second)
  }

  output.extend(@last_second_text)
  output.extend((time - second).ms().zero_pad(3))
}

// A log holds text from strangers, which mustn't be able to command the terminal.
fn harmless(line: [u8]) -> Text {
  text = without_colors(line).trim_end().utf8_lossy()
  text.split('\t').map(part => printf.replace_control_chars(part)).join("\t") + "\n"
}

const color_parameter = ascii_set("0123456789;")
pub const escape: u8 = 0x1b

pub fn without_colors(line: [u8]) -> List<u8> {
  spec opening = line[..line.find_or_end(escape)]
  claim opening.is_prefix_of(result)

  var plain = List<u8>(), rest = line
  while rest.find_bytes([escape, '[']) is some(start) {
    end = rest.skip(start + 2, color_parameter)
    is_color = rest.get(end) == 'm'
    plain.extend(rest[..if is_color { start } else { end }])
    rest = rest[if is_color { end + 1 } else { end }..]
  }

  plain.extend(rest)
  plain
}
