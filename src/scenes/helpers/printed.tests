// Reads what the program has printed, and spells out the warnings that several subjects expect.

const time_width = "2020-01-06 10:00:00.000".size
const late_mark = " LATE "

// A line of the output. `padding` is how many spaces make its label as wide as the others.
pub data Row { time: Text, label: Text, padding: Size, begins_entry: Bool, text: Text }

pub fn rows(stdout: Str) -> List<Row> {
  stdout.lines().map(line => {
    (label, some(rest)) = line[time_width + late_mark.size..].cut(' ') else panic("it has a label")
    padding = rest.skip(0, " ")
    (mark, some(text)) = rest[padding..].cut(' ') else panic("it has a mark")
    expect mark is "|" | "+"
    Row { time: line[..time_width], label, padding, begins_entry: mark == "|", text }
  })
}

// The last word of each line, with ! after it if the line is marked late.
pub fn story(text: Str) -> Text {
  text.lines()
    .map(line => {
      mark = if line.contains(late_mark) { "!" } else { "" }
      "{line.cut_last(' ').1 else line}{mark}"
    })
    .join(" ")
}

pub fn no_match(pattern: Str) -> Text { "inorder: {pattern}: no file matches yet\n" }

pub fn copy_note(copy_label: Str, original: Str) -> Text {
  "inorder: {copy_label}: it's left out as a copy of {original}\n"
}
