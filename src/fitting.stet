// Cuts names short, so that the words around them stay on the screen. Choose by where the name is:
// - At the start of a row, with its facts after it, use `row`.
// - Inside a sentence that has to stay on one line, use `line`, with `printable` for each name.
// - In a list that's wrapped over several rows, use `paragraph`.
import printf
import extra/tui { Run }

const min_name_columns = 4
const min_listed_name_columns = 10

// A name and the facts that follow it. If they don't both fit, it's the name that's cut short.
pub fn row(name: Str, facts: Str, columns: Int) -> Text {
  tui.truncate(name, max(columns - tui.display_width(facts), min_name_columns)) + facts
}

// Makes a line with as much room for each name in it as lets the other words fit.
pub fn line(columns: Size, line_with: fn(Size) -> Text) -> Text {
  var room = columns
  while room > min_name_columns and tui.display_width(line_with(room)) > columns { room -= 1 }
  line_with(room)
}

// A name from outside may have a line break or a tab, which would push the other words away.
pub fn printable(name: Str, room: Size) -> Text {
  tui.truncate(printf.replace_control_chars(name), room)
}

// Starts with room for the longest name, and halves the room for each until the text fits its rows.
pub fn paragraph(columns: Size, rows: Size, longest: Size, text_with: fn(Size) -> Text) -> Text {
  var room = longest
  loop {
    text = text_with(room)
    if room <= min_listed_name_columns { return text }
    if tui.wrap([Run { text }], columns).size <= rows { return text }
    room = max(room / 2, min_listed_name_columns)
  }
}
