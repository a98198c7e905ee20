// What's said of a crate's file whose header lacks a column.
import csv
import error
import ./workshop { Mistake }

const max_header_bytes = 1 << 20  // A header that has all of its columns may be of any size.
const max_shown_headings = 3
const max_shown_chars = 40
const max_shown_bytes = 200  // Only a heading that's full of escapes gets this far.

// One of the other headings may be this one, misspelled.
pub data MissingColumn { name: Text, other_headings: List<Text> }

// The reader has just read the header of `text`, or found that it has none.
pub fn MissingColumn.explained(self, text: Str, reader: csv.Reader) -> Mistake {
  problem = "{@name}: there's no column with this name"
  if reader.row.is_empty() {
    last_line = max(1, text.count("\n"))
    return Mistake { message: "{problem}, on line {last_line}" }
  }

  if bytes_of_row(text, reader) > max_header_bytes {
    too_long = csv.ParseError { line: reader.line, kind: :row_too_long }
    return Mistake { message: "{too_long}" }
  }

  Mistake { message: "{problem}{hint(@other_headings)}, on line {reader.line}" }
}

// It includes quotes and line endings.
fn bytes_of_row(text: Str, reader: csv.Reader) -> Int {
  last_line = reader.line + reader.row.sum(cell => cell.count("\n"))
  text.split_inclusive('\n')[reader.line - 1..last_line].sum(line => line.size)
}

fn hint(headings: [Text]) -> Text {
  if headings.is_empty() { return "" }

  var choices = headings.first_items(max_shown_headings).map(heading => "'{shown(heading)}'")
  if headings.size > max_shown_headings { choices.push("some more") }
  " (no field matches {choices.join(" or ")})"
}

fn shown(heading: Str) -> Text {
  error.printable(heading.first_chars(max_shown_chars), max_shown_bytes)
}
