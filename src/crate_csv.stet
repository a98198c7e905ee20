// The layout of a crate's CSV file: its separator, its columns and its rows.
import csv
import unicode
import ./crate { Phone }
import ./missing_column { MissingColumn }
import ./workshop { Mistake, Workshop }

const needed_headings: List<Text> = ["id", "model", "broken"]

// A row's needed cells, and the line on which it starts.
pub data Row { line: Size, id: Text, model: Text, broken: Text }

// Where a file has the columns that are needed. Any other is extra.
data Columns { id: Size, model: Size, broken: Size }

fn Columns.find(header: [Text]) -> Columns {
  Columns {
    id: column_named("id", header),
    model: column_named("model", header),
    broken: column_named("broken", header),
  }
}

fn column_named(name: Str, header: [Text]) -> Size {
  header.find_where(heading => unpadded(heading) == name) else fail MissingColumn {
    name,
    other_headings: header.filter(heading => not needed_headings.has(unpadded(heading))),
  }
}

fn Columns.is_extra(self, at: Size) -> Bool { at != @id and at != @model and at != @broken }

fn Columns.row_of(self, cells: [Text], line: Size) -> Row {
  Row {
    line,
    id: unpadded(cells[@id]),
    model: unpadded(cells[@model]),
    broken: unpadded(cells[@broken]),
  }
}

const padding = ascii_set(" \t")

// For what's read. It only removes the padding of a file that's typed as `a, b, c`, so that a name
// has to match exactly, and an id is printed and saved with whatever else it has.
fn unpadded(cell: Str) -> Str { cell.trim_chars(padding) }

// For what's refused. It removes any white space, so that a no-break space or a line break can't
// hide a second column or a swallowed row.
fn without_any_space(cell: Str) -> Str { unicode.trim(cell) }

const separators: List<csv.Separator> = [',', ';', '\t', '|']

// If none fits, the file will be refused, and the guess only decides what's said of its header.
fn separator_of(text: Str) -> csv.Separator {
  separators.first_where(separator => fits_header(separator, text)) else csv.guess_separator(text)
}

fn fits_header(separator: csv.Separator, text: Str) -> Bool {
  var reader = csv.reader(text, separator)

  // With the wrong separator, a quoted heading seems to have a misplaced quote.
  has_header = reader.next() catch csv.ParseError(_) { false }
  if not has_header { return false }
  _ = Columns.find(reader.row) catch MissingColumn(_) { return false }
  true
}

// The rows that have something in them.
pub fn rows_of(text: Str, workshop: Workshop) -> List<Row> {
  separator = separator_of(text)
  var reader = csv.reader(text, separator)
  header: List<Text> = if reader.next() { copy reader.row } else { [] }
  refuse_second_columns(header)
  columns = Columns.find(header) catch MissingColumn(missing) {
    fail missing.explained(text, reader)
  }

  refuse_swallowed_rows(reader, columns, separator, workshop)

  var rows = List<Row>()
  while reader.next() {
    if reader.row.all(cell => cell.is_blank()) { continue }
    if reader.row.size != header.size {
      fail csv.ParseError { line: reader.line, kind: :wrong_cell_count }
    }

    refuse_unheaded_cells(reader.row, header, reader.line)
    refuse_swallowed_rows(reader, columns, separator, workshop)
    rows.push(columns.row_of(reader.row, reader.line))
  }

  rows
}

// An extra column may share its heading with another, but one that's needed may not.
fn refuse_second_columns(header: [Text]) {
  for name in needed_headings {
    if header.count(heading => without_any_space(heading).lower_ascii() == name) > 1 {
      fail Mistake { message: "two columns are named {name}" }
    }
  }
}

// Such a cell may be a fault that was typed after a separator, in place of a +.
fn refuse_unheaded_cells(cells: [Text], header: [Text], line: Size) {
  for at, cell in cells {
    if header[at].is_blank() and not cell.is_blank() {
      fail Mistake { message: "a cell is filled in under an empty heading, on line {line}" }
    }
  }
}

// Two stray quotes make one cell of all that's between them, which is still valid CSV.
fn refuse_swallowed_rows(
  reader: csv.Reader,
  columns: Columns,
  separator: csv.Separator,
  workshop: Workshop,
) {
  for at, cell in reader.row {
    if not (columns.is_extra(at) and cell.has('\n')) { continue }
    if cell.lines().any(line => looks_like_row(line, separator, workshop)) {
      fail Mistake {
        message: "a cell of several lines seems to hold a phone's row, on line {reader.line}",
      }
    }
  }
}

fn looks_like_row(line: Str, separator: csv.Separator, workshop: Workshop) -> Bool {
  line.has(separator)
    and line.split(separator).any(piece => workshop.models.has(without_any_space(piece)))
}

// Writes a crate's file. A program reads it back, so no id is altered to suit a spreadsheet.
pub fn csv_of(phones: [Phone]) -> Text {
  var out = csv.Writer.for_programs(',', line_ending: :lf)
  out.write_row(needed_headings)
  for phone in phones {
    out.write_row([phone.id, phone.model.name, phone.broken.join("+")])
  }

  out.take_text()
}
