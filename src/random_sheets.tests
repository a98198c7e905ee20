// Crates' files as people fill them in, each with the phones that it's meant to list.
import csv
import random { Rng }
import ./crate { Phone }
import ./fixtures { crate_in, workshop_with }

// The header is row 0. Each cell is as it's typed, with any quotes.
pub data Sheet {
  phones: List<Phone>,
  rows: List<List<Text>>,
  separator: csv.Separator,
  ending: Text = "\n",
  start: Text = "",  // What comes before the header.
}

pub fn Sheet.read(self) -> List<Phone> {
  text = @start + @rows.map(row => row.join("{Char(@separator)}")).join(@ending)
  crate_in(text).phones
}

// The line on which a row starts.
pub fn Sheet.line_of(self, row: Size) -> Int {
  1 + @start.count("\n") + row + @rows[..row].sum(cells => cells.sum(cell => cell.count("\n")))
}

// It takes the heading and then a cell for each other row, as they're typed.
pub fn Sheet.insert_column(edit self, column: Size, cells: [Text]) {
  for at, cell in cells { @rows[at].insert(column, cell) }
}

// Puts a column at any place among those that are there, and returns that place.
pub fn Sheet.add_column(edit self, heading: Str, cells: [Text], edit rng: Rng) -> Size {
  column = rng.below(@rows[0].size + 1)
  typed = List.filled_by(@rows.size, at => {
    text: Text = if at == 0 { heading } else { any_of(cells, edit rng) }
    @typed(text, edit rng)
  })

  @insert_column(column, typed)
  column
}

// Puts rows of any length that look empty anywhere below the header.
pub fn Sheet.add_blank_rows(edit self, edit rng: Rng) {
  for _ in 0..rng.between(1, 4) {
    cells = List.filled_by(rng.between(1, 8), _ => @typed(any_of(blanks, edit rng), edit rng))
    @rows.insert(rng.between(1, @rows.size), cells)
  }
}

// A cell has quotes if it needs them, and sometimes if it doesn't.
pub fn Sheet.typed(self, text: Str, edit rng: Rng) -> Text {
  needs_quotes = text.has(@separator) or text.has('\n') or text.has('"')
  if needs_quotes or rng.chance(0.1) { "\"{text.replace("\"", "\"\"")}\"" } else { text }
}

pub fn any_of(choices: [Text], edit rng: Rng) -> Text {
  rng.choice(choices) else panic("there's a choice")
}

pub const blanks: List<Text> = ["", " ", "  ", "\t", "\u{a0}", "\u{3000}", "\u{200b}", " \n"]

const separators: List<csv.Separator> = [',', ';', '\t', '|']

const punctuated: List<Text> = [
  "a, b, c, d, e, f, g, h",
  "a; b; c; d; e; f; g; h",
  "a\tb\tc\td\te\tf\tg\th",
  "a|b|c|d|e|f|g|h",
  "a, b\nc, d\ne, f",
  "a; b\nc; d\ne; f",
  "a|b\tc\nd|e\tf\ng|h\ti",
  "x,id,model;broken|Mini\tx",
]

const headings: List<Text> = ["uwagi", "board", "broken 2", "Models", "stan\nobudowy"]

const notes: List<Text> = [
  "", " ", "rysa", "board", "Mini", "6\"", "rysa\nna boku", "z\r\nMaxi\r\n",
]

// For tests that try every case: one that calls this runs for two separators and three starts.
pub fn each_sheet_of_one_phone() -> Sheet {
  Sheet {
    phones: [Phone { id: "a", model: workshop_with().models["Mini"], broken: ["screen"] }],
    rows: [["id", "model", "broken"], ["a", "Mini", "screen"]],
    separator: each(',', ';'),
    start: each("", "\u{feff}", "\n"),
  }
}

pub fn random_sheet(edit rng: Rng) -> Sheet {
  workshop = workshop_with()
  phones = List.filled_by(rng.between(1, 5), at => {
    model = workshop.models[any_of(["Mini", "Maxi"], edit rng)]
    Phone { id: "p{at}", model, broken: rng.sample(model.parts.keys(), rng.below(3)) }
  })

  var rows: List<List<Text>> = [["id", "model", "broken"]], order = [0, 1, 2]
  for phone in phones {
    rows.push([phone.id, phone.model.name, phone.broken.join("+")])
  }

  rng.shuffle(edit order)

  var sheet = Sheet {
    phones,
    rows: rows.map(row => order.map(at => row[at])),
    separator: separators[rng.below(separators.size)],
    ending: any_of(["\n", "\r\n"], edit rng),
  }

  for _ in 0..rng.below(3) {
    _ = sheet.add_column(any_of(headings + punctuated, edit rng), notes + punctuated, edit rng)
  }

  sheet
}
