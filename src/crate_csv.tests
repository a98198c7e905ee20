import random
import ./crate { Crate }
import ./fixtures { crate_in, crate_of }
import ./random_sheets { any_of, blanks, each_sheet_of_one_phone, random_sheet }

// ---- Whole files ----

test "a file from a Polish spreadsheet is read" {
  text = "\u{feff}id;model;broken;uwagi\r\nżółty;Mini;screen;rysa, z tyłu\r\n"
  expect crate_in(text).phones.map(phone => phone.id) == ["żółty"]
}

test "a drawn file is read as just the phones that it lists" {
  var rng = random.new(each(0..1_000))
  sheet = random_sheet(edit rng)
  expect sheet.read() == sheet.phones
}

// Each of these would otherwise put a broken phone on sale.
test "a fault can't be lost to a missing column, a short row or a comma between parts" {
  text = each("id,model\na,Mini", "id,model,broken\na,Mini", "id,model,broken\na,Mini,screen,board")
  expect crate_in(text) fails Mistake { .. }
}

test "a fault can't be lost to a second broken column, or to a quote that's left open" {
  text = each(
    "id,model,broken,broken\na,Mini,,screen",
    "id,model,broken,note\na,Mini,,\"6\nb,Mini,screen,",
  )
  expect crate_in(text) fails Mistake { .. }
}

// ---- The separator ----

test "of two separators that fit the header, the first is the file's" {
  separators = [",", ";", "\t", "|"]
  at = each(0..3)
  (first, later) = (separators[at], separators[each(at + 1..4)])
  header = "id,model,broken,x".replace(",", later) + ",id,model,broken".replace(",", first)
  row = "b,Midi,,x".replace(",", later) + ",a,Mini,".replace(",", first)
  expect crate_in("{header}\n{row}").phones.map(phone => phone.id) == ["a"]
}

test "if no separator fits, the message says what's wrong with the header" {
  (text, message) = each(
    ("", "id: there's no column with this name, on line 1"),
    ("id;model\na;Mini", "broken: there's no column with this name, on line 1"),
    ("ID,model,broken", "id: there's no column with this name (no field matches 'ID'), on line 1"),
    ("id;id;model\na;b;Mini", "two columns are named id"),
    ("id,model,\"broken\na,Mini,", "a quote isn't closed, on line 1"),
  )
  expect crate_in(text) fails Mistake(e) and e.message == message
}

// ---- Extra columns and repeated headings ----

test "extra columns change nothing, wherever they are and whatever else they're called" {
  var sheet = each_sheet_of_one_phone()
  (heading, cell) = each(("", " "), ("note", "board"), ("board", "board"))
  sheet.insert_column(each(0..=3), [heading, cell])
  (other_heading, other_cell) = each(("", ""), ("note", "b"), (" note", "b"), ("Broken?", "b"))
  sheet.insert_column(each(0..=4), [other_heading, other_cell])
  expect sheet.read() == sheet.phones
}

test "two extra columns may have the same heading" {
  text = "id;uwagi;model;broken;uwagi\na;rysa;Mini;screen;brak"
  expect crate_in(text).phones.map(phone => phone.id) == ["a"]
}

test "a column that's needed can't be given twice" {
  var sheet = each_sheet_of_one_phone()
  (name, cell) = each(("id", "b"), ("model", "Maxi"), ("broken", "board"))
  sheet.insert_column(each(0..=3), [each("{name}", " {name}\t", "\"{name}\""), cell])
  expect sheet.read() fails Mistake(e) and e.message == "two columns are named {name}"
}

test "no other heading may read as one that's needed, whatever is under it" {
  var rng = random.new(each(0..500)), sheet = random_sheet(edit rng)
  name = any_of(["id", "model", "broken"], edit rng)
  var heading = any_of(["", " ", "\u{a0}"], edit rng)
  for letter in name.chars {
    heading.add(any_of(["{letter}", "{letter}".upper_ascii()], edit rng))
  }

  heading.add(any_of(["", " ", "\u{a0}", "\n"], edit rng))

  _ = sheet.add_column(heading, ["", "board"], edit rng)
  expect sheet.read() fails Mistake(e) and e.message == "two columns are named {name}"
}

test "a column with an empty heading is ignored just while it's empty" {
  var rng = random.new(each(0..500)), sheet = random_sheet(edit rng)
  column = sheet.add_column(any_of(blanks, edit rng), blanks, edit rng)
  expect sheet.read() == sheet.phones

  row = rng.between(1, sheet.rows.size - 1)
  sheet.rows[row][column] = sheet.typed(any_of(["board", " x ", "0", "\nrysa"], edit rng), edit rng)
  expect sheet.read() fails Mistake(e)
    and e.message == "a cell is filled in under an empty heading, on line {sheet.line_of(row)}"
}

// ---- Rows that look empty ----

test "a spreadsheet's blank rows are skipped, but not a row that only lacks its id" {
  text = "id;model;broken;uwagi\r\na;Mini;;\r\n;;;\r\nb;Mini;screen;\r\n;;;\r\n"
  expect crate_in(text).phones.map(phone => phone.id) == ["a", "b"]
  expect crate_in(text + each(";Mini;;", ";;screen;", ";;;rysa")) fails Mistake {
    message: "a phone has no id, on line 6",
  }
}

test "rows that look empty never change the phones" {
  var rng = random.new(each(0..1_000)), sheet = random_sheet(edit rng)
  sheet.add_blank_rows(edit rng)
  expect sheet.read() == sheet.phones
}

test "a row with any one cell filled in is never taken for an empty one" {
  var rng = random.new(each(0..1_000)), sheet = random_sheet(edit rng)
  sheet.add_blank_rows(edit rng)
  size = sheet.rows[0].size + each(-1, 0, 1)
  var cells = List.filled_by(size, _ => sheet.typed(any_of(blanks, edit rng), edit rng))
  filled = rng.below(size)
  cells[filled] = "x"
  row = rng.between(1, sheet.rows.size)
  sheet.rows.insert(row, cells)

  complaint = if size != sheet.rows[0].size {
    "a row has a different number of cells than the header, on line {sheet.line_of(row)}"
  } else if sheet.rows[0][filled] == "id" {
    "x: the workshop file has no model"
  } else {
    "a phone has no id, on line {sheet.line_of(row)}"
  }

  expect sheet.read() fails Mistake(e) and e.message.starts_with(complaint)
}

// ---- Rows that stray quotes swallow ----

// The first quote may be in the heading, and either may be a ditto mark with nothing beside it.
test "wherever two stray quotes join rows, the crate is refused, so no phone vanishes" {
  var rng = random.new(each(0..1_000)), sheet = random_sheet(edit rng)
  column = sheet.add_column("notatki", ["", "rysa"], edit rng)
  first = rng.below(sheet.rows.size - 1)
  last = rng.between(first + 1, sheet.rows.size - 1)

  // These rows have no quotes but the stray ones, nor anything that would need them.
  for special in ["\"", "\r", "\n", "{Char(sheet.separator)}"] {
    for edit cells in sheet.rows[first..=last] {
      for edit cell in cells { cell = cell.replace(special, " ") }
    }
  }

  sheet.rows[first][column] = any_of(["\"", "\"rysa"], edit rng)
  sheet.rows[last][column] = any_of(["\"", "ekran 6.1\""], edit rng)

  // If the header is swallowed too, the complaint may be about its columns.
  expect sheet.read() fails Mistake(e)
    and (first == 0
      or e.message
        == "a cell of several lines seems to hold a phone's row, on line {sheet.line_of(first)}")
}

fn read_note(note: Str) -> Crate { crate_in("id;model;broken;uwagi\na;Mini;;\"{note}\"") }

test "any line of a note is taken for a row if one of its pieces, trimmed, is a model" {
  line = each("Maxi;", ";Maxi", "b; Maxi\t;board", "b;\u{a0}Maxi")
  expect read_note(each("{line}\n", "\n{line}", "rysa\r\n{line}\r\nbrak")) fails Mistake {
    message: "a cell of several lines seems to hold a phone's row, on line 2",
  }

  expect read_note(line).phones.size == 1
}

test "a line in which no piece is a model is a note, even if it's a row with a misspelled model" {
  line = each("Maxi", "b,Maxi,", "b;maxi;", "b;Midi;", "b;Maxi 2;", "b;z Maxi", ";")
  expect read_note("rysa;\n{line}\n;brak").phones.size == 1
}

test "a heading that swallows a row is refused, by its own line" {
  text = "\nid,model,broken,\"uwagi\na,Mini,,6\"\nb,Mini,,"
  expect crate_in(text) fails Mistake {
    message: "a cell of several lines seems to hold a phone's row, on line 2",
  }
}

// ---- Writing ----

test "a crate's file has a header, even with no phones" {
  expect csv_of([]) == "id,model,broken\n"
  expect csv_of(crate_of(["a,Mini,", "\"b,\"\"1\"\"\",Maxi,screen + board"]).phones)
    == "id,model,broken\na,Mini,\n\"b,\"\"1\"\"\",Maxi,screen+board\n"
}

// Each of these means something to a reader of CSV, to the checks of a crate or to a spreadsheet.
const awkward: List<Text> = [
  ",",
  ";",
  "|",
  "\t",
  "\"",
  "\n",
  "\r",
  "\r\n",
  " ",
  "=",
  "'",
  "\\",
  "#",
  "\u{feff}",
  "\u{a0}",
  "ż",
  "1",
  "a;b\n",
  "a|b|c|d\n",
  "id;model;broken\n",
  "\nb,Maxi,\n",
]

test "every id that can be read is read back unchanged from the file that's written" {
  var rng = random.new(each(0..3_000))
  rows = List.filled_by(rng.between(1, 3), at => {
    var pieces = List.filled_by(rng.below(12), _ => awkward[rng.below(awkward.size)])
    pieces.insert(rng.below(pieces.size + 1), "p{at}")
    "Mini,screen+board,\"{pieces.join("").replace("\"", "\"\"")}\"\n"
  })

  phones = crate_in("model,broken,id\n" + rows.join("")).phones
  expect phones.size == rows.size
  expect crate_in(csv_of(phones)).phones == phones
}
