// Makes one crate of the phones in one or more files, in the order given.
import csv
import ./crate { Crate, Phone }
import ./crate_csv { Row, rows_of }
import ./phone_id { appearance }
import ./workshop { Mistake, Workshop }

pub type CrateReader {
  workshop: Workshop,
  phones: List<Phone> = [],
  file_names: List<Text> = [],
  last_file_of: Map<Text, Size> = Map(),  // For each id's appearance, a position in `file_names`.
  first_repeat: Mistake? = none,          // The first id that an earlier file also has.
}

pub fn CrateReader.new(take workshop: Workshop) -> CrateReader { CrateReader { workshop } }

// Fails for a mistake within this file, and leaves it to the caller to say which file that is.
pub fn CrateReader.add_file(edit self, name: Str, text: Str) {
  rows = rows_of(text, @workshop) catch csv.ParseError(e) { fail Mistake { message: "{e}" } }
  @file_names.push(name)
  for row in rows {
    @note_id(row)
    @phones.push(phone_of(row, @workshop))
  }
}

// An id that's in two files is only refused here, so that any file's own mistakes come first.
pub fn CrateReader.finish(take self) -> Crate {
  if @first_repeat is some(mistake) { fail mistake }
  Crate { workshop: @workshop, phones: @phones }
}

fn CrateReader.note_id(edit self, row: Row) {
  id = appearance(row.id)
  if id.is_empty() {
    fail Mistake { message: "a phone has no id, on line {row.line}" }
  }

  file = @file_names.size - 1
  if @last_file_of.get(id) is some(earlier) {
    if earlier == file { fail Mistake { message: "{row.id} is listed twice" } }
    if @first_repeat is none {
      @first_repeat = Mistake {
        message: "{@file_names[file]}: {row.id} is already listed in {@file_names[earlier]}",
      }
    }
  }

  @last_file_of[id] = file
}

fn phone_of(row: Row, workshop: Workshop) -> Phone {
  model = workshop.models.get(row.model)
    else fail Mistake { message: "{row.id}: the workshop file has no model {row.model}" }

  var broken = List<Text>()
  for piece in row.broken.split('+') {
    // Unlike a whole cell, a part also loses line breaks, so a cell may list one on each line. It
    // keeps a no-break space, and is then refused like any other name that doesn't match.
    part = piece.trim()
    if part.is_empty() { continue }
    if not model.parts.has(part) {
      fail Mistake { message: "{row.id}: {row.model} has no {part}" }
    }

    _ = broken.push_unique(part)
  }

  Phone { id: row.id, model, broken }
}
