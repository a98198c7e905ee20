// A crate of phones, as read from the CSV file that's filled in when they're tested.
import ./crate_csv { Row, rows_of }
import ./phone_id { appearance }
import ./workshop { Mistake, Model, Workshop }

pub data Phone {
  id: Text,
  model: Frozen<Model>,
  broken: List<Text>,
  is_kept: Bool = false,  // It mustn't be stripped. A crate's file doesn't record this.
}

// A crate at the workshop that will deal with it. A phone is known by its position in `phones`.
pub data Crate { workshop: Workshop, phones: List<Phone> }

// The parts that a repair replaces: the broken ones, and all that are destroyed on the way.
pub fn Phone.parts_to_replace(self) -> List<Text> {
  var lost = copy @broken, reached = 0
  while reached < lost.size {
    part = @model.parts[lost[reached]]
    for destroyed in part.destroys { _ = lost.push_unique(destroyed) }
    reached += 1
  }

  lost
}

pub fn Crate.read(text: Str, take workshop: Workshop) -> Crate {
  rows = rows_of(text, workshop) catch e {
    fail match e {
      Mistake(mistake) => mistake
      else => Mistake { message: "{e}" }
    }
  }

  var phones = List<Phone>(), ids = Set<Text>()
  for row in rows {
    id = appearance(row.id)
    if id.is_empty() {
      fail Mistake { message: "a phone has no id, on line {row.line}" }
    }

    if ids.has(id) { fail Mistake { message: "{row.id} is listed twice" } }
    ids.add(id)
    phones.push(phone_of(row, workshop))
  }

  Crate { workshop, phones }
}

pub data CrateFile { name: Text, phones: List<Phone> }

// Makes one crate of several files' phones, in the order given.
pub fn Crate.join(take files: List<CrateFile>, take workshop: Workshop) -> Crate {
  // One file's ids were compared as it was read, which takes a while in a large crate.
  if files.size == 1 { return Crate { workshop, phones: files.remove(0).phones } }

  var phones = List<Phone>(), file_names = Map<Text, Text>()
  for file in take files {
    for phone in take file.phones {
      id = appearance(phone.id)
      if file_names.get(id) is some(earlier) {
        fail Mistake { message: "{file.name}: {phone.id} is already listed in {earlier}" }
      }

      file_names[id] = file.name
      phones.push(phone)
    }
  }

  Crate { workshop, phones }
}

fn phone_of(row: Row, workshop: Workshop) -> Phone {
  model = workshop.models.get(row.model)
    else fail Mistake { message: "{row.id}: the workshop file has no model {row.model}" }

  var broken = List<Text>()
  for piece in row.broken.split('+') {
    part = piece.trim()
    if part.is_empty() { continue }
    if not model.parts.has(part) {
      fail Mistake { message: "{row.id}: {row.model} has no {part}" }
    }

    _ = broken.push_unique(part)
  }

  Phone { id: row.id, model, broken }
}
