import ./fixtures { crate_of }

test "a phone may have any number of broken parts" {
  phones = crate_of(["a,Mini,", "b, Maxi ,board + screen+board"]).phones
  expect phones[0].broken.is_empty()
  expect phones[1].model.name == "Maxi" and phones[1].broken == ["board", "screen"]
}

test "a cell loses only spaces and tabs, and each of its parts loses line breaks too" {
  [phone] = crate_of(["\" \t\u{a0}a\n \",\tMini ,\"screen+\r\nboard\n\""]).phones
    else panic("a phone was lost or made up")
  expect phone.id == "\u{a0}a\n" and phone.broken == ["screen", "board"]
  expect crate_of([each("a,Mini\u{a0},", "a,\"Mini\n\",", "a,Mini,board\u{a0}")]) fails Mistake {
    ..,
  }
}

test "a mistake names its phone" {
  expect crate_of(["a,Mini,", "a,Maxi,"]) fails Mistake { message: "a is listed twice" }
  expect crate_of([",Mini,"]) fails Mistake { message: "a phone has no id, on line 2" }
  expect crate_of(["a,Midi,"]) fails Mistake { message: "a: the workshop file has no model Midi" }
  expect crate_of(["a,Mini,scren"]) fails Mistake { message: "a: Mini has no scren" }
}

type Fault = screen | battery | board

test "every fault that's written down is read, and no other" (faults: List<List<Fault>>) {
  plus = each("+", " + ", "++")
  rows = List.filled_by(
    faults.size,
    at => "p{at},Mini," + faults[at].map(fault => fault.name).join(plus),
  )
  phones = crate_of(rows).phones
  expect phones.size == faults.size
  for at, phone in phones {
    expect phone.id == "p{at}"
    expect phone.broken.sorted() == Set.of(faults[at]).map(fault => "{fault.name}").sorted()
  }
}
