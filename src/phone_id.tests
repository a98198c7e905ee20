import ./fixtures { crate_of }
import ./workshop { Mistake }

test "a no-break space doesn't hide a repeated or empty id" {
  expect crate_of(["a,Mini,", "a\u{a0},Mini,screen"]) fails Mistake {
    message: "a\u{a0} is listed twice",
  }

  expect crate_of(["\u{a0},Mini,"]) fails Mistake { message: "a phone has no id, on line 2" }
}

test "gaps, encodings and invisible characters neither make an id nor tell two apart" {
  gap = each(" ", "  ", "\u{a0}", "\u{2009}", "\t", "\n")
  unseen = each("", "\u{ad}", "\u{200b}", "\u{200e}", "\u{2060}", "\u{feff}")
  margin = each("", "\u{a0}", "\u{3000}", "\n")
  id = "\"{margin}{unseen}{each("ż", "z\u{307}")}{unseen}{gap}1{margin}\""

  expect crate_of(["ż 1,Mini,", "{id},Mini,"]) fails Mistake { .. }
  expect crate_of(["\"{margin}{unseen}{gap}\",Mini,"]) fails Mistake {
    message: "a phone has no id, on line 2",
  }

  expect crate_of(["z 1,Mini,", "Ż 1,Mini,", "ż1,Mini,", "{id},Mini,"]).phones.size == 4
}

test "two ids can't differ only in control characters, which are all printed alike" {
  expect crate_of(["a\u{1},Mini,", "a\u{1b},Mini,"]) fails Mistake { .. }
}
