import ./fixtures { crate_of, keeping }

fn kept_ids(ids: [Text]) -> List<Text> {
  crate = crate_of(["p1,Mini,", "P1,Mini,", "\"a,b\",Mini,", "z\u{307}\u{a0}1,Maxi,screen"])
  keeping(crate, ids).phones.filter(phone => phone.is_kept).map(phone => phone.id)
}

test "just the phones that are named are kept, and naming one twice is harmless" {
  expect kept_ids([]).is_empty()
  expect kept_ids(["P1"]) == ["P1"]
  expect kept_ids(["a,b", "p1", "a,b"]) == ["p1", "a,b"]
}

test "a phone is kept by any id that counts as its own" {
  id = each("ż 1", "z\u{307}  1", " ż\t1\n", "ż\u{200b} 1")
  expect kept_ids([id]) == ["z\u{307}\u{a0}1"]
}

test "the first id that names no phone is refused" {
  id = each("p", "p11", "a", "p1,P1", "Ż 1", "ż1", "", "\u{200b}")
  expect kept_ids(["p1", id, "x"]) fails Mistake(e)
    and e.message == "there's no phone \"{id}\" to keep"
}
