// Each refusal is tested beside a plan that differs only in keeping the rule.
import ./fixtures { crate_of, keeping, one_spare_screen, sell, strip }

fn is_accepted(rows: [Text], take fates: List<Fate>) -> Bool {
  Plan.checked(crate_of(rows, one_spare_screen), fates) is not none
}

test "a donor's part can't go into two phones" {
  rows: List<Text> = ["a,Mini,board", "b,Mini,screen", "c,Mini,screen"]
  repair = sell([("screen", :donor(0))])
  expect is_accepted(rows, [strip([("screen", 1)]), repair, :shelve])
  expect not is_accepted(rows, [strip([("screen", 1)]), repair, repair])
}

test "a donor can't be sold too" {
  rows: List<Text> = ["a,Mini,", "b,Maxi,screen"]
  repair = sell([("screen", :donor(0))])
  expect is_accepted(rows, [strip([("screen", 1)]), repair])
  expect not is_accepted(rows, [sell([]), repair])
}

test "a spare is bought only while it's in stock, and only as the part that it is" {
  rows: List<Text> = ["a,Mini,screen", "b,Mini,screen", "c,Mini,board"]
  repair = sell([("screen", :spare(0))])
  expect is_accepted(rows, [repair, :shelve, :shelve])
  expect not is_accepted(rows, [repair, repair, :shelve])
  expect not is_accepted(rows, [:shelve, :shelve, sell([("board", :spare(0))])])
}

test "a part has to fit" {
  fates: List<Fate> = [
    strip([("battery", 1)]),
    sell([("battery", :donor(0)), ("screen", :spare(0))]),
  ]
  expect is_accepted(["a,Mini,board", "b,Maxi,battery"], fates)
  expect not is_accepted(["a,Maxi,board", "b,Mini,battery"], fates)
}

test "a phone isn't sold with a broken part, whether its own or a donor's" {
  fates: List<Fate> = [strip([("screen", 1)]), sell([("screen", :donor(0))])]
  expect is_accepted(["a,Mini,board", "b,Mini,screen"], fates)
  expect not is_accepted(["a,Mini,board", "b,Mini,screen+board"], fates)
  expect not is_accepted(["a,Mini,screen", "b,Mini,screen"], fates)
}

test "a phone isn't sold with a destroyed part, whether its own or a donor's" {
  rows: List<Text> = ["a,Mini,board", "b,Mini,battery"]
  battery: (Text, Source) = ("battery", :donor(0))
  expect is_accepted(rows, [strip([("battery", 1)]), sell([battery, ("screen", :spare(0))])])
  expect not is_accepted(rows, [strip([("battery", 1)]), sell([battery])])
  expect not is_accepted(rows, [
    strip([("battery", 1), ("screen", 1)]),
    sell([battery, ("screen", :donor(0))]),
  ])
}

test "a kept phone can't be a donor, but can take a donor's part" {
  crate = crate_of(["a,Mini,board", "b,Mini,screen"])
  fates: List<Fate> = [strip([("screen", 1)]), sell([("screen", :donor(0))])]
  expect Plan.checked(keeping(crate, ["b"]), fates) is not none
  expect Plan.checked(keeping(crate, ["a"]), fates) is none
}

test "fates have to name things that exist" {
  expect not is_accepted(["a,Mini,screen"], [])
  expect not is_accepted(
    ["a,Mini,screen"],
    [sell([("screen", each(Source.donor(1), Source.spare(1)))])],
  )
  expect not is_accepted(["a,Mini,screen"], [strip([("board", 1)])])
}
