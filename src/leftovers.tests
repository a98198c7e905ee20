import ./crate { Crate }
import ./fixtures { catalog, crate_in, crate_of, one_spare_screen, sell, strip, workshop_json }
import ./workshop { Workshop }

fn rows_left(crate: Frozen<Crate>, take fates: List<Fate>) -> List<Text> {
  plan = Plan.checked(crate, fates) else panic("this plan keeps the rules")
  leftovers(plan).map(phone => "{phone.id},{phone.model.name},{phone.broken.join("+")}")
}

test "a shelved phone is carried as it came, even if nothing in it works, and a sold one isn't" {
  crate = crate_of(["a,Mini,board+battery+screen", "b,Mini,", "c,Maxi,", "d,Maxi,battery"])
  expect rows_left(crate, [:shelve, sell([]), :shelve, :shelve])
    == ["a,Mini,screen+battery+board", "c,Maxi,", "d,Maxi,battery"]
}

test "a donor lacks what arrived broken and what was taken" {
  crate = crate_of(["a,Mini,board", "b,Maxi,screen"])
  expect rows_left(crate, [strip([("screen", 1)]), sell([("screen", :donor(0))])])
    == ["a,Mini,screen+board"]
}

fn takes_battery() -> List<Fate> {
  [strip([("battery", 1)]), sell([("screen", :spare(0)), ("battery", :donor(0))])]
}

test "it also lacks what was destroyed, and with nothing left it's scrap" {
  expect rows_left(crate_of(["a,Mini,", "b,Maxi,battery"], one_spare_screen), takes_battery())
    == ["a,Mini,screen+battery"]
  expect rows_left(crate_of(["a,Mini,board", "b,Maxi,battery"], one_spare_screen), takes_battery())
    .is_empty()
}

test "a part that's destroyed in a donor takes no other with it" {
  // The board destroys the battery, and only taking that out would destroy the screen.
  spares = one_spare_screen + `, {"model": "Mini", "part": "battery", "price": 1}`
  source =
    workshop_json(spares).replace(`"fit_minutes": 7`, `"fit_minutes": 7, "destroys": ["battery"]`)
  crate = crate_in("id,model,broken\na,Mini,\nb,Mini,board", Workshop.read(source, catalog()))
  repair = sell([("screen", :spare(0)), ("battery", :spare(1)), ("board", :donor(0))])
  expect rows_left(Frozen.of(crate), [strip([("board", 1)]), repair]) == ["a,Mini,battery+board"]
}
