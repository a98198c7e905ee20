import ./fixtures { catalog, crate_in, crate_of, workshop_json }

test "a repair replaces what it destroys, and what that destroys in turn" {
  expect crate_of(["a,Mini,screen"]).phones[0].parts_to_replace() == ["screen"]

  source = workshop_json().replace(`"fit_minutes": 7`, `"fit_minutes": 7, "destroys": ["battery"]`)
  crate = crate_in("id,model,broken\na,Mini,board", Workshop.read(source, catalog()))
  expect crate.phones[0].parts_to_replace() == ["board", "battery", "screen"]
}
