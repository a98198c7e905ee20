// These tests call the real Python, in its sandbox.

test "a price in zloty arrives as exact grosze" {
  expect Legacy.catalog()["Orzel X Pro"].price_in_grosze == 149_999
}

test "a part may fit one way only" {
  catalog = Legacy.catalog()
  expect catalog["Sokol 8 Plus"].parts["battery"] == ["Sokol 8", "Sokol 8 Plus"]
  expect catalog["Sokol 8"].parts["battery"] == ["Sokol 8"]
}

test "the old module sacrifices the cheapest handset" {
  handsets = [
    Handset { id: "dear", model: "Wrobel 4", broken: ["board"] },
    Handset { id: "cheap", model: "Wrobel 3", broken: ["battery"] },
    Handset { id: "patient", model: "Wrobel 4", broken: ["screen"] },
  ]

  expect Legacy.choose_donors(handsets)
    == [OldRepair { id: "patient", donors: Map.of_pairs([("screen", "cheap")]) }]
}

test "an exception in Python is a failure" {
  expect Legacy.choose_donors([
    Handset { id: "a", model: "Dodo", broken: [] },
  ]) fails glue.LibraryError { .. }
}
