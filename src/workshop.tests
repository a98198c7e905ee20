import ./fixtures { catalog, one_spare_screen, workshop_json, workshop_with }

test "a model joins what the old module and the file know" {
  workshop = workshop_with(one_spare_screen)
  maxi = workshop.models["Maxi"]
  expect maxi.price == 300 and maxi.open_minutes == 5 and maxi.close_minutes == 10
  expect maxi.parts.keys() == ["screen", "battery", "board"]
  expect maxi.parts["battery"] == Part { remove_minutes: 3, fit_minutes: 4, destroys: ["screen"] }
  expect maxi.is_fitted_by("battery", "Mini")
  expect not workshop.models["Mini"].is_fitted_by("battery", "Maxi")
  expect workshop.spares == [Spare { model: "Mini", part: "screen", price: 40.50, stock: 1 }]
}

fn mistake_after(before: Str, after: Str) -> Text? {
  source = workshop_json(one_spare_screen).replace(before, after)
  _ = Workshop.read(source, catalog()) catch e { return e.message }
  none
}

test "the file has to agree with the old module" {
  expect mistake_after("Maxi", "Midi") == "the old module knows no Midi"
  expect mistake_after("board", "bored") == "Mini: its board is missing"
  expect mistake_after(`["screen"]`, `["lid"]`) == "Mini has no lid"
  expect mistake_after(`"parts": {`, `"parts": {"lid": {"remove_minutes": 1, "fit_minutes": 1},`)
    == "Mini has no lid"
  expect mistake_after(`"part": "screen"`, `"part": "lid"`)
    == "spares: the old module knows no Mini lid"
}

test "a misspelled field or a number that's out of range is refused" {
  (before, after, named) = each(
    ("destroys", "destroy", "destroy"),
    ("40.50", "-1", "price"),
    ("40.50", "40.505", "price"),
    (`"stock": 1`, `"stock": -1`, "stock"),
    (`"open_minutes": 5`, `"open_minutes": 10001`, "open_minutes"),
  )

  expect mistake_after(before, after) is some(message) and message.contains(named)
}

test "a negative price from the old module is refused" {
  var listings = catalog()
  listings["Mini"].price_in_grosze = -1
  expect Workshop.read(workshop_json(), listings) fails Mistake {
    message: "Mini: the old module's price is out of range",
  }
}
