// A small workshop for the tests, where a minute costs one zloty.
//
// A Mini's screen fits a Maxi and the reverse. Its battery fits a Maxi, but not the reverse. In
// both, reaching the battery destroys the screen.
import ./crate { Crate }
import ./crate_reader { CrateReader }
import ./kept_phones { mark_kept }
import ./legacy { Catalog, Listing }
import ./limits { CashLimit, Limits, MinuteLimit }
import ./plan { Fate, Source }
import ./workshop { Price, Workshop }

fn listing(zloty: Int, take parts: List<(Text, List<Text>)>) -> Listing {
  Listing { price_in_grosze: zloty * 100, parts: Map.of_pairs(parts) }
}

pub fn catalog() -> Catalog {
  both: List<Text> = ["Mini", "Maxi"]
  Map.of_pairs([
    ("Mini", listing(100, [("screen", both), ("battery", ["Mini"]), ("board", ["Mini"])])),
    ("Maxi", listing(300, [("screen", both), ("battery", both), ("board", ["Maxi"])])),
  ])
}

const teardown = `{"open_minutes": 5, "close_minutes": 10, "parts": {`
  + `"screen": {"remove_minutes": 1, "fit_minutes": 2},`
  + `"battery": {"remove_minutes": 3, "fit_minutes": 4, "destroys": ["screen"]},`
  + `"board": {"remove_minutes": 6, "fit_minutes": 7}}}`

pub fn workshop_json(spares: Str = "") -> Text {
  models = `{"Mini": ` + teardown + `, "Maxi": ` + teardown + `}`
  `{"hourly_rate": 60, "models": ` + models + `, "spares": [` + spares + `]}`
}

pub fn workshop_with(spares: Str = "") -> Workshop {
  Workshop.read(workshop_json(spares), catalog())
}

pub const one_spare_screen = `{"model": "Mini", "part": "screen", "price": 40.50, "stock": 1}`

// Takes the whole text of a crate's file.
pub fn crate_in(text: Str, take workshop: Workshop = workshop_with()) -> Crate {
  var reader = CrateReader(workshop)
  reader.add_file("crate.csv", text)
  reader.finish()
}

// Each row is a line of the crate's file, such as "a,Mini,screen+board".
pub fn crate_of(rows: [Text], spares: Str = "") -> Frozen<Crate> {
  Frozen.of(crate_in("id,model,broken\n" + rows.join("\n"), workshop_with(spares)))
}

pub fn keeping(take crate: Frozen<Crate>, ids: [Text]) -> Frozen<Crate> {
  crate.edit_value(each => mark_kept(edit each, ids))
  crate
}

pub fn sell(take sources: List<(Text, Source)>) -> Fate { :sell(Map.of_pairs(sources)) }
pub fn strip(take receivers: List<(Text, Size)>) -> Fate { :strip(Map.of_pairs(receivers)) }

pub fn limits_of(minutes: Int? = none, cash: Price? = none) -> Limits {
  Limits {
    minutes: minutes.map(count => MinuteLimit.read("{count}") else panic("it's 0 or more")),
    cash: cash.map(amount => CashLimit { amount }),
  }
}
