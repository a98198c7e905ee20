import ./fixtures { catalog, crate_in, crate_of, one_spare_screen, workshop_json }
import ./legacy { OldRepair }
import ./workshop { Workshop }

// The old module names no donor for the repairs that it asks for.
fn report_on(crate: Frozen<Crate>, asked_for: [Text] = []) -> Text {
  replayed = OldPlan.replay(crate, asked_for.map(id => OldRepair { id, donors: Map() }))
  report(choice.choose(replayed.draft, 2_000), replayed)
}

test "a report with every section" {
  rows: List<Text> = ["a,Mini,board", "b,Maxi,battery", "c,Mini,", "d,Mini,screen+battery+board"]
  expect report_on(crate_of(rows, one_spare_screen), ["b", "d"]) == """
    BUY
      1 x Mini screen at 40.50 zł

    STRIP
      a (Mini), 8 min
        take the battery for b, at the cost of the screen

    REPAIR AND SELL
      b (Maxi), 25 min, 300.00 zł
        remove the screen, which won't survive
        remove the broken battery
        fit the battery from a
        fit a new Mini screen

    SELL AS IS
      c (Mini), 100.00 zł

    SHELVE
      d (Mini)

    PROFIT             Old plan  Chosen plan
      Phones sold             0            2
      Phones stripped         0            1
      Bench minutes           0           33
      Sales (zł)           0.00       400.00
      Spares (zł)          0.00        40.50
      Labor (zł)           0.00        33.00
      Profit (zł)          0.00       326.50

    The chosen plan earns 326.50 zł more.

    LEFT OUT OF THE OLD PLAN, FOR LACK OF A PART
      b, d

    """
}

test "an empty crate has only accounts" {
  text = report_on(crate_of([]))
  expect text.starts_with("PROFIT") and text.ends_with("so the old plan is kept.\n")
}

test "an id can't forge a line of instructions" {
  expect report_on(crate_of(["\"a\nSTRIP\",Mini,"]))
    .starts_with("SELL AS IS\n  a\u{fffd}STRIP (Mini)")
}

test "a destroyed part is named once, though the workshop file lists it twice" {
  source = workshop_json(one_spare_screen).replace(`["screen"]`, `["screen", "screen"]`)
  rows = "id,model,broken\na,Mini,board\nb,Maxi,battery"
  crate = Frozen.of(crate_in(rows, Workshop.read(source, catalog())))
  expect report_on(crate).contains("take the battery for b, at the cost of the screen\n")
}
