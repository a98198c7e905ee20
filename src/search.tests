import ./accounts { Accounts }
import ./exhaustive { best_profit_in_grosze }
import ./fixtures { crate_of, one_spare_screen, sell, strip }
import ./plan { Fate }
import ./random_crates { random_crate }

fn best_fates(crate: Frozen<Crate>) -> List<Fate> { improve(Draft(crate), 2_000).plan().fates }

expect best_fates(crate_of([])).is_empty()

test "a spare is bought when that saves a phone that can be sold" {
  rows: List<Text> = ["a,Mini,", "b,Maxi,screen"]
  expect best_fates(crate_of(rows)) == [strip([("screen", 1)]), sell([("screen", :donor(0))])]
  expect best_fates(crate_of(rows, one_spare_screen)) == [sell([]), sell([("screen", :spare(0))])]
}

test "a battery is taken from the donor whose screen is already broken" {
  expect best_fates(crate_of(["a,Mini,board", "b,Mini,screen+board", "c,Maxi,battery"])) == [
    strip([("screen", 2)]),
    strip([("battery", 2)]),
    sell([("screen", :donor(0)), ("battery", :donor(1))]),
  ]
}

test "a repair is made only if it pays for its labor" {
  // It takes 24 minutes in all, and the phone sells for 100.
  var crate = crate_of(["a,Mini,board", "b,Mini,screen"])
  crate.edit_value(each => each.workshop.hourly_rate = 249)
  expect best_fates(crate) == [strip([("screen", 1)]), sell([("screen", :donor(0))])]
  crate.edit_value(each => each.workshop.hourly_rate = 251)
  expect best_fates(crate) == [:shelve, :shelve]
}

test "it finds the best plan for small crates" {
  seed = each(0..1_000)
  crate = random_crate(seed, 2 + seed % 6)
  expect Accounts.of(improve(Draft(crate), 2_000).plan()).profit().units
    == best_profit_in_grosze(crate)
}
