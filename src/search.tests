import ./accounts { Accounts }
import ./crate { Phone }
import ./exhaustive { best_profit_in_grosze }
import ./fixtures { crate_in, crate_of, keeping, limits_of, one_spare_screen, sell, strip }
import ./legacy { Legacy }
import ./limits { Limits }
import ./plan { Fate }
import ./random_crates { random_crate, random_limits, with_some_kept }
import ./workshop { Workshop, Zloty }

fn best_fates(crate: Frozen<Crate>) -> List<Fate> { improve(Draft(crate), 2_000).plan().fates }

expect best_fates(crate_of([])).is_empty()

test "a spare is bought when that saves a phone that can be sold" {
  rows: List<Text> = ["a,Mini,", "b,Maxi,screen"]
  expect best_fates(crate_of(rows)) == [strip([("screen", 1)]), sell([("screen", :donor(0))])]
  expect best_fates(crate_of(rows, one_spare_screen)) == [sell([]), sell([("screen", :spare(0))])]
}

test "a battery is taken from the donor whose screen is already broken" {
  expect best_fates(crate_of(["a,Mini,board", "b,Mini,screen+board", "c,Maxi,battery"])) == [
    strip([("screen", 2)]),
    strip([("battery", 2)]),
    sell([("screen", :donor(0)), ("battery", :donor(1))]),
  ]
}

test "a repair is made only if it pays for its labor" {
  // It takes 24 minutes in all, and the phone sells for 100.
  var crate = crate_of(["a,Mini,board", "b,Mini,screen"])
  crate.edit_value(each => each.workshop.hourly_rate = 249)
  expect best_fates(crate) == [strip([("screen", 1)]), sell([("screen", :donor(0))])]
  crate.edit_value(each => each.workshop.hourly_rate = 251)
  expect best_fates(crate) == [:shelve, :shelve]
}

test "it finds the best plan for small crates" {
  seed = each(0..1_000)
  crate = random_crate(seed, 2 + seed % 6)
  expect Accounts.of(improve(Draft(crate), 2_000).plan()).profit().units
    == best_profit_in_grosze(crate)
}

fn expect_best_plan(crate: Frozen<Crate>, limits: Limits, rounds: Size) {
  expect Accounts.of(improve(Draft(crate, limits), rounds).plan()).profit().units
    == best_profit_in_grosze(crate, limits)
}

test "it finds the best plan for small crates under limits" {
  set_time_limit(120s)
  seed = each(0..1_000)
  crate = random_crate(seed, 2 + seed % 6)
  expect_best_plan(crate, random_limits(seed, crate.phones.size), 5_000)
}

test "a kept phone may be repaired, sold as it is or shelved" {
  crate = crate_of(["a,Mini,", "b,Maxi,screen", "c,Mini,board"], one_spare_screen)
  expect best_fates(keeping(crate, ["a", "b", "c"]))
    == [sell([]), sell([("screen", :spare(0))]), :shelve]
}

test "it finds the best plan that's left when some phones are kept, with and without limits" {
  set_time_limit(120s)
  seed = each(0..500)
  crate = with_some_kept(random_crate(seed, 2 + seed % 6), seed)
  expect_best_plan(crate, each(Limits {}, random_limits(seed, crate.phones.size)), 5_000)
}

const example_workshop: [u8] = embed "../examples/workshop.json"

// Its repairs need more parts, and its phones fall into families that share only the limits.
test "it does so in the example workshop too" {
  set_time_limit(120s)
  var rng = random.new(each(0..100))
  workshop = Workshop.read(example_workshop, Legacy.catalog())
  models = rng.sample(workshop.models.values(), rng.between(1, 6))
  phones = List.filled_by(7, at => {
    model = models[rng.below(models.size)]
    Phone { id: "p{at}", model, broken: rng.sample(model.parts.keys(), rng.between(1, 2)) }
  })

  minutes = rng.below(500)
  cash = Zloty.units(rng.below(30_000))
  limits =
    [limits_of(minutes: minutes), limits_of(cash: cash), limits_of(minutes, cash)][rng.below(3)]
  expect_best_plan(Frozen.of(Crate { workshop, phones }), limits, 10_000)
}

// Earlier searches missed these, however long they ran. In the first, two batteries are bought for
// 39 zł each, to save two minutes on each.
test "it finds best plans that hardly fit in the time" {
  set_time_limit(120s)
  (minutes, rows) = each(
    (
      78,
      "a,Wrobel 3,battery+back;b,Wrobel 3,back;c,Orzel X,board+back;d,Wrobel 4,battery+back;"
        + "e,Wrobel 4,screen;f,Wrobel 3,board+camera;g,Wrobel 3,screen",
    ),
    (
      230,
      "a,Wrobel 3,board+battery;b,Wrobel 3,screen+camera;c,Wrobel 3,screen;d,Sokol 8,battery;"
        + "e,Sokol 8,battery+screen;f,Wrobel 3,battery+camera;g,Wrobel 3,port+board",
    ),
    (
      256,
      "a,Sokol 8,screen+battery;b,Sokol 8,back;c,Sokol 8,battery+board;d,Wrobel 4,screen+camera;"
        + "e,Orzel X Pro,back+camera;f,Sokol 8,battery+port;g,Wrobel 3,battery",
    ),
    (
      483,
      "a,Orzel X Pro,port+battery;b,Sokol 8 Plus,back+board;c,Wrobel 4,battery;"
        + "d,Orzel X Pro,coil+port;e,Orzel X Pro,battery+screen;f,Sokol 8 Plus,battery;g,Orzel X,camera",
    ),
  )

  workshop = Workshop.read(example_workshop, Legacy.catalog())
  crate = Frozen.of(crate_in("id,model,broken\n" + rows.replace(";", "\n"), workshop))
  expect_best_plan(crate, limits_of(minutes: minutes), 100_000)
}

test "a limit that's never reached changes nothing" {
  crate = random_crate(each(0..20), 40)
  expect improve(Draft(crate, limits_of(1_000_000, 1_000_000)), 2_000).plan().fates
    == best_fates(crate)
}
