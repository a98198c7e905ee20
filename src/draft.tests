import random
import ./accounts { Accounts }
import ./fixtures { crate_of, one_spare_screen, sell, strip }
import ./random_crates { random_crate }

test "a repair that can't be finished gives its parts back" {
  var draft = Draft(crate_of(["a,Mini,board", "b,Mini,battery", "c,Maxi,screen"]))

  // The battery would cost a its screen.
  expect not draft.repair(1, (_, _) => :donor(0), each(Order.all))
  expect draft.profit == 0 and draft.is_shelved(0)
  expect draft.repair(2, (_, _) => :donor(0))
  expect draft.plan().fates == [strip([("screen", 2)]), :shelve, sell([("screen", :donor(0))])]
}

test "from the inside out, a donor gives the inner of two parts that clash" {
  var draft = Draft(crate_of(["a,Mini,board", "b,Mini,battery"], one_spare_screen))
  expect draft.repair(1, (now, need) => {
    if now.cost(need, :donor(0)) is none { now.cheapest_spare(need) } else { :donor(0) }
  }, :inside_out)

  expect draft.plan().fates
    == [strip([("battery", 1)]), sell([("screen", :spare(0)), ("battery", :donor(0))])]
}

test "the cheapest spare is bought until it runs out" {
  spares = `{"model": "Maxi", "part": "screen", "price": 70},` + one_spare_screen
  var draft = Draft(crate_of(["a,Mini,screen", "b,Mini,screen"], spares))
  for phone in 0..2 {
    expect draft.repair(phone, (now, need) => now.cheapest_spare(need))
  }

  expect draft.plan().fates == [sell([("screen", :spare(1))]), sell([("screen", :spare(0))])]
}

test "whatever is tried, a draft keeps the rules and knows its profit and its cost" (seed: Int) {
  crate = random_crate(seed, 6)
  sources = List.filled_by(6, at => Source.donor(at))
    + List.filled_by(crate.workshop.spares.size, at => Source.spare(at))

  var draft = Draft(crate), rng = random.stream(seed, 1)
  for _ in 0..100 {
    phone = rng.below(6)
    if rng.chance(0.2) { _ = draft.cancel(phone) }
    order = if rng.chance(0.5) { Order.outside_in } else { Order.inside_out }
    _ = draft.repair(rng.below(6), (_, _) => rng.choice(sources), order)

    accounts = Accounts.of(draft.plan())
    expect draft.profit
      == worth_of(accounts.sales - accounts.spares) - labor_for(accounts.minutes, crate.workshop)
    expect draft.used == Cost { minutes: accounts.minutes, spares: accounts.spares }
  }
}

// The old plan for 1,600,000 phones gets this far, if every time and the rate are at their limits.
test "the running profit can go past an Int" {
  var draft =
    Draft(crate_of(["a,Mini,screen"], `{"model": "Mini", "part": "screen", "price": 500}`))
  draft.profit = Int.min_value()
  expect draft.repair(0, (_, _) => :spare(0))
  expect draft.profit == i128(Int.min_value()) - worth_of(418)
}
