import random
import ./fixtures { crate_of, keeping, limits_of, one_spare_screen, sell, strip }
import ./legacy { OldRepair }
import ./old_plan { OldPlan }
import ./plan { Source }
import ./random_crates { random_crate, random_limits, with_some_kept }

test "the old plan is kept when another would only tie" {
  var draft = Draft(crate_of(["a,Mini,screen", "b,Mini,board", "c,Mini,board"]))
  donor = each(Source.donor(1), Source.donor(2))
  expect draft.repair(0, (_, _) => donor)
  expect choose(draft, 2_000).chosen.plan.fates == draft.plan().fates
}

test "an old plan that loses money is replaced, even with no search" {
  spares = `{"model": "Mini", "part": "screen", "price": 500}`
  var draft = Draft(crate_of(["a,Mini,screen", "b,Mini,"], spares))
  expect draft.repair(0, (_, _) => :spare(0))

  choice = choose(draft, 0)
  expect choice.former.accounts.profit() == -418
  expect choice.chosen.plan.fates == [:shelve, sell([])]
}

test "a better plan is chosen when the search finds one" {
  choice = choose(Draft(crate_of(["a,Mini,board", "b,Maxi,screen"])), 2_000)
  expect choice.former.accounts.profit() == 0 and choice.chosen.accounts.profit() == 276
}

test "a limit can change where a part comes from" {
  crate = crate_of(["a,Mini,board", "b,Maxi,screen"], one_spare_screen)
  expect choose(Draft(crate, limits_of(minutes: 24, cash: 0)), 2_000).chosen.plan.fates
    == [strip([("screen", 1)]), sell([("screen", :donor(0))])]
  expect choose(Draft(crate, limits_of(minutes: 23)), 2_000).chosen.plan.fates
    == [:shelve, sell([("screen", :spare(0))])]
  expect choose(Draft(crate, limits_of(minutes: 23, cash: 40.49)), 2_000).chosen.plan.fates
    == [:shelve, :shelve]
}

test "a kept phone isn't stripped, though the old module's repair would earn more than any other" {
  crate = keeping(crate_of(["a,Mini,board", "b,Maxi,screen"]), ["a"])
  repairs = [OldRepair { id: "b", donors: Map.of_pairs([("screen", "a")]) }]
  choice = choose(OldPlan.replay(crate, repairs).draft, each(0, 1, 2_000))
  expect choice.chosen.plan.fates == [:shelve, :shelve] and choice.former.accounts.profit() == 0
}

// The plan without these phones' repairs, and with every working phone that's then free on sale.
fn without(plan: Plan, repairs: [Size]) -> Plan {
  var fates = copy plan.fates
  for at, phone in plan.crate.phones {
    edit fate = fates[at]
    if repairs.has(at) { fate = :shelve }
    if fate is :strip(taken) {
      var kept = copy taken
      kept.retain((_, receiver) => not repairs.has(receiver))
      fate = if kept.is_empty() { :shelve } else { :strip(kept) }
    }

    if fate is :shelve and phone.broken.is_empty() { fate = sell([]) }
  }

  Plan.checked(plan.crate, fates) else panic("doing less breaks no rule")
}

test "however short the search, the shop couldn't earn more by leaving one phone unopened" {
  seed = each(0..1_000)
  size = 2 + seed % 20
  drawn = random_crate(seed, size)
  crate = each(drawn, with_some_kept(drawn, seed))
  sources = List.filled_by(size, at => Source.donor(at))
    + List.filled_by(crate.workshop.spares.size, at => Source.spare(at))

  // The old plan may make any repairs at all, and leave working phones out.
  var draft = Draft(crate, each(Limits {}, random_limits(seed, size))), rng = random.stream(seed, 1)
  for _ in 0..rng.below(10 * size) {
    phone = rng.below(size)
    _ = draft.repair(phone, (_, _) => rng.choice(sources))
    if not draft.is_within_limits() { _ = draft.cancel(phone) }
  }

  chosen = choose(draft, each(0, 3, 30)).chosen
  for at, fate in chosen.plan.fates {
    repairs: List<Size> = if fate is :strip(taken) { taken.values() } else { [at] }
    expect Accounts.of(without(chosen.plan, repairs)).profit() <= chosen.accounts.profit()
  }
}
