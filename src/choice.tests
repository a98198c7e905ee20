import ./fixtures { crate_of, sell }
import ./plan { Source }

test "the old plan is kept when another would only tie" {
  var draft = Draft(crate_of(["a,Mini,screen", "b,Mini,board", "c,Mini,board"]))
  donor = each(Source.donor(1), Source.donor(2))
  expect draft.repair(0, (_, _) => donor)
  expect choose(draft, 2_000).chosen.plan.fates == draft.plan().fates
}

test "an old plan that loses money is replaced, even with no search" {
  spares = `{"model": "Mini", "part": "screen", "price": 500}`
  var draft = Draft(crate_of(["a,Mini,screen", "b,Mini,"], spares))
  expect draft.repair(0, (_, _) => :spare(0))

  choice = choose(draft, 0)
  expect choice.former.accounts.profit() == -418
  expect choice.chosen.plan.fates == [:shelve, sell([])]
}

test "a better plan is chosen when the search finds one" {
  choice = choose(Draft(crate_of(["a,Mini,board", "b,Maxi,screen"])), 2_000)
  expect choice.former.accounts.profit() == 0 and choice.chosen.accounts.profit() == 276
}
