import ./fixtures { crate_of, one_spare_screen, sell, strip }

fn repair(id: Str, part: Str, donor: Str) -> OldRepair {
  OldRepair { id, donors: Map.of_pairs([(part, donor)]) }
}

test "a plan that can be carried out is left as it is, though a spare would pay better" {
  crate = crate_of(["a,Maxi,", "b,Mini,screen", "c,Mini,"], one_spare_screen)
  replayed =
    OldPlan.replay(crate, [repair("b", "screen", "a"), OldRepair { id: "c", donors: Map() }])
  expect replayed.draft.plan().fates
    == [strip([("screen", 1)]), sell([("screen", :donor(0))]), sell([])]
  expect replayed.dropped.is_empty()
}

test "a part that the repair destroys is bought" {
  crate = crate_of(["a,Mini,board", "b,Mini,battery"], one_spare_screen)
  expect OldPlan.replay(crate, [repair("b", "battery", "a")]).draft.plan().fates
    == [strip([("battery", 1)]), sell([("screen", :spare(0)), ("battery", :donor(0))])]
}

test "with no spare, that repair is dropped and its donor is left whole" {
  crate = crate_of(["a,Mini,board", "b,Mini,battery"])
  replayed = OldPlan.replay(crate, [repair("b", "battery", "a")])
  expect replayed.draft.plan().fates == [:shelve, :shelve] and replayed.dropped == ["b"]
}

test "a part that's promised twice goes to the first repair" {
  crate = crate_of(["a,Mini,board", "b,Mini,screen", "c,Mini,screen"])
  expect OldPlan.replay(crate, [repair("c", "screen", "a"), repair("b", "screen", "a")]).dropped
    == ["b"]
}

test "a phone that isn't in the crate is a failure" {
  wrong = each(repair("x", "screen", "a"), repair("a", "screen", "x"))
  expect OldPlan.replay(crate_of(["a,Mini,screen"]), [wrong]) fails UnknownPhone { id: "x" }
}
