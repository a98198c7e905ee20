import random { Rng }
import ./fixtures { crate_of, keeping, limits_of, one_spare_screen, sell, strip }
import ./plain_replay { plain_first_tries, plain_replay }
import ./random_crates { random_crate, random_limits, with_some_kept }

fn repair(id: Str, part: Str, donor: Str) -> OldRepair {
  OldRepair { id, donors: Map.of_pairs([(part, donor)]) }
}

test "a plan that can be carried out is left as it is, though a spare would pay better" {
  crate = crate_of(["a,Maxi,", "b,Mini,screen", "c,Mini,"], one_spare_screen)
  replayed =
    OldPlan.replay(crate, [repair("b", "screen", "a"), OldRepair { id: "c", donors: Map() }])
  expect replayed.draft.plan().fates
    == [strip([("screen", 1)]), sell([("screen", :donor(0))]), sell([])]
  expect replayed.left_out_for(:part).is_empty()
}

test "a part that the repair destroys is bought" {
  crate = crate_of(["a,Mini,board", "b,Mini,battery"], one_spare_screen)
  expect OldPlan.replay(crate, [repair("b", "battery", "a")]).draft.plan().fates
    == [strip([("battery", 1)]), sell([("screen", :spare(0)), ("battery", :donor(0))])]
}

test "with no spare, that repair is dropped and its donor is left whole" {
  crate = crate_of(["a,Mini,board", "b,Mini,battery"])
  replayed = OldPlan.replay(crate, [repair("b", "battery", "a")])
  expect replayed.draft.plan().fates == [:shelve, :shelve] and replayed.left_out_for(:part) == ["b"]
}

test "a part that's promised twice goes to the first repair" {
  crate = crate_of(["a,Mini,board", "b,Mini,screen", "c,Mini,screen"])
  replayed = OldPlan.replay(crate, [repair("c", "screen", "a"), repair("b", "screen", "a")])
  expect replayed.left_out_for(:part) == ["b"]
}

// Reaching a's battery destroys its screen. The order in which they're asked for doesn't matter.
fn asks_for_both() -> OldRepair {
  (first, second) = each(("screen", "battery"), ("battery", "screen"))
  OldRepair { id: "b", donors: Map.of_pairs([(first, "a"), (second, "a")]) }
}

test "when one repair asks a donor for parts that clash, it gets the outer and buys the inner" {
  spares = one_spare_screen + `, {"model": "Mini", "part": "battery", "price": 90}`
  crate = crate_of(["a,Mini,board", "b,Mini,battery+screen"], spares)
  expect OldPlan.replay(crate, [asks_for_both()]).draft.plan().fates
    == [strip([("screen", 1)]), sell([("screen", :donor(0)), ("battery", :spare(1))])]
}

test "if only the outer part is on sale, that repair is dropped and the next can use its donor" {
  crate = crate_of(["a,Mini,board", "b,Mini,battery+screen", "c,Mini,battery"], one_spare_screen)
  replayed = OldPlan.replay(crate, [asks_for_both(), repair("c", "battery", "a")])
  expect replayed.left_out_for(:part) == ["b"]
  expect replayed.draft.plan().fates
    == [strip([("battery", 2)]), :shelve, sell([("screen", :spare(0)), ("battery", :donor(0))])]
}

test "a phone that isn't in the crate is a failure" {
  wrong = each(repair("x", "screen", "a"), repair("a", "screen", "x"))
  expect OldPlan.replay(crate_of(["a,Mini,screen"]), [wrong]) fails UnknownPhone { id: "x" }
}

test "of two spares at the same price, the one that's listed first is bought" {
  spares = `{"model": "Maxi", "part": "screen", "price": 40.50},` + one_spare_screen
  crate = crate_of(["a,Mini,board", "b,Mini,battery"], spares)
  expect OldPlan.replay(crate, [repair("b", "battery", "a")]).draft.plan().fates[1]
    == sell([("screen", :spare(0)), ("battery", :donor(0))])
}

// The old module names no donor, so with no spares the first try fails.
fn bare_repair(id: Str) -> OldRepair { OldRepair { id, donors: Map() } }

test "a second try takes from the open donor that's first in the crate, not the first opened" {
  crate = crate_of([
    "a,Mini,battery", "b,Maxi,battery", "c,Mini,battery", "d,Mini,board", "e,Maxi,board",
    "f,Mini,screen",
  ])

  replayed =
    OldPlan.replay(crate, [bare_repair("f"), repair("d", "board", "c"), repair("e", "board", "b")])
  expect replayed.left_out_for(:part).is_empty()
  expect replayed.draft.plan().fates[0] == :shelve
  expect replayed.draft.plan().fates[5] == sell([("screen", :donor(1))])
}

test "a donor that this attempt opened takes its place in the crate's order too" {
  crate = crate_of(["a,Mini,", "b,Mini,", "c,Mini,screen", "d,Mini,screen+board"])
  (for_c, for_d) = each(("a", "b"), ("b", "a"))
  replayed = OldPlan.replay(crate, [repair("c", "screen", for_c), repair("d", "screen", for_d)])
  expect replayed.draft.plan().fates[3] is :sell(sources) and sources["board"] == :donor(0)
}

test "a second try only opens a phone for a part that it's named for" {
  crate = crate_of(["a,Mini,battery", "b,Mini,screen+board"])
  replayed = OldPlan.replay(crate, [repair("b", "board", "a")])
  expect replayed.left_out_for(:part).is_empty()  // From the inside out, the board opens a.

  expect OldPlan.replay(crate, [repair("b", "battery", "a")]).left_out_for(:part) == ["b"]
}

test "a dropped phone that's been stripped gets no second try, and stays left out" {
  crate = crate_of(["a,Mini,battery", "b,Mini,screen", "c,Mini,board", "d,Mini,board"])
  replayed =
    OldPlan.replay(crate, [bare_repair("b"), repair("c", "board", "b"), repair("d", "board", "a")])
  expect replayed.left_out_for(:part) == ["b"]
    and replayed.draft.plan().fates[1] == strip([("board", 2)])
}

test "a phone that a second try finishes isn't left out, though it was dropped twice" {
  crate = crate_of(["a,Mini,battery", "b,Mini,screen", "c,Mini,board"])
  repairs = [bare_repair("b"), bare_repair("b"), repair("c", "board", "a")]
  expect OldPlan.replay(crate, repairs).left_out_for(:part).is_empty()
}

test "a repair that would exceed a limit is undone, and a later one may reach it exactly" {
  crate = crate_of(["a,Mini,battery", "b,Mini,board", "c,Mini,screen"])
  repairs = [repair("b", "board", "a"), repair("c", "screen", "a")]  // They take 39 and 24 minutes.
  replayed = OldPlan.replay(crate, repairs, limits_of(minutes: 24))
  expect replayed.draft.plan().fates
    == [strip([("screen", 2)]), :shelve, sell([("screen", :donor(0))])]
  expect replayed.left_out_for(:part).is_empty() and replayed.left_out_for(:time_or_cash) == ["b"]
}

test "an attempt doesn't look for other parts to stay within a limit" {
  // With the spare, it would take 18 minutes.
  crate = crate_of(["a,Mini,board", "b,Mini,screen"], one_spare_screen)
  replayed = OldPlan.replay(crate, [repair("b", "screen", "a")], limits_of(minutes: 23))
  expect replayed.left_out_for(:time_or_cash) == ["b"]
}

test "a repair that lacks a part isn't put down to a limit" {
  crate = crate_of(["a,Mini,board", "b,Mini,battery"])
  replayed = OldPlan.replay(crate, [repair("b", "battery", "a")], limits_of(minutes: 0, cash: 0))
  expect replayed.left_out_for(:part) == ["b"] and replayed.left_out_for(:time_or_cash).is_empty()
}

test "a second try goes on from the inside out when the outside in costs too much" {
  spares = one_spare_screen + `, {"model": "Mini", "part": "battery", "price": 90}`
  crate = crate_of(["a,Mini,board", "b,Mini,battery+screen"], spares)
  replayed = OldPlan.replay(crate, [asks_for_both()], limits_of(cash: 40.50))
  expect replayed.draft.plan().fates[1] == sell([("screen", :spare(0)), ("battery", :donor(0))])
  expect replayed.left_out_for(:time_or_cash).is_empty()
}

test "one attempt that's undone for a limit decides the list, though the others lack a part" {
  // Only the last attempt finds every part.
  crate = crate_of(["a,Mini,board", "b,Mini,battery+screen"], one_spare_screen)
  last = OldPlan.replay(crate, [asks_for_both()], limits_of(cash: 40.49))
  expect last.left_out_for(:part).is_empty() and last.left_out_for(:time_or_cash) == ["b"]

  // Only the first does, since c then takes the donor's screen.
  others = crate_of(["a,Mini,battery", "b,Mini,screen+board", "c,Mini,screen"])
  both = OldRepair { id: "b", donors: Map.of_pairs([("screen", "a"), ("board", "a")]) }
  first = OldPlan.replay(others, [both, repair("c", "screen", "a")], limits_of(minutes: 30))
  expect first.left_out_for(:part).is_empty() and first.left_out_for(:time_or_cash) == ["b"]
}

test "a part that's asked of a kept phone is bought, or else the repair is dropped" {
  rows: List<Text> = ["a,Mini,board", "b,Mini,screen"]
  repairs = [repair("b", "screen", "a")]
  bought = OldPlan.replay(keeping(crate_of(rows, one_spare_screen), ["a"]), repairs)
  expect bought.draft.plan().fates == [:shelve, sell([("screen", :spare(0))])]

  lacking = OldPlan.replay(keeping(crate_of(rows), ["a"]), repairs)
  expect lacking.draft.plan().fates == [:shelve, :shelve] and lacking.left_out_for(:part) == ["b"]
}

test "a second try finds that part in an open donor" {
  crate = keeping(crate_of(["a,Mini,", "b,Mini,screen", "c,Mini,battery", "d,Mini,board"]), ["a"])
  replayed = OldPlan.replay(crate, [repair("b", "screen", "a"), repair("d", "board", "c")])
  expect replayed.draft.plan().fates[..2] == [:shelve, sell([("screen", :donor(2))])]
}

// Another module may be less careful than this one. So a repair may leave out a part, ask for
// one that it doesn't need, or name any donor, though it's usually one of the first three phones.
fn random_repair(crate: Crate, edit rng: Rng) -> OldRepair {
  phone = crate.phones[rng.below(crate.phones.size)]
  asked = phone.model.parts.keys().filter(_ => rng.chance(0.9))
  donors = Map.of(rng.sample(asked, asked.size), part => {
    among = if rng.chance(0.8) { 3 } else { crate.phones.size }
    (part, crate.phones[rng.below(among)].id)
  })

  OldRepair { id: phone.id, donors }
}

fn random_repairs(crate: Crate, seed: Int) -> List<OldRepair> {
  var rng = random.stream(seed, 1)
  List.filled_by(crate.phones.size, _ => random_repair(crate, edit rng))
}

test "whatever the old module answers, the replay makes and drops what a plain one does" {
  seed = each(0..2_000)
  drawn = random_crate(seed, 3 + seed % 10)
  crate = each(drawn, with_some_kept(drawn, seed))
  repairs = random_repairs(crate, seed)
  limits = each(Limits {}, random_limits(seed, crate.phones.size))

  replayed = OldPlan.replay(crate, repairs, limits)
  expect (
    replayed.draft.plan().fates,
    replayed.left_out_for(:part),
    replayed.left_out_for(:time_or_cash),
  ) == plain_replay(crate, repairs, limits)
}

test "second tries change no finished repair, and open no phone that wasn't named" {
  seed = each(0..500)
  crate = random_crate(seed, 10 + seed % 30)
  repairs = random_repairs(crate, seed)
  limits = each(Limits {}, random_limits(seed, crate.phones.size))

  (before, _) = plain_first_tries(crate, repairs, limits)
  after = OldPlan.replay(crate, repairs, limits).draft.plan().fates
  for at, fate in after {
    if before[at] is :sell(_) { expect fate == before[at] }
    if before[at] is :shelve and fate is :strip(taken) {
      expect taken.any((part, receiver) => repairs.any(repair => {
        repair.id == crate.phones[receiver].id and repair.donors.get(part) == crate.phones[at].id
      }))
    }
  }
}
