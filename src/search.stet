// Looks for a better plan by simulated annealing. Each round cancels the repairs of a few related
// phones and plans them again, so it takes about the same time in a crate of any size. No repair
// is kept that exceeds a limit, so the draft is within its limits after every round.
import random { Rng }
import ./cooling { Countdown, draw_allowed_loss }
import ./crate { Crate }
import ./draft { Draft, Need }
import ./limits { Cost }
import ./lists { positions_where }
import ./plan { Source }
import ./rationing { Premiums, Rationing, Tactics }
import ./workshop { Model }

const seed = 1        // It's fixed, so that the same files always give the same plan.
const max_drawn = 12  // How many phones a round starts from.

// How often the search passes over the obvious choice, since that may not be best for the crate.
const detour_chance = 0.08

// Returns the best draft at any checkpoint, or the one that it's given if none is better. Either
// way, its waste is cut.
pub fn improve(take draft: Draft, rounds: Size) -> Draft {
  claim terminates

  size = draft.crate.phones.size
  if size == 0 { return draft }

  var best = without_waste(draft), search = Search(draft)
  for number in 1..=rounds {
    round = search.draw_round(Countdown { left: rounds - number, rounds })
    search.replan(round)

    // A copy takes time for each phone, so a large crate is copied less often.
    is_checkpoint = number % size == 0 or number == rounds
    if is_checkpoint and search.draft.profit > best.profit { best = search.draft }
  }

  without_waste(best)
}

// What lasts from one round to the next.
type Search { draft: Draft, relatives: Map<Text, List<Size>>, rationing: Rationing, rng: Rng }

fn Search.new(take draft: Draft) -> Search {
  Search {
    relatives: relatives_by_model(draft.crate),
    draft,
    rationing: Rationing(),
    rng: random.new(seed),
  }
}

// For each model in the crate, the phones that it can trade parts with or competes with for them.
fn relatives_by_model(crate: Crate) -> Map<Text, List<Size>> {
  var relatives = Map<Text, List<Size>>()
  for phone in crate.phones {
    _ = relatives.get_or_insert_by(phone.model.name, () => {
      positions_where(crate.phones, other => are_related(phone.model, other.model))
    })
  }

  relatives
}

fn are_related(a: Model, b: Model) -> Bool {
  a.name == b.name
    or a.accepts.has_any(b.accepts)
    or a.parts.any((part, _) => a.is_fitted_by(part, b.name) or b.is_fitted_by(part, a.name))
}

data Round { drawn: List<Size>, tactics: Tactics, allowed_loss: F64 }

fn Search.draw_round(edit self, countdown: Countdown) -> Round {
  phones = @draft.crate.phones
  model = phones[@rng.below(phones.size)].model
  family = @relatives[model.name]
  related = List.filled_by(@rng.between(1, max_drawn), _ => family[@rng.below(family.size)])
  rivals = @rationing.rivals(edit @rng)
  tactics = @rationing.tactics(countdown, edit @rng)
  allowed_loss = draw_allowed_loss(model.price, tactics.heat(), countdown, edit @rng)
  Round { drawn: related + rivals, tactics, allowed_loss }
}

// The round is undone if it loses more than it's allowed to.
fn Search.replan(edit self, round: Round) {
  before = mark_of(@draft)

  // A donor is either freed, by canceling the repairs that use it, or offers what it has left.
  var group = List<Size>()
  for phone in round.drawn {
    _ = group.push_unique(phone)
    if @rng.chance(0.5) {
      for receiver in @draft.receivers(phone) { _ = group.push_unique(receiver) }
    }
  }

  canceled = cancel_all(edit @draft, group)
  for donor in donors_of(canceled) { _ = group.push_unique(donor) }

  @rng.shuffle(edit group)
  repaired = group.filter(phone => @try_repair(phone, group, round.tactics))
  if gain_since(before, @draft, round.tactics.on_round) < -round.allowed_loss {
    undo(edit @draft, repaired, canceled)
  }

  @rationing.end_round(@draft, group)
}

fn Search.try_repair(edit self, phone: Size, donors: [Size], tactics: Tactics) -> Bool {
  if @rng.chance(detour_chance) { return false }

  before = mark_of(@draft)
  if not @draft.repair(phone, (now, need) => pick_source(now, need, donors, tactics, edit @rng)) {
    return false
  }

  pays = gain_since(before, @draft, tactics.on_repairs) > 0.0
  if pays { @rationing.note_demand(@draft) }

  // A repair that loses money may still be worth it, if others use the donor that it opens.
  if (pays or is_detour(tactics, edit @rng)) and @draft.is_within_limits() { return true }
  _ = @draft.cancel(phone)
  false
}

fn is_detour(tactics: Tactics, edit rng: Rng) -> Bool {
  rng.chance(tactics.detour_chance(usual: detour_chance))
}

// Returns the cheapest source, apart from detours.
fn pick_source(
  draft: Draft,
  need: Need,
  donors: [Size],
  tactics: Tactics,
  edit rng: Rng,
) -> Source? {
  sources = donors.map(donor => Source.donor(donor))
    + draft.fitting_spares(need).map(spare => Source.spare(spare))
  offers: List<(Source, F64)> = sources.filter_map(source => {
    cost = try draft.cost(need, source)
    (source, F64(draft.expense(cost)) + tactics.on_parts.on(cost))
  })

  (source, _) = try if is_detour(tactics, edit rng) {
    rng.choice(offers)
  } else {
    offers.min_by(((_, cost)) => cost)
  }

  source
}

// Where a draft stood before a change.
data Mark { profit: i128, used: Cost }

fn mark_of(draft: Draft) -> Mark { Mark { profit: draft.profit, used: draft.used } }

fn gain_since(before: Mark, draft: Draft, premiums: Premiums) -> F64 {
  extra = Cost {
    minutes: draft.used.minutes - before.used.minutes,
    spares: draft.used.spares - before.used.spares,
  }

  F64(draft.profit - before.profit) - premiums.on(extra)
}

// A round may keep a loss that comes with a gain, and no later round may draw those phones again.
// So this sells each working phone that's shelved, and gives up each repair and each donor that
// doesn't pay.
fn without_waste(take draft: Draft) -> Draft {
  size = draft.crate.phones.size
  for phone in 0..size { _ = sell_as_is(edit draft, phone) }

  // Giving up one repair can leave another to pay for a whole donor. Each pass but the last gives
  // up at least one, so there are enough passes.
  for _ in 0..size {
    profit_before = draft.profit
    for phone in 0..size {
      cancel_if_losing(edit draft, [phone])
      cancel_if_losing(edit draft, draft.receivers(phone))
    }

    if draft.profit == profit_before { break }
  }

  draft
}

// Returns false unless the phone is shelved and needs no part.
fn sell_as_is(edit draft: Draft, phone: Size) -> Bool { draft.repair(phone, (_, _) => none) }

// Cancels these phones' repairs if that earns more, once any working donors that it frees are sold.
fn cancel_if_losing(edit draft: Draft, phones: [Size]) {
  profit_before = draft.profit
  canceled = cancel_all(edit draft, phones)
  sold = donors_of(canceled).filter(donor => sell_as_is(edit draft, donor))
  if draft.profit <= profit_before { undo(edit draft, sold, canceled) }
}

data Repair { phone: Size, sources: List<Source> }

fn cancel_all(edit draft: Draft, phones: [Size]) -> List<Repair> {
  phones.filter_map(phone => Repair { phone, sources: try draft.cancel(phone) })
}

// A donor is listed for each part that it gives.
fn donors_of(repairs: [Repair]) -> List<Size> {
  var donors = List<Size>()
  for repair in repairs {
    for source in repair.sources {
      if source is :donor(donor) { donors.push(donor) }
    }
  }

  donors
}

// Puts the canceled repairs back, in place of those that were made since.
fn undo(edit draft: Draft, repaired: [Size], canceled: [Repair]) {
  for phone in repaired { _ = draft.cancel(phone) }
  for repair in canceled {
    is_restored = draft.repair(repair.phone, (_, need) => repair.sources[need.number])
    if not is_restored { panic("a canceled repair's parts are free again") }
  }
}
