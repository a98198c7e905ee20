// Looks for a better plan by simulated annealing. Each round cancels the repairs of a few related
// phones and plans them again, so it takes about the same time in a crate of any size.
import random { Rng }
import ./crate { Crate }
import ./draft { Draft, Need, Worth, positions_where, worth_of }
import ./plan { Source }
import ./workshop { Model }

const seed = 1        // It's fixed, so that the same files always give the same plan.
const max_drawn = 12  // How many phones a round starts from.

// How often the search passes over the obvious choice, since that may not be best for the crate.
const detour_chance = 0.08

// The loss that the first rounds typically put up with, as a share of a phone's price.
const first_temperature = 0.02

// Returns the best draft at any checkpoint, or the one that it's given if none is better.
pub fn improve(take draft: Draft, rounds: Size) -> Draft {
  claim terminates

  crate = copy draft.crate
  if crate.phones.is_empty() { return draft }

  relatives = relatives_by_model(crate)
  var rng = random.new(seed), best = copy draft
  for round in 1..=rounds {
    model = crate.phones[rng.below(crate.phones.size)].model
    family = relatives[model.name]
    drawn = List.filled_by(rng.between(1, max_drawn), _ => family[rng.below(family.size)])

    temperature = first_temperature * F64(rounds - round) / F64(rounds)
    allowed_loss = F64(worth_of(model.price)) * temperature * -(1.0 - rng.float()).ln()
    replan(edit draft, drawn, allowed_loss, edit rng)

    // A copy takes time for each phone, so a large crate is copied less often.
    is_checkpoint = round % crate.phones.size == 0 or round == rounds
    if is_checkpoint and draft.profit > best.profit { best = draft }
  }

  best
}

// For each model in the crate, the phones that it can trade parts with or competes with for them.
fn relatives_by_model(crate: Crate) -> Map<Text, List<Size>> {
  var relatives = Map<Text, List<Size>>()
  for phone in crate.phones {
    _ = relatives.get_or_insert_by(phone.model.name, () => {
      positions_where(crate.phones, other => are_related(phone.model, other.model))
    })
  }

  relatives
}

fn are_related(a: Model, b: Model) -> Bool {
  a.name == b.name
    or a.accepts.has_any(b.accepts)
    or a.parts.any((part, _) => a.is_fitted_by(part, b.name) or b.is_fitted_by(part, a.name))
}

// One round. It's undone if it loses more than `allowed_loss`.
fn replan(edit draft: Draft, drawn: [Size], allowed_loss: F64, edit rng: Rng) {
  profit_before = draft.profit

  // A donor is either freed, by canceling the repairs that use it, or offers what it has left.
  var group = List<Size>()
  for phone in drawn {
    _ = group.push_unique(phone)
    if rng.chance(0.5) {
      for receiver in draft.receivers(phone) { _ = group.push_unique(receiver) }
    }
  }

  canceled = group.filter_map(phone => (phone, try draft.cancel(phone)))
  for (_, sources) in canceled {
    for source in sources {
      if source is :donor(donor) { _ = group.push_unique(donor) }
    }
  }

  rng.shuffle(edit group)
  repaired = group.filter(phone => try_repair(edit draft, phone, group, edit rng))
  if F64(profit_before - draft.profit) <= allowed_loss { return }

  for phone in repaired { _ = draft.cancel(phone) }
  for (phone, sources) in canceled {
    is_restored = draft.repair(phone, (_, need) => sources[need.number])
    if not is_restored { panic("a canceled repair's parts are free again") }
  }
}

fn try_repair(edit draft: Draft, phone: Size, donors: [Size], edit rng: Rng) -> Bool {
  if rng.chance(detour_chance) { return false }

  profit_before = draft.profit
  if not draft.repair(phone, (now, need) => pick_source(now, need, donors, edit rng)) {
    return false
  }

  // A repair that loses money may still be worth it, if others use the donor that it opens.
  if draft.profit > profit_before or rng.chance(detour_chance) { return true }
  _ = draft.cancel(phone)
  false
}

// Returns the cheapest source, apart from detours.
fn pick_source(draft: Draft, need: Need, donors: [Size], edit rng: Rng) -> Source? {
  sources = donors.map(donor => Source.donor(donor))
    + draft.fitting_spares(need).map(spare => Source.spare(spare))
  offers: List<(Source, Worth)> =
    sources.filter_map(source => (source, try draft.cost(need, source)))
  (source, _) = try if rng.chance(detour_chance) {
    rng.choice(offers)
  } else {
    offers.min_by(((_, cost)) => cost)
  }

  source
}
