// The old plan as NOTES.md describes it, worked out slowly and by name. This calls none of the
// program's code.
import ./crate { Crate, Phone }
import ./exhaustive { can_give, exceeds, is_lost }
import ./legacy { OldRepair }
import ./limits { Limits }
import ./plan { Fate, Source }

type Attempt = first | second_outside_in | second_inside_out

// Returns each phone's fate, and the ids of the repairs that stay dropped: first those for lack of
// a part, and then those for lack of time or cash.
pub fn plain_replay(
  crate: Crate,
  repairs: [OldRepair],
  limits: Limits,
) -> (List<Fate>, List<Text>, List<Text>) {
  (first_fates, dropped) = plain_first_tries(crate, repairs, limits)
  var fates = copy first_fates, left_out = List<(Text, Bool)>(), finished = List<Text>()
  for (repair, was_undone) in dropped {
    found = [Attempt.second_outside_in, Attempt.second_inside_out].filter_map(
      attempt => after_repair(crate, fates, repair, attempt)
    )
    if found.first_where(next => is_within(crate, next, limits)) is some(next) {
      fates = next
      finished.push(repair.id)
    } else {
      left_out.push((repair.id, was_undone or not found.is_empty()))
    }
  }

  left_out.retain(((id, _)) => not finished.has(id))
  for_a_part = left_out.filter(each => not each.1).map(each => each.0)
  (fates, for_a_part, left_out.filter(each => each.1).map(each => each.0))
}

// Returns each phone's fate before any second try, and the repairs that are dropped, each with
// whether it was undone for a limit.
pub fn plain_first_tries(
  crate: Crate,
  repairs: [OldRepair],
  limits: Limits,
) -> (List<Fate>, List<(OldRepair, Bool)>) {
  var fates = List.filled(crate.phones.size, Fate.shelve), dropped = List<(OldRepair, Bool)>()
  for repair in repairs {
    match after_repair(crate, fates, repair, :first) {
      some(next) if is_within(crate, next, limits) => fates = next
      some(_) => dropped.push((repair, true))
      none => dropped.push((repair, false))
    }
  }

  (fates, dropped)
}

fn is_within(crate: Crate, fates: [Fate], limits: Limits) -> Bool {
  var minutes = 0, grosze = 0
  for at, fate in fates {
    model = crate.phones[at].model
    if fate is :strip(taken) {
      minutes += model.open_minutes + taken.keys().sum(part => model.parts[part].remove_minutes)
    }

    if fate is :sell(sources) and not sources.is_empty() {
      minutes += model.open_minutes + model.close_minutes
      for part, source in sources {
        minutes += model.parts[part].remove_minutes + model.parts[part].fit_minutes
        if source is :spare(spare) { grosze += crate.workshop.spares[spare].price.units }
      }
    }
  }

  not exceeds(limits, minutes, grosze)
}

fn position_of(crate: Crate, id: Str) -> Size {
  crate.phones.find_where(phone => phone.id == id) else panic("the repairs name the crate's phones")
}

fn after_repair(
  crate: Crate,
  take fates: List<Fate>,
  repair: OldRepair,
  attempt: Attempt,
) -> List<Fate>? {
  at = position_of(crate, repair.id)
  phone = crate.phones[at]
  if fates[at] is not :shelve { return none }

  var sources = Map<Text, Source>(), parts = phone.model.parts.keys()
  if attempt is :second_inside_out { parts.reverse() }
  for part in parts {
    if not is_lost(phone, part, phone.model.parts.size) { continue }

    var donors = List<Size>()
    if repair.donors.get(part) is some(id) { donors.push(position_of(crate, id)) }
    for donor, fate in fates {
      if attempt is not :first and fate is :strip(_) { donors.push(donor) }
    }

    offers = donors
      .filter(
        donor => donor != at and phone.model.accepts.has((part, crate.phones[donor].model.name))
      )
      .filter_map(donor => (donor, try after_giving(crate.phones[donor], fates[donor], part, at)))
    if offers.first() is some((donor, stripped)) {
      fates[donor] = stripped
      sources[part] = :donor(donor)
    } else {
      sources[part] = :spare(try cheapest_in_stock(crate, fates, phone, part))
    }
  }

  fates[at] = :sell(sources)
  fates
}

fn after_giving(donor: Phone, fate: Fate, part: Text, receiver: Size) -> Fate? {
  var taken = match fate {
    :shelve => Map<Text, Size>()
    :strip(already) => copy already
    :sell(_) => return none
  }

  if not can_give(donor, taken.keys(), part) { return none }
  taken[part] = receiver
  :strip(taken)
}

fn cheapest_in_stock(crate: Crate, fates: [Fate], phone: Phone, part: Text) -> Size? {
  spares = crate.workshop.spares
  var cheapest: Size? = none
  for at, spare in spares {
    bought = fates.count(fate => fate is :sell(sources) and sources.values().has(:spare(at)))
    fits = spare.part == part and phone.model.accepts.has((part, spare.model))
    is_beaten = cheapest is some(best) and spares[best].price <= spare.price
    if fits and spare.stock != bought and not is_beaten { cheapest = at }
  }

  cheapest
}
