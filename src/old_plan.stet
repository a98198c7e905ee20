// The old module's plan, as it would turn out at the bench. That module doesn't know that parts get
// destroyed, so its repairs may lack some, and costing them as written would count broken phones as
// sold.
import ./crate { Crate }
import ./draft { Draft, Need, Order }
import ./legacy { Handset, OldRepair }
import ./limits { Limits }
import ./open_donors { OpenDonors }
import ./plan { Source }

pub data OldPlan {
  draft: Draft,
  dropped: List<Text>,  // The ids of the phones whose repairs can't be finished for lack of a part.
  // Those of the other dropped repairs, which had an attempt undone for a limit.
  over_limit: List<Text>,
}

pub data UnknownPhone { id: Text }

// The crate, as the old module takes it.
pub fn handsets(crate: Crate) -> List<Handset> {
  crate.phones.map(phone => Handset { id: phone.id, model: phone.model.name, broken: phone.broken })
}

// An old repair, with each phone as its position in the crate.
data Repair { phone: Size, donors: Map<Text, Size> }

// How an attempt at a repair ends. Unless it's finished, the draft is left as it was.
type Outcome = finished | lacks_part | over_limit

// A repair that its first try didn't finish.
data Dropped { repair: Repair, was_over_limit: Bool }

// Makes the repairs in order, and then gives those that were dropped a second try. A repair that
// stays dropped costs nothing.
pub fn OldPlan.replay(
  crate: Frozen<Crate>,
  repairs: [OldRepair],
  limits: Limits = Limits {},
) -> OldPlan {
  claim if succeeds { identical(result.draft.crate, crate) }

  var draft = Draft(crate, limits), dropped = List<Dropped>()
  for repair in located(crate, repairs) {
    outcome = first_try(edit draft, repair)
    if outcome is not :finished {
      dropped.push(Dropped { repair, was_over_limit: outcome is :over_limit })
    }
  }

  finished = second_tries(edit draft, edit dropped)
  dropped.retain(each => not finished.has(each.repair.phone))
  OldPlan {
    draft,
    dropped: ids_of(crate, dropped.filter(each => not each.was_over_limit)),
    over_limit: ids_of(crate, dropped.filter(each => each.was_over_limit)),
  }
}

fn ids_of(crate: Crate, dropped: [Dropped]) -> List<Text> {
  dropped.map(each => crate.phones[each.repair.phone].id)
}

fn located(crate: Crate, repairs: [OldRepair]) -> List<Repair> {
  var positions = Map<Text, Size>()
  for at, phone in crate.phones { positions[phone.id] = at }

  repairs.map(repair => {
    var donors = Map<Text, Size>()
    for part, id in repair.donors {
      donors[part] = positions.get(id) else fail UnknownPhone { id }
    }

    Repair { phone: positions.get(repair.id) else fail UnknownPhone { id: repair.id }, donors }
  })
}

// The parts are found as if there were no limits, and only the whole repair is held to them.
fn attempt(
  edit draft: Draft,
  phone: Size,
  order: Order,
  choose: fn(Draft, Need) -> Source?,
) -> Outcome {
  claim draft.keeps_repairs_of(old draft)

  if not draft.repair(phone, choose, order) { return :lacks_part }
  if draft.is_within_limits() { return :finished }
  _ = draft.cancel(phone)
  :over_limit
}

// A part that its named donor can't give is bought.
fn first_try(edit draft: Draft, repair: Repair) -> Outcome {
  attempt(edit draft, repair.phone, :outside_in, (now, need) => {
    named_donor(now, need, repair) else now.cheapest_spare(need)
  })
}

// Returns the phones that are finished, and marks each repair that a limit stops.
fn second_tries(edit draft: Draft, edit dropped: List<Dropped>) -> Set<Size> {
  claim draft.keeps_repairs_of(old draft)

  var open = OpenDonors(draft), finished = Set<Size>()
  for edit each in dropped {
    for order in [Order.outside_in, Order.inside_out] {
      outcome = second_try(edit draft, each.repair, open, order)
      if outcome is :over_limit { each.was_over_limit = true }
      if outcome is :finished {
        finished.add(each.repair.phone)
        for donor in draft.donors(each.repair.phone) { open.file(draft, donor) }
        break
      }
    }
  }

  finished
}

fn second_try(edit draft: Draft, repair: Repair, open: OpenDonors, order: Order) -> Outcome {
  attempt(edit draft, repair.phone, order, (now, need) => {
    named_donor(now, need, repair)
      else open_donor(now, need, repair, open)
      else now.cheapest_spare(need)
  })
}

fn named_donor(draft: Draft, need: Need, repair: Repair) -> Source? {
  donor = try repair.donors.get(draft.part_name(need))
  if draft.can_give(donor, need) { :donor(donor) } else { none }
}

// A donor that this attempt has opened isn't filed yet, but it's one of those that the repair
// names.
fn open_donor(draft: Draft, need: Need, repair: Repair, open: OpenDonors) -> Source? {
  var able =
    repair.donors.values().filter(donor => draft.is_stripped(donor) and draft.can_give(donor, need))
  if open.first_for(draft, need) is some(donor) { able.push(donor) }
  :donor(try able.min())
}
