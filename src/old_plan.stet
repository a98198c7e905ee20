// The old module's plan, as it would turn out at the bench. That module doesn't know that parts get
// destroyed, so its repairs may lack some, and costing them as written would count broken phones as
// sold.
import ./crate { Crate }
import ./draft { Draft, Need, Order }
import ./legacy { Handset, OldRepair }
import ./open_donors { OpenDonors }
import ./plan { Source }

pub data OldPlan {
  draft: Draft,
  dropped: List<Text>,  // The ids of the phones whose repairs can't be finished.
}

pub data UnknownPhone { id: Text }

// The crate, as the old module takes it.
pub fn handsets(crate: Crate) -> List<Handset> {
  crate.phones.map(phone => Handset { id: phone.id, model: phone.model.name, broken: phone.broken })
}

// An old repair, with each phone as its position in the crate.
data Repair { phone: Size, donors: Map<Text, Size> }

// Makes the repairs in order, and then gives those that were dropped a second try. A repair that
// stays dropped costs nothing.
pub fn OldPlan.replay(crate: Frozen<Crate>, repairs: [OldRepair]) -> OldPlan {
  var draft = Draft(crate)
  dropped = located(crate, repairs).filter(repair => not first_try(edit draft, repair))
  finished = second_tries(edit draft, dropped)
  left_out = dropped.filter(repair => not finished.has(repair.phone))
  OldPlan { draft, dropped: left_out.map(repair => crate.phones[repair.phone].id) }
}

fn located(crate: Crate, repairs: [OldRepair]) -> List<Repair> {
  var positions = Map<Text, Size>()
  for at, phone in crate.phones { positions[phone.id] = at }

  repairs.map(repair => {
    var donors = Map<Text, Size>()
    for part, id in repair.donors {
      donors[part] = positions.get(id) else fail UnknownPhone { id }
    }

    Repair { phone: positions.get(repair.id) else fail UnknownPhone { id: repair.id }, donors }
  })
}

// A part that its named donor can't give is bought.
fn first_try(edit draft: Draft, repair: Repair) -> Bool {
  draft.repair(repair.phone, (now, need) => {
    named_donor(now, need, repair) else now.cheapest_spare(need)
  })
}

// Returns the phones that are finished.
fn second_tries(edit draft: Draft, dropped: [Repair]) -> Set<Size> {
  claim draft.keeps_repairs_of(old draft)

  var open = OpenDonors(draft), finished = Set<Size>()
  for repair in dropped {
    if attempt(edit draft, repair, open, :outside_in)
        or attempt(edit draft, repair, open, :inside_out) {
      finished.add(repair.phone)
      for donor in draft.donors(repair.phone) { open.file(draft, donor) }
    }
  }

  finished
}

fn attempt(edit draft: Draft, repair: Repair, open: OpenDonors, order: Order) -> Bool {
  draft.repair(repair.phone, (now, need) => {
    named_donor(now, need, repair)
      else open_donor(now, need, repair, open)
      else now.cheapest_spare(need)
  }, order)
}

fn named_donor(draft: Draft, need: Need, repair: Repair) -> Source? {
  donor = try repair.donors.get(draft.part_name(need))
  if draft.can_give(donor, need) { :donor(donor) } else { none }
}

// A donor that this attempt has opened isn't filed yet, but it's one of those that the repair
// names.
fn open_donor(draft: Draft, need: Need, repair: Repair, open: OpenDonors) -> Source? {
  var able =
    repair.donors.values().filter(donor => draft.is_stripped(donor) and draft.can_give(donor, need))
  if open.first_for(draft, need) is some(donor) { able.push(donor) }
  :donor(try able.min())
}
