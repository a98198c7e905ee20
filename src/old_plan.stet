// The old module's plan, as it would turn out at the bench. That module doesn't know that parts get
// destroyed, so its repairs may lack some, and costing them as written would count broken phones as
// sold.
import ./crate { Crate }
import ./draft { Draft, Need, Order }
import ./legacy { Handset, OldRepair }
import ./limits { Limits }
import ./open_donors { OpenDonors }
import ./plan { Source }

// One of the old module's repairs, with each phone as its position in the crate.
data Request { phone: Size, donors: Map<Text, Size> }

// Why an attempt at a repair is undone.
pub type Lack = part | time_or_cash

// A request that isn't finished. It lacks time or cash if any of its attempts did.
data Dropped { request: Request, lack: Lack }

pub type OldPlan { pub readonly draft: Draft, dropped: List<Dropped> }

pub data UnknownPhone { id: Text }

// The crate, as the old module takes it.
pub fn handsets(crate: Crate) -> List<Handset> {
  crate.phones.map(phone => Handset { id: phone.id, model: phone.model.name, broken: phone.broken })
}

// Makes the repairs in order, and then gives those that were dropped a second try. A repair that
// stays dropped costs nothing.
pub fn OldPlan.replay(
  crate: Frozen<Crate>,
  repairs: [OldRepair],
  limits: Limits = Limits {},
) -> OldPlan {
  claim if succeeds { identical(result.draft.crate, crate) }

  var draft = Draft(crate, limits), dropped = List<Dropped>()
  for request in located(crate, repairs) {
    if first_try(edit draft, request) is some(lack) { dropped.push(Dropped { request, lack }) }
  }

  second_tries(edit draft, edit dropped)
  OldPlan { draft, dropped }
}

// The ids of the phones whose repairs stay dropped for this reason, in the old module's order.
pub fn OldPlan.left_out_for(self, lack: Lack) -> List<Text> {
  @dropped.filter(each => each.lack == lack).map(each => @draft.crate.phones[each.request.phone].id)
}

fn located(crate: Crate, repairs: [OldRepair]) -> List<Request> {
  var positions = Map<Text, Size>()
  for at, phone in crate.phones { positions[phone.id] = at }

  repairs.map(repair => {
    var donors = Map<Text, Size>()
    for part, id in repair.donors {
      donors[part] = positions.get(id) else fail UnknownPhone { id }
    }

    Request { phone: positions.get(repair.id) else fail UnknownPhone { id: repair.id }, donors }
  })
}

// The parts are found as if there were no limits, and only the whole repair is held to them.
// Returns none if the repair is finished. Otherwise the draft is left as it was.
fn attempt(
  edit draft: Draft,
  phone: Size,
  order: Order,
  choose: fn(Draft, Need) -> Source?,
) -> Lack? {
  claim draft.keeps_repairs_of(old draft)

  if not draft.repair(phone, choose, order) { return :part }
  if draft.is_within_limits() { return none }
  _ = draft.cancel(phone)
  :time_or_cash
}

// A part that its named donor can't give is bought.
fn first_try(edit draft: Draft, request: Request) -> Lack? {
  attempt(edit draft, request.phone, :outside_in, (now, need) => {
    named_donor(now, need, request) else now.cheapest_spare(need)
  })
}

// Leaves in `dropped` just the requests whose phones no second try finishes.
fn second_tries(edit draft: Draft, edit dropped: List<Dropped>) {
  claim draft.keeps_repairs_of(old draft)

  var open = OpenDonors(draft), finished = Set<Size>()
  for edit each in dropped {
    for order in [Order.outside_in, Order.inside_out] {
      lack = second_try(edit draft, each.request, open, order)
      if lack is some(:time_or_cash) { each.lack = :time_or_cash }
      if lack is none {
        finished.add(each.request.phone)
        for donor in draft.donors(each.request.phone) { open.file(draft, donor) }
        break
      }
    }
  }

  dropped.retain(each => not finished.has(each.request.phone))
}

fn second_try(edit draft: Draft, request: Request, open: OpenDonors, order: Order) -> Lack? {
  attempt(edit draft, request.phone, order, (now, need) => {
    named_donor(now, need, request)
      else open_donor(now, need, request, open)
      else now.cheapest_spare(need)
  })
}

fn named_donor(draft: Draft, need: Need, request: Request) -> Source? {
  donor = try request.donors.get(draft.part_name(need))
  if draft.can_give(donor, need) { :donor(donor) } else { none }
}

// A donor that this attempt has opened isn't filed yet, but it's one of those that the request
// names.
fn open_donor(draft: Draft, need: Need, request: Request, open: OpenDonors) -> Source? {
  var able = request.donors.values()
    .filter(donor => draft.is_stripped(donor) and draft.can_give(donor, need))
  if open.first_for(draft, need) is some(donor) { able.push(donor) }
  :donor(try able.min())
}
