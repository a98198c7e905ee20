// A plan that's being worked on. Repairs can be added and canceled quickly, since parts and models
// are numbered here, and the profit and the cost are kept up to date.
import ./accounts { repair_minutes }
import ./crate { Crate, Phone }
import ./limits { Cost, Limits }
import ./lists { positions_where }
import ./plan { Fate, Plan, Source }
import ./workshop { Model, Workshop, Zloty }

// Money in sixtieths of a grosz, so that a minute's labor is exact.
pub type Worth = Int

pub fn worth_of(amount: Zloty) -> Worth { amount.units * 60 }
fn labor_for(minutes: Int, workshop: Workshop) -> Worth { workshop.hourly_rate.units * minutes }

// One part of one model. Its number is its position in the model's parts.
data Slot {
  name: Text,
  remove_minutes: Int,
  clashes: List<Size>,       // A donor that gives any of these can't also give this one.
  donor_slots: List<Size?>,  // For each model, its slot whose part fits here.
  spares: List<Size>,        // Those that fit here, cheapest first.
}

fn slots_of(model: Model, workshop: Workshop) -> List<Slot> {
  names = model.parts.keys()
  spares = workshop.spares
  model.parts.map((name, part) => Slot {
    name,
    remove_minutes: part.remove_minutes,
    clashes: positions_where(names, other => {
      other == name or part.destroys.has(other) or model.parts[other].destroys.has(name)
    }),
    donor_slots: workshop.models.map((_, donor) => {
      if model.is_fitted_by(name, donor.name) { donor.parts.keys().find(name) } else { none }
    }),
    spares: positions_where(
      spares,
      spare => spare.part == name and model.is_fitted_by(name, spare.model),
    ).sorted_by(at => spares[at].price),
  })
}

data Gift { slot: Size, receiver: Size }

// One phone of the crate. It never has both sources and gifts.
data Unit {
  model: Size,
  open_minutes: Int,
  // For each slot, whether its part works and comes out whole. None of a kept phone's may be taken.
  is_reusable: List<Bool>,
  needs: List<Size>,  // The slots that a repair has to fill.
  price: Zloty,
  repair_cost: Cost,              // This leaves out the cost of getting the parts.
  sources: List<Source>? = none,  // If it's to be sold, a source for each need.
  gifts: List<Gift> = [],
}

fn unit_of(phone: Phone, workshop: Workshop) -> Unit {
  model = phone.model
  replaced = phone.parts_to_replace()
  Unit {
    model: workshop.models.keys().find(model.name) else panic("a phone's model is the workshop's"),
    open_minutes: model.open_minutes,
    is_reusable: model.parts.map(
      (name, part) => not phone.is_kept
        and not phone.broken.has(name)
        and not part.destroys.has(name)
    ),
    needs: positions_where(model.parts.keys(), name => replaced.has(name)),
    price: model.price,
    repair_cost: Cost { minutes: repair_minutes(model, replaced) },
  }
}

// It may exceed its limits, so whoever adds a repair has to ask `is_within_limits`.
pub type Draft {
  pub readonly crate: Frozen<Crate>,
  pub readonly limits: Limits,
  pub readonly used: Cost = Cost {},
  pub readonly profit: i128 = 0,  // A Worth, but a huge crate can take it past an Int.
  slots: List<List<Slot>>,        // For each model.
  units: List<Unit>,
  bought: List<Int>,  // For each spare.
}

// Every phone starts on the shelf.
pub fn Draft.new(take crate: Frozen<Crate>, take limits: Limits = Limits {}) -> Draft {
  workshop = crate.workshop
  Draft {
    slots: workshop.models.map((_, model) => slots_of(model, workshop)),
    units: crate.phones.map(phone => unit_of(phone, workshop)),
    bought: List.filled(workshop.spares.size, 0),
    crate,
    limits,
  }
}

pub fn Draft.is_within_limits(self) -> Bool { @limits.allow(@used) }

pub fn Draft.expense(self, cost: Cost) -> Worth {
  labor_for(cost.minutes, @crate.workshop) + worth_of(cost.spares)
}

fn Draft.pay(edit self, cost: Cost) {
  @profit -= @expense(cost)
  @used.minutes += cost.minutes
  @used.spares += cost.spares
}

fn Draft.refund(edit self, cost: Cost) {
  @pay(Cost { minutes: -cost.minutes, spares: -cost.spares })
}

// One of the parts that a phone's repair needs. They're numbered from 0, from the outside in.
pub data Need { phone: Size, number: Size }

// The order in which a repair finds its parts. It matters when two of them clash in a donor.
pub type Order = outside_in | inside_out

fn Draft.need_at(self, phone: Size, step: Size, order: Order) -> Need {
  number = match order {
    :outside_in => step
    :inside_out => @units[phone].needs.size - 1 - step
  }

  Need { phone, number }
}

fn Draft.slot(self, need: Need) -> read Slot {
  unit = @units[need.phone]
  @slots[unit.model][unit.needs[need.number]]
}

pub fn Draft.part_name(self, need: Need) -> Str { @slot(need).name }
pub fn Draft.fitting_spares(self, need: Need) -> [Size] { @slot(need).spares }

pub fn Draft.is_shelved(self, phone: Size) -> Bool {
  @units[phone].sources is none and @units[phone].gifts.is_empty()
}

pub fn Draft.is_stripped(self, phone: Size) -> Bool { not @units[phone].gifts.is_empty() }

// A phone that's sold as it is doesn't count.
pub fn Draft.is_repaired(self, phone: Size) -> Bool {
  @units[phone].sources is some(sources) and not sources.is_empty()
}

pub fn Draft.receivers(self, donor: Size) -> List<Size> {
  @units[donor].gifts.map(gift => gift.receiver)
}

// A donor is listed for each part that it gives.
pub fn Draft.donors(self, receiver: Size) -> List<Size> {
  sources = @units[receiver].sources else return []
  sources.filter_map(source => if source is :donor(donor) { donor } else { none })
}

// The names of the parts that a donor can still give.
pub fn Draft.parts_left(self, donor: Size) -> List<Text> {
  unit = @units[donor]
  var names = List<Text>()
  for number, slot in @slots[unit.model] {
    if unit.has_left(number, slot) { names.push(slot.name) }
  }

  names
}

fn Unit.has_left(self, number: Size, slot: Slot) -> Bool {
  @is_reusable[number] and not @gifts.any(gift => slot.clashes.has(gift.slot))
}

// What it would cost to get the part from there, or none if it can't be had.
pub fn Draft.cost(self, need: Need, source: Source) -> Cost? {
  match source {
    :donor(at) => {
      donor = @units[at]
      if at == need.phone or donor.sources is not none { return none }
      from = try @slot(need).donor_slots[donor.model]
      slot = @slots[donor.model][from]
      if not donor.has_left(from, slot) { return none }
      opening = if donor.gifts.is_empty() { donor.open_minutes } else { 0 }
      Cost { minutes: opening + slot.remove_minutes }
    }
    :spare(at) => {
      spare = @crate.workshop.spares[at]
      if spare.stock is some(stock) and @bought[at] >= stock { return none }
      if @slot(need).spares.has(at) { Cost { spares: spare.price } } else { none }
    }
  }
}

pub fn Draft.can_give(self, donor: Size, need: Need) -> Bool {
  @cost(need, :donor(donor)) is not none
}

pub fn Draft.cheapest_spare(self, need: Need) -> Source? {
  :spare(try @slot(need).spares.first_where(at => @cost(need, :spare(at)) is not none))
}

// Each phone that was to be sold in `earlier` still is, with the same parts from the same places.
pub spec fn Draft.keeps_repairs_of(self, earlier: Draft) -> Bool {
  identical(@crate, earlier.crate)
    and identical(@slots, earlier.slots)
    and @units.size == earlier.units.size
    and every at, unit in earlier.units {
      if unit.sources is not none { identical(@units[at], unit) }
    }
}

// Repairs a shelved phone, asking `choose` for each part. If the phone isn't shelved or a part
// can't be had, it changes nothing and returns false.
pub fn Draft.repair(
  edit self,
  phone: Size,
  choose: fn(Draft, Need) -> Source?,
  order: Order = :outside_in,
) -> Bool {
  claim @keeps_repairs_of(old self)

  if not @is_shelved(phone) { return false }

  var sources = List<Source>()
  for step in 0..@units[phone].needs.size {
    need = @need_at(phone, step, order)
    if choose(self, need) is some(source) and @reserve(need, source) {
      sources.push(source)
    } else {
      @release(phone, sources, order)
      return false
    }
  }

  if order is :inside_out { sources.reverse() }
  @units[phone].sources = sources
  @profit += worth_of(@units[phone].price)
  @pay(@units[phone].repair_cost)
  true
}

// Shelves a phone that was to be sold, and returns its sources. Any other phone is left alone.
pub fn Draft.cancel(edit self, phone: Size) -> List<Source>? {
  sources = try @units[phone].sources.take()
  @release(phone, sources, :outside_in)
  @profit -= worth_of(@units[phone].price)
  @refund(@units[phone].repair_cost)
  sources
}

fn Draft.reserve(edit self, need: Need, source: Source) -> Bool {
  cost = @cost(need, source) else return false
  @pay(cost)
  match source {
    :donor(at) => @units[at].gifts.push(@gift(need, at))
    :spare(at) => @bought[at] += 1
  }

  true
}

fn Draft.release(edit self, phone: Size, sources: [Source], order: Order) {
  for step, source in sources {
    need = @need_at(phone, step, order)
    match source {
      :donor(at) => {
        returned = @gift(need, at)
        @units[at].gifts.retain(gift => gift != returned)
      }
      :spare(at) => @bought[at] -= 1
    }

    @refund(@cost(need, source) else panic("a part that was just released can be had again"))
  }
}

fn Draft.gift(self, need: Need, donor: Size) -> Gift {
  slot = @slot(need).donor_slots[@units[donor].model] else panic("a part that has a cost fits")
  Gift { slot, receiver: need.phone }
}

pub fn Draft.plan(self) -> Plan {
  claim identical(result.crate, @crate)

  Plan.checked(@crate, @units.map(unit => unit.fate(@slots[unit.model])))
    else panic("a draft only takes parts that the rules allow")
}

fn Unit.fate(self, slots: [Slot]) -> Fate {
  if @sources is some(sources) {
    :sell(Map.of_pairs(List.filled_by(sources.size, at => (slots[@needs[at]].name, sources[at]))))
  } else if @gifts.is_empty() {
    :shelve
  } else {
    :strip(Map.of(@gifts, gift => (slots[gift.slot].name, gift.receiver)))
  }
}
