// What a plan earns, as NOTES.md defines it: phone by phone, in exact grosze. Only claims use these
// definitions. They call none of the code that they judge, so that one slip can't change both.
import ./limits { Limits }
import ./plan { Fate, Plan, Source }
import ./workshop { Model, Spare }

pub spec fn profit(plan: Plan) -> Int { sales(plan) - spares(plan) - labor(plan) }

// Reaching a limit exactly is allowed.
pub spec fn is_within(plan: Plan, limits: Limits) -> Bool {
  (if limits.minutes is some(limit) { minutes(plan) <= limit.count })
    and (if limits.cash is some(limit) { spares(plan) <= limit.amount.units })
}

// A shelved phone earns nothing, and nor does what's left of a donor.
pub spec fn sales(plan: Plan) -> Int {
  range_list(0, plan.fates.size).sum(at => sale(plan.crate.phones[at].model, plan.fates[at]))
}

pub spec fn sale(model: Model, fate: Fate) -> Int {
  if fate is :sell(_) { model.price.units } else { 0 }
}

// Each new part that's fitted is paid for, and no other.
pub spec fn spares(plan: Plan) -> Int {
  plan.fates.sum(fate => spent_on_phone(plan.crate.workshop.spares, fate))
}

pub spec fn spent_on_phone(offered: [Spare], fate: Fate) -> Int {
  :sell(sources) = fate else return 0
  sources.entry_list().sum(entry => spent_on_part(offered, entry.value))
}

pub spec fn spent_on_part(offered: [Spare], source: Source) -> Int {
  if source is :spare(at) and at < offered.size { offered[at].price.units } else { 0 }
}

// It's rounded once for the whole plan, to the nearest grosz, and a half goes up.
pub spec fn labor(plan: Plan) -> Int {
  (plan.crate.workshop.hourly_rate.units * minutes(plan) + 30) / 60
}

pub spec fn minutes(plan: Plan) -> Int {
  range_list(0, plan.fates.size).sum(at => minutes_on(plan.crate.phones[at].model, plan.fates[at]))
}

pub spec fn minutes_on(model: Model, fate: Fate) -> Int {
  claim result >= 0

  match fate {
    :shelve => 0
    :strip(taken) => model.open_minutes + removing(model, taken.keys())
    :sell(sources) if sources.is_empty() => 0
    :sell(sources) => model.open_minutes
      + removing(model, sources.keys())
      + fitting(model, sources.keys())
      + model.close_minutes
  }
}

spec fn removing(model: Model, names: [Text]) -> Int {
  names.sum(name => if model.parts.get(name) is some(part) { part.remove_minutes } else { 0 })
}

spec fn fitting(model: Model, names: [Text]) -> Int {
  names.sum(name => if model.parts.get(name) is some(part) { part.fit_minutes } else { 0 })
}
