// What a plan earns. It's worked out from the fates alone, whoever proposed them.
part proofs/purchases

import ./costing
import ./plan { Fate, Plan, Source, times_bought }
import ./workshop { Model, Spare, Zloty }

pub data Accounts { sales: Zloty, spares: Zloty, minutes: Int, labor: Zloty }

// The crate's own price is left out, since no plan changes it.
pub fn Accounts.profit(self) -> Zloty { @sales - @spares - @labor }

pub fn Accounts.of(plan: Plan) -> Accounts {
  claim result.sales.units == costing.sales(plan)
  claim result.spares.units == costing.spares(plan) by { purchases_are_what_is_fitted(plan) }
  claim result.minutes == costing.minutes(plan)
  claim result.labor.units == costing.labor(plan)

  workshop = plan.crate.workshop
  var sales: Zloty = 0, spares: Zloty = 0, minutes = 0
  for at, fate in plan.fates {
    model = plan.crate.phones[at].model
    if fate is :sell(_) { sales += model.price }
    minutes += bench_minutes(model, fate)
  }

  for at, spare in workshop.spares {
    invariant spares.units
      == range_list(0, at).sum(each => order_total(workshop.spares, plan.fates, each))

    spares += spare.price * times_bought(plan.fates, spare.part, at)
  }

  labor = workshop.hourly_rate.mul_div(minutes, 60, :half_up)
    else panic("the ranges of Price and Minutes keep the labor in range")
  Accounts { sales, spares, minutes, labor }
}

// A donor isn't closed again.
pub fn bench_minutes(model: Model, fate: Fate) -> Int {
  claim result == costing.minutes_on(model, fate)

  match fate {
    :shelve => 0
    :strip(taken) => model.open_minutes + taken.keys().sum(part => model.parts[part].remove_minutes)
    :sell(sources) => repair_minutes(model, sources.keys())
  }
}

// A phone that needs nothing isn't opened.
pub fn repair_minutes(model: Model, replaced: [Text]) -> Int {
  if replaced.is_empty() { return 0 }
  swaps = replaced.sum(part => model.parts[part].remove_minutes + model.parts[part].fit_minutes)
  model.open_minutes + swaps + model.close_minutes
}
