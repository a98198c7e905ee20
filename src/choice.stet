// Decides which plan goes to the bench. It goes by each plan's own accounts, so nothing here relies
// on the search or on a draft's running profit.
import ./accounts { Accounts }
import ./costing
import ./crate { Crate }
import ./draft { Draft }
import ./limits { Cost, Limits }
import ./plan { Fate, Plan }
import ./search

pub type CostedPlan { pub readonly plan: Plan, pub readonly accounts: Accounts }
  claim @accounts == Accounts.of(@plan)
  claim @accounts.profit().units == costing.profit(@plan)
  claim @accounts.minutes == costing.minutes(@plan)
    and @accounts.spares.units == costing.spares(@plan)

fn costed(take plan: Plan) -> CostedPlan { CostedPlan { accounts: Accounts.of(plan), plan } }

pub type Choice {
  pub readonly former: CostedPlan,
  pub readonly chosen: CostedPlan,
  pub readonly limits: Limits,
}
  // The accounts agree, by the claims of CostedPlan.
  claim costing.profit(@chosen.plan) >= max(costing.profit(@former.plan), 0)
  claim costing.is_within(@former.plan, @limits) and costing.is_within(@chosen.plan, @limits)

pub fn choose(old_draft: Draft, rounds: Size) -> Choice {
  claim identical(result.former.plan, old_draft.plan())
  claim identical(result.chosen.plan.crate, old_draft.crate)
  claim identical(result.limits, old_draft.limits)
  claim identical(result.chosen.plan, result.former.plan)
    or costing.profit(result.chosen.plan) > costing.profit(result.former.plan)

  // The shop would never do better to sell the phones that work and leave the rest alone.
  claim costing.profit(result.chosen.plan) >= sales_without_repairs(old_draft.crate)

  former = costed(old_draft.plan())
  found = costed(search.improve(old_draft, rounds).plan())
  chosen = better(better(former, without_repairs(old_draft.crate)), found)
  if not (is_within(former, old_draft.limits) and is_within(chosen, old_draft.limits)) {
    panic("a repair is only kept if it's within the limits")
  }

  Choice { former, chosen, limits: old_draft.limits }
}

fn is_within(costed_plan: CostedPlan, limits: Limits) -> Bool {
  claim result == costing.is_within(costed_plan.plan, limits)

  limits.allow(Cost { minutes: costed_plan.accounts.minutes, spares: costed_plan.accounts.spares })
}

spec fn sales_without_repairs(crate: Crate) -> Int {
  crate.phones.sum(phone => if phone.broken.is_empty() { phone.model.price.units } else { 0 })
}

// A tie goes to the first.
fn better(take first: CostedPlan, take second: CostedPlan) -> CostedPlan {
  if second.accounts.profit() > first.accounts.profit() { second } else { first }
}

// Sells the phones that work already. A short search may not get this far from a losing old plan.
fn without_repairs(crate: Frozen<Crate>) -> CostedPlan {
  claim costing.profit(result.plan) == sales_without_repairs(crate)

  fates = crate.phones.map(phone => {
    if phone.broken.is_empty() { Fate.sell(Map()) } else { Fate.shelve }
  })

  costed(Plan.checked(crate, fates) else panic("a phone with nothing broken can be sold"))
}
