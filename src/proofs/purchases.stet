// The accounts add up spares by what's ordered, and their definition goes by what's fitted. Those
// are the columns and the rows of one table, so they have the same total.
part of accounts

proof fn purchases_are_what_is_fitted(plan: Plan) {
  spec offered = plan.crate.workshop.spares
  claim costing.spares(plan)
    == range_list(0, offered.size).sum(at => order_total(offered, plan.fates, at))

  prove every fate in plan.fates {
    costing.spent_on_phone(offered, fate)
      == range_list(0, offered.size).sum(at => charge(offered, fate, at))
  } by {
    if fate is :sell(sources) { one_repair_adds_up(offered, sources) }
  }

  prove every at in 0..offered.size {
    order_total(offered, plan.fates, at) == plan.fates.sum(fate => charge(offered, fate, at))
  } by {
    one_order_adds_up(offered, plan.fates, at)
  }

  sum_by_rows_or_columns(
    plan.fates,
    range_list(0, offered.size),
    (fate, at) => charge(offered, fate, at),
    fate => costing.spent_on_phone(offered, fate),
    at => order_total(offered, plan.fates, at),
  )
}

spec fn order_total(offered: [Spare], fates: [Fate], at: Int) -> Int {
  spare = offered.get(at) else return 0
  spare.price.units * fates.count(
    fate => fate is :sell(sources) and sources.get(spare.part) is some(:spare(n)) and n == at
  )
}

// What one phone adds to the order for the spare at `at`.
spec fn charge(offered: [Spare], fate: Fate, at: Int) -> Int {
  spare = offered.get(at) else return 0
  if fate is :sell(sources) and sources.get(spare.part) is some(:spare(n)) and n == at {
    spare.price.units
  } else {
    0
  }
}

proof fn one_order_adds_up(offered: [Spare], fates: [Fate], at: Int) {
  claim order_total(offered, fates, at) == fates.sum(fate => charge(offered, fate, at))
}

// What one fitted part adds to the order for the spare at `at`.
spec fn part_charge(offered: [Spare], source: Source, at: Int) -> Int {
  if source is :spare(n) and n == at { costing.spent_on_part(offered, source) } else { 0 }
}

proof fn one_repair_adds_up(offered: [Spare], sources: Map<Text, Source>) {
  require every part, source in sources {
    if source is :spare(at) { at < offered.size and offered[at].part == part }
  }

  claim costing.spent_on_phone(offered, :sell(sources))
    == range_list(0, offered.size).sum(at => charge(offered, :sell(sources), at))

  spec entries = sources.entry_list()
  spec positions = range_list(0, offered.size)

  // A fitted part is charged to at most one order.
  prove every entry in entries {
    costing.spent_on_part(offered, entry.value)
      == positions.sum(at => part_charge(offered, entry.value, at))
  } by {
    if entry.value is :spare(n) {
      sum_differs_at(positions, n, at => part_charge(offered, entry.value, at), _ => 0)
    }
  }

  // An order supplies at most one of a phone's parts: the one of its own name.
  prove every at in 0..offered.size {
    charge(offered, :sell(sources), at)
      == entries.sum(entry => part_charge(offered, entry.value, at))
  } by {
    if entries.find_where(entry => entry.key == offered[at].part) is some(n) {
      sum_differs_at(entries, n, entry => part_charge(offered, entry.value, at), _ => 0)
    }
  }

  sum_by_rows_or_columns(
    entries,
    positions,
    (entry, at) => part_charge(offered, entry.value, at),
    entry => costing.spent_on_part(offered, entry.value),
    at => charge(offered, :sell(sources), at),
  )
}
