// Steers the search when a limit binds. A repair that pays may then crowd out better ones, so each
// minute and each grosz for spares is charged a premium. A premium rises while its limit refuses
// repairs that would pay it, and falls otherwise, until only the best uses are left.
//
// None of this starts before a limit first refuses a repair. So with no limit, or one that's never
// reached, the search draws the same random numbers and finds the same plan.
import random { Rng }
import ./cooling { Countdown }
import ./draft { Draft }
import ./limits { Cost }

const refusal_share = 0.1   // A premium is steady when its limit refuses in this share of rounds.
const premium_step = 0.02   // How quickly it moves.
const least_premium = 0.01  // It rises from here, which is far too little to matter.
const max_rivals = 2        // How many repairs from anywhere in the crate a round may add.
const filling_share = 0.2   // The share of the rounds, at the end, that use up what's left over.

// Under tight limits, some rounds are bold. They take more detours, and put up with a larger loss.
const few_repairs = 8.0  // With this many repairs in the draft, half of the rounds are bold.
const bold_detour_chance = 0.4
const bold_heat = 20.0

// Each is a Worth, though it needn't be whole.
pub data Premiums { per_minute: F64 = 0.0, per_grosz: F64 = 0.0 }

pub fn Premiums.on(self, cost: Cost) -> F64 {
  @per_minute * F64(cost.minutes) + @per_grosz * F64(cost.spares.units)
}

fn Premiums.scaled(self, for_minutes: F64, for_cash: F64) -> Premiums {
  Premiums { per_minute: @per_minute * for_minutes, per_grosz: @per_grosz * for_cash }
}

// How one round goes about its work.
pub type Tactics {
  pub readonly on_parts: Premiums = Premiums {},    // For choosing where a part comes from.
  pub readonly on_repairs: Premiums = Premiums {},  // For deciding whether a repair pays.
  pub readonly on_round: Premiums = Premiums {},    // For judging the whole round.
  is_bold: Bool = false,
}

pub fn Tactics.detour_chance(self, usual: F64) -> F64 {
  if @is_bold { bold_detour_chance } else { usual }
}

// How many times as much as usual the round may lose.
pub fn Tactics.heat(self) -> F64 {
  if @is_bold { bold_heat } else { 1.0 }
}

pub type Rationing {
  learned: Premiums = Premiums {},
  lacks_time: Bool = false,
  lacks_cash: Bool = false,
  repaired: Set<Size>? = none,  // The phones that are being repaired, once rationing has started.
}

pub fn Rationing.new() -> Rationing { Rationing {} }

// Some repaired phones to plan again, since unrelated ones now compete too. In a large crate, the
// few that fit the limits would otherwise hardly ever be drawn.
pub fn Rationing.rivals(self, edit rng: Rng) -> List<Size> {
  repaired = @repaired else return []
  if repaired.is_empty() { return [] }
  List.filled_by(rng.between(0, max_rivals), _ => repaired.key_at(rng.below(repaired.size)))
}

pub fn Rationing.tactics(self, countdown: Countdown, edit rng: Rng) -> Tactics {
  repaired = @repaired else return Tactics {}

  // No single premium leads to every good plan, so each round tries its own.
  on_repairs = @learned.scaled(0.5 + rng.float(), 0.5 + rng.float())

  // With room for only a few repairs, the best plan may pay dearly for a part to save a minute.
  is_bold = rng.chance(1.0 / (1.0 + (F64(repaired.size) / few_repairs).powi(2)))
  on_parts = if is_bold {
    @learned.scaled(wild_factor(edit rng), wild_factor(edit rng))
  } else {
    on_repairs
  }

  // Time and cash that are saved earn nothing in the end.
  weight = min(1.0, countdown.fade(1.0) / filling_share)
  Tactics { on_parts, on_repairs, on_round: @learned.scaled(weight, weight), is_bold }
}

// It's usually between a fiftieth and fifty.
fn wild_factor(edit rng: Rng) -> F64 { (2.0 * rng.normal()).exp() }

// Call this for each repair that pays its premiums, while it's in the draft.
pub fn Rationing.note_demand(edit self, draft: Draft) {
  if not draft.limits.has_time_for(draft.used) { @lacks_time = true }
  if not draft.limits.has_cash_for(draft.used) { @lacks_cash = true }
}

// `group` has every phone whose repair the round may have changed.
pub fn Rationing.end_round(edit self, draft: Draft, group: [Size]) {
  if edit @repaired is some(repaired) {
    for phone in group {
      if draft.is_repaired(phone) { repaired.add(phone) } else { repaired.swap_remove(phone) }
    }
  } else if @lacks_time or @lacks_cash {
    @repaired = repaired_phones(draft)
  } else {
    return
  }

  @learned = Premiums {
    per_minute: adjusted(@learned.per_minute, @lacks_time),
    per_grosz: adjusted(@learned.per_grosz, @lacks_cash),
  }

  @lacks_time = false
  @lacks_cash = false
}

fn repaired_phones(draft: Draft) -> Set<Size> {
  var phones = Set<Size>()
  for phone in 0..draft.crate.phones.size {
    if draft.is_repaired(phone) { phones.add(phone) }
  }

  phones
}

fn adjusted(premium: F64, was_lacking: Bool) -> F64 {
  pressure = if was_lacking { 1.0 - refusal_share } else { -refusal_share }
  max(least_premium, premium * (1.0 + premium_step * pressure))
}
