// The most that a small crate can earn, found by trying every plan. This is written from the rules,
// and calls none of the program's code.
import ./crate { Crate, Phone }
import ./limits { Limits }
import ./plan { Source }

data Fitting { phone: Size, part: Text, source: Source }

pub fn best_profit_in_grosze(crate: Crate, limits: Limits = Limits {}) -> Int {
  var best = 0
  for subset in 0..(1 << crate.phones.size) {
    is_sold = List.filled_by(crate.phones.size, at => ((subset >> at) & 1) == 1)
    var gaps = List<(Size, Text)>()
    for at, phone in crate.phones {
      for part, _ in phone.model.parts {
        if is_sold[at] and is_lost(phone, part, phone.model.parts.size) { gaps.push((at, part)) }
      }
    }

    if best_filling(crate, limits, is_sold, gaps, []) is some(profit) { best = max(best, profit) }
  }

  best
}

pub fn is_lost(phone: Phone, part: Text, depth: Int) -> Bool {
  if phone.broken.has(part) { return true }
  depth > 0
    and phone.model.parts.any(
      (name, each) => each.destroys.has(part) and is_lost(phone, name, depth - 1)
    )
}

fn best_filling(
  crate: Crate,
  limits: Limits,
  is_sold: [Bool],
  gaps: [(Size, Text)],
  done: List<Fitting>,
) -> Int? {
  (phone, part) = gaps.first() else return profit_of(crate, limits, is_sold, done)
  accepts = crate.phones[phone].model.accepts

  var sources = List<Source>()
  for at, donor in crate.phones {
    taken = done.filter(each => each.source == :donor(at)).map(each => each.part)
    if not is_sold[at] and accepts.has((part, donor.model.name)) and can_give(donor, taken, part) {
      sources.push(:donor(at))
    }
  }

  for at, spare in crate.workshop.spares {
    is_sold_out = spare.stock == done.count(each => each.source == :spare(at))
    if spare.part == part and accepts.has((part, spare.model)) and not is_sold_out {
      sources.push(:spare(at))
    }
  }

  sources
    .filter_map(
      source => best_filling(
        crate,
        limits,
        is_sold,
        gaps[1..],
        done + [Fitting { phone, part, source }],
      )
    )
    .max()
}

pub fn can_give(donor: Phone, taken: List<Text>, part: Text) -> Bool {
  if donor.is_kept { return false }
  if taken.has(part) or donor.broken.has(part) or not donor.model.parts.has(part) { return false }
  wanted = taken + [part]
  wanted.all(reached => wanted.all(each => not donor.model.parts[reached].destroys.has(each)))
}

pub fn exceeds(limits: Limits, minutes: Int, grosze: Int) -> Bool {
  (limits.minutes is some(time) and minutes > time.count)
    or (limits.cash is some(cash) and grosze > cash.amount.units)
}

// Returns none if the plan exceeds a limit.
fn profit_of(crate: Crate, limits: Limits, is_sold: [Bool], fittings: [Fitting]) -> Int? {
  var grosze = 0, spent = 0, minutes = 0
  for at, phone in crate.phones {
    if is_sold[at] { grosze += phone.model.price.units }
    if fittings.any(each => each.phone == at) {
      minutes += phone.model.open_minutes + phone.model.close_minutes
    }

    if fittings.any(each => each.source == :donor(at)) { minutes += phone.model.open_minutes }
  }

  for fitting in fittings {
    own = crate.phones[fitting.phone].model.parts[fitting.part]
    minutes += own.remove_minutes + own.fit_minutes
    match fitting.source {
      :donor(at) => minutes += crate.phones[at].model.parts[fitting.part].remove_minutes
      :spare(at) => spent += crate.workshop.spares[at].price.units
    }
  }

  if exceeds(limits, minutes, spent) { return none }
  grosze - spent - (minutes * crate.workshop.hourly_rate.units + 30) / 60
}
