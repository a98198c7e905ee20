// What happens to each phone in a crate. Anything may propose fates, but they only become a Plan
// by passing the check here, which is proved to pass just those that keep the rules below.
import ./crate { Crate, Phone }

// Where a part comes from: a position among the crate's phones, or among the workshop's spares.
pub type Source = donor(Size) | spare(Size)

pub type Fate =
  | shelve
  | strip(Map<Text, Size>)   // Each part that's taken out, with the phone that gets it.
  | sell(Map<Text, Source>)  // Each part that's replaced first.

pub type Plan { pub readonly crate: Frozen<Crate>, pub readonly fates: List<Fate> }
  claim @fates.size == @crate.phones.size
  claim uses_donor_parts_once(@fates) and stays_within_stock(@crate, @fates)
  claim every_part_fits(@crate, @fates)
  claim sells_only_working_phones(@crate, @fates)
  claim takes_only_what_is_fitted(@fates) and replaces_only_required_parts(@crate, @fates)
  claim strips_no_kept_phone(@crate, @fates)

// A donor's part goes into one phone, and the donor isn't sold as if it still had it.
spec fn uses_donor_parts_once(fates: [Fate]) -> Bool {
  every at, fate in fates {
    if fate is :sell(sources) {
      every part, source in sources {
        if source is :donor(donor) {
          donor < fates.size and fates[donor] is :strip(_) and every other, other_fate in fates {
            if other_fate is :sell(others) and others.get(part) == source { other == at }
          }
        }
      }
    }
  }
}

spec fn stays_within_stock(crate: Crate, fates: [Fate]) -> Bool {
  every at, spare in crate.workshop.spares {
    if spare.stock is some(stock) {
      fates.count(fate => fate is :sell(sources) and sources.get(spare.part) == :spare(at)) <= stock
    }
  }
}

spec fn every_part_fits(crate: Crate, fates: [Fate]) -> Bool {
  every at, phone in crate.phones {
    if fates.get(at) is some(:sell(sources)) {
      every part, source in sources {
        match source {
          :donor(from) => crate.phones.get(from) is some(donor)
            and phone.model.accepts.has((part, donor.model.name))
          :spare(from) => crate.workshop.spares.get(from) is some(spare)
            and spare.part == part
            and phone.model.accepts.has((part, spare.model))
        }
      }
    }
  }
}

spec fn sells_only_working_phones(crate: Crate, fates: [Fate]) -> Bool {
  every at, phone in crate.phones {
    if fates.get(at) is some(:sell(sources)) {
      every part, _ in phone.model.parts {
        match sources.get(part) {
          none => still_works(phone, part, sources)
          some(:donor(from)) => crate.phones.get(from) is some(donor)
            and fates.get(from) is some(:strip(taken))
            and taken.has(part)
            and still_works(donor, part, taken)
          some(:spare(_)) => true
        }
      }
    }
  }
}

// The part arrived working, and isn't destroyed in reaching any that's removed from this phone.
pub spec fn still_works<T>(phone: Phone, part: Text, removed: Map<Text, T>) -> Bool {
  phone.model.parts.has(part)
    and not phone.broken.has(part)
    and every name, reached in phone.model.parts {
      if removed.has(name) { not reached.destroys.has(part) }
    }
}

// Each part that's taken from a donor goes into the phone that it's taken for.
spec fn takes_only_what_is_fitted(fates: [Fate]) -> Bool {
  every at, fate in fates {
    if fate is :strip(taken) {
      every part, receiver in taken {
        fates.get(receiver) is some(:sell(sources))
          and sources.get(part) is some(:donor(from))
          and from == at
      }
    }
  }
}

spec fn replaces_only_required_parts(crate: Crate, fates: [Fate]) -> Bool {
  every at, phone in crate.phones {
    if fates.get(at) is some(:sell(sources)) {
      every part, _ in sources { phone.model.parts.has(part) }
    }
  }
}

spec fn strips_no_kept_phone(crate: Crate, fates: [Fate]) -> Bool {
  every at, phone in crate.phones {
    if fates.get(at) is some(:strip(_)) { not phone.is_kept }
  }
}

spec fn keeps_the_rules(crate: Crate, fates: [Fate]) -> Bool {
  fates.size == crate.phones.size
    and uses_donor_parts_once(fates)
    and stays_within_stock(crate, fates)
    and every_part_fits(crate, fates)
    and sells_only_working_phones(crate, fates)
    and takes_only_what_is_fitted(fates)
    and replaces_only_required_parts(crate, fates)
    and strips_no_kept_phone(crate, fates)
}

// Returns none if the fates break a rule.
pub fn Plan.checked(take crate: Frozen<Crate>, take fates: List<Fate>) -> Plan? {
  claim if keeps_the_rules(old crate, old fates) { result is not none }
  claim if result is some(plan) {
    identical(plan.crate, old crate) and identical(plan.fates, old fates)
  }

  if fates.size != crate.phones.size { return none }

  for at, fate in fates {
    is_sound = match fate {
      :shelve => true
      :strip(taken) => not crate.phones[at].is_kept and can_strip(crate, fates, at, taken)
      :sell(sources) => can_sell(crate, fates, at, sources)
    }

    if not is_sound { return none }
  }

  for at, spare in crate.workshop.spares {
    if spare.stock is some(stock) and times_bought(fates, spare.part, at) > stock { return none }
  }

  Plan { crate, fates }
}

fn can_strip(crate: Crate, fates: [Fate], donor: Size, taken: Map<Text, Size>) -> Bool {
  taken.all((part, receiver) => {
    survives(crate.phones[donor], part, taken)
      and fates.get(receiver) is some(:sell(sources))
      and sources.get(part) == :donor(donor)
  })
}

fn can_sell(crate: Crate, fates: [Fate], at: Size, sources: Map<Text, Source>) -> Bool {
  phone = crate.phones[at]
  phone.model.parts.all((part, _) => sources.has(part) or survives(phone, part, sources))
    and sources.all((part, source) => {
      phone.model.parts.has(part) and can_supply(crate, fates, at, part, source)
    })
}

fn can_supply(crate: Crate, fates: [Fate], receiver: Size, part: Text, source: Source) -> Bool {
  model = crate.phones[receiver].model
  match source {
    :donor(donor) => fates.get(donor) is some(:strip(taken))
      and taken.get(part) == receiver
      and model.is_fitted_by(part, crate.phones[donor].model.name)
    :spare(at) => crate.workshop.spares.get(at) is some(spare)
      and spare.part == part
      and model.is_fitted_by(part, spare.model)
  }
}

fn survives<T>(phone: Phone, part: Text, removed: Map<Text, T>) -> Bool {
  phone.model.parts.has(part)
    and not phone.broken.has(part)
    and not phone.model.parts.any((name, each) => removed.has(name) and each.destroys.has(part))
}

pub fn times_bought(fates: [Fate], part: Text, spare: Size) -> Int {
  fates.count(fate => fate is :sell(sources) and sources.get(part) == :spare(spare))
}
