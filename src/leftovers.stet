// What's left of a crate once a plan has been carried out, for planning the next week.
import ./crate { Phone }
import ./plan { Fate, Plan, still_works }

// The part is still in the shop, in this phone, and works.
spec fn is_left_in(phone: Phone, fate: Fate, part: Text) -> Bool {
  match fate {
    :sell(_) => false
    :shelve => not phone.broken.has(part)
    :strip(taken) => not taken.has(part) and still_works(phone, part, taken)
  }
}

spec fn is_carried(phone: Phone, fate: Fate) -> Bool {
  fate is :shelve or any part, _ in phone.model.parts { is_left_in(phone, fate, part) }
}

// It's the same phone, and shows as working just the parts that are left in it.
spec fn is_what_is_left(carried: Phone, phone: Phone, fate: Fate) -> Bool {
  carried.id == phone.id
    and identical(carried.model, phone.model)
    and every part, _ in phone.model.parts {
      carried.broken.has(part) != is_left_in(phone, fate, part)
    }
}

spec fn carried_before(plan: Plan, end: Int) -> [Int] {
  range_list(0, end)
    .filter(at => 0 <= at < plan.fates.size and is_carried(plan.crate.phones[at], plan.fates[at]))
}

// The shelved phones and the donors, in the crate's order.
pub fn leftovers(plan: Plan) -> List<Phone> {
  spec positions = carried_before(plan, plan.fates.size)
  claim result.size == positions.size
  claim every number, at in positions {
    is_what_is_left(result[number], plan.crate.phones[at], plan.fates[at])
  }

  // A part that leaves the shop in a sold phone is never offered again.
  claim every number, at in positions {
    every fate in plan.fates {
      if fate is :sell(sources) {
        every part, source in sources {
          if source is :donor(donor) and donor == at { result[number].broken.has(part) }
        }
      }
    }
  }

  var left = List<Phone>()
  for at, fate in plan.fates {
    if leftover(plan.crate.phones[at], fate) is some(phone) { left.push(phone) }
  }

  left
}

// Returns none for a phone that's sold, and for a donor that's scrap.
fn leftover(phone: Phone, fate: Fate) -> Phone? {
  claim (result is not none) == is_carried(phone, fate)
  claim if result is some(carried) { is_what_is_left(carried, phone, fate) }

  match fate {
    :sell(_) => none
    :shelve => after_taking(phone, [])
    :strip(taken) => {
      donor = after_taking(phone, taken.keys())
      if donor.model.parts.all((part, _) => donor.broken.has(part)) { none } else { donor }
    }
  }
}

// Its broken parts go from the outside in. Loss doesn't chain, since a destroyed part stays in.
fn after_taking(phone: Phone, taken: [Text]) -> Phone {
  parts = phone.model.parts
  broken = parts.keys().filter(name => {
    phone.broken.has(name) or taken.any(each => each == name or parts[each].destroys.has(name))
  })

  Phone { ..phone, broken }
}
