// What's left of a crate once a plan has been carried out, for planning the next week.
import ./crate { Phone }
import ./plan { Fate, Plan }

// The shelved phones and the donors, in the crate's order.
pub fn leftovers(plan: Plan) -> List<Phone> {
  var left = List<Phone>()
  for at, fate in plan.fates {
    if leftover(plan.crate.phones[at], fate) is some(phone) { left.push(phone) }
  }

  left
}

// Returns none for a phone that's sold, and for a donor that's scrap.
fn leftover(phone: Phone, fate: Fate) -> Phone? {
  match fate {
    :sell(_) => none
    :shelve => after_taking(phone, [])
    :strip(taken) => {
      donor = after_taking(phone, taken.keys())
      if donor.model.parts.all((part, _) => donor.broken.has(part)) { none } else { donor }
    }
  }
}

// Its broken parts go from the outside in. Loss doesn't chain, since a destroyed part stays in.
fn after_taking(phone: Phone, taken: [Text]) -> Phone {
  parts = phone.model.parts
  broken = parts.keys().filter(name => {
    phone.broken.has(name) or taken.any(each => each == name or parts[each].destroys.has(name))
  })

  Phone { ..phone, broken }
}
