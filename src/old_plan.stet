// The old module's plan, as it would turn out at the bench. That module doesn't know that parts get
// destroyed, so its repairs may lack some, and costing them as written would count broken phones as
// sold.
import ./crate { Crate }
import ./draft { Draft }
import ./legacy { Handset, OldRepair }
import ./plan { Source }

pub data OldPlan {
  draft: Draft,
  dropped: List<Text>,  // The ids of the phones whose repairs can't be finished.
}

pub data UnknownPhone { id: Text }

// The crate, as the old module takes it.
pub fn handsets(crate: Crate) -> List<Handset> {
  crate.phones.map(phone => Handset { id: phone.id, model: phone.model.name, broken: phone.broken })
}

// Makes the repairs in order, from the donors that they name. A part that can't be had that way is
// bought, and if it can't be bought either, its repair is dropped at no cost.
pub fn OldPlan.replay(crate: Frozen<Crate>, repairs: [OldRepair]) -> OldPlan {
  var positions = Map<Text, Size>()
  for at, phone in crate.phones { positions[phone.id] = at }

  var draft = Draft(crate), dropped = List<Text>()
  for repair in repairs {
    var donors = Map<Text, Source>()
    for part, id in repair.donors {
      donors[part] = :donor(positions.get(id) else fail UnknownPhone { id })
    }

    phone = positions.get(repair.id) else fail UnknownPhone { id: repair.id }
    is_finished = draft.repair(phone, (now, need) => match donors.get(now.part_name(need)) {
      some(donor) if now.cost(need, donor) is not none => donor
      else => now.cheapest_spare(need)
    })

    if not is_finished { dropped.push(repair.id) }
  }

  OldPlan { draft, dropped }
}
