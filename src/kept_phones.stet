// Finds the phones that --keep names. A draft then takes no part from them.
import ./crate { Crate, Phone }
import ./phone_id { appearance, is_same_id }
import ./workshop { Mistake }

// Marks the phones that these ids name as kept.
pub fn mark_kept(edit crate: Crate, ids: [Text]) {
  claim succeeds == every id in ids {
    any phone in old crate.phones { is_same_id(id, phone.id) }
  }

  claim identical(crate.workshop, old crate.workshop) and crate.phones.size == old crate.phones.size
  claim if succeeds {
    every at, phone in old crate.phones {
      is_named = any id in ids { is_same_id(id, phone.id) }
      identical(crate.phones[at], Phone { ..phone, is_kept: phone.is_kept or is_named })
    }
  }

  // Comparing ids takes a while in a large crate.
  if ids.is_empty() { return }

  listed = crate.phones.map(phone => appearance(phone.id))
  known = Set.of(listed)
  if ids.first_where(id => not known.has(appearance(id))) is some(unknown) {
    fail Mistake { message: "there's no phone \"{unknown}\" to keep" }
  }

  wanted = Set.of(ids.map(id => appearance(id)))
  for at, id in listed {
    if wanted.has(id) { crate.phones[at].is_kept = true }
  }
}
