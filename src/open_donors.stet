// The donors that give parts to a draft's finished repairs. They're filed by the parts that they
// have left, so that a large crate isn't searched for each part.
import sorted { SortedSet }
import ./draft { Draft, Need }

// Each key is a part's name and the donors' model, as in a model's `accepts`.
pub type OpenDonors { by_part: Map<(Text, Text), SortedSet<Size>> }

pub fn OpenDonors.new(draft: Draft) -> OpenDonors {
  var open = OpenDonors { by_part: Map() }
  for phone in 0..draft.crate.phones.size {
    if draft.is_stripped(phone) { open.file(draft, phone) }
  }

  open
}

// Call this for each donor of a repair, once that repair is finished.
pub fn OpenDonors.file(edit self, draft: Draft, donor: Size) {
  model = draft.crate.phones[donor].model
  left = draft.parts_left(donor)
  for part, _ in model.parts {
    edit donors = @by_part.get_or_insert_by((part, model.name), () => SortedSet<Size>())
    _ = if left.has(part) { donors.add(donor) } else { donors.remove(donor) }
  }
}

// The first of them in the crate that can give this part. It only has to pass over those that the
// repair under way has taken from.
pub fn OpenDonors.first_for(self, draft: Draft, need: Need) -> Size? {
  firsts = draft.crate.phones[need.phone].model.accepts.filter_map(fit => {
    if fit.0 != draft.part_name(need) { return none }
    donors = try @by_part.get(fit)
    donors.iter().first_where(donor => draft.can_give(donor, need))
  })

  firsts.min()
}
