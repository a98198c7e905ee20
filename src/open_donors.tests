import random
import ./plan { Source }
import ./random_crates { random_crate }

// Repairs phones from any donors at all, so that they're opened in no particular order.
test "the first open donor is the one that a search of the whole crate finds" {
  seed = each(0..300)
  size = 30
  var draft = Draft(random_crate(seed, size)), rng = random.stream(seed, 1)
  var open = OpenDonors(draft)
  for _ in 0..60 {
    before = copy draft
    phone = rng.below(size)
    _ = draft.repair(phone, (now, need) => {
      able =
        List.filled_by(size, at => at).filter(donor => now.cost(need, :donor(donor)) is not none)
      first = able.first_where(donor => before.is_stripped(donor))
      expect open.first_for(now, need) == first
      expect OpenDonors(before).first_for(now, need) == first
      Source.donor(try rng.choice(able))
    })

    for donor in 0..size {
      if draft.receivers(donor).has(phone) { open.file(draft, donor) }
    }
  }
}
