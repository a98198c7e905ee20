# Notes

## Open questions
- **Where is the real Python module?** It didn't come with the spec. legacy/refurb.py is a stand-in
  that's written from the spec's description, and its models, fits and prices are made up.
- **What does the old plan earn when it can't be carried out as written?** The old module doesn't
  know that parts get destroyed. For now, each part that one of its repairs lacks is bought as the
  cheapest spare in stock. If there's none, that repair is dropped and costs nothing. A technician
  who took the missing part from a donor that's already open might do better, so the printed gain may
  be generous. In one generated crate of 1,000 phones, that cut it from 137,000 zł to 79,000 zł.
- **Which part would a technician take, if one old repair asks a donor for two and one destroys the
  other?** For now it's the outer part. With the example workshop, `A,Orzel X,back` and
  `B,Orzel X,battery+coil`, A gives its coil, no battery is on sale, and B is dropped. Taking the
  battery and buying a coil would finish B, and cut the printed gain from 977.25 zł to 138.75 zł.
- **Does a donor lose what its destroyed parts would destroy in turn?** For now it doesn't, since
  they needn't be taken out. A repair does, since it replaces them. So if a battery destroys the coil,
  and the coil the screen, one donor may give both its battery and its screen. If that screen wouldn't
  really survive, the battery's `destroys` has to list it, or a phone is sold with a broken screen.
- **What is the "cheapest handset"?** Phones are bought by the crate, so it's taken to be the one
  that would sell for least.

## Rules that must always hold
1. No part is used twice, and no more spares are bought than the supplier has.
2. A part only goes into a model that it fits.
3. A phone that's listed for sale has every required part working.
4. The chosen plan never earns less than the old one, with both costed in the same way.
5. The chosen plan never loses money at the bench, or earns less than selling only the phones that
   already work.

## Other rules
- Profit is sales, less spares and labor. It leaves out the crate's price and tax, and gives no value
  to shelved phones or to what's left of a donor.
- A phone is sold, stripped or shelved, and never two of those. A working phone may be stripped if
  that pays. Otherwise it's sold with no labor.
- However short the search, the chosen plan wouldn't earn more without any one of its repairs, or
  without one of its donors and the repairs that use it. A working donor that this frees counts as sold.
- A repair replaces each part that it destroys, and each that's destroyed in replacing those. Its
  labor is opening, removing and fitting each replaced part, and closing.
- A donor's labor is opening it once, and removing each part that's used. It loses only what those
  parts' own `destroys` list.
- Labor is rounded once for a whole plan, to the nearest grosz, and a half goes up.
- The old plan's repairs are made in its own order. So if two of them want the same part, or parts
  that destroy each other, the first gets it. Dropped repairs are listed after the profit.
- Within one old repair, parts are found from the outside in, as the workshop file lists them for
  the phone that's repaired. So if it asks one donor for two parts, and either destroys the other,
  the outer part gets the donor. The inner one is bought, or else the repair is dropped.
- Of two spares at the same price, the old plan buys the one that's listed first.
- A dropped repair leaves its donors and spares free for later ones. An old repair is also dropped
  if an earlier one has already sold or stripped its phone.
- The old plan is kept unless another earns strictly more.
- An amount is at most 1,000,000 zł and a time at most 10,000 minutes, which keeps any real crate's
  totals far from overflowing. If one ever did, the program would stop without printing a plan.
- An unknown model, part or JSON field is refused, and so is a repeated or empty id. Names have to
  match the old module's exactly. A crate's extra columns are ignored, and so are empty rows below
  its header. A second `id`, `model` or `broken` column is refused.
- Two ids count as the same if they look alike, as when they differ only in invisible characters,
  in the kind or width of a gap, or in how an accent is encoded. `p1` and `P1` are two phones.
