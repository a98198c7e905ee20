# Notes

## Open questions
- **Where is the real Python module?** It didn't come with the spec. legacy/refurb.py is a stand-in
  that's written from the spec's description, and its models, fits and prices are made up.
- **What does the old plan earn when it can't be carried out as written?** The old module doesn't
  know that parts get destroyed. For now, each part that one of its repairs lacks is bought as the
  cheapest spare in stock. If there's none, that repair is dropped and costs nothing.
- **What is the "cheapest handset"?** Phones are bought by the crate, so it's taken to be the one
  that would sell for least.

## Rules that must always hold
1. No part is used twice, and no more spares are bought than the supplier has.
2. A part only goes into a model that it fits.
3. A phone that's listed for sale has every required part working.
4. The chosen plan never earns less than the old one, with both costed in the same way.
5. The chosen plan never loses money at the bench.
