# Notes

## Rules that must always hold
They hold with any limits and kept phones, and however short the search.

1. No part is used twice, and no more spares are bought than the supplier has.
2. A part only goes into a model that it fits.
3. A phone that's listed for sale has every required part working.
4. The chosen plan never earns less than the old one, second tries included, with both costed in
   the same way.
5. The chosen plan never loses money at the bench, or earns less than selling only the phones that
   already work.
6. A second try keeps rules 1 to 3, and changes no old repair that's already finished: that one
   still gets the same parts from the same places.
7. Neither plan exceeds a limit on bench minutes or on cash for spares, both as the table counts
   them. Reaching one exactly is allowed.
8. What's carried forward is exactly what's left: no sold phone, no taken or destroyed part shown as
   working, and no working part lost. Its file reads back as the same phones.
9. The file for what's left never replaces one that exists, and a run that fails leaves no new file.
10. Neither plan takes a part from a kept phone.
11. Extra columns, the choice of separator and rows that look empty never change the plan for the
    same phones. An extra column can only get a crate refused, for the reasons that README.md gives.

## Other rules
These are the ones that neither SPEC.md nor README.md gives.

### What a plan earns
- A phone is sold, stripped or shelved, and never two of those. A working phone may be stripped if
  that pays. Otherwise it's sold with no labor.
- Profit is sales, less spares and labor. It leaves out the crate's price and tax, and gives no value
  to shelved phones or to what's left of a donor. Labor is rounded once for a whole plan, to the
  nearest grosz, and a half goes up.
- A repair replaces each part that it destroys, and each that's destroyed in replacing those. Its
  labor is opening, removing and fitting each replaced part, and closing.
- A donor's labor is opening it once, and removing each part that's used. It loses only what those
  parts' own `destroys` list. Loss doesn't chain there, since a destroyed part stays in the donor.
- However short the search, the chosen plan wouldn't earn more without any one of its repairs, or
  without one of its donors and the repairs that use it. A working donor that this frees counts as sold.

### The old plan
- The "cheapest handset" is the one that would sell for least.
- **Tries.** Each of the old module's repairs gets a first try, in its order, so the first to want a
  part gets it. Then each dropped one gets a second try, in the same order. A first try is one attempt,
  from the outside in. A second try is one from the outside in and, if that fails, one from the inside
  out. A phone that's already sold or stripped gets no attempt. A finished repair stays, even at a loss.
- **Parts.** An attempt finds its parts one at a time, as if there were no limits, going by the order
  in which the workshop file lists them for the phone that's repaired. So of two that clash in a donor,
  the one that's sought first gets that donor. Each comes from the first of these that can give it:
  1. the donor that's named for that part, unless it's kept, which the old module isn't told;
  2. on a second try, the first open donor in the crate's order, which is one that gives a part to a
     finished repair, or has given one earlier in this attempt;
  3. the cheapest spare in stock, or the first listed of two at the same price.
- **Failing.** An attempt is undone if a part can't be had, or if it finds them all but the plan so
  far would then exceed a limit. It then costs nothing, opens no donor and buys no spare.
- **Listing.** A repair that stays dropped is listed after the profit. If any of its attempts was
  undone for a limit, that's in the last list, for lack of time or cash, and otherwise it's for lack of
  a part. Two requests for one phone are each judged by their own attempts, but a phone that a second
  try finishes isn't listed at all.

### Input
- A limit is written in plain digits, with no sign, exponent or separator. An amount's dot needs a
  digit on both sides, and `1.500` is refused for its third decimal. Minutes have no upper bound.
- In the workshop, an amount is at most 1,000,000 zł and a time at most 10,000 minutes, which keeps any
  real crate's totals far from overflowing. If one ever did, the program would stop without a plan.
- An unknown model, part or JSON field is refused. Names have to match the old module's exactly.
- Two ids are the same if they differ only in invisible characters, in which control character they
  have, in the space around them, in the kind or width of a gap, or in how an accent is encoded. `p1`
  and `P1` are two phones, and so are a Latin and a Cyrillic `P1`. That goes for repeated ids and for
  `--keep`, which doesn't split its value at commas, and reports the first id that names no phone.
- In telling whether a row, a heading or a cell under an empty heading is empty, white space includes
  no-break and zero-width spaces, and line breaks. Above the header, a line has to be wholly empty.
- The headings `id`, `model` and `broken` have to be in small letters. A second such column is refused
  whatever the white space around its heading.
- An extra column's heading is checked for swallowed rows like any of its cells. A cell has several
  lines if it holds a line break, even as its last character.
- A message about a misplaced quote gives the line of that quote, which may be after its row's first.

### What's left
- A shelved phone is carried even if nothing in it works. Next time, a carried phone is an ordinary
  one, and opening it is paid for again.
- The file has commas and LF line endings. Its ids are written just as they were read, so one that
  starts with `=` isn't marked as text for a spreadsheet.
- It's saved before the plan is printed, and removed again if printing fails. A run that's killed
  while it prints leaves the whole file behind.
