# Notes

## Open questions
None.

## Rules that must always hold
1. No part is used twice, and no more spares are bought than the supplier has.
2. A part only goes into a model that it fits.
3. A phone that's listed for sale has every required part working.
4. The chosen plan never earns less than the old one, second tries included, with both costed in
   the same way.
5. The chosen plan never loses money at the bench, or earns less than selling only the phones that
   already work.
6. A second try keeps rules 1 to 3, and changes no old repair that's already finished: that one
   still gets the same parts from the same places.
7. Neither plan exceeds a limit on bench minutes or on cash for spares, both as the table counts
   them. Reaching one exactly is allowed. All of the other rules hold under limits.
8. What's carried forward is exactly what's left: no sold phone, no taken or destroyed part shown as
   working, and no working part lost.
9. The file for what's left never replaces one that exists, and a run that fails leaves no new file.
10. The bench instructions never take a part from a kept phone, however short the search. All of the
    other rules hold with kept phones.
11. Extra columns, the choice of separator and rows that look empty never change the plan for the
    same phones. An extra column can only get a crate refused, for the reasons that README.md gives.
12. The file for what's left reads back as the same phones.

## Other rules
- The stand-in, legacy/refurb.py, is the old module for this project. Both file formats stay.
- The "cheapest handset" is the one that would sell for least.
- Profit is sales, less spares and labor. It leaves out the crate's price and tax, and gives no value
  to shelved phones or to what's left of a donor.
- A phone is sold, stripped or shelved, and never two of those. A working phone may be stripped if
  that pays. Otherwise it's sold with no labor.
- However short the search, the chosen plan wouldn't earn more without any one of its repairs, or
  without one of its donors and the repairs that use it. A working donor that this frees counts as sold.
- A repair replaces each part that it destroys, and each that's destroyed in replacing those. Its
  labor is opening, removing and fitting each replaced part, and closing.
- A donor's labor is opening it once, and removing each part that's used. It loses only what those
  parts' own `destroys` list. Loss doesn't chain there, since a destroyed part stays in the donor.
- Labor is rounded once for a whole plan, to the nearest grosz, and a half goes up.
- The old plan's repairs are first made in its own order. So if two of them want the same part, or
  parts that destroy each other, the first gets it.
- On that first try, parts are found from the outside in, as the workshop file lists them for the
  phone that's repaired. Each comes from the donor that's named for it, or else is the cheapest spare
  in stock. So if a repair asks one donor for two parts, and either destroys the other, the outer
  part gets the donor. The inner one is bought, or else the repair is dropped.
- Of two spares at the same price, the old plan buys the one that's listed first.
- A dropped repair costs nothing, and leaves its donors and spares free for later ones. An old repair
  is also dropped if an earlier one has already sold or stripped its phone.
- After the last old repair, each dropped one gets a second try, once, in the old module's order. A
  phone that's been sold or stripped by then gets none.
- A second try finds its parts one at a time, from the outside in. Each comes from the first of these
  that can give it: the donor that's named for that part, an open donor in the crate's order, or the
  cheapest spare in stock.
- A donor is open if it gives a part to a finished repair, or has given one earlier in the same
  attempt. No other phone is opened, unless the old module named it for that part.
- If a part can't be had, the attempt is undone, and leaves no donor open and no spare bought. It's
  made once more from the inside out. If that fails too, it's undone and the repair stays dropped.
- A second try that succeeds is kept even if it loses money, and is costed like any other repair.
- Dropped repairs are listed after the profit. A phone that a second try finishes isn't listed, even
  if the old module asked for its repair twice.
- Under limits, each of the old plan's attempts finds its parts as if there were none. If it finds
  them all, but the plan so far would then exceed a limit, it's undone like one that lacks a part.
- An old repair that stays dropped, and had any attempt undone for a limit, is listed only under
  `LEFT OUT OF THE OLD PLAN, FOR LACK OF TIME OR CASH`, which comes last. If the old module asked
  for a phone twice, each request is judged by its own attempts.
- A limit is written in plain digits, with no sign, exponent or separator. An amount's dot needs a
  digit on both sides, and at most two after it, so `1.500` is refused. Minutes have no upper bound.
- A kept phone gives no part in the old plan either. The old module isn't told of it, and if it names
  it as a donor, that's like naming one that can't give the part. A repair that stays dropped for
  that is listed for lack of a part.
- The old plan is kept unless another earns strictly more.
- An amount is at most 1,000,000 zł and a time at most 10,000 minutes, which keeps any real crate's
  totals far from overflowing. If one ever did, the program would stop without printing a plan.
- An unknown model, part or JSON field is refused, and so is a repeated or empty id. Names have to
  match the old module's exactly.
- In telling whether a row, a heading or a cell under an empty heading is empty, white space includes
  no-break and zero-width spaces, and line breaks. Above the header, a line has to be wholly empty.
- A message about a misplaced quote gives the line of that quote, which may be after its row's first.
- A second `id`, `model` or `broken` column is refused whatever its capitals, or the white space
  around its heading. The one that's needed still has to be in small letters.
- An extra column's heading is checked for swallowed rows like any of its cells. A cell has several
  lines if it holds a line break, even as its last character.
- Two ids count as the same if they look alike, as when they differ only in invisible characters,
  in the kind or width of a gap, or in how an accent is encoded. `p1` and `P1` are two phones.
- Several crate files are one crate, in the order given. An id can't repeat across them either.
- `--keep` finds its phone by that same test of ids, and doesn't split its value at commas. If several
  ids name no phone, the first is reported.
- A kept phone may be repaired and sold, sold as it is, or shelved. Only its line under `SHELVE` says
  that it's kept. The file for what's left doesn't, so it has to be named again on the next run.
- What's left is the chosen plan's shelved phones and donors, in the crate's order. A donor with no
  working part is scrap, and isn't listed. A shelved phone is listed even if nothing in it works.
- The file for what's left has commas and LF line endings. Its ids are written just as they were
  read, so one that starts with `=` isn't marked as text for a spreadsheet.
- That file is saved before the plan is printed, and removed again if printing fails. A run that's
  killed while it prints leaves the whole file behind.
- A carried phone is an ordinary broken phone, and opening it is paid for again. Spare stock comes
  from the workshop file each time.
