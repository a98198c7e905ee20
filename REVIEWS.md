# Reviews

## 2027-01-08, at 7459d9d
One small bug. No plan broke a rule, no sum was wrong, and nothing panicked.

**Tried,** on the built program:
- About 4,400 newly drawn runs through the technician in test/, mixing workshops, limits, kept
  phones and very short searches. The instructions, both columns and the `--rest` file all matched.
- About 120 odd crates and workshops: quotes, encodings, line endings, repeated columns and keys,
  awkward ids read back from `--rest`, the same crate twice, and crates from a pipe or a link.
- `--rest` onto a link, a folder and a missing folder, with a full or closed output, and from four
  runs at once, of which just one saved its file and printed a plan.
- Up to 100,000 phones, with and without limits. The slowest run took 22 s.

The cases below use examples/workshop.json.

### Bug: a valid crate is refused because of the punctuation in an extra column
Either of these files, as a spreadsheet would save it:

    id;model;broken;uwagi (rysy, wgniecenia, zalanie, blokada, inne)
    A;Orzel X;;rysy, zalanie

    id;model;broken;uwagi
    A;Orzel X;;"rysy, wgniecenia
    bez pudełka, bez kabla
    zalany, suszony"

- **Right answer:** sell A as it is, for 1150.00 zł. README.md allows semicolons, and NOTES.md says
  that extra columns are ignored.
- **What it did:** exited with 2 and no plan, saying `id: there's no column with this name`.
- It's rare. The first also fails with 30 such rows, but works with one comma fewer in the heading.
  The second works once another row follows. A comma file with semicolons in such a note fails too.

### For the owner to decide
Each of these was seen. They may be deliberate, but could hurt a user.
1. **Comparing two runs doesn't show what keeping a phone costs in a large crate,** though README.md
   advised it. The crate that `random_crate(200, random.Random(1))` in test/shop.py writes earns
   77,543.04 zł. With `--keep P1` it earns 534.75 zł *more*, while at 5,000,000 rounds keeping P1
   costs 42.50 zł. Keeping a phone raised the profit in 6 of 16 trials with 200 phones, in 12 of 16
   with 1,000, and in none with 30. Is a warning in README.md enough?
2. **`--keep` binds the old plan too** (the open question in NOTES.md). With `A,Orzel X,board` and
   `B,Orzel X,camera`, both plans earn 1,050.00 zł. With `--keep A` the chosen plan earns 968.75 zł,
   but says that it "earns 968.75 zł more", since the old column falls to 0.
3. **A fault in an extra column is ignored, so the phone is sold broken.** Under the header
   `id,model,broken,` the row `A,Orzel X,coil,board` gets a new coil and is sold with its bad board.
   Under `id,model,broken,Broken` the row `A,Orzel X,,board` is sold as it is. So is a last row that's
   cut short after its second comma. Should a filled cell with no heading, or such a heading, be refused?
4. **Ids that look alike across alphabets count as two,** although NOTES.md says that ids are the
   same "if they look alike". With a Latin `P1` and a Cyrillic `Р1`, one sheet said to strip `P1` and
   to shelve `Р1 (Orzel X), keep whole`. Should they be refused, or the rule be worded more narrowly?
5. **A `destroys` list chains in a repair, but not in a donor.** Give the Sokol 8's port
   `"destroys": ["battery"]`, whose battery already destroys the back. A plan then takes both the
   port and the back from one donor, with no warning that the port's list may be incomplete.
6. **`--rest` carries neither stock nor `--keep`.** Two weeks in a row each bought the only Orzel X
   screen, and a phone that was kept in one week was stripped in the next. The ticket asks for the second.
7. **The `--rest` file** stays behind if the run is killed while printing, though the plan wasn't
   delivered. It also writes an id such as `=1+1` bare, which a spreadsheet may take for a formula.
