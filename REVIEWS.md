# Reviews

## 2027-01-08, at 7459d9d
One small bug. No plan broke a rule, no sum was wrong, and nothing panicked.

**Tried,** on the built program:
- About 4,400 newly drawn runs through the technician in test/, mixing workshops, limits, kept
  phones and very short searches. The instructions, both columns and the `--rest` file all matched.
- About 120 odd crates and workshops: quotes, encodings, line endings, repeated columns and keys,
  awkward ids read back from `--rest`, the same crate twice, and crates from a pipe or a link.
- `--rest` onto a link, a folder and a missing folder, with a full or closed output, and from four
  runs at once, of which just one saved its file and printed a plan.
- Up to 100,000 phones, with and without limits. The slowest run took 22 s.

The cases below use examples/workshop.json.

### Bug: a valid crate is refused because of the punctuation in an extra column
Either of these files, as a spreadsheet would save it:

    id;model;broken;uwagi (rysy, wgniecenia, zalanie, blokada, inne)
    A;Orzel X;;rysy, zalanie

    id;model;broken;uwagi
    A;Orzel X;;"rysy, wgniecenia
    bez pudełka, bez kabla
    zalany, suszony"

- **Right answer:** sell A as it is, for 1150.00 zł. README.md allows semicolons, and NOTES.md says
  that extra columns are ignored.
- **What it did:** exited with 2 and no plan, saying `id: there's no column with this name`.
- It's rare. The first also fails with 30 such rows, but works with one comma fewer in the heading.
  The second works once another row follows. A comma file with semicolons in such a note fails too.

### For the owner to decide
Each of these was seen. They may be deliberate, but could hurt a user.
1. **Comparing two runs doesn't show what keeping a phone costs in a large crate,** though README.md
   advised it. The crate that `random_crate(200, random.Random(1))` in test/shop.py writes earns
   77,543.04 zł. With `--keep P1` it earns 534.75 zł *more*, while at 5,000,000 rounds keeping P1
   costs 42.50 zł. Keeping a phone raised the profit in 6 of 16 trials with 200 phones, in 12 of 16
   with 1,000, and in none with 30. Is a warning in README.md enough?
2. **`--keep` binds the old plan too** (the open question in NOTES.md). With `A,Orzel X,board` and
   `B,Orzel X,camera`, both plans earn 1,050.00 zł. With `--keep A` the chosen plan earns 968.75 zł,
   but says that it "earns 968.75 zł more", since the old column falls to 0.
3. **A fault in an extra column is ignored, so the phone is sold broken.** Under the header
   `id,model,broken,` the row `A,Orzel X,coil,board` gets a new coil and is sold with its bad board.
   Under `id,model,broken,Broken` the row `A,Orzel X,,board` is sold as it is. So is a last row that's
   cut short after its second comma. Should a filled cell with no heading, or such a heading, be refused?
4. **Ids that look alike across alphabets count as two,** although NOTES.md says that ids are the
   same "if they look alike". With a Latin `P1` and a Cyrillic `Р1`, one sheet said to strip `P1` and
   to shelve `Р1 (Orzel X), keep whole`. Should they be refused, or the rule be worded more narrowly?
5. **A `destroys` list chains in a repair, but not in a donor.** Give the Sokol 8's port
   `"destroys": ["battery"]`, whose battery already destroys the back. A plan then takes both the
   port and the back from one donor, with no warning that the port's list may be incomplete.
6. **`--rest` carries neither stock nor `--keep`.** Two weeks in a row each bought the only Orzel X
   screen, and a phone that was kept in one week was stripped in the next. The ticket asks for the second.
7. **The `--rest` file** stays behind if the run is killed while printing, though the plan wasn't
   delivered. It also writes an id such as `=1+1` bare, which a spreadsheet may take for a formula.

## 2027-01-08, a second review, at 7ba57e5
Two small bugs, and neither gives a wrong plan. No plan broke a rule, and no sum was wrong. The code
hasn't changed since the review above, and its bug is still there.

**Tried,** where that review didn't look:
- 100 drawn workshops, each for eight weeks in a row, with each `--rest` file fed to the next run. No
  phone or part was lost or came back, and no plan earned more without one of its repairs or donors.
- The search at its default rounds, against known answers: 120 crates of up to 1,000 kept phones that
  can be solved exactly, one crate repeated up to 3,333 times, and 220 crates planned again with the
  limits set to what their plan had used. 100 of those were also shuffled, and run with their shelved
  phones kept.
- 1,000,000 phones (52 s), 5,000 spares (52 s) and 2,000 crate files.
- About 100 odd options, environments, JSON values and hand-typed crates, and signals during a search.
- In a copy of the project, an old module that has 300 more models, or that prints, stalls, crashes
  or answers nonsense.

The cases below use examples/workshop.json.

### Bug: a row that looks empty gets the whole crate refused
Each of these files ends in such a row. `\n` is a line ending.

| File | What it said |
|-|-|
| `id;model;broken\nA;Orzel X;\n; ;\n` | `a phone has no id`, with no line number |
| `id,model,broken\nA,Orzel X,\n \n` | `a row has a different number of cells than the header, on line 3` |
| `id;model;broken;uwagi\nA;Orzel X;;\n;;\n` | the same |

- **Right answer:** sell A as it is, for 1150.00 zł. NOTES.md says that empty rows below the header
  are ignored, and in other rows a cell with just a space counts as empty.
- **What it did:** exited with 2 and no plan. The first hurts most. A spreadsheet saves it when a
  cell was cleared with the space bar, and then every phone has an id, and there's nothing to see.

### Bug: if the old module's process dies, the run panics
- **Input:** a crate of 1,000,000 phones, so that there's time to kill the Python process with
  SIGKILL while it chooses donors, as a machine that's short of memory would.
- **Right answer:** exit with 1. README.md gives that for a failure of the old module, and 101 for a
  failure of the program's own checks.
- **What it did:** exited with 101 and a stack trace. It printed no plan and left no `--rest` file.
- The stand-in never dies by itself, but the real module might. In the copy, one that called
  `sys.exit`, aborted or gave a number for an id also got 101. One that raised an error got 1.

### For the owner to decide
Each of these was seen. They may be deliberate, but could hurt a user.
1. **Two stray quotes in a hand-typed note make phones vanish without a warning.** This is valid CSV
   for one phone, so A is shelved, and B and C are in neither the plan nor the `--rest` file. Without
   the quotes, the crate earns 2,549.99 zł. A `"` as a ditto mark in two rows loses a phone too. A
   spreadsheet wouldn't write either. Should a cell with a line that reads as a phone be refused?

       id,model,broken,uwagi
       A,Orzel X,board,"rysa
       B,Orzel X,camera,
       C,Orzel X Pro,,ekran 6.1"

2. **Under tight limits, the search can miss by more than README.md's trials suggest,** even with 30
   phones. The crate that `random_crate(30, random.Random(30))` in test/shop.py writes earns
   6,651.48 zł, with 890 minutes and 386 zł of spares. With `--minutes 890 --cash 386` it earns 125 zł
   less, until it has ten times the rounds. That happened in 15 of the 220 crates, at worst by 5.2%.
   Of the 120 that were solved exactly, it missed 7, at worst by 3% of what the repairs earn.
3. **The order of a model's `parts` isn't checked against its `destroys` lists.** After a JSON tool
   sorted the workshop's keys, the repair of an Orzel X Pro's port said to fit the new screen first
   and then the port, though reaching the port destroys the screen. Should that order be refused?
4. **The old module runs in a sandbox, and README.md doesn't say so** where it tells how to use
   another. In the copy, one that opened a file beside the workshop's failed with `Permission denied`.
   That matters if the real one reads its prices from a file.
5. **If an option is given twice, the last one wins without a warning.** `--minutes 100 --minutes 1000`
   planned 370 minutes, and `--rest a.csv --rest b.csv` saved only b.csv.
