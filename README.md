# donors

A refurbisher buys broken phones by the crate, and repairs some of them with parts from the rest. A
phone that's stripped for its parts is a *donor*. This program chooses which phones to strip and
which to repair, and prints instructions for the technician at the bench.

The shop used to leave that choice to a Python module, called *the old module* here, which always
sacrifices the cheapest handset first. The program still asks it which parts fit which models, what
phones sell for and which donors it would pick. Its picks make *the old plan*. The program then
searches for a better one, *the chosen plan*, weighing labor, bought spares and the parts that are
destroyed in reaching others. It prints the profit of both.

## Planning a crate
You need Stet, Python 3.11 or later and a C compiler. Run these in the project's folder:

    stet build
    tmp/main examples/workshop.json examples/crate.csv

The first file describes the workshop, and the second lists the phones. The program says what to buy,
strip, repair, sell and shelve. These are some of the lines that it prints:

    STRIP
      P07 (Orzel X), 35 min
        take the port for P08, at the cost of the screen

    REPAIR AND SELL
      P08 (Orzel X Pro), 115 min, 1499.99 zł
        remove the screen, which won't survive
        remove the broken port
        fit the port from P07
        fit a new Orzel X screen

    PROFIT             Old plan  Chosen plan
      Profit (zł)       1392.49      2037.99

If you move the program, keep the folder main.foreign beside it.

## The files
### The crate
A crate is a UTF-8 CSV file with the columns `id`, `model` and `broken`, and a row for each phone:

    id,model,broken
    P03,Wrobel 4,board+camera
    P04,Wrobel 3,

Join broken parts with `+`, and leave the cell empty if the phone works. The separator is the first
of comma, semicolon, tab and `|` with which the header has all three columns. Below the header, a row
with nothing but white space in its cells is ignored, however many it has. Any other row needs an id
of its own, and as many cells as the header.

Extra columns are ignored, but a crate is refused if one seems to hold more than a note. A message
names a row by the line on which it starts, counting every line from 1.
- A filled cell under an empty heading is refused, and so is a second `id`, `model` or `broken`
  column, whatever its capitals. **A fault that's typed under any other heading isn't noticed,** even
  if that heading names a part, so the phone may be sold with it.
- Two stray quotes turn the rows between them into one cell. So a cell of several lines in an extra
  column is refused if the separator splits one of its lines, and a piece, trimmed, is exactly a model
  in the workshop file. **A swallowed row with a misspelled model isn't noticed,** and nor is one
  that's swallowed into an id, so that phone is left out.

### The workshop
The workshop is a JSON file like examples/workshop.json, with amounts in złoty.
- `hourly_rate` is the cost of labor.
- `models` has the minutes to open and to close each model, and its required `parts`. A part has the
  minutes to remove and to fit it, and `destroys` lists every part that's lost in taking it out. One
  that never comes out whole lists itself.
- `spares` are the parts that can be bought. Each fits wherever that `part` of that `model` does. If
  it has no `stock`, there are as many as are wanted.

List a model's `parts` from the outside in, since they give the order of the steps in the
instructions. **That order isn't checked, so don't let any tool sort those keys.**

### The old module
The old module is legacy/refurb.py, which is built into the program. **It's a stand-in, with made-up
models and prices.** For this project it is the old module, and the examples and tests use its models.
To use another, put it there, adapt the calls in src/legacy.py and build again. It runs in a sandbox
and can't open your files, so it can't read its prices from one.

## Planning one week at a time
This plans a week with 200 minutes at the bench and 500 zł for spares, and saves what's left. It then
plans the next week for those phones and a new crate:

    tmp/main examples/workshop.json examples/crate.csv \
      --minutes 200 --cash 500 --rest tmp/week1.csv
    tmp/main examples/workshop.json tmp/week1.csv examples/next_crate.csv \
      --minutes 200 --cash 500 --rest tmp/week2.csv

`--minutes N` limits a plan's bench minutes. `--cash AMOUNT` limits what it spends on spares, and is
from 0 to 1,000,000 zł, with at most two decimals after a dot. You can give either or both. They bind
both plans, and a section called `LIMITS` shows what the chosen plan uses.

`--rest FILE` saves the chosen plan's shelved phones and donors as a crate, in their old order. A
donor's broken parts include those that were taken or destroyed, and a donor with no working part is
left out as scrap. If FILE exists or can't be written, no plan is printed, so remove the two files
before you run the example again. A run that fails leaves no new file.

Several crate files are planned as one, in the order given. Each has its own header and separator,
and no id may repeat across them. The stock of spares isn't carried from week to week, so keep the
workshop file up to date.

## Keeping a phone whole
`--keep ID` says that a phone mustn't be stripped, as when its part is on the way:

    tmp/main examples/workshop.json examples/crate.csv --keep P07 --keep P09

Give it once for each phone, from any of the crate files. If there's no such phone, no plan is
printed. A kept phone may still be repaired and sold, or sold as it is. It's marked only if it's shelved:

    SHELVE
      P07 (Orzel X), keep whole

The old plan can't strip it either, so both profits may differ from those of a run without `--keep`.
To see what keeping a phone costs in a crate of a few dozen, compare the two runs' chosen plans. With
200 phones or more, the search's own luck can move the profit by hundreds of złoty either way, and
hide that cost.

`--rest` carries a kept phone like any other, and doesn't record that it was kept, so name it again
on the next run.

## When a run fails
| Exit code | Cause |
|-|-|
| 1 | The old module raised an exception, or its plan uses a phone that isn't in the crate. |
| 2 | A file or an option has a mistake, or the file for `--rest` exists. Repeating any option but `--keep` is a mistake. |
| 3 | The plan or the file for `--rest` couldn't be written. |
| 101 | The old module's process died, exited or answered with a wrong type, or one of the program's own checks failed. |

## How the old plan is costed
The old module doesn't know that parts get destroyed, so some of its repairs can't be made as written.
The old plan is those repairs as they'd turn out at the bench. A part that the named donor can't give
is bought. A repair that still lacks a part, or that would exceed a limit, is dropped.

After the rest, each dropped repair gets a *second try*, in which it may also take parts from donors
that are already being stripped. One that fails again is listed after the profit, as left out for lack
of a part, or of time or cash. NOTES.md has the exact rules. A technician who worked around more of
the old module's mistakes would see a smaller gain than the program prints.

## How good the chosen plan is
The chosen plan isn't always the best possible. `--rounds N` says how many changes the search tries,
and larger crates gain more from more rounds. These figures are for the default of 500,000:
- A crate of 1,000 phones takes 5 to 10 seconds. In three trials, the plan came within 0.7% of a
  search twenty times as long.
- Eight random crates of 200 phones, limited to 2,400 minutes, took about 5 seconds each. They came
  within 0.11% of a search twenty times as long, and five of them earned just as much.
- **Under tight limits, the search can miss even with 30 phones.** When 220 crates were planned again
  with limits set to just what their plans had used, 15 earned less, by up to 5.2%.

The same files and rounds give the same plan, as long as the old module gives the same answer. The
stand-in does, but Python that loops over a set of names may not.

## What's proved, and what's only tested
`stet prove` runs the proofs, and `stet test --scripts` runs the tests. The proofs are about the plan
that the program works out. Reading your files and printing the plan are only tested. A part counts as
destroyed only if it's in the `destroys` list of one that's taken out, so each list has to be complete.

### Checked on every run
Both plans are checked against these rules, and the checks are proved to pass a plan just if it keeps
them. If a plan ever failed one, the program would stop without printing instructions.
- No part is used twice, no donor is also sold, and no more spares are bought than are in stock.
- A part only goes into a model that requires it and that it fits.
- A phone that's for sale has every required part working. None of them arrived broken, or is
  destroyed in reaching another, whether in that phone or in its donor.
- Each part that's taken from a donor goes into the phone that it's taken for.
- No kept phone is stripped.
- Neither plan exceeds `--minutes` or `--cash`. That your limits reach this check is only tested.

### Proved
The search always ends. The rest of these hold in every run that gets as far as choosing a plan.
- Both plans' sales, spares, minutes, labor and profit are as NOTES.md defines them, to the grosz.
  Each spare that's fitted is paid for, and no other. src/costing.stet has the definitions.
- Second tries change no old repair that's already finished. It keeps the same parts from the same
  places.
- The chosen plan never earns less than the old plan, and is that plan unless it earns strictly more.
  That's the old plan as the table shows it, with its second tries, your limits and your kept phones.
- The chosen plan never loses money, or earns less than selling only the phones that already work.
- `--keep` marks the phones that it names and no others, and neither plan takes a part from them. An
  id is refused just if no phone has it. Which ids count as the same is only tested.
- The phones that are carried forward are just the shelved ones and the donors with a working part,
  in the crate's order. Each shows as working just the parts that didn't arrive broken, and weren't
  taken or destroyed. Writing them to the file is only tested.
- Reading the workshop gives each model just the price, required parts and fits that came from Python.

### Only tested
- **Turning the old module's answer into the old plan is only tested.** That includes which second
  tries succeed, where their parts come from and which repairs a limit drops. The result matches a
  slow, plain version on 2,000 generated crates with arbitrary answers, with and without limits and
  kept phones. Scripts also work out the old plan's figures and its dropped repairs from the old
  module's own answer, and one runs 100,000 phones, half of which need a second try.
- **Printing is only tested.** Two scripts follow the printed instructions part by part. They check
  each line, including who a part is for, each phone's minutes and `keep whole`, and every row of the
  table. One uses 100 generated workshops, with and without limits and kept phones, and the other uses
  the example workshop with up to 20,000 phones.
- **Saving what's left is only tested.** Those two scripts compare the file with what remains after
  following the instructions. Awkward ids read back unchanged in 3,000 generated crates. In other
  tests the file exists already, or a step of saving or printing fails.
- **Input is only tested.** That covers the crates, the limits, the workshop's rate, times, spares
  and destroyed parts, and calling Python. Thousands of generated crate files, with each separator and
  with notes and blank rows, are read as just their phones. They're refused if they have a second
  column of a needed name, a filled cell under an empty heading or two stray quotes in an extra column.
  A script gets the same plan for 100,000 phones with and without notes and blank rows.
- **The quality of the search is only tested.** It earns as much as trying every plan on 1,000
  generated crates of up to seven phones, on 1,100 under limits, and on 500 with kept phones. On 1,000
  more, with and without limits and kept phones, even a very short search shelves no working phone,
  and keeps no repair or donor that loses money.
- **It's only tested that a run doesn't stop early,** as it would if a plan failed a check or a total
  overflowed.
