# donors

Chooses which broken phones in a crate to strip, and which to repair with their parts. It asks the
old Python module which parts fit, what phones sell for and which donors it would pick. Then it
searches for a better plan, weighing labor, bought spares and the parts that are destroyed in
reaching others. It prints bench instructions and both plans' profit.

## Running it
Building needs Python 3.11 or later and a C compiler. Keep the folder main.foreign beside the program.

    stet build
    tmp/main examples/workshop.json examples/crate.csv

That prints, in part:

    STRIP
      P07 (Orzel X), 35 min
        take the port for P08, at the cost of the screen

    REPAIR AND SELL
      P08 (Orzel X Pro), 115 min, 1499.99 zł
        remove the screen, which won't survive
        remove the broken port
        fit the port from P07
        fit a new Orzel X screen

    PROFIT             Old plan  Chosen plan
      Profit (zł)       1392.49      2037.99

The old plan is the old module's repairs as they'd turn out at the bench. One that's dropped for lack
of a part gets a second try after the rest, taking each part from its named donor, or else an open
donor, or else the cheapest spare, first from the outside in and then from the inside out. A
technician who worked around more of the old module's mistakes would see a smaller gain.

`--rounds N` bounds the search. The default, 500,000, takes 5 to 10 seconds for 1,000 phones, and in
three trials came within 0.7% of a search twenty times as long. Larger crates gain more from more rounds.
The plan isn't always the best possible. The same files and rounds give the same one, as long as the
old module gives the same answer. The stand-in does, but Python that loops over a set of names may not.

Only `--keep` may be given more than once. Any other option that's repeated is refused.

It exits with 1 if the old module fails, 2 for a mistake in a file or an option, 3 if the output
couldn't be written, and 101 if one of its own checks fails.

## One week at a time
    tmp/main workshop.json crate1.csv --minutes 2400 --cash 500 --rest week1.csv
    tmp/main workshop.json week1.csv crate2.csv --minutes 2400 --cash 500 --rest week2.csv

`--minutes N` limits a plan's bench minutes, and `--cash AMOUNT` what it spends on spares, from 0 to
1,000,000 zł with at most two decimals after a dot. Give either or both. A section `LIMITS` shows
what the chosen plan uses. The old plan has the same limits: a repair that would exceed one is
undone, and if it stays dropped, it's listed as left out for lack of time or cash.

On eight drawn crates of 200 phones with 2,400 minutes, the default rounds took about 5 seconds, and
came within 0.11% of a search twenty times as long. On five of them they earned just as much.

`--rest FILE` saves the shelved phones and the donors as a crate. A donor's broken parts include
those that were taken or destroyed, and one with no working part is left out as scrap. If FILE
exists, the run exits with 2, and if it can't be written, with 3. Neither prints a plan, and a run
that fails leaves no new file.

Several crate files are planned as one, in the order given. Each has its own header and separator,
and no id may repeat across them. Spare stock isn't carried, so keep the workshop file up to date.

## Keeping a phone whole
    tmp/main workshop.json crate.csv --keep P07 --keep P09

`--keep ID` says that a phone mustn't be stripped, as when its part is on the way. Give it once for
each phone, from any of the crate files. If there's no such phone, the run exits with 2 and prints no
plan. A kept phone may still be repaired and sold, or sold as it is. If it's shelved, it's marked:

    SHELVE
      P07 (Orzel X), keep whole

The old plan can't strip it either. A part that the old module wanted from it has to come from
elsewhere, or that repair is left out. So both columns may differ from those of a run without
`--keep`. To see what keeping a phone costs in a crate of a few dozen, compare the two runs' chosen
plans. With 200 phones or more, the search's own luck can move the profit by hundreds of złoty either
way, and hide that cost.

`--rest` carries it like any shelved phone, and doesn't record that it was kept, so name it again on
the next run.

## The files
**The crate** is UTF-8 CSV, with the columns `id`, `model` and `broken`. Its separator is the first of
comma, semicolon, tab and `|` with which its header has all three.

Join broken parts with `+`, as in `board+camera`, and leave the cell empty if the phone works. Below
the header, a row with nothing but white space in its cells is ignored, however many it has. Any
other row needs an id, and as many cells as the header.

Extra columns are ignored, but a crate is refused if one seems to hold more than a note. A row is
named by the line on which it starts, counting every line from 1.
- A filled cell under an empty heading is refused, and so is a second `id`, `model` or `broken`
  column, whatever its capitals. **A fault that's typed under any other heading isn't noticed,** even
  if that heading names a part, so the phone may be sold with it.
- Two stray quotes turn the rows between them into one cell. So a cell of several lines in an extra
  column is refused if the separator splits one of its lines, and a piece, trimmed, is exactly a model
  in the workshop file. **A swallowed row with a misspelled model isn't noticed,** and nor is one
  that's swallowed into an id, so that phone is left out.

**The workshop** is JSON, as in examples/workshop.json, with amounts in złoty.
- `hourly_rate` is the cost of labor.
- `models` has the minutes to open and to close each model, and its required `parts`, listed from
  the outside in. A part has the minutes to remove and to fit it, and `destroys` lists every part
  that's lost in taking it out. One that never comes out whole lists itself.
- `spares` are the parts that can be bought. Each fits wherever that `part` of that `model` does.
  With no `stock`, there are as many as are wanted.

**The old module** is legacy/refurb.py, which is built into the program. **It's a stand-in, with
made-up models and prices.** For this project, it is the old module. To use another, put it there,
adapt the calls in src/legacy.py and build again. The examples, and the tests that call Python, use
the stand-in's models.

## What's proved
The proofs are about the plan that the program works out. Reading your files and printing the plan
are only tested. A part counts as destroyed only if it's in the `destroys` list of one that's taken
out, so each list has to be complete.

**Checked on every run,** for both plans. The checks are proved to pass a plan just if it keeps these
rules. If a plan ever failed one, the program would stop without printing instructions.
- No part is used twice, no donor is also sold, and no more spares are bought than are in stock.
- A part only goes into a model that requires it and that it fits.
- A phone that's for sale has every required part working. None of them arrived broken, or is
  destroyed in reaching another, whether in that phone or in its donor.
- Each part that's taken from a donor goes into the phone that it's taken for.
- No kept phone is stripped.
- Neither plan exceeds `--minutes` or `--cash`. That your limits reach this check is only tested.

**Proved:** the search always ends. And in every run that gets as far as choosing a plan:
- Both plans' sales, spares, minutes, labor and profit are as NOTES.md defines them, to the grosz.
  Each spare that's fitted is paid for, and no other. src/costing.stet has the definitions.
- Second tries change no old repair that's already finished. It keeps the same parts from the same
  places.
- The chosen plan never earns less than the old plan, and is that plan unless it earns strictly more.
  That's the old plan as the table shows it: with its second tries, your limits and your kept phones.
- The chosen plan never loses money, or earns less than selling only the phones that already work.
- `--keep` marks the phones that it names and no others, and neither plan takes a part from them. An
  id is refused just if no phone has it. Which ids count as the same is only tested.
- The phones that are carried forward are just the shelved ones and the donors with a working part,
  in the crate's order. Each shows as working just the parts that didn't arrive broken, and weren't
  taken or destroyed. Writing them to the file is only tested.
- Reading the workshop gives each model just the price, required parts and fits that came from Python.

**Only tested:**
- *Replaying the old module's answer as a plan* (NOTES.md says how), including which second tries
  succeed and where their parts come from, and which repairs a limit drops. The replay matches a
  plain one on 2,000 generated crates with arbitrary answers, with and without limits and kept
  phones. A script also works out the old plan's column and its dropped repairs from the old module's
  own answer. Another runs 100,000 phones, half of which need a second try.
- *Printing.* That script follows the printed instructions part by part. It checks each line,
  including who a part is for, each phone's minutes and `keep whole`, and every row of the table. It
  runs in 100 generated workshops, with and without limits and kept phones, and in the example one
  with up to 20,000 phones.
- *The file for what's left.* That script compares it with what remains on its bench. Awkward ids
  read back unchanged in 3,000 generated crates. Other tests have it exist already, or fail each
  step of saving it, or the printing.
- *Input:* reading the crates and the limits, reading the workshop's rate, times, spares and
  destroyed parts, and calling Python. Thousands of generated crate files, with each separator and
  with notes and blank rows, are read as just their phones. With a second column, a filled cell under
  an empty heading or two stray quotes in an extra column, they're refused. A script gets the same
  plan for 100,000 phones with and without notes and blank rows.
- *How good the search is.* It earns as much as trying every plan on 1,000 generated crates of up to
  seven phones, on 1,100 under limits, and on 500 with kept phones. On 1,000 more, with and without
  limits and kept phones, even a very short search shelves no working phone, and keeps no repair or
  donor that loses money.
- *That a run doesn't stop early,* as it would if a plan failed a check or a total overflowed.
