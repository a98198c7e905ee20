#!/usr/bin/env python3
"""Follows the built program's printed instructions, part by part, as a technician would.

The proofs stop at the plan. This checks the rules and the accounts against the text that people
read, and asks the old module directly what fits and which donors it would choose.
"""

import random
import re
import sys
from fractions import Fraction
from pathlib import Path

sys.dont_write_bytecode = True
import old_plan
import program
from bench import Bench
from drawing import random_crate, random_kept, random_limits, random_workshop
from shop import EXAMPLE_WORKSHOP, ROOT, Limits, Shop, refurb


def follow(workshop_file, crate_file, *options, limits=Limits(), kept=()):
    """Returns the old plan's profit and the chosen one's."""
    arguments = [*options, *limits.options(), workshop_file, crate_file]
    arguments += [f"--keep={phone}" for phone in kept]
    printout = program.plan(*arguments)
    rest = Path("rest.csv")
    rest.unlink(missing_ok=True)
    assert program.plan(*arguments, "--rest", rest).text == printout.text, "two runs differ"

    shop = Shop(workshop_file, crate_file, kept)
    old_column, chosen_column = printout.old_column, printout.chosen_column
    bench = Bench(shop)
    tally = bench.follow(printout.sections)
    followed = shop.column(tally)
    assert chosen_column == followed, (chosen_column, followed)
    assert rest.read_bytes().decode() == bench.stocktaking(), "what's carried isn't what's left"

    old_tally, dropped, over_limit = old_plan.replay(shop, limits)
    assert old_column == shop.column(old_tally), (old_column, shop.column(old_tally))
    assert printout.lacking_a_part == dropped, (printout.lacking_a_part, dropped)
    assert printout.lacking_time_or_cash == over_limit, (printout.lacking_time_or_cash, over_limit)

    assert limits.allow(tally) and limits.allow(old_tally), (limits, tally, old_tally)
    assert printout.limits == limits.lines(tally), printout.limits

    old, chosen = printout.old_profit, printout.chosen_profit
    assert chosen >= max(old, 0), (old, chosen)
    if chosen > old:
        gain = re.fullmatch(r"The chosen plan earns (\S+) zł more\.", printout.verdict)[1]
        assert Fraction(gain) == chosen - old, printout.verdict
    else:
        assert printout.verdict == "The search found nothing better, so the old plan is kept."
        assert chosen_column == old_column, (chosen_column, old_column)
    return old, chosen


usage = program.run("--help")
assert usage.returncode == 0 and "--keep ID" in usage.stdout

example = EXAMPLE_WORKSHOP
assert follow(example, ROOT / "examples/crate.csv") == (Fraction("1392.49"), Fraction("2037.99"))

# With no rounds, the instructions are usually the old plan's, so those get followed too.
for size in range(0, 40, 3):
    for rounds in ("0", "5000"):
        follow(example, random_crate(size), "--rounds", rounds)

# With only a few models in a crate, its repairs compete for the same donors and spares.
for seed in range(100):
    rng = random.Random(seed)
    models = rng.sample(list(refurb.PRICES), rng.randint(1, 4))
    size = rng.randint(2, 60)
    crate = random_crate(size, rng, models)
    try:
        workshop, rounds = random_workshop(rng), rng.choice(["0", "20", "2000"])
        follow(workshop, crate, "--rounds", rounds)
        follow(workshop, crate, "--rounds", rounds, limits=random_limits(rng))
        limits = rng.choice([Limits(), random_limits(rng)])
        follow(workshop, crate, "--rounds", rounds, limits=limits, kept=random_kept(size, rng))
    except Exception as failure:
        failure.add_note(f"This is the workshop and crate of seed {seed}.")
        raise

old, chosen = follow(example, random_crate(20_000), "--rounds", "100000")
assert chosen > old

# Every time and cost is as large as the workshop file allows.
extreme = re.sub(r'(_minutes": )\d+', r"\g<1>10000", example.read_text())
Path("extreme.json").write_text(re.sub(r'((?:rate|price)": )[\d.]+', r"\g<1>1000000", extreme))
old, chosen = follow(Path("extreme.json"), random_crate(20_000), "--rounds", "5000")
assert old < 0 < chosen
