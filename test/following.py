"""Runs the built program, and checks all that it prints and saves against the shop's rules.

The proofs stop at the plan. This checks the rules and the accounts against the text that people
read, and asks the old module directly what fits and which donors it would choose.
"""

import re
from fractions import Fraction
from pathlib import Path

import old_plan
import program
from bench import Bench
from shop import Limits, Shop


def follow(workshop_file, crate_file, *options, limits=Limits(), kept=()):
    """Returns the old plan's profit and the chosen one's."""
    arguments = [*options, *limits.options(), workshop_file, crate_file]
    arguments += [f"--keep={phone}" for phone in kept]
    printout = program.plan(*arguments)

    shop = Shop(workshop_file, crate_file, kept)
    bench = Bench(shop)
    tally = bench.follow(printout.sections)

    check_chosen_column(printout, shop, tally)
    check_use_of_limits(printout, limits, tally)
    check_old_plan(printout, shop, limits)
    check_verdict(printout)
    check_run_that_saves(printout, arguments, bench)
    return printout.old_profit, printout.chosen_profit


def check_chosen_column(printout, shop, tally):
    followed = shop.column(tally)
    assert printout.chosen_column == followed, (printout.chosen_column, followed)


def check_use_of_limits(printout, limits, tally):
    assert limits.allow(tally), (limits, tally)
    assert printout.limits == limits.lines(tally), printout.limits


def check_old_plan(printout, shop, limits):
    tally, *left_out = old_plan.replay(shop, limits)
    assert printout.old_column == shop.column(tally), (printout.old_column, shop.column(tally))
    listed = [printout.lacking_a_part, printout.lacking_time_or_cash]
    assert listed == left_out, (listed, left_out)
    assert limits.allow(tally), (limits, tally)


def check_verdict(printout):
    old, chosen = printout.old_profit, printout.chosen_profit
    assert chosen >= max(old, 0), (old, chosen)
    if chosen > old:
        gain = re.fullmatch(r"The chosen plan earns (\S+) zł more\.", printout.verdict)[1]
        assert Fraction(gain) == chosen - old, printout.verdict
    else:
        assert printout.verdict == "The search found nothing better, so the old plan is kept."
        assert printout.chosen_column == printout.old_column, printout.text


def check_run_that_saves(printout, arguments, bench):
    """A second run prints the same, and saves just what's left on the bench."""
    rest = Path("rest.csv")
    rest.unlink(missing_ok=True)
    assert program.plan(*arguments, "--rest", rest).text == printout.text, "two runs differ"
    assert rest.read_bytes().decode() == bench.stocktaking(), "what's carried isn't what's left"
