#!/usr/bin/env python3
"""Gives the built program 100,000 phones, half of which the old plan drops at first."""

import sys
from fractions import Fraction
from pathlib import Path

sys.dont_write_bytecode = True
import program
from shop import EXAMPLE_WORKSHOP

PAIRS = 50_000
PROFIT_OF_A_PAIR = Fraction("838.50")

# Each B needs a second try, which looks for parts among all of the donors that are open by then.
# None has them left, so searching those one by one would take minutes.
# The A's come first, so that the old module makes them the donors.
rows = [f"A{n},Orzel X,back\n" for n in range(PAIRS)]
rows += [f"B{n},Orzel X,battery+coil\n" for n in range(PAIRS)]
Path("large.csv").write_text("id,model,broken\n" + "".join(rows))
workshop = EXAMPLE_WORKSHOP.read_text()
Path("endless_coils.json").write_text(workshop.replace(', "stock": 2', ""))

arguments = ["--rounds", "0", "endless_coils.json", "large.csv"]
plan = program.plan(*arguments, timeout=30)
assert plan.old_profit == PAIRS * PROFIT_OF_A_PAIR, plan.old_profit
assert not plan.lacking_a_part and not plan.lacking_time_or_cash

# With a fifth of the donors kept, the old plan has no battery for their B's.
kept = PAIRS // 5
plan = program.plan(*arguments, *(f"--keep=A{n}" for n in range(kept)), timeout=60)
assert plan.old_profit == (PAIRS - kept) * PROFIT_OF_A_PAIR, plan.old_profit
assert plan.text.count(", keep whole\n") == kept
assert len(plan.lacking_a_part) == kept and not plan.lacking_time_or_cash

# With time for two fifths of them, each of the rest is undone on its last attempt.
fitting = PAIRS * 2 // 5
plan = program.plan(*arguments, f"--minutes={fitting * 150}", timeout=60)
assert plan.old_profit == fitting * PROFIT_OF_A_PAIR, plan.old_profit
assert len(plan.lacking_time_or_cash) == PAIRS - fitting and not plan.lacking_a_part
