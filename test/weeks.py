#!/usr/bin/env python3
"""Has the built program plan a technician's week, in a usual crate and in one of 100,000 phones."""

import subprocess
import sys
from pathlib import Path

sys.dont_write_bytecode = True
import program
from drawing import random_crate
from shop import EXAMPLE_WORKSHOP

WEEK = [EXAMPLE_WORKSHOP, "--minutes", "2400"]

# A search twenty times as long earns 36,321.16 zł.
profit = program.plan(*WEEK, random_crate(200), timeout=120).chosen_profit
assert profit >= 0.998 * 36_321.16, profit

# What's left of the first half is planned again with the second.
header, *rows = random_crate(100_000).read_text().splitlines(keepends=True)
Path("first.csv").write_text(header + "".join(rows[:50_000]))
Path("second.csv").write_text((header + "".join(rows[50_000:])).replace(",", ";"))
short = [*WEEK, "--rounds", "20000"]
first = program.plan(*short, "first.csv", "--rest", "week1.csv", timeout=120)
second = program.plan(*short, "week1.csv", "second.csv", "--rest", "week2.csv", timeout=120)
first_sold, second_sold = first.sold(), second.sold()
carried = {line.split(",")[0] for line in Path("week2.csv").read_text().splitlines()[1:]}
assert first_sold and second_sold and not first_sold & second_sold
assert len(carried) > 80_000 and not carried & (first_sold | second_sold)

# When nobody reads the plan, nothing is carried forward.
unread = program.command(*WEEK, "first.csv", "--rest", "unread.csv", "--rounds", "0")
with subprocess.Popen(unread, stdout=subprocess.PIPE, stderr=subprocess.DEVNULL) as run:
    run.stdout.close()
assert run.returncode == 3 and not Path("unread.csv").exists(), run.returncode
