#!/usr/bin/env python3
"""Has the built program plan a technician's week, in a usual crate and in one of 100,000 phones."""

import os
import re
import subprocess
import sys
from pathlib import Path

sys.dont_write_bytecode = True
from shop import ROOT, random_crate

COMMAND = [os.environ["PROGRAM"], ROOT / "examples/workshop.json", "--minutes", "2400"]


def plan(*arguments):
    """Returns the chosen plan's profit, and the ids of the phones that it sells."""
    text = subprocess.check_output([*COMMAND, *arguments], encoding="utf-8", timeout=120)
    sold = re.findall(r"^  (\w+) \(.+ zł$", text, re.MULTILINE)
    return float(text.split("Profit (zł)")[1].split()[1]), set(sold)


# A search twenty times as long earns 36,321.16 zł.
profit, _ = plan(random_crate(200))
assert profit >= 0.998 * 36_321.16, profit

# What's left of the first half is planned again with the second.
header, *rows = random_crate(100_000).read_text().splitlines(keepends=True)
Path("first.csv").write_text(header + "".join(rows[:50_000]))
Path("second.csv").write_text((header + "".join(rows[50_000:])).replace(",", ";"))
_, first_sold = plan("first.csv", "--rest", "week1.csv", "--rounds", "20000")
_, second_sold = plan("week1.csv", "second.csv", "--rest", "week2.csv", "--rounds", "20000")
carried = {line.split(",")[0] for line in Path("week2.csv").read_text().splitlines()[1:]}
assert first_sold and second_sold and not first_sold & second_sold
assert len(carried) > 80_000 and not carried & (first_sold | second_sold)

# When nobody reads the plan, nothing is carried forward.
unread = [*COMMAND, "first.csv", "--rest", "unread.csv", "--rounds", "0"]
with subprocess.Popen(unread, stdout=subprocess.PIPE, stderr=subprocess.DEVNULL) as run:
    run.stdout.close()
assert run.returncode == 3 and not Path("unread.csv").exists(), run.returncode
