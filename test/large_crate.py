#!/usr/bin/env python3
"""Gives the built program 100,000 phones, half of which the old plan drops at first."""

import os
import subprocess
import sys
from pathlib import Path

sys.dont_write_bytecode = True
from shop import ROOT

PAIRS = 50_000

# Each B needs a second try, which looks for parts among all of the donors that are open by then.
# None has them left, so searching those one by one would take minutes.
# The A's come first, so that the old module makes them the donors.
rows = [f"A{n},Orzel X,back\n" for n in range(PAIRS)]
rows += [f"B{n},Orzel X,battery+coil\n" for n in range(PAIRS)]
Path("large.csv").write_text("id,model,broken\n" + "".join(rows))
workshop = (ROOT / "examples/workshop.json").read_text()
Path("endless_coils.json").write_text(workshop.replace(', "stock": 2', ""))

command = [os.environ["PROGRAM"], "--rounds", "0", "endless_coils.json", "large.csv"]
text = subprocess.check_output(command, encoding="utf-8", timeout=30)
old_profit = text.split("Profit (zł)")[1].split()[0]
assert old_profit == f"{PAIRS * 838.5:.2f}", old_profit
assert "LEFT OUT" not in text

# With a fifth of the donors kept, the old plan has no battery for their B's.
kept = PAIRS // 5
keeps = [f"--keep=A{n}" for n in range(kept)]
text = subprocess.check_output(command + keeps, encoding="utf-8", timeout=60)
old_profit = text.split("Profit (zł)")[1].split()[0]
assert old_profit == f"{(PAIRS - kept) * 838.5:.2f}", old_profit
assert text.count(", keep whole\n") == kept
assert len(text.split("FOR LACK OF A PART")[1].split(",")) == kept

# With time for two fifths of them, each of the rest is undone on its last attempt.
fitting = PAIRS * 2 // 5
command.append(f"--minutes={fitting * 150}")
text = subprocess.check_output(command, encoding="utf-8", timeout=60)
old_profit = text.split("Profit (zł)")[1].split()[0]
assert old_profit == f"{fitting * 838.5:.2f}", old_profit
assert "FOR LACK OF A PART" not in text
assert len(text.split("FOR LACK OF TIME OR CASH")[1].split(",")) == PAIRS - fitting
