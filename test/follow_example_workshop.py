#!/usr/bin/env python3
"""Follows the instructions in the example workshop, for crates of up to 20,000 phones."""

import re
import sys
from fractions import Fraction
from pathlib import Path

sys.dont_write_bytecode = True
import program
from drawing import random_crate
from following import follow
from shop import EXAMPLE_WORKSHOP, ROOT


def check_help():
    usage = program.run("--help")
    assert usage.returncode == 0 and "--keep ID" in usage.stdout


def check_example_crate():
    profits = follow(EXAMPLE_WORKSHOP, ROOT / "examples/crate.csv")
    assert profits == (Fraction("1392.49"), Fraction("2037.99")), profits


def check_small_crates():
    """With no rounds, the instructions are usually the old plan's, so those get followed too."""
    for size in range(0, 40, 3):
        for rounds in ("0", "5000"):
            follow(EXAMPLE_WORKSHOP, random_crate(size), "--rounds", rounds)


def check_large_crate():
    old, chosen = follow(EXAMPLE_WORKSHOP, random_crate(20_000), "--rounds", "100000")
    assert chosen > old, (old, chosen)


def check_largest_times_and_costs():
    """Each is as large as the workshop file allows."""
    text = re.sub(r'(_minutes": )\d+', r"\g<1>10000", EXAMPLE_WORKSHOP.read_text())
    extreme = Path("extreme.json")
    extreme.write_text(re.sub(r'((?:rate|price)": )[\d.]+', r"\g<1>1000000", text))
    old, chosen = follow(extreme, random_crate(20_000), "--rounds", "5000")
    assert old < 0 < chosen, (old, chosen)


check_help()
check_example_crate()
check_small_crates()
check_large_crate()
check_largest_times_and_costs()
