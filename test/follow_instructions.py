#!/usr/bin/env python3
"""Follows the built program's printed instructions, part by part, as a technician would.

The proofs stop at the plan. This checks the rules and the profit against the text that people read,
and asks the old module directly what fits.
"""

import csv
import json
import math
import os
import random
import re
import subprocess
import sys
from collections import Counter
from fractions import Fraction
from pathlib import Path

ROOT = Path(__file__).resolve().parent.parent
sys.dont_write_bytecode = True
sys.path.insert(0, str(ROOT / "legacy"))
import refurb


class Bench:
    def __init__(self, workshop_file, crate_file):
        self.workshop = json.loads(workshop_file.read_text(), parse_float=Fraction)
        rows = list(csv.DictReader(crate_file.read_text().splitlines()))
        self.models = {row["id"]: row["model"] for row in rows}
        self.working = {
            row["id"]: set(refurb.required_parts(row["model"])) - set(row["broken"].split("+"))
            for row in rows
        }
        self.tray = Counter()  # Loose parts, by name and by their donor or their model.
        self.cash = self.minutes = 0

    def buy(self, line):
        count, model, part, price = re.fullmatch(r"(\d+) x (.+) (\w+) at (\S+) zł", line).groups()
        [spare] = [s for s in self.workshop["spares"] if (s["model"], s["part"]) == (model, part)]
        assert int(count) <= spare.get("stock", math.inf) and Fraction(price) == spare["price"], line
        self.tray[part, model] += int(count)
        self.cash -= int(count) * spare["price"]

    def work_on(self, phone, steps, is_sold):
        model = self.models[phone]
        teardown = self.workshop["models"][model]
        working = self.working.pop(phone)
        for step in steps:
            if found := re.fullmatch(r"fit the (\w+) from (\S+)", step):
                self.fit(model, working, found[1], found[2], self.models[found[2]])
            elif found := re.fullmatch(r"fit a new (.+) (\w+)", step):
                self.fit(model, working, found[2], found[1], found[1])
            else:
                verb, part = re.match(r"(take|remove) the (?:broken )?(\w+)", step).groups()
                working -= set(teardown["parts"][part].get("destroys", []))
                if verb == "take" and part in working:
                    self.tray[part, phone] += 1
                working.discard(part)
                self.minutes += teardown["parts"][part]["remove_minutes"]
        if steps:
            self.minutes += teardown["open_minutes"] + (teardown["close_minutes"] if is_sold else 0)
        if is_sold:
            assert working == set(refurb.required_parts(model)), f"{phone} is sold broken"
            self.cash += Fraction(str(refurb.PRICES[model]))

    def fit(self, model, working, part, origin, from_model):
        assert self.tray[part, origin] > 0, f"there's no working {part} from {origin}"
        assert refurb.fits(part, from_model, model), f"a {from_model} {part} doesn't fit a {model}"
        self.tray[part, origin] -= 1
        working.add(part)
        self.minutes += self.workshop["models"][model]["parts"][part]["fit_minutes"]

    def profit(self):
        grosze = Fraction(self.workshop["hourly_rate"]) * 100 * self.minutes / 60
        return self.cash - Fraction(math.floor(grosze + Fraction(1, 2)), 100)


def follow(workshop_file, crate_file, *options):
    """Returns the old plan's profit and the chosen one's."""
    command = [os.environ["PROGRAM"], *options, workshop_file, crate_file]
    text = subprocess.check_output(command, encoding="utf-8")
    assert text == subprocess.check_output(command, encoding="utf-8"), "two runs differ"

    bench = Bench(workshop_file, crate_file)
    for section in text.split("\n\n"):
        title, *entries = re.split(r"\n  (?! )", section)
        for entry in entries:
            heading, *steps = entry.split("\n    ")
            if title == "BUY":
                bench.buy(heading)
            elif title in ("STRIP", "REPAIR AND SELL", "SELL AS IS", "SHELVE"):
                bench.work_on(heading.split()[0], steps, is_sold="SELL" in title)
    assert not bench.working, "some phones aren't mentioned"
    assert bench.tray.total() == 0, "some parts are left over"

    old, chosen = map(Fraction, re.search(r"Profit \(zł\) +(\S+) +(\S+)", text).groups())
    assert chosen == bench.profit() >= max(old, 0), (old, chosen, bench.profit())
    return old, chosen


def random_crate(size):
    rng = random.Random(size)
    lines = ["id,model,broken"]
    for number in range(size):
        model = rng.choice(list(refurb.PRICES))
        broken = [part for part in refurb.required_parts(model) if rng.random() < 0.3]
        lines.append(f"P{number},{model},{'+'.join(broken)}")
    Path("crate.csv").write_text("\n".join(lines))
    return Path("crate.csv")


example = ROOT / "examples/workshop.json"
assert follow(example, ROOT / "examples/crate.csv") == (Fraction("1392.49"), Fraction("2037.99"))

# With no rounds, the instructions are usually the old plan's, so its profit gets checked too.
for size in range(0, 40, 3):
    for rounds in ("0", "5000"):
        follow(example, random_crate(size), "--rounds", rounds)

old, chosen = follow(example, random_crate(20_000), "--rounds", "100000")
assert chosen > old

# Every time and cost is as large as the workshop file allows.
extreme = re.sub(r'(_minutes": )\d+', r"\g<1>10000", example.read_text())
Path("extreme.json").write_text(re.sub(r'((?:rate|price)": )[\d.]+', r"\g<1>1000000", extreme))
old, chosen = follow(Path("extreme.json"), random_crate(20_000), "--rounds", "5000")
assert old < 0 < chosen
