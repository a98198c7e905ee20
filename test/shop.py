"""The two input files and the shop's rules, as README.md and NOTES.md give them."""

import csv
import json
import math
import sys
from dataclasses import dataclass
from fractions import Fraction
from pathlib import Path

ROOT = Path(__file__).resolve().parent.parent
sys.path.insert(0, str(ROOT / "legacy"))
import refurb

EXAMPLE_WORKSHOP = ROOT / "examples/workshop.json"


@dataclass
class Tally:
    sold: int = 0
    stripped: int = 0
    minutes: int = 0
    sales: Fraction = 0
    spares: Fraction = 0


@dataclass(frozen=True)
class Limits:
    minutes: int | None = None
    grosze: int | None = None

    def cash(self):
        return in_zloty(Fraction(self.grosze, 100))

    def options(self):
        time = [] if self.minutes is None else ["--minutes", str(self.minutes)]
        return time + ([] if self.grosze is None else ["--cash", self.cash()])

    def allow(self, tally):
        has_time = self.minutes is None or tally.minutes <= self.minutes
        return has_time and (self.grosze is None or tally.spares * 100 <= self.grosze)

    def lines(self, tally):
        """What the section LIMITS should say of a plan."""
        lines = []
        if self.minutes is not None:
            lines.append(f"  {tally.minutes} of {self.minutes} bench minutes\n")
        if self.grosze is not None:
            lines.append(f"  {in_zloty(tally.spares)} of {self.cash()} zł for spares\n")
        return "".join(lines)


def in_zloty(amount):
    return "{}.{:02}".format(*divmod(int(amount * 100), 100))


class Shop:
    """A phone is known by its id."""

    def __init__(self, workshop_file, crate_file, kept=()):
        workshop = json.loads(workshop_file.read_text(), parse_float=Fraction)
        rows = list(csv.DictReader(crate_file.read_text().splitlines()))
        self.hourly_rate = Fraction(workshop["hourly_rate"])
        self.spares = workshop["spares"]
        self.kept = set(kept)
        self.models = {row["id"]: row["model"] for row in rows}
        self.broken = {row["id"]: row["broken"].replace("+", " ").split() for row in rows}
        self.teardowns = {row["id"]: workshop["models"][row["model"]] for row in rows}

    def price(self, phone):
        return Fraction(str(refurb.PRICES[self.models[phone]]))

    def working(self, phone):
        return set(refurb.required_parts(self.models[phone])) - set(self.broken[phone])

    def outside_in(self, phone, parts):
        return [part for part in self.teardowns[phone]["parts"] if part in parts]

    def destroyed(self, phone, removed):
        parts = self.teardowns[phone]["parts"]
        return {lost for part in removed for lost in parts[part].get("destroys", [])}

    def to_replace(self, phone):
        lost = set(self.broken[phone])
        while more := self.destroyed(phone, lost) - lost:
            lost |= more
        return self.outside_in(phone, lost)

    def can_give(self, donor, taken):
        whole = self.working(donor) - self.destroyed(donor, taken)
        return donor not in self.kept and len(set(taken)) == len(taken) and set(taken) <= whole

    def strip_minutes(self, donor, taken):
        teardown = self.teardowns[donor]
        removing = sum(teardown["parts"][part]["remove_minutes"] for part in taken)
        return teardown["open_minutes"] + removing

    def repair_minutes(self, phone, replaced):
        teardown = self.teardowns[phone]
        fitting = sum(teardown["parts"][part]["fit_minutes"] for part in replaced)
        return self.strip_minutes(phone, replaced) + fitting + teardown["close_minutes"]

    def column(self, tally):
        """What the profit table should say of a plan, row by row."""
        grosze = self.hourly_rate * 100 * tally.minutes / 60
        labor = Fraction(math.floor(grosze + Fraction(1, 2)), 100)
        return {
            "Phones sold": tally.sold,
            "Phones stripped": tally.stripped,
            "Bench minutes": tally.minutes,
            "Sales (zł)": tally.sales,
            "Spares (zł)": tally.spares,
            "Labor (zł)": labor,
            "Profit (zł)": tally.sales - tally.spares - labor,
        }
