"""A technician who does just what the printed instructions say, and checks every word of them."""

import math
import re
from collections import Counter
from fractions import Fraction

from shop import Tally, refurb


class Bench:
    def __init__(self, shop):
        self.shop = shop
        self.unmentioned = set(shop.models)
        self.offers = iter(shop.spares)  # Each is ordered at most once, in the file's order.
        self.new_parts = Counter()  # By model and part.
        self.tray = set()  # Each salvaged part, with its donor and the phone that it's for.
        self.tally = Tally()
        self.unsold = {}  # The parts that still work in each phone that isn't sold.

    def follow(self, sections):
        """Takes each section's entries by its title. An entry is a heading and then its steps."""
        jobs = {
            "BUY": self.buy,
            "STRIP": self.strip,
            "REPAIR AND SELL": self.repair,
            "SELL AS IS": self.sell_as_is,
            "SHELVE": self.shelve,
        }
        for title, entries in sections.items():
            for entry in entries:
                jobs[title](*entry)
        assert not self.unmentioned, "some phones aren't mentioned"
        assert not self.tray and self.new_parts.total() == 0, "some parts are left over"
        return self.tally

    def buy(self, line):
        count, model, part, price = re.fullmatch(r"(\d+) x (.+) (\w+) at (\S+) zł", line).groups()
        count, price = int(count), Fraction(price)
        assert any(
            (offer["model"], offer["part"], offer["price"]) == (model, part, price)
            and 0 < count <= offer.get("stock", math.inf)
            for offer in self.offers
        ), f"nobody offers {line}"
        self.new_parts[model, part] += count
        self.tally.spares += count * price

    def strip(self, heading, *steps):
        donor, minutes = self.pick_up(heading, r", (\d+) min")
        assert donor not in self.shop.kept, f"{donor} was to be kept whole"
        taken = []
        for step in steps:
            pattern = r"take the (\w+) for (\w+)(?:, at the cost of the (.+))?"
            part, receiver, cost = re.fullmatch(pattern, step).groups()
            lost = self.shop.destroyed(donor, [part]) - set(self.shop.broken[donor])
            assert sorted(cost.split(" and the ") if cost else []) == sorted(lost), step
            self.tray.add((part, donor, receiver))
            taken.append(part)
        assert taken and taken == self.shop.outside_in(donor, taken), steps
        assert self.shop.can_give(donor, taken), f"{donor} gives a broken or destroyed part"
        assert int(minutes) == self.shop.strip_minutes(donor, taken), heading
        self.tally.minutes += int(minutes)
        self.tally.stripped += 1
        if working := self.shop.working(donor) - set(taken) - self.shop.destroyed(donor, taken):
            self.unsold[donor] = working

    def repair(self, heading, *steps):
        phone, minutes, price = self.pick_up(heading, r", (\d+) min, (\S+) zł")
        working = self.shop.working(phone)
        removed, fitted = [], []
        for step in steps:
            if step.startswith("remove"):
                assert not fitted, f"{phone} is being put together already"
                removed.append(self.remove(phone, step))
                working -= {*removed, *self.shop.destroyed(phone, removed)}
            else:
                fitted.append(self.fit(phone, step))
                working.add(fitted[-1])
        self.sell(phone, working, price)
        assert removed and removed == fitted[::-1] == self.shop.to_replace(phone), steps
        assert int(minutes) == self.shop.repair_minutes(phone, removed), heading
        self.tally.minutes += int(minutes)

    def sell_as_is(self, heading):
        phone, price = self.pick_up(heading, r", (\S+) zł")
        self.sell(phone, self.shop.working(phone), price)

    def shelve(self, heading):
        phone, mark = self.pick_up(heading, "(, keep whole)?")
        assert bool(mark) == (phone in self.shop.kept), heading
        self.unsold[phone] = self.shop.working(phone)

    def stocktaking(self):
        """The phones that are still in the shop, as a crate's file."""
        lines = ["id,model,broken\n"]
        for phone, model in self.shop.models.items():
            if phone in self.unsold:
                broken = set(refurb.required_parts(model)) - self.unsold[phone]
                lines.append(f"{phone},{model},{'+'.join(self.shop.outside_in(phone, broken))}\n")
        return "".join(lines)

    def pick_up(self, heading, figures_pattern):
        """Returns the phone that a heading names, and the figures that follow its model."""
        phone, model, *figures = re.fullmatch(r"(\w+) \((.+)\)" + figures_pattern, heading).groups()
        assert phone in self.unmentioned and model == self.shop.models[phone], heading
        self.unmentioned.remove(phone)
        return phone, *figures

    def remove(self, phone, step):
        pattern = r"remove the broken (\w+)|remove the (\w+), which won't survive"
        broken, doomed = re.fullmatch(pattern, step).groups()
        part = broken or doomed
        assert bool(broken) == (part in self.shop.broken[phone]), step
        return part

    def fit(self, phone, step):
        if found := re.fullmatch(r"fit the (\w+) from (\w+)", step):
            part, donor = found.groups()
            assert (part, donor, phone) in self.tray, f"{donor}'s {part} wasn't taken for {phone}"
            self.tray.remove((part, donor, phone))
            from_model = self.shop.models[donor]
        else:
            from_model, part = re.fullmatch(r"fit a new (.+) (\w+)", step).groups()
            assert self.new_parts[from_model, part] > 0, f"there's no new {from_model} {part}"
            self.new_parts[from_model, part] -= 1
        assert refurb.fits(part, from_model, self.shop.models[phone]), f"{phone}: can't {step}"
        return part

    def sell(self, phone, working, price):
        required = refurb.required_parts(self.shop.models[phone])
        assert working == set(required), f"{phone} is sold broken"
        assert Fraction(price) == self.shop.price(phone), f"{phone} isn't worth {price}"
        self.tally.sales += Fraction(price)
        self.tally.sold += 1
