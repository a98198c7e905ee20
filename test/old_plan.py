"""Works out the old plan from the old module's own answer, by the rules in NOTES.md."""

import math
from collections import Counter, defaultdict

from shop import Tally, refurb


def cheapest_spare(shop, phone, part, bought):
    in_stock = [
        at
        for at, spare in enumerate(shop.spares)
        if spare["part"] == part
        and refurb.fits(part, spare["model"], shop.models[phone])
        and bought[at] < spare.get("stock", math.inf)
    ]
    return min(in_stock, key=lambda at: shop.spares[at]["price"], default=None)


class Replay:
    def __init__(self, shop, limits):
        self.shop = shop
        self.limits = limits
        self.used = Tally()  # Only its minutes and spares are kept up to date.
        self.undone = set()  # The phones that have had an attempt undone for a limit.
        self.sold = set()
        self.taken = {}  # The parts that each open donor has given.
        self.bought = Counter()  # By the spare's position.
        self.places = {phone: at for at, phone in enumerate(shop.models)}
        self.holders = defaultdict(set)  # By part and model, the open donors that could give it.

    def open_donors(self, phone, part, would_take):
        """Those that may have a part to fit this phone, in the crate's order."""
        donors = set(would_take)
        for model in refurb.PRICES:
            if refurb.fits(part, model, self.shop.models[phone]):
                donors |= self.holders[part, model]
        return sorted(donors, key=self.places.get)

    def attempt(self, phone, named, parts, is_second_try):
        """Makes the repair and returns True, or else changes nothing."""
        shop = self.shop
        if phone in self.sold or phone in self.taken:
            return False

        would_take, would_buy = {}, []
        for part in parts:
            donors = [named[part]] if part in named else []
            if is_second_try:
                donors += self.open_donors(phone, part, would_take)
            for donor in donors:
                wanted = would_take.get(donor, self.taken.get(donor, [])) + [part]
                fits = refurb.fits(part, shop.models[donor], shop.models[phone])
                if fits and shop.can_give(donor, wanted):
                    would_take[donor] = wanted
                    break
            else:
                would_buy.append(cheapest_spare(shop, phone, part, self.bought))

        if None in would_buy:
            return False
        used = self.used_after(phone, would_take, would_buy)
        if not self.limits.allow(used):
            self.undone.add(phone)
            return False

        self.used = used
        self.sold.add(phone)
        self.bought.update(would_buy)
        self.taken.update(would_take)
        for donor, taken in would_take.items():
            for part in shop.working(donor):
                holders = self.holders[part, shop.models[donor]]
                holders.discard(donor)
                if shop.can_give(donor, taken + [part]):
                    holders.add(donor)
        return True

    def used_after(self, phone, would_take, would_buy):
        shop = self.shop
        replaced = shop.to_replace(phone)
        minutes = self.used.minutes + (shop.repair_minutes(phone, replaced) if replaced else 0)
        for donor, taken in would_take.items():
            minutes += shop.strip_minutes(donor, taken)
            minutes -= shop.strip_minutes(donor, self.taken[donor]) if donor in self.taken else 0
        spares = self.used.spares + sum(shop.spares[at]["price"] for at in would_buy)
        return Tally(minutes=minutes, spares=spares)

    def first_try(self, phone, named):
        return self.attempt(phone, named, self.shop.to_replace(phone), is_second_try=False)

    def second_try(self, phone, named):
        outside_in = self.shop.to_replace(phone)
        orders = (outside_in, outside_in[::-1])
        return any(self.attempt(phone, named, parts, is_second_try=True) for parts in orders)

    def tally(self):
        shop = self.shop
        tally = Tally(sold=len(self.sold), stripped=len(self.taken))
        for phone in self.sold:
            replaced = shop.to_replace(phone)
            tally.sales += shop.price(phone)
            tally.minutes += shop.repair_minutes(phone, replaced) if replaced else 0
        tally.minutes += sum(shop.strip_minutes(*each) for each in self.taken.items())
        tally.spares = sum(shop.spares[at]["price"] * count for at, count in self.bought.items())
        return tally


def replay(shop, limits):
    """Returns the plan's tally, and the ids of the repairs that stay dropped: first those for lack
    of a part, and then those for lack of time or cash."""
    phones = [(phone, model, shop.broken[phone]) for phone, model in shop.models.items()]
    plan = Replay(shop, limits)
    dropped = [repair for repair in refurb.choose_donors(phones) if not plan.first_try(*repair)]
    left_out = [phone for phone, named in dropped if not plan.second_try(phone, named)]
    for_a_part = [phone for phone in left_out if phone not in plan.undone]
    return plan.tally(), for_a_part, [phone for phone in left_out if phone in plan.undone]
