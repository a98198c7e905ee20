"""Works out the old plan from the old module's own answer, by the rules in NOTES.md."""

import math
from collections import Counter

from shop import Tally, refurb


def cheapest_spare(shop, phone, part, bought):
    in_stock = [
        at
        for at, spare in enumerate(shop.spares)
        if spare["part"] == part
        and refurb.fits(part, spare["model"], shop.models[phone])
        and bought[at] < spare.get("stock", math.inf)
    ]
    return min(in_stock, key=lambda at: shop.spares[at]["price"], default=None)


def replay(shop):
    """Returns the plan's tally, and the ids of the repairs that are dropped."""
    tally, dropped = Tally(), []
    taken = {}  # The parts that each donor has given.
    bought = Counter()  # By the spare's position.

    phones = [(phone, model, shop.broken[phone]) for phone, model in shop.models.items()]
    for phone, donors in refurb.choose_donors(phones):
        replaced = shop.to_replace(phone)
        would_take = {donor: list(taken.get(donor, [])) for donor in donors.values()}
        would_buy = []
        for part in replaced:
            donor = donors.get(part)
            if donor and shop.can_give(donor, would_take[donor] + [part]):
                would_take[donor].append(part)
            else:
                would_buy.append(cheapest_spare(shop, phone, part, bought))

        if None in would_buy:
            dropped.append(phone)
            continue
        taken.update((donor, parts) for donor, parts in would_take.items() if parts)
        bought.update(would_buy)
        tally.sold += 1
        tally.sales += shop.price(phone)
        tally.minutes += shop.repair_minutes(phone, replaced) if replaced else 0

    tally.stripped = len(taken)
    tally.minutes += sum(shop.strip_minutes(donor, parts) for donor, parts in taken.items())
    tally.spares = sum(shop.spares[at]["price"] * count for at, count in bought.items())
    return tally, dropped
