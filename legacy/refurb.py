"""A stand-in for the refurbisher's old module. Its models, fits and prices are made up.

It knows nothing about labor, bought spares or parts that are destroyed in reaching others.
"""

from collections import defaultdict, deque

# What a finished phone sells for, in zloty.
PRICES = {
    "Wrobel 3": 180,
    "Wrobel 4": 260,
    "Sokol 8": 520,
    "Sokol 8 Plus": 640,
    "Orzel X": 1150,
    "Orzel X Pro": 1499.99,
}

_BASIC_PARTS = ["back", "screen", "battery", "camera", "port", "board"]

# Parts that two models have in common.
_SHARED = {
    frozenset(["Wrobel 3", "Wrobel 4"]): {"screen", "battery", "port"},
    frozenset(["Wrobel 4", "Sokol 8"]): {"port"},
    frozenset(["Sokol 8", "Sokol 8 Plus"]): {"camera", "port", "board"},
    frozenset(["Orzel X", "Orzel X Pro"]): {"screen", "port", "coil"},
}

# (part, from, to). The smaller battery goes in the larger phone, but not the other way round.
_ONE_WAY = {
    ("battery", "Sokol 8", "Sokol 8 Plus"),
    ("battery", "Orzel X", "Orzel X Pro"),
}


def required_parts(model):
    return _BASIC_PARTS + (["coil"] if model.startswith("Orzel") else [])


def fits(part, from_model, to_model):
    return (
        from_model == to_model
        or part in _SHARED.get(frozenset([from_model, to_model]), ())
        or (part, from_model, to_model) in _ONE_WAY
    )


def choose_donors(phones):
    """Repairs the dearest phones, and always sacrifices the cheapest handset first.

    Each phone is (id, model, broken parts). Returns (id, {part: donor's id}) for each one to sell.
    """
    phones = sorted(phones, key=lambda phone: PRICES[phone[1]])
    sold = {rank for rank, (_, _, broken) in enumerate(phones) if not broken}
    repairs = [(phones[rank][0], {}) for rank in sorted(sold)]
    sacrificed = set()

    # The phones of each model in which a part works, cheapest first.
    bins = defaultdict(lambda: defaultdict(deque))
    for rank, (_, model, broken) in enumerate(phones):
        for part in required_parts(model):
            if broken and part not in broken:
                bins[part][model].append(rank)

    def cheapest_bin(part, to_model):
        fitting = [ranks for model, ranks in bins[part].items() if fits(part, model, to_model)]
        for ranks in fitting:
            while ranks and ranks[0] in sold:
                ranks.popleft()
        return min(filter(None, fitting), key=lambda ranks: ranks[0], default=None)

    for rank, (name, model, broken) in reversed(list(enumerate(phones))):
        if rank in sold or rank in sacrificed:
            continue
        found = {part: cheapest_bin(part, model) for part in broken}
        if all(found.values()):
            donors = {part: ranks.popleft() for part, ranks in found.items()}
            sold.add(rank)
            sacrificed.update(donors.values())
            repairs.append((name, {part: phones[donor][0] for part, donor in donors.items()}))
    return repairs
