"""Draws crates, workshops, limits and kept phones. A file is written in the working folder."""

import json
import random
from pathlib import Path

from shop import Limits, refurb


def random_crate(size, rng=None, models=tuple(refurb.PRICES)):
    rng = rng or random.Random(size)
    lines = ["id,model,broken"]
    for number in range(size):
        model = rng.choice(models)
        broken = [part for part in refurb.required_parts(model) if rng.random() < 0.3]
        lines.append(f"P{number},{model},{'+'.join(broken)}")
    Path("crate.csv").write_text("\n".join(lines))
    return Path("crate.csv")


def random_teardown(model, rng):
    """A part may destroy itself or one on either side of it, and may list that one twice."""
    names = refurb.required_parts(model)
    parts = {
        name: {
            "remove_minutes": rng.randrange(30),
            "fit_minutes": rng.randrange(30),
            "destroys": rng.choices(names, k=rng.choice([0, 0, 0, 1, 1, 2])),
        }
        for name in rng.sample(names, len(names))
    }
    return {"open_minutes": rng.randrange(30), "close_minutes": rng.randrange(30), "parts": parts}


def random_spare(rng):
    """It may be free, cost the same as another, or be out of stock."""
    model = rng.choice(list(refurb.PRICES))
    price = rng.choice([0, 50, 50, rng.randrange(10_000) / 100, rng.randrange(100_000) / 100])
    spare = {"model": model, "part": rng.choice(refurb.required_parts(model)), "price": price}
    if rng.random() < 0.7:
        spare["stock"] = rng.randrange(4)
    return spare


def random_workshop(rng):
    workshop = {
        "hourly_rate": rng.choice([0, 75.3, rng.randrange(10_000) / 100, rng.randrange(600)]),
        "models": {model: random_teardown(model, rng) for model in refurb.PRICES},
        "spares": [random_spare(rng) for _ in range(rng.choice([0, 10, 40, 80]))],
    }
    Path("workshop.json").write_text(json.dumps(workshop))
    return Path("workshop.json")


def random_limits(rng):
    minutes, grosze = (rng.choice([0, *rng.sample(range(most), 4)]) for most in (1_500, 30_000))
    return rng.choice([Limits(minutes=minutes), Limits(grosze=grosze), Limits(minutes, grosze)])


def random_kept(size, rng):
    """Some of a drawn crate's ids, which may repeat."""
    return [f"P{number}" for number in rng.choices(range(size), k=rng.randint(1, size))]
