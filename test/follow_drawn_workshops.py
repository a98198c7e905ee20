#!/usr/bin/env python3
"""Follows the instructions in 100 drawn workshops, with and without limits and kept phones."""

import contextlib
import random
import sys
from concurrent.futures import ProcessPoolExecutor
from pathlib import Path

sys.dont_write_bytecode = True
from drawing import random_crate, random_kept, random_limits, random_workshop
from following import follow
from shop import Limits, refurb


def follow_in_drawn_workshop(rng):
    # With only a few models in a crate, its repairs compete for the same donors and spares.
    models = rng.sample(list(refurb.PRICES), rng.randint(1, 4))
    size = rng.randint(2, 60)
    crate = random_crate(size, rng, models)
    workshop, rounds = random_workshop(rng), rng.choice(["0", "20", "2000"])
    follow(workshop, crate, "--rounds", rounds)
    follow(workshop, crate, "--rounds", rounds, limits=random_limits(rng))
    limits = rng.choice([Limits(), random_limits(rng)])
    follow(workshop, crate, "--rounds", rounds, limits=limits, kept=random_kept(size, rng))


def try_seed(seed):
    """Each has a folder of its own, since several run at once."""
    folder = Path(f"seed{seed}")
    folder.mkdir()
    try:
        with contextlib.chdir(folder):
            follow_in_drawn_workshop(random.Random(seed))
    except Exception as failure:
        failure.add_note(f"This is the workshop and crate of seed {seed}.")
        raise


if __name__ == "__main__":
    with ProcessPoolExecutor(max_workers=4) as pool:
        list(pool.map(try_seed, range(100)))
