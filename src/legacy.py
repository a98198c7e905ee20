"""The Python side of legacy.stet. Only this file knows how the old module is called."""

import refurb
from stet import Listing, OldRepair


def listing(model):
    parts = {
        part: [other for other in refurb.PRICES if refurb.fits(part, other, model)]
        for part in refurb.required_parts(model)
    }
    return Listing(round(refurb.PRICES[model] * 100), parts)


def catalog():
    return {model: listing(model) for model in refurb.PRICES}


def choose_donors(handsets):
    phones = [(handset.id, handset.model, handset.broken) for handset in handsets]
    return [OldRepair(name, donors) for name, donors in refurb.choose_donors(phones)]
