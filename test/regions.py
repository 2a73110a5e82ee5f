#!/usr/bin/env python3
"""Times a large order over ground that was bought in many pieces, as growth.py does.

However it's ordered, it should take about as long as when the pieces are another customer's.
"""
import random

from fields import REGION, night_of, orders_for, ring, scene_of
from growth import check
from large import box

PIECES = {
    "squares": lambda x, y: box(x, y, x + 200, y + 200),
    "slivers": lambda x, y: box(x, y, x + 2, y + 300),
    "circles": lambda x, y: ring(x, y, 100, 12),
}

LISTINGS = {"upward": lambda spot: spot[1], "downward": lambda spot: -spot[1],
            "in no order": lambda _: 0}

TERMS = {"order": {}, "refresh": {"refresh": True}, "upgrade": {"license": "publish"}}


def cases():
    rng = random.Random(1)
    for shape, piece in PIECES.items():
        spots = [(rng.randrange(99_000), rng.randrange(99_000)) for _ in range(6000)]
        for listing, key in LISTINGS.items():
            pieces = orders_for(piece(*spot) for spot in sorted(spots, key=key))
            for kind, terms in TERMS.items():
                yield f"{kind} after {shape} {listing}", *[
                    night_of([scene_of([])], pieces + [{**REGION, **terms, "customer": buyer}])
                    for buyer in ["c", "other"]
                ]


check(cases())
