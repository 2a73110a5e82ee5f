#!/usr/bin/env python3
"""Times one large order over ground that its customer bought earlier that night."""
import random

from runner import check, named, price
from samples import (BUYER_AND_OTHER, COUNTRY, COUNTY, FIELDS, STRIPED, TERMS, box, busy_night,
                     night_of, order_for, orders_for, ring, scene_of, spot, square)

PIECES = {
    "squares": lambda x, y: box(x, y, x + 200, y + 200),
    "slivers": lambda x, y: box(x, y, x + 2, y + 300),
    "circles": lambda x, y: ring(x, y, 100, 12),
}

LISTINGS = {"upward": lambda corner: corner[1], "downward": lambda corner: -corner[1],
            "in no order": lambda _: 0}


def after_pieces(scenes, pieces, whole, terms):
    """An order for the whole, when its buyer and when another has just bought the pieces."""
    return [night_of(scenes, orders_for(pieces) + [order_for(whole, customer=buyer, **terms)])
            for buyer in BUYER_AND_OTHER]


def refresh_of_a_country_just_bought():
    return after_pieces(busy_night(300, 0)["scenes"], [COUNTRY], COUNTRY, TERMS["refresh"])


def country_after_many_fields():
    """The country is ordered without `refresh`, and with it."""
    fields = orders_for(square(*spot(at), 100) for at in range(20_000))
    plain, refreshed = [night_of([scene_of(0, COUNTRY)], fields + [order_for(COUNTRY, **terms)])
                        for terms in [{"refresh": False}, {"refresh": True}]]
    bills = price("country after fields", plain)["bills"]
    assert [bill["total"] for bill in bills] == [25] * 20_000 + [9_800_000]
    assert bills == price("the same as a refresh", refreshed)["bills"]
    return plain, refreshed


def cases():
    yield from named(refresh_of_a_country_just_bought, country_after_many_fields)

    for kind, terms in TERMS.items():
        yield f"{kind} of a county after fields", *after_pieces([STRIPED], FIELDS, COUNTY, terms)

    rng = random.Random(1)
    for shape, piece in PIECES.items():
        corners = [(rng.randrange(99_000), rng.randrange(99_000)) for _ in range(6000)]
        for listing, key in LISTINGS.items():
            pieces = [piece(*corner) for corner in sorted(corners, key=key)]
            for kind, terms in TERMS.items():
                yield f"{kind} of a country after {shape} {listing}", *after_pieces(
                    [scene_of(0, COUNTRY)], pieces, COUNTRY, terms)


check(cases())
