#!/usr/bin/env python3
"""Times one large order: under many scenes, of many polygons, or over ground bought in pieces."""
import random

from runner import check, named, price
from samples import (BUYER_AND_OTHER, COUNTRY, COUNTY, FIELDS, STRIPED, TERMS, box, busy_night,
                     night_of, order_for, orders_for, ring, scene_of, separate_orders_for, spot,
                     square)

PIECES = {
    "squares": lambda x, y: box(x, y, x + 200, y + 200),
    "slivers": lambda x, y: box(x, y, x + 2, y + 300),
    "circles": lambda x, y: ring(x, y, 100, 12),
}

LISTINGS = {"upward": lambda corner: corner[1], "downward": lambda corner: -corner[1],
            "in no order": lambda _: 0}


def whole_and_in_parts(scenes, whole, parts):
    return night_of(scenes, [order_for(whole)]), night_of(scenes, orders_for(parts))


def together_and_apart(polygons):
    """The polygons as one order, and as an order each from different customers."""
    return [night_of([scene_of(0, COUNTY)], orders)
            for orders in [[order_for(*polygons)], separate_orders_for(polygons)]]


def after_pieces(scenes, pieces, whole, terms):
    """An order for the whole, when its buyer and when another has just bought the pieces."""
    return [night_of(scenes, orders_for(pieces) + [order_for(whole, customer=buyer, **terms)])
            for buyer in BUYER_AND_OTHER]


def country_under_cloudy_scenes():
    strips = [box(0, y, 100_000, y + 2000) for y in range(0, 100_000, 2000)]
    return whole_and_in_parts(busy_night(600, 0)["scenes"], COUNTRY, strips)


def corridor_under_a_line_of_scenes():
    tiles = [box(0, y, 100, y + 4000) for y in range(0, 1_000_000, 4000)]
    scenes = [scene_of(at, tile) for at, tile in enumerate(tiles)]
    return whole_and_in_parts(scenes, box(0, 0, 100, 1_000_000), tiles)


def polygons_that_all_overlap():
    return together_and_apart([box(at, 0, at + 50_000, 5) for at in range(40_000)])


def polygons_in_a_chain_from_its_far_end():
    return together_and_apart([box(at, at, at + 1, at + 1) for at in range(40_000, 0, -1)])


def polygons_that_are_each_a_patch():
    return together_and_apart([box(2 * at, 0, 2 * at + 1, 5) for at in range(-20_000, 20_000)])


def refresh_of_a_country_just_bought():
    return after_pieces(busy_night(300, 0)["scenes"], [COUNTRY], COUNTRY, TERMS["refresh"])


def country_after_many_fields():
    """The country is ordered without `refresh`, and with it."""
    fields = orders_for(square(*spot(at), 100) for at in range(20_000))
    plain, refreshed = [night_of([scene_of(0, COUNTRY)], fields + [order_for(COUNTRY, **terms)])
                        for terms in [{"refresh": False}, {"refresh": True}]]
    bills = price("country after fields", plain)["bills"]
    assert [bill["total"] for bill in bills] == [25] * 20_000 + [9_800_000]
    assert bills == price("the same as a refresh", refreshed)["bills"]
    return plain, refreshed


def cases():
    yield from named(country_under_cloudy_scenes, corridor_under_a_line_of_scenes,
                     polygons_that_all_overlap, polygons_in_a_chain_from_its_far_end,
                     polygons_that_are_each_a_patch, refresh_of_a_country_just_bought,
                     country_after_many_fields)

    for kind, terms in TERMS.items():
        yield f"{kind} of a county after fields", *after_pieces([STRIPED], FIELDS, COUNTY, terms)

    rng = random.Random(1)
    for shape, piece in PIECES.items():
        corners = [(rng.randrange(99_000), rng.randrange(99_000)) for _ in range(6000)]
        for listing, key in LISTINGS.items():
            pieces = [piece(*corner) for corner in sorted(corners, key=key)]
            for kind, terms in TERMS.items():
                yield f"{kind} of a country after {shape} {listing}", *after_pieces(
                    [scene_of(0, COUNTRY)], pieces, COUNTRY, terms)


check(cases())
