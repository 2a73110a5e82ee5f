#!/usr/bin/env python3
"""Times nights of many small orders as growth.py does, and checks their bills.

The named nights are those in REVIEWS.md, with fewer orders.
"""
import math

from growth import check
from large import EXAMPLE, box, price

PRICES = {
    "cell_size_m": 10,
    "area_tiers": [{"from_km2": 0, "per_km2": 10}],
    "resolution": [{"from_m": 0, "multiplier": 1}],
    "freshness": [{"from_days": 0, "multiplier": 1}],
    "licenses": {"internal": 1, "publish": 2},
    "patch_minimum": 25,
}


def square(x, y, side):
    return box(x, y, x + side, y + side)


def ring(x, y, radius, corners):
    turns = [at * math.tau / corners for at in range(corners)]
    return [[x + round(radius * math.cos(t)), y + round(radius * math.sin(t))] for t in turns]


def spot(at, width=99_900):
    return at * 7919 % width, at * 104_729 % (width - 3)


def scene_of(clouds, day=10, side=100_000):
    return {"id": f"s{day}", "date": f"2026-12-{day}", "resolution_m": 10,
            "footprint": square(0, 0, side), "clouds": clouds}


def orders_for(polygons, **terms):
    return [{"id": f"o{at}", "customer": "c", "license": "internal", "polygons": [polygon], **terms}
            for at, polygon in enumerate(polygons)]


def night_of(scenes, orders, holdings=()):
    return {**EXAMPLE, "prices": PRICES, "scenes": scenes, "holdings": holdings, "orders": orders}


REGION = {**orders_for([square(0, 0, 100_000)])[0], "id": "all"}


def next_night():
    """Fields in a cloudy region that was bought the night before, and the same night."""
    scenes = [scene_of([ring(*spot(at * at), 100 + at % 900, 8) for at in range(1000)])]
    sites = [square(*spot(each), 30) for at in range(5000) for each in [at, at * at + 1]]
    fields = orders_for(sites, license="publish")
    added = price("first", night_of(scenes, [REGION]), "--holdings")["new_holdings"]
    later, together = night_of(scenes, fields, added), night_of(scenes, [REGION] + fields)
    bills = price("next", later)["bills"]
    assert sum(bill["total"] for bill in bills) == 225_925
    assert bills == price("both in one night", together)["bills"][1:]
    return later, together


def cases():
    yield "next", *next_night()


check(cases())
