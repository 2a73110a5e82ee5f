#!/usr/bin/env python3
"""Times nights of many small orders as growth.py does, and checks their bills.

The named nights are those in REVIEWS.md, with fewer orders.
"""
import math
import random

from growth import check
from large import EXAMPLE, box, price

PRICES = {
    "cell_size_m": 10,
    "area_tiers": [{"from_km2": 0, "per_km2": 10}],
    "resolution": [{"from_m": 0, "multiplier": 1}],
    "freshness": [{"from_days": 0, "multiplier": 1}],
    "licenses": {"internal": 1, "publish": 2},
    "patch_minimum": 25,
}


def square(x, y, side):
    return box(x, y, x + side, y + side)


def ring(x, y, radius, corners):
    turns = [at * math.tau / corners for at in range(corners)]
    return [[x + round(radius * math.cos(t)), y + round(radius * math.sin(t))] for t in turns]


def spot(at, width=99_900):
    return at * 7919 % width, at * 104_729 % (width - 3)


def scene_of(clouds, day=10, side=100_000):
    return {"id": f"s{day}", "date": f"2026-12-{day}", "resolution_m": 10,
            "footprint": square(0, 0, side), "clouds": clouds}


def orders_for(polygons, **terms):
    return [{"id": f"o{at}", "customer": "c", "license": "internal", "polygons": [polygon], **terms}
            for at, polygon in enumerate(polygons)]


def night_of(scenes, orders, holdings=()):
    return {**EXAMPLE, "prices": PRICES, "scenes": scenes, "holdings": holdings, "orders": orders}


REGION = {**orders_for([square(0, 0, 100_000)])[0], "id": "all"}


def next_night():
    """Fields in a cloudy region that was bought the night before, and the same night."""
    scenes = [scene_of([ring(*spot(at * at), 100 + at % 900, 8) for at in range(1000)])]
    sites = [square(*spot(each), 30) for at in range(5000) for each in [at, at * at + 1]]
    fields = orders_for(sites, license="publish")
    added = price("first", night_of(scenes, [REGION]), "--holdings")["new_holdings"]
    later, together = night_of(scenes, fields, added), night_of(scenes, [REGION] + fields)
    bills = price("next", later)["bills"]
    assert sum(bill["total"] for bill in bills) == 225_925
    assert bills == price("both in one night", together)["bills"][1:]
    return later, together


def masks_night():
    """Fields under ten detailed cloud masks, each from its own customer, and as one order."""
    scenes = [scene_of([ring(*spot(at * at, 10_999), 10 + at % 70, 40)
                        for at in range(day * 10_000, (day + 1) * 10_000)], day, 11_000)
              for day in range(10, 20)]
    sites = [square(*spot(at, 10_970), 30) for at in range(10_000)]
    apart = night_of(scenes, [{**order, "customer": order["id"]} for order in orders_for(sites)])
    assert {bill["total"] for bill in price("masks", apart)["bills"]} == {25}
    return apart, night_of(scenes, [{**REGION, "polygons": sites}])


def region_night():
    """A customer's fields and then the region around them, without `refresh` and with it."""
    fields = orders_for(square(*spot(at), 100) for at in range(20_000))
    plain, refreshed = [night_of([scene_of([])], fields + [{**REGION, "refresh": refresh}])
                        for refresh in [False, True]]
    bills = price("region", plain)["bills"]
    assert [bill["total"] for bill in bills] == [25] * 20_000 + [9_800_000]
    assert bills == price("refreshed region", refreshed)["bills"]
    return plain, refreshed


# Each has the size of an area, and the largest sizes that a polygon in it may have.
SPREADS = {
    "specks": ((100_000, 100_000), [(20, 20)]),
    "wide strips": ((100_000, 100_000), [(20_000, 1)]),
    "tall strips": ((100_000, 100_000), [(1, 20_000)]),
    "specks and both strips": ((100_000, 100_000), [(20, 20), (20_000, 1), (1, 20_000)]),
    "a row of specks": ((10_000_000, 40), [(20, 20)]),
    "a column of specks": ((40, 10_000_000), [(20, 20)]),
}

LISTINGS = {"by row": lambda polygon: polygon[0][1], "by column": lambda polygon: polygon[0][0],
            "in no order": lambda _: 0}


def drawn_ground():
    """Yields a name, 40,000 polygons, and 4,000 fields that each meet few of them."""
    rng = random.Random(1)

    def drawn(area, largest):
        x, y = map(rng.randrange, area)
        return box(x, y, x + rng.randint(1, largest[0]), y + rng.randint(1, largest[1]))

    for spread, (area, sizes) in SPREADS.items():
        polygons = [drawn(area, rng.choice(sizes)) for _ in range(40_000)]
        fields = [square(*map(rng.randrange, area), 30) for _ in range(4000)]
        for listing, key in LISTINGS.items():
            yield f"{spread} {listing}", sorted(polygons, key=key), fields


CLEAR = scene_of([], side=20_000_000)


def over_holding(polygons, fields):
    """The fields, when the polygons are their buyer's and another's."""
    return [night_of([CLEAR], orders_for(fields), [{"customer": holder, "polygons": polygons}])
            for holder in ["c", "other"]]


def under_clouds(polygons, fields):
    """The fields, when the polygons are the newest scene's clouds and an unacceptable one's."""
    cloudy = scene_of(polygons, day=11, side=20_000_000)
    return [night_of([{**cloudy, "date": date}, CLEAR], orders_for(fields))
            for date in [cloudy["date"], "2099-01-01"]]


def cases():
    yield "next", *next_night()
    yield "masks", *masks_night()
    yield "region", *region_night()
    for name, polygons, fields in drawn_ground():
        yield f"held {name}", *over_holding(polygons, fields)
        yield f"cloudy {name}", *under_clouds(polygons, fields)


if __name__ == "__main__":
    check(cases())
