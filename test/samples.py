"""Shapes, scenes, orders and nights for the scripts beside this file."""
import json
import math
import random
from pathlib import Path

EXAMPLE = json.loads((Path(__file__).parent.parent / "examples/night.json").read_text())
rng = random.Random(1)

FLAT_PRICES = {
    "cell_size_m": 10,
    "area_tiers": [{"from_km2": 0, "per_km2": 10}],
    "resolution": [{"from_m": 0, "multiplier": 1}],
    "freshness": [{"from_days": 0, "multiplier": 1}],
    "licenses": {"internal": 1, "publish": 2},
    "patch_minimum": 25,
}

# The customer who orders, and then one who doesn't.
BUYER_AND_OTHER = ["c", "other"]


def box(left, bottom, right, top):
    return [[left, bottom], [right, bottom], [right, top], [left, top]]


def square(x, y, side):
    return box(x, y, x + side, y + side)


def ring(x, y, radius, corners):
    turns = [at * math.tau / corners for at in range(corners)]
    return [[x + round(radius * math.cos(t)), y + round(radius * math.sin(t))] for t in turns]


def blob(x, y, radius, corners):
    points = []
    for at in range(corners):
        angle, reach = math.tau * at / corners, radius * rng.uniform(0.8, 1)
        points.append([round(x + reach * math.cos(angle)), round(y + reach * math.sin(angle))])
    return points


def spot(at, width=99_900):
    return at * 7919 % width, at * 104_729 % (width - 3)


def scene_of(name, footprint, clouds=(), date="2026-12-10"):
    return {"id": f"s{name}", "date": date, "resolution_m": 1, "footprint": footprint,
            "clouds": clouds}


def order_for(*polygons, **terms):
    return {"id": "all", "customer": "c", "license": "internal", "polygons": polygons, **terms}


def orders_for(polygons, **terms):
    """An order for each polygon."""
    return [order_for(polygon, id=f"o{at}", **terms) for at, polygon in enumerate(polygons)]


def separate_orders_for(polygons):
    """An order for each polygon, each from its own customer."""
    return [{**order, "customer": order["id"]} for order in orders_for(polygons)]


def night_of(scenes, orders, holdings=()):
    return {**EXAMPLE, "prices": FLAT_PRICES, "scenes": scenes, "holdings": holdings,
            "orders": orders}


COUNTY = square(0, 0, 50_000)
COUNTRY = square(0, 0, 100_000)
EVERYWHERE = square(0, 0, 20_000_000)
STRIPED = scene_of("striped", COUNTY, [box(x, 0, x + 1, 50_000) for x in range(0, 50_000, 4000)])

# 5,000 small sites, all over the county.
FIELDS = [square(at * 7919 % 49_000, at * 10, 30) for at in range(5000)]

# 5,000 orders, each for a site on either side of the county.
PAIRS_OF_SITES = [order_for(box(-9, y, -1, y + 10), box(59_991, y, 59_999, y + 10), id=f"o{y}")
                  for y in range(0, 50_000, 10)]

# The ways to order ground that may already be held for internal use.
TERMS = {"order": {}, "refresh": {"refresh": True}, "upgrade": {"license": "publish"}}


def busy_night(scene_count, order_count):
    """10 m cells over 1,000 km square, with scenes 35 km across and orders 10 km across."""

    def anywhere():
        return rng.randrange(100_000), rng.randrange(100_000)

    def near(at):
        return at + rng.randrange(-1500, 1500)

    scenes = []
    for at in range(scene_count):
        x, y = anywhere()
        scenes.append({
            "id": f"s{at}",
            "date": f"2026-{rng.randint(1, 12):02}-{rng.randint(1, 28):02}",
            "resolution_m": rng.choice([0.3, 0.5, 1.5]),
            "footprint": blob(x, y, 2500, 4),
            "clouds": [blob(near(x), near(y), rng.randrange(20, 400), 12) for _ in range(10)],
        })
    customers = [f"c{at}" for at in range(20)]
    holdings = [
        {"customer": rng.choice(customers), "polygons": [blob(*anywhere(), 500, 8)]}
        for _ in range(order_count)
    ]
    orders = [
        {"id": f"o{at}", "customer": rng.choice(customers), "license": "publish",
         "polygons": [blob(*anywhere(), 500, 24)]}
        for at in range(order_count)
    ]
    prices = {**EXAMPLE["prices"], "cell_size_m": 10}
    return {**EXAMPLE, "prices": prices, "scenes": scenes, "holdings": holdings, "orders": orders}


# Each has the size of an area, and the largest sizes that a polygon in it may have.
SPREADS = {
    "specks": ((100_000, 100_000), [(20, 20)]),
    "wide strips": ((100_000, 100_000), [(20_000, 1)]),
    "tall strips": ((100_000, 100_000), [(1, 20_000)]),
    "specks and both strips": ((100_000, 100_000), [(20, 20), (20_000, 1), (1, 20_000)]),
    "a row of specks": ((10_000_000, 40), [(20, 20)]),
    "a column of specks": ((40, 10_000_000), [(20, 20)]),
}

LISTINGS = {"by row": lambda polygon: polygon[0][1], "by column": lambda polygon: polygon[0][0],
            "in no order": lambda _: 0}


def drawn_ground():
    """Yields a name, 40,000 polygons, and 4,000 fields that each meet few of them."""
    rng = random.Random(1)

    def drawn(area, largest):
        x, y = map(rng.randrange, area)
        return box(x, y, x + rng.randint(1, largest[0]), y + rng.randint(1, largest[1]))

    for spread, (area, sizes) in SPREADS.items():
        polygons = [drawn(area, rng.choice(sizes)) for _ in range(40_000)]
        fields = [square(*map(rng.randrange, area), 30) for _ in range(4000)]
        for listing, key in LISTINGS.items():
            yield f"{spread} {listing}", sorted(polygons, key=key), fields
