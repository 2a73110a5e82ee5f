#!/usr/bin/env python3
"""Checks that a night's time doesn't depend much on ground that's far from the work at hand.

Each case times two nights that need about the same work, so the machine's speed doesn't matter.
"""
import json
import os
import resource
import subprocess
import sys

from large import EXAMPLE, blob, box, busy_night, price

MAX_RATIO = 5


def cpu_seconds(night):
    text = json.dumps(night, default=float)
    before = resource.getrusage(resource.RUSAGE_CHILDREN)
    subprocess.run([os.environ["PROGRAM"]], input=text, stdout=subprocess.DEVNULL, text=True,
                   check=True)
    after = resource.getrusage(resource.RUSAGE_CHILDREN)
    return after.ru_utime + after.ru_stime - before.ru_utime - before.ru_stime


def night_of(scenes, orders):
    """Each order is a customer and a polygon."""
    return {**EXAMPLE, "scenes": scenes, "holdings": [], "orders": [
        {"id": f"o{at}", "customer": customer, "license": "internal", "polygons": [polygon]}
        for at, (customer, polygon) in enumerate(orders)
    ]}


def scene_of(name, footprint, clouds=()):
    return {"id": f"s{name}", "date": "2026-01-01", "resolution_m": 1, "footprint": footprint,
            "clouds": clouds}


COUNTY = box(0, 0, 50_000, 50_000)
STRIPED = scene_of(0, COUNTY, [box(x, 0, x + 1, 50_000) for x in range(0, 50_000, 4000)])


def fields(customer):
    """5,000 small orders, all over the county."""
    corners = [(at * 7919 % 49_000, at * 10) for at in range(5000)]
    return [(customer, box(x, y, x + 30, y + 30)) for x, y in corners]


def country():
    """A country under cloudy scenes, as one order and as 50 strips."""
    scenes = busy_night(600, 0)["scenes"]
    strips = [("c", box(0, y, 100_000, y + 2000)) for y in range(0, 100_000, 2000)]
    return night_of(scenes, [("c", box(0, 0, 100_000, 100_000))]), night_of(scenes, strips)


def corridor():
    """A long corridor under a line of scenes, as one order and as an order for each scene."""
    tiles = [box(0, y, 100, y + 4000) for y in range(0, 1_000_000, 4000)]
    scenes = [scene_of(at, tile) for at, tile in enumerate(tiles)]
    whole = [("c", box(0, 0, 100, 1_000_000))]
    return night_of(scenes, whole), night_of(scenes, [("c", tile) for tile in tiles])


def county_after_fields():
    """A county whose fields were bought earlier tonight, by its buyer and by another."""
    return [night_of([STRIPED], fields(buyer) + [("c", COUNTY)]) for buyer in ["c", "other"]]


def fields_after_county():
    """Fields whose county was bought earlier tonight, by their buyer and by another."""
    return [night_of([STRIPED], [(buyer, COUNTY)] + fields("c")) for buyer in ["c", "other"]]


def regular_customer():
    """Fields, when an earlier night's new holdings are their buyer's and another's."""
    earlier = busy_night(2000, 100)
    added = price("earlier night", earlier, "--holdings")["new_holdings"]
    night = {**night_of([STRIPED], fields("c")), "prices": earlier["prices"]}
    return [{**night, "holdings": [{**holding, "customer": holder} for holding in added]}
            for holder in ["c", "other"]]


def upgrades(night, first):
    """The night with a wider license on every order but the first few."""
    wider = [{**order, "license": "publish"} for order in night["orders"][first:]]
    return {**night, "orders": night["orders"][:first] + wider}


def upgraded_fields():
    """Fields for publishing, when their buyer and when another has just bought the county."""
    return [upgrades(night, 1) for night in fields_after_county()]


def upgraded_county():
    """A county for publishing, when its buyer and when another has just bought its fields."""
    return [upgrades(night, 5000) for night in county_after_fields()]


def unusable_images():
    """Fields for publishing, over detailed images of other scenes, held for internal use."""
    image = {"date": "2020-01-01", "resolution_m": 1, "license": "internal"}
    held = [{"polygons": [blob(25_000, 25_000, 40_000, 2000)], "image": {**image, "scene": f"{at}"}}
            for at in range(50)]
    night = upgrades(night_of([STRIPED], fields("c")), 0)
    return [{**night, "holdings": [{**holding, "customer": holder} for holding in held]}
            for holder in ["c", "other"]]


def refreshes(night, first):
    """The night with `refresh` on every order but the first few."""
    later = [{**order, "refresh": True} for order in night["orders"][first:]]
    return {**night, "orders": night["orders"][:first] + later}


def refreshed_fields():
    """A refresh of fields, when their buyer and when another has just bought the county."""
    return [refreshes(night, 1) for night in fields_after_county()]


def refreshed_county():
    """A refresh of a county, when its buyer and when another has just bought its fields."""
    return [refreshes(night, 5000) for night in county_after_fields()]


def refreshed_country():
    """A refresh of a country, when its buyer and when another has just bought it."""
    whole = box(0, 0, 100_000, 100_000)
    scenes = busy_night(300, 0)["scenes"]
    return [refreshes(night_of(scenes, [(buyer, whole), ("c", whole)]), 1)
            for buyer in ["c", "other"]]


def one_long_holding():
    """Fields, when one holding of 100,000 distant polygons is their buyer's and another's."""
    steps = [box(-at - 9, at, -at, at + 1) for at in range(100_000)]
    night = night_of([STRIPED], fields("c"))
    return [{**night, "holdings": [{"customer": holder, "polygons": steps}]}
            for holder in ["c", "other"]]


def detailed_footprints():
    """Fields, when distant scenes with 2,000 corners each are acceptable and when they aren't."""
    distant = [scene_of(at, blob(-9000, 0, 2500, 2000)) for at in range(1, 200)]
    return [night_of([STRIPED] + [{**scene, "date": date} for scene in distant], fields("c"))
            for date in ["2026-01-01", "2099-01-01"]]


def archive(left):
    """100 older scenes with detailed clouds, over a county's width from column `left`."""
    clouds = [blob(left + 2000 * at, 2000 * at, 400, 100) for at in range(1, 21)]
    footprint = box(left, 0, left + 50_000, 50_000)
    return [{**scene_of(f"old{at}", footprint, clouds), "date": "2025-01-01"} for at in range(100)]


def over_archive(night):
    """The night with an archive that it has no need of, under the county and far from it."""
    return [{**night, "scenes": night["scenes"] + archive(left)} for left in [0, 1_000_000]]


def filled_fields():
    """Fields that the newest scene fills."""
    return over_archive(night_of([scene_of(0, COUNTY)], fields("c")))


def owned_fields():
    """Fields that their buyer already holds."""
    holdings = [{"customer": "c", "polygons": [COUNTY]}]
    return over_archive({**night_of([], fields("c")), "holdings": holdings})


def half_filled_fields():
    """Fields across the county's edge, which the newest scene fills as far as that."""
    orders = [("c", box(49_990, y, 50_010, y + 10)) for y in range(0, 50_000, 10)]
    return over_archive(night_of([scene_of(0, COUNTY)], orders))


def pairs_of_sites():
    """5,000 orders, each for a site on either side of the county."""
    night = night_of([], [("c", box(-9, y, -1, y + 10)) for y in range(0, 50_000, 10)])
    for order in night["orders"]:
        order["polygons"].append([[x + 60_000, y] for x, y in order["polygons"][0]])
    return night


def sites_around_archive():
    """Pairs of sites with scenes between them."""
    return over_archive(pairs_of_sites())


def sites_around_holdings():
    """Pairs of sites with holdings between them, which are their buyer's and another's."""
    held = [blob(25_000, 25_000, 20_000, 2000) for _ in range(50)]
    return [{**pairs_of_sites(), "holdings": [{"customer": holder, "polygons": held}]}
            for holder in ["c", "other"]]


def together_and_apart(polygons):
    """The polygons as one order, and as an order each from different customers."""
    apart = night_of([scene_of(0, COUNTY)], [(f"c{at}", each) for at, each in enumerate(polygons)])
    return {**apart, "orders": [{**apart["orders"][0], "polygons": polygons}]}, apart


def stacked_polygons():
    """40,000 polygons that all overlap."""
    return together_and_apart([box(at, 0, at + 50_000, 5) for at in range(40_000)])


def chained_polygons():
    """40,000 polygons that each touch the next, listed from the far end."""
    return together_and_apart([box(at, at, at + 1, at + 1) for at in range(40_000, 0, -1)])


def separate_polygons():
    """40,000 polygons side by side, each a patch of its own."""
    return together_and_apart([box(2 * at, 0, 2 * at + 1, 5) for at in range(-20_000, 20_000)])


CASES = [
    country,
    corridor,
    county_after_fields,
    fields_after_county,
    regular_customer,
    upgraded_fields,
    upgraded_county,
    unusable_images,
    refreshed_fields,
    refreshed_county,
    refreshed_country,
    one_long_holding,
    detailed_footprints,
    filled_fields,
    owned_fields,
    half_filled_fields,
    sites_around_archive,
    sites_around_holdings,
    stacked_polygons,
    chained_polygons,
    separate_polygons,
]


def passes(name, hard, easy):
    for _ in range(3):  # Other work on the machine can slow one run.
        seconds, usual = cpu_seconds(hard), cpu_seconds(easy)
        print(f"{name}: {seconds:.2f} s, which is {seconds / usual:.1f} times as long")
        if seconds <= MAX_RATIO * usual:
            return True
    return False


def check(cases):
    """Each case is a name, a night that could be slow, and one to compare it with."""
    if slow := [name for name, hard, easy in cases if not passes(name, hard, easy)]:
        sys.exit(f"too slow: {', '.join(slow)}")


if __name__ == "__main__":
    check((case.__name__, *case()) for case in CASES)
