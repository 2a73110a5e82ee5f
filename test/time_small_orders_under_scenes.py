#!/usr/bin/env python3
"""Times many small orders under detailed footprints and clouds, most of which they don't need."""
from runner import check, named, price
from samples import (COUNTY, EVERYWHERE, FIELDS, PAIRS_OF_SITES, STRIPED, blob, box, drawn_ground,
                     night_of, order_for, orders_for, ring, scene_of, separate_orders_for, spot,
                     square)


def under_scenes(newest, older, orders):
    """The night when the newest scenes are acceptable, and when they're dated after it."""
    return [night_of([{**scene, "date": date} for scene in newest] + [older], orders)
            for date in ["2026-12-11", "2099-01-01"]]


def archive(left):
    """100 older scenes with detailed clouds, over a county's width from column `left`."""
    clouds = [blob(left + 2000 * at, 2000 * at, 400, 100) for at in range(1, 21)]
    footprint = square(left, 0, 50_000)
    return [scene_of(f"old{at}", footprint, clouds, "2025-01-01") for at in range(100)]


def with_archive(scenes, orders, holdings=()):
    """The night with an archive that it has no need of, over the county and far from it."""
    return [night_of(scenes + archive(left), orders, holdings) for left in [0, 1_000_000]]


def fields_far_from_detailed_footprints():
    distant = [scene_of(at, blob(-9000, 0, 2500, 2000)) for at in range(1, 200)]
    return under_scenes(distant, STRIPED, orders_for(FIELDS))


def fields_that_the_newest_scene_fills():
    return with_archive([scene_of(0, COUNTY)], orders_for(FIELDS))


def fields_that_are_already_owned():
    return with_archive([], orders_for(FIELDS), [{"customer": "c", "polygons": [COUNTY]}])


def fields_across_the_edge_of_every_scene():
    fields = [box(49_990, y, 50_010, y + 10) for y in range(0, 50_000, 10)]
    return with_archive([scene_of(0, COUNTY)], orders_for(fields))


def pairs_of_sites_around_scenes():
    return with_archive([], PAIRS_OF_SITES)


def fields_under_detailed_cloud_masks():
    """Each field is from its own customer, and then they're all one order."""

    def mask(day):
        return [ring(*spot(at * at, 10_999), 10 + at % 70, 40)
                for at in range(day * 10_000, (day + 1) * 10_000)]

    scenes = [scene_of(day, square(0, 0, 11_000), mask(day), f"2026-12-{day}")
              for day in range(10, 20)]
    sites = [square(*spot(at, 10_970), 30) for at in range(10_000)]
    apart = night_of(scenes, separate_orders_for(sites))
    assert {bill["total"] for bill in price("fields under masks", apart)["bills"]} == {25}
    return apart, night_of(scenes, [order_for(*sites)])


def cases():
    yield from named(fields_far_from_detailed_footprints, fields_that_the_newest_scene_fills,
                     fields_that_are_already_owned, fields_across_the_edge_of_every_scene,
                     pairs_of_sites_around_scenes, fields_under_detailed_cloud_masks)

    for name, polygons, fields in drawn_ground():
        cloudy, clear = scene_of(1, EVERYWHERE, polygons), scene_of(0, EVERYWHERE)
        yield f"cloudy {name}", *under_scenes([cloudy], clear, orders_for(fields))


check(cases())
