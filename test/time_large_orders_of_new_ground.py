#!/usr/bin/env python3
"""Times one large order, under many scenes or of many polygons, against its parts as orders."""
from runner import check, named
from samples import (COUNTRY, COUNTY, box, busy_night, night_of, order_for, orders_for, scene_of,
                     separate_orders_for)


def whole_and_in_parts(scenes, whole, parts):
    return night_of(scenes, [order_for(whole)]), night_of(scenes, orders_for(parts))


def together_and_apart(polygons):
    """The polygons as one order, and as an order each from different customers."""
    return [night_of([scene_of(0, COUNTY)], orders)
            for orders in [[order_for(*polygons)], separate_orders_for(polygons)]]


def country_under_cloudy_scenes():
    strips = [box(0, y, 100_000, y + 2000) for y in range(0, 100_000, 2000)]
    return whole_and_in_parts(busy_night(600, 0)["scenes"], COUNTRY, strips)


def corridor_under_a_line_of_scenes():
    tiles = [box(0, y, 100, y + 4000) for y in range(0, 1_000_000, 4000)]
    scenes = [scene_of(at, tile) for at, tile in enumerate(tiles)]
    return whole_and_in_parts(scenes, box(0, 0, 100, 1_000_000), tiles)


def polygons_that_all_overlap():
    return together_and_apart([box(at, 0, at + 50_000, 5) for at in range(40_000)])


def polygons_in_a_chain_from_its_far_end():
    return together_and_apart([box(at, at, at + 1, at + 1) for at in range(40_000, 0, -1)])


def polygons_that_are_each_a_patch():
    return together_and_apart([box(2 * at, 0, 2 * at + 1, 5) for at in range(-20_000, 20_000)])


check(named(country_under_cloudy_scenes, corridor_under_a_line_of_scenes, polygons_that_all_overlap,
            polygons_in_a_chain_from_its_far_end, polygons_that_are_each_a_patch))
