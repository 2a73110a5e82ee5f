#!/usr/bin/env python3
"""Times many small orders over what their customer holds, or bought earlier that night."""
from runner import check, named, price
from samples import (BUYER_AND_OTHER, COUNTRY, COUNTY, EVERYWHERE, FIELDS, PAIRS_OF_SITES, STRIPED,
                     TERMS, blob, box, busy_night, drawn_ground, night_of, order_for, orders_for,
                     ring, scene_of, spot, square)


def over_holdings(scenes, orders, holdings):
    """The night when the holdings are the buyer's, and when they're another customer's."""
    return [night_of(scenes, orders, [{**holding, "customer": holder} for holding in holdings])
            for holder in BUYER_AND_OTHER]


def fields_over_many_new_holdings():
    added = price("earlier night", busy_night(2000, 100), "--holdings")["new_holdings"]
    return over_holdings([STRIPED], orders_for(FIELDS), added)


def fields_far_from_a_long_holding():
    steps = [box(-at - 9, at, -at, at + 1) for at in range(100_000)]
    return over_holdings([STRIPED], orders_for(FIELDS), [{"polygons": steps}])


def fields_over_unusable_images():
    """The fields are for publishing, and the images are of other scenes, for internal use."""
    image = {"date": "2020-01-01", "resolution_m": 1, "license": "internal"}
    held = [{"polygons": [blob(25_000, 25_000, 40_000, 2000)], "image": {**image, "scene": f"{at}"}}
            for at in range(50)]
    return over_holdings([STRIPED], orders_for(FIELDS, license="publish"), held)


def pairs_of_sites_around_a_holding():
    held = [blob(25_000, 25_000, 20_000, 2000) for _ in range(50)]
    return over_holdings([], PAIRS_OF_SITES, [{"polygons": held}])


def upgrades_over_last_nights_cloudy_country():
    """The country was bought the night before, and the same night."""
    clouds = [ring(*spot(at * at), 100 + at % 900, 8) for at in range(1000)]
    scenes, country = [scene_of(0, COUNTRY, clouds)], [order_for(COUNTRY)]
    sites = [square(*spot(each), 30) for at in range(5000) for each in [at, at * at + 1]]
    fields = orders_for(sites, license="publish")
    added = price("country", night_of(scenes, country), "--holdings")["new_holdings"]
    later, together = night_of(scenes, fields, added), night_of(scenes, country + fields)
    bills = price("its fields", later)["bills"]
    assert sum(bill["total"] for bill in bills) == 225_925
    assert bills == price("both in one night", together)["bills"][1:]
    return later, together


def cases():
    yield from named(fields_over_many_new_holdings, fields_far_from_a_long_holding,
                     fields_over_unusable_images, pairs_of_sites_around_a_holding,
                     upgrades_over_last_nights_cloudy_country)

    # The county was bought earlier tonight, by the fields' buyer and by another customer.
    for kind, terms in TERMS.items():
        yield f"{kind} of fields after their county", *[
            night_of([STRIPED], [order_for(COUNTY, customer=buyer)] + orders_for(FIELDS, **terms))
            for buyer in BUYER_AND_OTHER
        ]

    for name, polygons, fields in drawn_ground():
        yield f"held {name}", *over_holdings(
            [scene_of(0, EVERYWHERE)], orders_for(fields), [{"polygons": polygons}])


check(cases())
