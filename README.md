# Satellite imagery order pricing

Each night, an imagery firm has to price the orders that it has filled. This library does that, and
a small command runs it on a JSON file.

An order is an area on a grid of square cells. The library leaves out the cells for which the
customer already holds suitable imagery, and gives each other cell to the newest acceptable scene
that shows it clear of cloud. It returns a bill for each order, with the charges by scene.

## Price a night

[examples/night.json](examples/night.json) has a price list, two scenes, the ground that one
customer holds, and that customer's order for two sites. Run these from this folder:

```sh
stet build src/price-orders/main.stet -o tmp/main
tmp/main examples/night.json
```

The command prints this bill, though on more lines:

```json
{"bills": [{
  "order": "A-1", "customer": "acme",
  "cells": {"ordered": 10100, "billed": 8200, "already_owned": 1000, "unfilled": 900},
  "patches": 2,
  "charges": [
    {"scene": "january", "cells": 5000, "imagery": 1382.93, "top_up": 0.00, "amount": 1382.93},
    {"scene": "october", "cells": 3200, "imagery": 295.02, "top_up": 15.78, "amount": 310.80}
  ],
  "total": 1693.73
}]}
```

The customer already owned 1,000 of the cells, and no scene could fill 900. The other 8,200 make
82 km², whose base price is 50 × 10.00 + 32 × 8.00 = 756.00. January's scene supplies 50 km² and is
sharp and fresh, so it costs 756.00 × 50/82 × 2 × 1.5 = 1,382.93. October's supplies 31 km² of the
same site for 285.80. It also supplies the second site, whose 1 km² comes to 9.22. Each separate
piece of an order is a *patch* and has a minimum price, so that one is topped up to 25.00.

## Carry the holdings to the next night

The program saves nothing, so you have to tell each night what was sold before. With `--holdings`,
it prints one line that also has `new_holdings`, with a holding for each charge. Add those to the
next night's `holdings`. This places the same order again a day later:

```sh
tmp/main --holdings examples/night.json > tmp/report.json
python3 - > tmp/next.json <<'END'
import json
night = json.load(open("examples/night.json"))
night["date"] = "2027-01-07"
night["holdings"] += json.load(open("tmp/report.json"))["new_holdings"]
print(json.dumps(night))
END
tmp/main tmp/next.json
```

The customer now owns all that they were billed for, and pays nothing:

```json
{"bills": [{
  "order": "A-1", "customer": "acme",
  "cells": {"ordered": 10100, "billed": 0, "already_owned": 9200, "unfilled": 900},
  "patches": 0, "charges": [], "total": 0.00
}]}
```

## What's proved

The compiler proves these for every night that the library returns bills for. A customer's earlier
charges that night count as holdings. The proofs don't rule out a panic, running out of memory or a
slow night.

- No cell is in two charges of a bill. The billed, already owned and unfilled cells add up to the
  order's cell count.
- A cell is billed exactly if it was ordered, isn't already owned, and an acceptable scene shows it
  clear. It's billed for the [best such scene](#scenes-and-prices).
- Which cells are already owned, and which are upgrades from which license, is exactly as
  [given below](#holdings-and-upgrades), for refresh orders too.
- Nobody is billed again for a cell of a scene that they hold, except as an upgrade to a wider
  license. An order that's repeated in the same night bills nothing.
- Each new holding has just its charge's cells, customer, scene, license and cell size, even if it
  cost nothing. So a later night that's given them only bills that customer for those cells in
  another scene, or as an upgrade. Passing them on is up to you.
- After a refresh order, wherever an acceptable scene shows an ordered cell clear, the customer
  holds imagery that serves the order and is at least as new, or has a holding with no image.
- The patches, each charge's `imagery`, the order of the charges and the total are exactly as
  [given below](#scenes-and-prices). The charges add up to the total, and none is negative.
- Cloud and owned ground never split a patch, and a bill never has more patches than its order has
  polygons.
- Nobody pays more than the [dearest price](#limits) for each billed cell, plus a minimum for each
  patch and half a cent for each charge in each patch. An order with no billed cells costs nothing,
  and more area never has a lower base price.
- The library refuses a night that has any of the [listed mistakes](#refusals), and the one that it
  names is really there. Its only other refusal is of an order that's [too large](#limits).
- Up to the point where it's written as JSON, the command's report has each bill's own names, counts
  and amounts, and the new holdings.

## What's only tested

- A top-up is proved to be split to within a cent, but who gets its spare cents, and that each share
  reaches its own charge, are only tested. Whole bills are compared with a slow cell-by-cell model
  on random nights.
- Tests check that the claims' idea of a polygon's inside is the usual one. The claims count the
  edges to a cell's left, and the model goes by angles.
- Reading and writing JSON is tested by comparing the command's output with the model's.
- The messages, the exit codes, the count of an order's rows, the refusal of badly formed input, and
  which of several mistakes is named are tested by examples.

Ranges, overflow, and that tiers and bands start from 0 and rise, are checked as the program runs.

## The finer points

[NOTES.md](NOTES.md) has a few more, such as rounding and how to trace a hole.

### The input

| Field | What it holds |
|-|-|
| `date` | The night's date, from which a scene's age is counted |
| `prices` | `cell_size_m` (whole meters), `area_tiers`, the `resolution` and `freshness` bands, `licenses` and `patch_minimum`. Tiers and bands start from 0, and each runs up to the next |
| `scenes` | Each has an `id`, `date`, `resolution_m`, a `footprint` polygon and a list of `clouds` |
| `holdings` | Each has a `customer`, and the `polygons` that they hold. It may have an `image`, with all of `scene` (an id), `date`, `resolution_m` and `license`. It may have `cell_size_m`, in whole meters |
| `orders` | Each has an `id`, `customer`, `license` and `polygons`, and may limit its scenes by `earliest`, `latest` and `max_resolution_m`. It may have `refresh`, which is `true` or `false`, and `false` if it's left out |
| `max_order_rows` | Optional. The most rows that one order's polygons may span, added together. It's 20 million unless it's given |

A polygon is a list of `[x, y]` corners, in whole cells, up to a billion from 0. It covers the cells
whose centers are inside it.

### Scenes and prices

A scene is acceptable if it's within the order's limits and isn't dated after the night. The best
scene for a cell is the newest, then the sharpest, and then the first by id.

1. The tiers give a base price for the billed area, with each tier's rate on the area inside it.
   Every billed cell has an equal share of that.
2. A cell's share is multiplied for its scene's resolution and freshness, and the order's license.
   Each charge is rounded once in each patch.
3. A patch that then comes to less than the minimum is topped up to it, and its charges share that
   by their numbers of billed cells. A patch with no billed cell costs nothing, and isn't counted.

All the cells of one polygon are in the same patch, even if they don't touch, so areas traced within
one outline share a minimum. Two polygons of an order are in the same patch if they share a cell, or
have cells that touch, even at a corner, and that carries along a chain of polygons. It makes no
difference whether those cells are billed, owned or unfilled.

A bill lists its scenes with the best first. Each has one charge for any cells at full price, and
then one for each license that's upgraded from, in order of name.

### Holdings and upgrades

A cell is already owned if a holding that *serves* the order covers it, even where there's a newer
scene, or none. A holding with no image serves every order of its customer. One with an image serves
an order that would accept a scene of that date and resolution tonight, and whose license isn't
wider. A license is *wider* if its multiplier is larger on tonight's price list, so changing a
multiplier can turn owned cells into an upgrade.

An order with `"refresh": true` brings a site up to date, by buying each cell's best scene on held
ground too. For it, a holding that serves only makes a cell already owned in these cases:

- The holding has no image, so there's no date to go by.
- Its image is dated after the cell's scene.
- Its image is from the same day as the cell's scene, and is at least as sharp. That includes the
  very scene that's held.
- The cell has no acceptable clear scene.

A billed cell that the customer holds in that very scene is an *upgrade*. It's upgraded from the
widest license that they hold for it, and of equally wide ones, the first by name. That license's
multiplier comes off the order's, and the charge names it in `upgraded_from`. Otherwise it counts as
any other billed cell does. A scene is known only by its id, so the same picture under a new id
earns nothing off.

In [examples/upgrade.json](examples/upgrade.json), a customer holds 3 km² for internal use (1), and
orders those and 2 km² more to publish (2). The new cells cost 2 × 10.00 × 2 = 40.00, and the
upgrade costs 3 × 10.00 × (2 − 1) = 30.00.

### Refusals

The library looks for these mistakes in this order, taking each holding and then each order in turn,
and names the first that it finds:

1. Two scenes have the same id, or two orders do.
2. A holding gives another cell size than tonight's, its image's license has no price, or its image
   has the id of one of tonight's scenes with another date or resolution.
3. An order's license has no price, or it has more rows than `max_order_rows`.

So **a license must stay on the price list while anyone holds it**, and **the cell size must stay
the same while anyone has a holding**. Nothing is converted. Every new holding gives its cell size,
but one that doesn't is taken to be in tonight's cells, so a change of size moves it with no
warning. Add the size to such holdings to protect them.

### The command and the library

With no file, the command reads standard input. It exits with 1 for a mistake in the night, 2 for a
wrong option or a file that can't be read, 3 if output was lost, and 141 if its reader went away.

To call the library from Stet, run `stet add DIR firm/imagery_pricing` with this folder, import that
name, build a `Night` and call `night.price()`. Each `Bill` also has the cells behind every charge,
and the unfilled cells. `new_holdings(bills)` gives the holdings for later nights.
[imagery_pricing.stet](imagery_pricing.stet) lists the types, and [test/library.sh](test/library.sh)
has a whole caller.

### Limits

An order is only refused as too large if its area in m² doesn't fit in 63 bits, or its total in
cents wouldn't if every ordered cell were a patch of its own at the dearest price, rounded up. The
dearest price is the highest tier rate, times the largest resolution and freshness multipliers and
that of the order's license. The rate counts as at least 0.01, and each multiplier as at least
0.0001.

Time and memory grow with the rows that an order spans, and with the edges of footprints, clouds and
holdings that cross those rows, but not with its area. `max_order_rows` limits only the first.

| Night | Takes |
|-|-|
| 2,000 orders of about 600,000 cells each, over 5,000 scenes | 1 s |
| One order 100,000 cells square, over the same scenes | 15 to 35 s and 1 GB |
| One order that spans 20 million rows | 15 to 25 s and 3.3 GB |
| The same, with half of it an upgrade, and `--holdings` | 40 s and 3.8 GB |
| The same rows as a refresh order, with half of each up to date, and `--holdings` | 25 s and 3.3 GB |
| 80,000 small orders from one customer | 15 s |
| 40,000 small orders over their customer's holding of 800,000 rectangles | 4 s |
| 40,000 small orders under ten scenes of 10,000 clouds each | 1.5 s |
| 60,000 small orders from one customer, and then the region around them | 7 s and 1 GB |

Several costs grow faster than the input. Each order is compared with the bounds of every scene and
of its customer's holdings and earlier charges, and each scene that's taken out of an order shifts
the rest of that order in memory. A refresh order also compares each of its scenes with the holdings
over it, and takes at least as long as an order for new ground, even if it bills nothing. The
`time_*.py` scripts in [test/](test/) time such nights.

Two more costs can make a night take minutes:

- **Orders for distant sites are slow.** An order works through its customer's earlier charges that
  night on all the rows between its sites, and its own charge then counts as near any later order
  between them. After an order 100,000 cells square under 1,000 clouds, 20,000 upgrades of two
  scattered sites each take 90 s. With one site to an order, they take 4 s.
- **One very detailed polygon is slow.** An order goes through every corner of each holding's
  polygon, footprint or cloud whose bounds it meets. So 40,000 small orders over one held polygon of
  200,000 corners take 80 s. The same ground in many small polygons is quick.
