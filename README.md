# Satellite imagery order pricing

A library that prices a night's imagery orders by ground area, and a small command that drives it.
It takes out the cells where a customer already holds imagery that serves the order, gives each
other cell to the newest acceptable scene that shows it clear, and returns the charges by scene.
A refresh order gets that scene on held ground too.

    stet build src/price-orders/main.stet -o tmp/main
    tmp/main examples/night.json              # prints examples/bills.json
    tmp/main --holdings examples/night.json   # adds "new_holdings", and prints one line

With no file, it reads standard input. It exits with 1 for a mistake in the night, 2 for a wrong
option or a file that can't be read, 3 if output was lost, and 141 if its reader went away. It saves
nothing, so add `new_holdings` to the next night's `holdings`. There's one for each charge.

To call it from Stet, run `stet add DIR firm/imagery_pricing` with this folder, import that name,
build a `Night` and call `night.price()`. Each `Bill` also has the cells behind every charge, and the
unfilled cells. `new_holdings(bills)` gives the holdings to add to later nights.
[imagery_pricing.stet](imagery_pricing.stet) lists the types, and [test/library.sh](test/library.sh)
has a whole caller.

## The input

[examples/night.json](examples/night.json) is a whole night.

| Field | What it holds |
|-|-|
| `date` | The night's date, from which a scene's age is counted |
| `prices` | `cell_size_m` (whole meters), `area_tiers`, the `resolution` and `freshness` bands, `licenses` and `patch_minimum`. Tiers and bands start from 0, and each runs up to the next |
| `scenes` | Each has an `id`, `date`, `resolution_m`, a `footprint` polygon and a list of `clouds` |
| `holdings` | Each has a `customer`, and the `polygons` that they hold. It may have an `image`, with all of `scene` (an id), `date`, `resolution_m` and `license`. It may have `cell_size_m`, in whole meters |
| `orders` | Each has an `id`, `customer`, `license` and `polygons`, and may limit its scenes by `earliest`, `latest` and `max_resolution_m`. It may have `refresh`, which is `true` or `false`, and `false` if it's left out |
| `max_order_rows` | Optional. The most rows that one order's polygons may span, added together. It's 20 million unless it's given |

A polygon is a list of `[x, y]` corners, in whole cells, up to a billion from 0. It covers the cells
whose centers are inside it.

## How an order is priced

1. The tiers give a base price for the billed area, with each tier's rate on the area inside it.
   Every billed cell has an equal share of that.
2. A cell's share is multiplied for its scene's resolution and freshness, and the order's license.
3. A patch whose billed cells come to less than the minimum is topped up to it. One with no billed
   cell costs nothing, and isn't counted in the bill's `patches`.

A patch is a piece of what was ordered. All the cells of one polygon are in the same patch, even
where it's so thin that they don't touch, so areas traced within one outline share a minimum. Two
polygons of an order are in the same patch if they share a cell, or have cells that touch, even at a
corner, and that carries along a chain of polygons. It makes no difference whether those cells are
billed, owned or unfilled. A polygon with no cells joins nothing.

The example bills 82 km², so its base price is 50 × 10.00 + 32 × 8.00 = 756.00. The January scene
supplies 50 km², for 756.00 × 50/82 × 2 × 1.5 = 1,382.93. The October scene supplies 31 km² of the
same patch for 285.80, and a patch of 1 km² whose 9.22 is topped up to 25.00.

## Holdings and upgrades

A cell is already owned if a holding that serves the order covers it, even where there's a newer
scene, unless it's a [refresh order](#refresh-orders). A holding with no image serves every order of
its customer. One with an image serves an order that would accept a scene of that date and
resolution tonight, and whose license isn't wider. A license is wider than another if its multiplier
is larger on tonight's price list.

**A license must stay on the price list while anyone holds it.** A night is refused if an image's
license has no price, or it has the id of one of tonight's scenes with another date or resolution.

**The cell size must stay the same while anyone has a holding.** Every new holding gives the
`cell_size_m` of the night that sold it. A night is refused if a holding gives another size than its
price list does, even if that customer has no order. Nothing is converted. A holding that gives no
size is taken to be in tonight's cells, so a change of size still moves it, with no warning. Add the
size to such holdings to protect them.

A billed cell that the customer holds in that very scene is an upgrade. Its license multiplier is
the order's, less that of the widest license that they hold for it. Upgrades are billed cells like
any others, but get their own charges, with the held license in `upgraded_from`.

In [examples/upgrade.json](examples/upgrade.json), a customer holds 3 km² of the January scene for
internal use (1), and orders those and 2 km² more to publish (2). At 10.00 a km², the new cells cost
2 × 10.00 × 2, and the upgrade 3 × 10.00 × (2 − 1):

    {"scene": "january", "cells": 2, "imagery": 40.00, "top_up": 0.00, "amount": 40.00},
    {"scene": "january", "upgraded_from": "internal",
     "cells": 3, "imagery": 30.00, "top_up": 0.00, "amount": 30.00}

## Refresh orders

An order with `"refresh": true`, or `refresh: true` in Stet, brings a site up to date. It gets each
cell's newest acceptable clear scene, even where a holding serves the order. That's priced like any
other imagery, and gives new holdings as usual.

A cell is still already owned if a holding serves the order there, and any of these is so:

- The holding has no image, so there's no date to go by.
- Its image is dated after the cell's scene. A refresh never goes backward.
- Its image is from the same day as the cell's scene, and at least as sharp. That includes the very
  scene that's held, so nobody pays for the same imagery twice.
- The cell has no acceptable clear scene.

So if a customer holds June's imagery on 3 km², and orders those and 1 km² more at 10.00 a km², a
plain order costs 10.00. A refresh order gets all 4 km² of January's scene for 40.00, and a second
one costs nothing until there's a better scene. A sharper one of the same day is sold, and so is one
of a later day, however coarse.

[NOTES.md](NOTES.md) has the finer rules.

## What's proved

These hold for every night that `Night.price` returns bills for, with or without refresh orders. A
customer's earlier charges that night count as holdings. The proofs don't rule out a panic, running
out of memory or a slow night.

**Which cells are billed**

- No cell is in two charges of a bill.
- A cell is billed exactly if it was ordered, isn't already owned, and an acceptable scene shows it
  clear. It's billed for the newest such scene, then the sharpest, then the first by id. A scene is
  acceptable exactly if it's within the order's limits and isn't dated after the night.
- An ordered cell is already owned exactly if a holding serves the order there. For a refresh order,
  one of the [four cases above](#refresh-orders) must apply too.
- Billed, already owned and unfilled cells add up to the order's cell count.
- Where a holding serves an order, only a refresh order is billed. It's never billed where that
  holding has no image, nor for the held scene, an older one, or one of the same day that's no
  sharper.
- After a refresh order, wherever an acceptable scene shows an ordered cell clear, the customer
  holds imagery that serves the order and is at least as new, or has a holding with no image.

**Paying only once**

- Nobody is billed again for a cell of a scene that they hold, unless the license is wider than any
  they hold for it. An order that's repeated in the same night bills nothing.
- A billed cell is an upgrade exactly if the customer holds it in that scene. It's upgraded from the
  widest license that they hold for it, and of equally wide ones, the first by name.
- `new_holdings` has a holding for each charge, in order, whatever it cost. It covers just the
  charge's cells, for its customer, with the scene's id, date and resolution and the bill's license.
  It gives the cell size of the night that sold it, and a night with another size refuses it.
- A later night that's given those holdings never bills that customer for the same cell of the same
  scene, except as an upgrade to a wider license. Passing them on is up to the caller.

In these rules, a scene is known only by its id, so the same picture under a new id is sold at full
price to an order for a wider license, and not as an upgrade. "Wider" goes by the price list of the
night that's being priced, so changing a license's multiplier can turn owned cells into an upgrade.

**Patches and amounts**

- Two billed cells of an order are in the same patch exactly if they're in one polygon, or in two
  that a chain of touching polygons joins. So cloud and owned ground never split a patch.
- A bill's `patches` counts the patches that have a billed cell, and is never more than the order's
  number of polygons.
- The total is exactly the sum, over those patches, of the price or the minimum, whichever is more.
  The price is [as described above](#how-an-order-is-priced), from that night's price list, and an
  upgrade pays only the difference between the licenses. Each charge is rounded once in each patch.
- A bill has one charge for each scene's full-price cells, one for each scene and license that's
  upgraded from, and no others. Scenes are listed newest first, with ties settled as for cells.
  Within a scene, the full price is first, and then the upgrades by license name.
- A charge's `imagery` is the price of its own cells. The charges add up to the total, and none is
  negative.
- A patch's top-up is split into shares by each charge's number of billed cells, to within a cent.
  That each charge's `top_up` is made of its own shares is only tested.
- Nobody pays more than the dearest price for each billed cell, plus a minimum for each patch and
  half a cent for each charge in each patch. An order with no billed cells costs nothing.
- More area never has a lower base price.

The dearest price is the highest tier rate, times the largest resolution and freshness multipliers
and that of the order's license. The rate counts as at least 0.01, and each multiplier as at least
0.0001.

**Refusals**

`Night.price` refuses a night that has any of these, and the mistake that it names is really there:

- A repeated scene or order id.
- An order or an image whose license has no price.
- An image whose date or resolution differs from tonight's scene of that id.
- A holding that gives another cell size than tonight's.
- An order whose count of rows is over `max_order_rows`. Counting the rows is only tested.

Its only other refusal is of an order as too large. That only happens if the order's area in m²
doesn't fit in 63 bits, or its total in cents wouldn't if every ordered cell were a patch of its own
at the dearest price, rounded up. The command also refuses badly formed input, before it's priced.

**The command's report**

Up to the point where it's written as JSON, the report has each bill's own names, counts and
amounts, and with `--holdings`, the new holdings.

## What's only tested

- Who gets a top-up's spare cents, and that each share reaches its own charge. These are compared
  with a slow cell-by-cell model, as whole bills are, on random nights with random dates, price
  lists, held images and refresh orders.
- That the claims' idea of a polygon's inside is the usual one. The claims count the edges to a
  cell's left, and the model finds the inside another way, by angles.
- Reading and writing JSON, and that the command prints the bills of the night that it read. Its
  output is compared with the model's on random nights.
- The messages, the exit codes and the refusal of badly formed input, by examples.

Ranges, and that tiers and bands start from 0 and rise, are checked at run time, as the input is
read. Overflow is checked at run time too.

## Size

Time and memory grow with the rows that an order spans, and with the edges of footprints, clouds and
holdings that cross those rows, but not with its area. `max_order_rows` limits only the first. Each
scene's clouds and each holding's polygons are indexed once a night, so an order skips those that
are far from it, however they're listed.

| Night | Takes |
|-|-|
| 2,000 orders of about 600,000 cells each, over 5,000 scenes | 1 s |
| One order 100,000 cells square, over the same scenes | 15 to 35 s and 1 GB |
| One order that spans 20 million rows | 15 to 25 s and 3.3 GB |
| The same, with half of it an upgrade, and `--holdings` | 40 s and 3.8 GB |
| The same rows as a refresh order, with half of each up to date, and `--holdings` | 25 s and 3.3 GB |
| 80,000 small orders from one customer | 15 s |
| 40,000 small orders over their customer's holding of 800,000 rectangles | 4 s |
| 40,000 small orders under ten scenes of 10,000 clouds each | 1.5 s |
| 60,000 small orders from one customer, and then the region around them | 7 s and 1 GB |

Several costs grow faster than the input. Each order is compared with the bounds of every scene and of
its customer's holdings and earlier charges, and each scene that's taken out of an order shifts the
rest of that order in memory. A refresh order also compares each of its scenes with the holdings
over the order. It has to find every cell's scene, so it takes at least as long as an order for new
ground, even if it bills nothing. The `time_*.py` scripts in [test/](test/)
time such nights.

Two more can make a night take minutes. [REVIEWS.md](REVIEWS.md) has a script that writes each.

- **Orders for distant sites.** An order works through its customer's earlier charges that night on
  all the rows between its sites, and its own charge then counts as near any later order between
  them. The night "pairs" has a cloudy region and then 20,000 upgrades of two sites each. It takes
  90 s, and 4 s with one site to an order.
- **One very detailed polygon.** An order goes through every corner of each holding's polygon,
  footprint or cloud whose bounds it meets. The night "border" has 40,000 small orders over one held
  polygon of 200,000 corners, and takes 80 s. The same ground in many small polygons is quick.
