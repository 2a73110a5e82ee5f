# Satellite imagery order pricing

A library that prices a night's imagery orders by ground area, and a small command that drives it.
It takes out the ground that a customer already owns, gives each other cell to the newest
acceptable scene that shows it clear, and returns the charges by scene.

    stet build                                # writes tmp/main
    tmp/main examples/night.json              # prints examples/bills.json
    tmp/main --holdings examples/night.json   # adds "new_holdings", and prints one line

With no file, it reads standard input. It exits with 1 for a mistake in the night, 2 for a wrong
option or a file that can't be read, and 3 if output was lost. It saves nothing, so add
`new_holdings` to the next night's `holdings`.

From Stet, build a `Night` (src/nights.stet) and call `night.price()`. Each `Bill` (src/bills.stet)
also has the cells behind every charge, the unfilled cells, and `new_holding()`.

## The input

[examples/night.json](examples/night.json) is a whole night.

| Field | What it holds |
|-|-|
| `date` | The night's date, from which a scene's age is counted |
| `prices` | `cell_size_m` (whole meters), `area_tiers`, the `resolution` and `freshness` bands, `licenses` and `patch_minimum`. Tiers and bands start from 0, and each runs up to the next |
| `scenes` | Each has an `id`, `date`, `resolution_m`, a `footprint` polygon and a list of `clouds` |
| `holdings` | Each has a `customer`, and the `polygons` that they already own |
| `orders` | Each has an `id`, `customer`, `license` and `polygons`, and may limit its scenes by `earliest`, `latest` and `max_resolution_m` |

A polygon is a list of `[x, y]` corners, in whole cells, up to a billion from 0. It covers the cells
whose centers are inside it.

## How an order is priced

1. The tiers give a base price for the billed area, with each tier's rate on the area inside it.
   Every billed cell has an equal share of that.
2. A cell's share is multiplied for its scene's resolution and freshness, and the order's license.
3. Billed cells that touch, even at a corner, are a patch. A patch that comes to less than the
   minimum is topped up to it.

The example bills 82 km², so its base price is 50 × 10.00 + 32 × 8.00 = 756.00. The January scene
supplies 50 km², for 756.00 × 50/82 × 2 × 1.5 = 1,382.93. The October scene supplies 31 km² of the
same patch for 285.80, and a patch of 1 km² whose 9.22 is topped up to 25.00.

[NOTES.md](NOTES.md) has the finer rules, and the questions that the spec leaves open.

## What's proved

For every night that `Night.price` returns bills for, from the polygons' corners on:

- No cell is in two charges of a bill, or in two bills for the same customer.
- A cell is billed exactly if it was ordered, the customer doesn't own it, and an acceptable scene
  shows it clear. No newer acceptable scene shows it clear than the one that it's billed for.
- Billed, already owned and unfilled cells add up to the order's cell count.
- The charges add up to the total, none is negative, and the total is at least the minimum for each
  patch that was found.

Of the steps in between, it's proved that patches hold just as many cells of each scene as were
billed, that given the scenes' rates each patch costs the greater of its price and the minimum, and
that more area never has a lower base price.

## What's only tested

Which scenes an order's dates and resolution accept, which cells form a patch, how the multipliers
make a scene's rate, each scene's part of the total, and `new_holdings` are compared with a slow
cell-by-cell model, or priced again, on random nights. The JSON, the messages, and that only a night
with a mistake is refused are tested by examples. Ranges are checked at run time, as the input is
read, and so is overflow.

## Size

Time and memory grow with the rows that an order spans, and not with its area. A night of 2,000
orders of about 600,000 cells each, over 5,000 scenes, takes 2 s. One order that spans 20 million
rows takes 15 s and 3.7 GB, so one that spans most of the grid will run out of memory.
