# Reviews

## 2027-01-07, at 7bbb291

I found no wrong bill, lost holding or panic. I found two kinds of night that take minutes where
seconds would do.

### What I tried

- 4,000 random nights against my own cell-by-cell model, each priced again with its new holdings.
  They had refreshes, upgrades, tied dates and licenses, crossed outlines, odd ids and cells at the
  grid's edge. Every bill and holding matched.
- About 70 odd inputs: nulls, repeated fields, exponents, bad dates, amounts at 63 bits, a file cut
  short, a link, a full disk, and the program piped into itself. Each was priced or refused rightly.
- Edges as long as the grid, 20 million rows and one more, long corridors, a year of daily refreshes
  of one site, and the library's caller in test/library.sh.

### Bugs

This script, run from the project's top, writes both inputs.

```python
import json, math
def box(x, y, side): return [[x, y], [x + side, y], [x + side, y + side], [x, y + side]]
def spot(i, width): return i * 7919 % width, i * 104729 % (width - 3)
def order(name, polygon):
    return {"id": name, "customer": "c", "license": "internal", "polygons": [polygon]}
def scene(day, side, clouds):
    return {"id": f"s{day}", "date": f"2026-12-{day}", "resolution_m": 10,
            "footprint": box(0, 0, side), "clouds": clouds}
def cloud(i):
    (x, y), r = spot(i * i, 10_999), 10 + i % 70
    return [[x + round(r * math.cos(k * math.tau / 40)), y + round(r * math.sin(k * math.tau / 40))]
            for k in range(40)]
def save(name, scenes, orders):
    night = {**json.load(open("examples/night.json")), "holdings": []}
    night["prices"]["cell_size_m"] = 10
    json.dump({**night, "scenes": scenes, "orders": orders}, open(f"tmp/{name}.json", "w"))

fields = [order(f"o{i}", box(*spot(i, 99_900), 100)) for i in range(60_000)]
save("region", [scene(10, 100_000, [])], fields + [order("all", box(0, 0, 100_000))])
fields = [{**order(f"o{i}", box(*spot(i, 10_970), 30)), "customer": f"c{i}"} for i in range(40_000)]
save("masks", [scene(d, 11_000, [cloud(d * 10_000 + i) for i in range(10_000)])
               for d in range(10, 20)], fields)
```

1. **Small orders are slow under detailed cloud masks.** tmp/masks.json has 40,000 fields of 30
   cells square, each from its own customer. They're under ten scenes 110 km across, each with
   10,000 small clouds of 40 corners.
   - Right: a few seconds. README.md says that time grows with the cloud edges that cross an order's
     rows, and only about 1% of the clouds reach those. The same fields take 1.5 s as one order, and
     0.3 s with no clouds.
   - Seen: 155 s. With just one of the scenes, and its clouds moved so that none is on any order's
     rows, it still takes 28 s.
2. **A large order is slow after many small ones from the same customer.** tmp/region.json has
   60,000 fields of 100 cells square, and then the region around them, under one clear scene.
   - Right: about 8 s. The fields alone take 7 s, and the region on the next night, with their new
     holdings, gets the same bill in 1 s. With `"refresh": true` on the last order, the whole night
     takes 8 s and prints the same bytes. This isn't one of the three costs that README.md names.
   - Seen: 246 s. A like night with 40,000 fields took 112 s.

### Gaps for the owner to decide

NOTES.md gives each of these as a rule or a question. I tried them, and they could hurt a user.

1. **A refresh can sell a worse picture of the same day.** A customer holds 4 km² in a 0.3 m image
   of 2027-01-04, whose scene isn't among tonight's. Tonight has a 10 m scene of that day. Their
   refresh order pays 40.00 for it, though it's no newer and is coarser. This is question 2.
2. **Repricing a license can bill for imagery that's already held.** A customer holds 4 km² of a
   scene to publish (2). If internal goes up from 1 to 2.0001, their internal order for those cells
   is an upgrade from publish, with 0.00 of imagery, and pays the whole 25.00 minimum.
3. **One old holding can refuse everybody's night.** Taking a license off the price list refuses the
   night if anyone holds it, even someone with no order.
4. **With no minimum, small patches are free.** With 10 m cells at 10.00 a km², an order of 10,000
   separate squares of 4 cells bills 4 km² for 0.00. As one patch, that area costs 40.00.
5. **A small file can use up the memory.** An order of a million rows, a twentieth of the limit,
   takes 2.5 GB under 25 thin clouds that run its length, and 9.5 GB under 100. That file is 6 KB.

## 2027-01-07, at 828a438

This review looked where the one above didn't. I found no wrong bill, lost holding or panic. I found
three more kinds of night that take minutes where seconds would do.

### What I tried

- 1,000 chains of four random nights against my own exact model, with each night's new holdings
  passed on and a new price list each night. They had rows up to 2 billion cells wide, amounts of up
  to 18 digits, and dates across ten thousand years. All 3,923 priced nights matched to the cent.
  The other 77 were refused as too large, as NOTES.md says.
- About 90 odd inputs: repeated licenses, escaped field names, 400-digit numbers, numbers that wrap
  at 64 bits, a byte order mark, UTF-16, half a surrogate pair, lists a million deep, two nights in
  one file, and odd options. Each was priced or refused rightly.
- Repeating, refreshing and upgrading a large order on the next night, with up to 7 million
  rectangles from `--holdings`. The slowest took 16 s.
- A caller of the library that saves a night as JSON, reads it back and is given a holding twice.

### Bugs

This script, run from the project's top after `stet build`, writes the inputs.

```python
import json, math, subprocess
def box(x, y, side): return [[x, y], [x + side, y], [x + side, y + side], [x, y + side]]
def spot(i): return i * 7919 % 99_900, i * 104729 % 99_897
def ring(x, y, r, corners):
    turns = [k * math.tau / corners for k in range(corners)]
    return [[x + round(r * math.cos(t)), y + round(r * math.sin(t))] for t in turns]
def order(name, polygons, license="internal"):
    return {"id": name, "customer": "c", "license": license, "polygons": polygons}
def save(name, clouds, holdings, orders):
    night = {**json.load(open("examples/night.json")), "holdings": holdings, "orders": orders}
    night["prices"]["cell_size_m"] = 10
    night["scenes"] = [{"id": "s", "date": "2026-12-10", "resolution_m": 10,
                        "footprint": box(0, 0, 100_000), "clouds": clouds}]
    with open(f"tmp/{name}.json", "w") as file: json.dump(night, file)

clouds = [ring(*spot(i * i), 100 + i % 900, 8) for i in range(1000)]
region = order("all", [box(0, 0, 100_000)])
pairs = [[box(*spot(i), 30), box(*spot(i * i + 1), 30)] for i in range(20_000)]
fields = [order(f"o{i}", [each], "publish") for i, each in enumerate(sum(pairs, []))]
save("first", clouds, [], [region])
report = json.loads(subprocess.check_output(["tmp/main", "--holdings", "tmp/first.json"]))
save("next", clouds, report["new_holdings"], fields)
save("pairs", clouds, [], [region] + [order(f"o{i}", two, "publish") for i, two in enumerate(pairs)])
border = {"customer": "c", "polygons": [ring(50_000, 50_000, 49_000, 200_000)]}
save("border", [], [border], [order(f"o{i}", [box(*spot(i), 30)]) for i in range(40_000)])
```

1. **Small orders are slow over the program's own `new_holdings`.** In tmp/first.json, a customer
   buys a region under 1,000 clouds of 8 corners, which gives one holding of 800,000 rectangles.
   tmp/next.json has that holding, and their 40,000 orders to publish fields of 30 cells square.
   - Right: about 7 s. On the same night as the region, the fields get the same bills in 6 s. They
     also do in 7 s if the holding's rectangles are listed by row. README.md says that time grows
     with the edges of holdings that cross an order's rows, and few of these do.
   - Seen: 125 s. As internal orders, which the holding serves, they take 115 s.
2. **Orders for two distant sites are slow after a large order.** tmp/pairs.json has that region,
   and then the same 40,000 fields on the same night, two to an order.
   - Right: about 6 s, which is what they take one to an order. Each order spans only 60 rows, as
     `max_order_rows` counts them.
   - Seen: 158 s, and about as long as internal refresh orders. With no region and no clouds, the
     pairs still take 39 s, where the single fields take 4 s.
3. **Small orders are slow over a holding with a detailed border.** tmp/border.json has one held
   polygon of 200,000 corners, as a surveyed state might, and 40,000 fields under one clear scene.
   - Right: a few seconds, since only a few dozen of its edges usually cross a field's rows. The
     fields take 0.3 s as one order, and 1 s if the border has 200 corners.
   - Seen: 145 s. The same outline is about as slow as a scene's footprint, at 11 s for 4,000
     fields. This is like bug 1 of the review above, but there's one polygon and no cloud.

### Gaps for the owner to decide

The five above are still open. These could hurt a user too.

1. **Changing `cell_size_m` silently moves every holding.** It's in the price list, and a holding
   doesn't say what size its cells were. A customer buys 4 km² in 1,000 m cells for 40.00. The next
   night has 100 m cells and that holding as it was printed, and the same ground of the same scene
   costs 39.60 again. Neither README.md nor NOTES.md warns of this.
2. **A customer can avoid minimums by tracing all their sites as one outline.** With a minimum of
   25.00, 100 separate cells of 1 km² cost 2,500.00 as 100 polygons. As one polygon that goes out and
   back along a line, the same cells cost 1,000.00. README.md gives this rule.
3. **A scene that's given a new id is sold again.** A customer holds 4 km² of a scene for internal
   use. With only its id changed, publishing costs 80.00 and not 40.00, and an internal refresh
   costs 40.00 and not nothing. README.md names this gap.
