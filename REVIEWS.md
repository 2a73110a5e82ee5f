# Reviews

## 2027-01-07, at 7bbb291

I found no wrong bill, lost holding or panic. I found two kinds of night that take minutes where
seconds would do.

### What I tried

- 4,000 random nights against my own cell-by-cell model, each priced again with its new holdings.
  They had refreshes, upgrades, tied dates and licenses, crossed outlines, odd ids and cells at the
  grid's edge. Every bill and holding matched.
- About 70 odd inputs: nulls, repeated fields, exponents, bad dates, amounts at 63 bits, a file cut
  short, a link, a full disk, and the program piped into itself. Each was priced or refused rightly.
- Edges as long as the grid, 20 million rows and one more, long corridors, a year of daily refreshes
  of one site, and the library's caller in test/library.sh.

### Bugs

This script, run from the project's top, writes both inputs.

```python
import json, math
def box(x, y, side): return [[x, y], [x + side, y], [x + side, y + side], [x, y + side]]
def spot(i, width): return i * 7919 % width, i * 104729 % (width - 3)
def order(name, polygon):
    return {"id": name, "customer": "c", "license": "internal", "polygons": [polygon]}
def scene(day, side, clouds):
    return {"id": f"s{day}", "date": f"2026-12-{day}", "resolution_m": 10,
            "footprint": box(0, 0, side), "clouds": clouds}
def cloud(i):
    (x, y), r = spot(i * i, 10_999), 10 + i % 70
    return [[x + round(r * math.cos(k * math.tau / 40)), y + round(r * math.sin(k * math.tau / 40))]
            for k in range(40)]
def save(name, scenes, orders):
    night = {**json.load(open("examples/night.json")), "holdings": []}
    night["prices"]["cell_size_m"] = 10
    json.dump({**night, "scenes": scenes, "orders": orders}, open(f"tmp/{name}.json", "w"))

fields = [order(f"o{i}", box(*spot(i, 99_900), 100)) for i in range(60_000)]
save("region", [scene(10, 100_000, [])], fields + [order("all", box(0, 0, 100_000))])
fields = [{**order(f"o{i}", box(*spot(i, 10_970), 30)), "customer": f"c{i}"} for i in range(40_000)]
save("masks", [scene(d, 11_000, [cloud(d * 10_000 + i) for i in range(10_000)])
               for d in range(10, 20)], fields)
```

1. **Small orders are slow under detailed cloud masks.** tmp/masks.json has 40,000 fields of 30
   cells square, each from its own customer. They're under ten scenes 110 km across, each with
   10,000 small clouds of 40 corners.
   - Right: a few seconds. README.md says that time grows with the cloud edges that cross an order's
     rows, and only about 1% of the clouds reach those. The same fields take 1.5 s as one order, and
     0.3 s with no clouds.
   - Seen: 155 s. With just one of the scenes, and its clouds moved so that none is on any order's
     rows, it still takes 28 s.
2. **A large order is slow after many small ones from the same customer.** tmp/region.json has
   60,000 fields of 100 cells square, and then the region around them, under one clear scene.
   - Right: about 8 s. The fields alone take 7 s, and the region on the next night, with their new
     holdings, gets the same bill in 1 s. With `"refresh": true` on the last order, the whole night
     takes 8 s and prints the same bytes. This isn't one of the three costs that README.md names.
   - Seen: 246 s. A like night with 40,000 fields took 112 s.

### Gaps for the owner to decide

NOTES.md gives each of these as a rule or a question. I tried them, and they could hurt a user.

1. **A refresh can sell a worse picture of the same day.** A customer holds 4 km² in a 0.3 m image
   of 2027-01-04, whose scene isn't among tonight's. Tonight has a 10 m scene of that day. Their
   refresh order pays 40.00 for it, though it's no newer and is coarser. This is question 2.
2. **Repricing a license can bill for imagery that's already held.** A customer holds 4 km² of a
   scene to publish (2). If internal goes up from 1 to 2.0001, their internal order for those cells
   is an upgrade from publish, with 0.00 of imagery, and pays the whole 25.00 minimum.
3. **One old holding can refuse everybody's night.** Taking a license off the price list refuses the
   night if anyone holds it, even someone with no order.
4. **With no minimum, small patches are free.** With 10 m cells at 10.00 a km², an order of 10,000
   separate squares of 4 cells bills 4 km² for 0.00. As one patch, that area costs 40.00.
5. **A small file can use up the memory.** An order of a million rows, a twentieth of the limit,
   takes 2.5 GB under 25 thin clouds that run its length, and 9.5 GB under 100. That file is 6 KB.
